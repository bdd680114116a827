// Where a car is at each moment of its run. Penalties don't hold it up, so they aren't counted.
import ../../share/car { in_section, section_length, step_length, steps_per_section }
import ../../share/run { Run, time_taken }

pub data Position { distance: F64, speed: Int }

pub fn Position.section(self, run: Run) -> Size {
  (@distance / F64(section_length)).floor().to_int_clamped(0, run.splits.size - 1)
}

// `time` is in hundredths of a second. After its finish, the car waits on the line.
pub fn position_at(run: Run, time: Int) -> Position {
  var left = time
  for section, split in run.splits {
    if left < split.time { return within_section(run, section, left) }
    left -= split.time
  }

  Position { distance: F64(run.splits.size * section_length), speed: run.readings.last() else 0 }
}

fn within_section(run: Run, section: Size, time: Int) -> Position {
  readings = in_section(run.readings, section)
  var step = 0
  while time_taken(readings[..step + 2]) <= time { step += 1 }

  (begins, ends) = (time_taken(readings[..step + 1]), time_taken(readings[..step + 2]))
  share = F64(time - begins) / F64(ends - begins)
  speed = F64(readings[step]) + F64(readings[step + 1] - readings[step]) * share
  Position {
    distance: (F64(section * steps_per_section + step) + share) * F64(step_length),
    speed: speed.round().to_int_clamped(0, car.fastest),
  }
}
