// A driver's speeds, and what the car will make of them on any road.
import ../../share/car { Reading, Speed, in_section, steps_per_section }
import ../../share/run { time_taken }

const first_speed = 60

// A section that's left blank keeps the speed of the one before it.
pub fn fill_in(chosen: [Speed?]) -> List<Speed> {
  var plan = List<Speed>()
  for speed in chosen { plan.push(speed else plan.last() else first_speed) }
  plan
}

// Each section is rounded by itself, as a run's is, so this is the total of one that doesn't slide.
pub fn clean_time(readings: [Reading]) -> Int {
  sections = readings.size / steps_per_section
  List.filled_by(sections, i => time_taken(in_section(readings, i))).sum()
}
