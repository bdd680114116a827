// Timing a run. Every time is a whole number of hundredths of a second, which is also what's shown,
// so the figures on a screen add up as exactly as those that are saved.
import ./car { Reading, Speed }
import ./terms { Surface }

pub const slide_penalty = 200
pub const penalty_per_kmh = 40

// What happened in one section. `target` is the speed that the driver asked for.
pub data Split { target: Speed, top_speed: Reading, time: Int, penalty: Int }

pub fn Split.has_slid(self) -> Bool { @penalty > 0 }
pub fn Split.total(self) -> Int { @time + @penalty }

// `readings` has the car's speed at the start and after each step.
pub data Run { readings: List<Reading>, splits: List<Split>, total: Int }
  where total == splits.sum(split => split.time + split.penalty)

pub fn Run.plan(self) -> List<Speed> { @splits.map(split => split.target) }
pub fn Run.penalties(self) -> Int { @splits.sum(split => split.penalty) }
pub fn Run.slides(self) -> Int { @splits.count(split => split.has_slid()) }

// The penalties that are shown beside a total are all that it has besides the section times.
pub proof fn times_and_penalties_add_up(run: Run) {
  claim run.total == run.splits.sum(split => split.time) + run.penalties()
}

// Runs the car along a road, given the safe speed and the driver's speed for each section.
pub fn drive(surface: Surface, safe_speeds: [Speed], plan: [Speed]) -> Run {
  require plan.size == safe_speeds.size
  claim result.splits.size == plan.size and result.readings.size == plan.size * 10 + 1
  claim every i in 1..result.readings.size {
    car.brakes_within_limit(surface, result.readings[i - 1], result.readings[i])
      and car.speeds_up_within_limit(surface, result.readings[i - 1], result.readings[i])
  }

  // The run records the driver's speeds, and they're the ones that the car follows, from rest.
  claim every i, split in result.splits { split.target == plan[i] }
  claim result.readings[0] == 0
  claim every i in 1..result.readings.size {
    car.heads_for(surface, result.readings[i - 1], result.readings[i], plan[(i - 1) / 10])
  }

  // A slide always costs time, and nobody who kept to the safe speed is penalized.
  claim every i, split in result.splits {
    was_too_fast = any at in i * 10..=i * 10 + 10 { result.readings[at] > safe_speeds[i] }
    if was_too_fast { split.penalty > 0 } else { split.penalty == 0 }
  }

  // It costs 2 s, and 0.4 s for each km/h by which the section's top speed was too fast.
  claim every i, split in result.splits {
    (every at in i * 10..=i * 10 + 10 { result.readings[at] <= split.top_speed })
      and (any at in i * 10..=i * 10 + 10 { result.readings[at] == split.top_speed })
      and (split.penalty == 0 or split.penalty == 200 + 40 * (split.top_speed - safe_speeds[i]))
  }

  readings = car.trace(surface, plan)
  splits = List.filled_by(plan.size, i => {
    time_section(car.in_section(readings, i), safe_speeds[i], plan[i])
  })

  total = splits.sum(split => split.time + split.penalty)
  Run { readings, splits, total }
}

fn time_section(readings: [Reading], safe_speed: Speed, target: Speed) -> Split {
  top_speed = readings.max() else panic("a section has a start and an end")
  excess = top_speed - safe_speed
  penalty = if excess > 0 { slide_penalty + excess * penalty_per_kmh } else { 0 }
  Split { target, top_speed, time: time_taken(readings), penalty }
}

// At a steady acceleration, 10 m take 72 / (a + b) seconds, where a and b are the speeds at its
// ends in km/h. The steps are added up in microseconds, and rounded once.
pub fn time_taken(readings: [Reading]) -> Int {
  var microseconds = 0
  for i in 1..readings.size { microseconds += 72_000_000 / (readings[i - 1] + readings[i]) }
  (microseconds + 5_000) / 10_000
}

// Returns the fastest run that has no slide.
pub fn perfect(surface: Surface, safe_speeds: [Speed]) -> Run {
  var plan = safe_speeds.list()

  // Going back from the finish, each section has to be left slowly enough for all that follows.
  var highest_entry: Speed = car.fastest
  for i in reverse 0..plan.size {
    plan[i] = min(safe_speeds[i], highest_entry)
    highest_entry = safe_speeds[i]
    while car.exit_speed(surface, highest_entry, plan[i]) > plan[i] { highest_entry -= 1 }
  }

  drive(surface, safe_speeds, plan)
}
