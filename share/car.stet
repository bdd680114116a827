// How the car follows a driver's plan. It knows nothing of the road, so a driver's page can show
// what a plan will do without giving anything away.
//
// Speeds are whole km/h and distances are whole meters, so every machine gets the same answer.
import ./terms { Surface }

pub const slowest = 30
pub const fastest = 200

// A driver gives one speed for each section, and the car's speed is worked out after each step.
pub const section_length = 100
pub const step_length = 10
pub const steps_per_section = section_length / step_length

// A speed that a driver asks for, or that a piece of road allows.
pub type Speed = Int where slowest <= it <= fastest, "Choose a speed from 30 to 200 km/h."

// What the speedometer shows. It's below any Speed just after the start.
pub type Reading = Int where 0 <= it <= fastest

// Whether going between these two speeds in one step takes at most `limit` m/s². That's
// high² - low² <= 2 × limit × 10 m, with both sides scaled to keep km/h whole.
pub fn is_within(limit: Int, low: Reading, high: Reading) -> Bool {
  (high * high - low * low) * 5 <= limit * 1296
}

// The same law as a physicist would write it, where 1 m/s is 3.6 km/h. It's kept apart from
// `is_within`, so that a slip in that can't pass unnoticed.
pub spec fn brakes_within_limit(surface: Surface, before: Int, after: Int) -> Bool {
  (before * before - after * after) * 100 <= 2 * surface.braking * 10 * 36 * 36
}

pub spec fn speeds_up_within_limit(surface: Surface, before: Int, after: Int) -> Bool {
  (after * after - before * before) * 100 <= 2 * surface.acceleration * 10 * 36 * 36
}

// Whether one step takes the car toward `target`, and stops short of it only at a limit.
pub spec fn heads_for(surface: Surface, before: Int, after: Int, target: Int) -> Bool {
  min(before, target) <= after <= max(before, target)
    and (after <= target or not brakes_within_limit(surface, before, after - 1))
    and (after >= target or not speeds_up_within_limit(surface, before, after + 1))
}

// Returns the speed one step later, which is as near to `target` as the car can get.
pub fn step(surface: Surface, speed: Reading, target: Speed) -> Reading {
  claim brakes_within_limit(surface, speed, result)
  claim speeds_up_within_limit(surface, speed, result)
  claim heads_for(surface, speed, result, target)

  var next = speed
  while next > target and is_within(surface.braking, next - 1, speed) { next -= 1 }
  while next < target and is_within(surface.acceleration, speed, next + 1) { next += 1 }
  next
}

// Returns the car's speed at the start, and after each step of the plan.
pub fn trace(surface: Surface, plan: [Speed]) -> List<Reading> {
  claim result.size == plan.size * steps_per_section + 1
  claim every i in 1..result.size { brakes_within_limit(surface, result[i - 1], result[i]) }
  claim every i in 1..result.size { speeds_up_within_limit(surface, result[i - 1], result[i]) }
  claim result[0] == 0
  claim every i in 1..result.size {
    heads_for(surface, result[i - 1], result[i], plan[(i - 1) / steps_per_section])
  }

  var readings: List<Reading> = [0]
  for i in 0..plan.size * steps_per_section {
    readings.push(step(surface, readings[i], plan[i / steps_per_section]))
  }

  readings
}

// Returns the part of a trace that's in one section, including both of its ends.
pub fn in_section(readings: [Reading], section: Size) -> [Reading] {
  start = section * steps_per_section
  readings[start..start + steps_per_section + 1]
}

// Returns how fast the car leaves a section that it enters at `speed`.
pub fn exit_speed(surface: Surface, speed: Reading, target: Speed) -> Reading {
  var current = speed
  for _ in 0..steps_per_section { current = step(surface, current, target) }
  current
}
