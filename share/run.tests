test "a run is timed section by section, and a slide is charged where it happens" {
  // The car reaches 60 km/h after steps of 2.667, 1.108, 0.847, 0.713 and 0.632 s, and each later
  // step takes 0.6 s. It's 10 km/h too fast in the second section.
  run = drive(:gravel, [100, 50, 60], [60, 60, 60])
  expect run.splits.map(split => (split.time, split.penalty)) == [(897, 0), (600, 600), (600, 0)]
  expect run.total == 2_697 and run.slides() == 1 and run.penalties() == 600
}

test "a driver who only brakes in the bend slides into it" {
  late = drive(:tarmac, [200, 200, 50], [100, 100, 50])
  expect late.splits[2].top_speed == 100 and late.splits[2].penalty == 200 + 50 * 40
  expect drive(:tarmac, [200, 200, 50], [100, 50, 50]).slides() == 0
}

test "asking for too much is only a slide if the car gets there" {
  expect drive(:snow, [80], [200]).slides() == 0
  expect drive(:tarmac, [80], [200]).slides() == 1
}

test "the perfect run starts braking as early as it has to" {
  plan = perfect(:snow, [200, 200, 200, 200, 200, 30]).plan()
  expect plan[4] == 30 and plan[3] < plan[2] and plan[2] < plan[1] and plan[3] < 95
}

test "the perfect run never slides" (surface: Surface, safe_speeds: List<Speed>) {
  expect perfect(surface, safe_speeds).slides() == 0
}

// Tries every speed in every section, keeping the best time for each speed that the car can have
// between two of them. It shares the car with `perfect`, but none of its reasoning.
fn lowest_total(surface: Surface, safe_speeds: [Speed], may_slide: Bool) -> Int {
  var best = Map<Reading, Int>()
  best[0] = 0
  for safe_speed in safe_speeds {
    var next = Map<Reading, Int>()
    for entry, so_far in best {
      for target in car.slowest..=car.fastest {
        var readings: List<Reading> = [entry]
        for i in 0..10 { readings.push(car.step(surface, readings[i], target)) }
        split = time_section(readings, safe_speed, target)
        if split.has_slid() and not may_slide { continue }
        total = so_far + split.total()
        next[readings[10]] = min(total, next.get(readings[10]) else total)
      }
    }

    best = next
  }

  best.values().min() else panic("the slowest speed never slides")
}

type ShortRoad = List<Speed> where it.size <= 6

test "of all the plans with no slide, the perfect one is the fastest" (
  surface: Surface,
  safe_speeds: ShortRoad,
) {
  expect lowest_total(surface, safe_speeds, false) == perfect(surface, safe_speeds).total
}

// Below 40 km/h, a little more speed can save more time than its penalty costs.
expect lowest_total(:gravel, [41, 30, 62], true) == perfect(:gravel, [41, 30, 62]).total - 2

test "no slide pays on a road whose safe speeds are all 40 or more" (
  surface: Surface,
  drawn: ShortRoad,
) {
  safe_speeds: List<Speed> = drawn.map(speed => max(speed, 40))
  expect lowest_total(surface, safe_speeds, true) == perfect(surface, safe_speeds).total
}

test "no plan that's near the perfect one beats it, except by sliding on a very slow road" (
  surface: Surface,
  sections: List<(Speed, i8)>,
) {
  safe_speeds = sections.map(section => section.0)
  best = perfect(surface, safe_speeds)
  var plan = best.plan()
  for i, section in sections {
    plan[i] = (plan[i] + Int(section.1) / 4).clamp(car.slowest, car.fastest)
  }

  near = drive(surface, safe_speeds, plan)
  expect near.total >= best.total or (near.slides() > 0 and safe_speeds.any(speed => speed < 40))
}

// A slide here saves braking and speeding up too.
test "it doesn't pay to slide through a hairpin between long straights" {
  safe_speeds: List<Speed> = [200, 200, 200, 200, 200, 200, 30, 200, 200, 200, 200, 200, 200, 200]
  for surface in Surface.all {
    for speed in 31..=200 {
      var imagined = copy safe_speeds
      imagined[6] = speed
      reckless = drive(surface, safe_speeds, perfect(surface, imagined).plan())
      expect reckless.total > perfect(surface, safe_speeds).total
    }
  }
}

test "each section's time is what floating point makes it" (surface: Surface, plan: List<Speed>) {
  run = drive(surface, plan, plan)
  for i, split in run.splits {
    var seconds = 0.0
    for at in i * 10..i * 10 + 10 {
      seconds += 10.0 / (F64(run.readings[at] + run.readings[at + 1]) / 2.0 / 3.6)
    }

    expect (F64(split.time) / 100.0 - seconds).abs() < 0.0051
  }
}
