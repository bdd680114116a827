// At 3 m/s², the square of the speed in km/h can grow by 777.6 in each step.
expect trace(:gravel, [60]) == [0, 27, 38, 47, 54, 60, 60, 60, 60, 60, 60]

test "the car takes longer to slow down where there's less grip" {
  // At 8, 5 and 3 m/s², the square of the speed can fall by 2,073.6, 1,296 and 777.6.
  expect Surface.all.map(surface => step(surface, 100, 30)) == [90, 94, 97]
  expect exit_speed(:tarmac, 120, 40) == 40
  expect exit_speed(:snow, 120, 40) > 80
}

test "the car doesn't brake until it reaches the slower section" {
  readings = trace(:tarmac, [80, 40])
  expect in_section(readings, 0).last() == 80
  expect in_section(readings, 1).list() == [80, 66, 48, 40, 40, 40, 40, 40, 40, 40, 40]
}

test "each step gets as near to the target as the limits allow, measured in m/s²" {
  for surface in Surface.all {
    for speed in 0..=fastest {
      for target in slowest..=fastest by 17 {
        next = step(surface, speed, target)
        limit = F64(if target < speed { surface.braking } else { surface.acceleration })
        one_more = if target < speed { next - 1 } else { next + 1 }
        expect force(speed, next) <= limit + 1e-9
        expect next == target or force(speed, one_more) > limit
      }
    }
  }
}

// The acceleration that it takes to go between two speeds in 10 m.
fn force(from: Int, to: Int) -> F64 {
  (a, b) = (F64(from) / 3.6, F64(to) / 3.6)
  (a * a - b * b).abs() / 20.0
}
