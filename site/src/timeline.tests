import ../../share/car { Speed }
import ../../share/run { drive }
import ../../share/terms { Surface }

test "the car is where its section times put it" {
  // The first section takes 8.97 s, and the second takes 6 s.
  driven = drive(:gravel, [60, 60], [60, 60])
  expect position_at(driven, 0) == Position { distance: 0.0, speed: 0 }
  expect position_at(driven, 897) == Position { distance: 100.0, speed: 60 }
  expect position_at(driven, 1_197).distance == 150.0
  expect position_at(driven, each(1_497, 9_999)).distance == 200.0
}

test "the car never goes backward" (surface: Surface, plan: List<Speed>, time: u16) {
  driven = drive(surface, plan, plan)
  expect position_at(driven, Int(time)).distance <= position_at(driven, Int(time) + 1).distance
}
