import ../../share/car { trace }
import ../../share/run { drive }
import ../../share/terms { Surface }

expect fill_in([none, 100, none, 40, none]) == [60, 100, 100, 40, 40]

test "a driver is told the very time that their run takes if it doesn't slide" (
  surface: Surface,
  plan: List<Speed>,
) {
  safe_at_any_speed = List.filled(plan.size, Speed(200))
  expect clean_time(trace(surface, plan)) == drive(surface, safe_at_any_speed, plan).total
}
