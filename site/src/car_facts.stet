// What both partners need to know about the car.
import ../../share/car { exit_speed, slowest }
import ../../share/run { penalty_per_kmh, slide_penalty }
import ../../share/terms { Surface }
import ./wording { seconds }

pub view CarFacts(surface: Surface) {
  <p class="muted car-facts">
    "The car only starts to brake where a slower section begins, so it has to be slowed "
    <em>"before"</em>
    " a bend. On {surface.name} it brakes at up to {surface.braking} m/s²: "
    "one 100 m section takes it from 160 down to {exit_speed(surface, 160, slowest)} km/h, "
    "or from 120 to {exit_speed(surface, 120, slowest)}. "
    "A slide costs {seconds(slide_penalty)} s, "
    "and {seconds(penalty_per_kmh)} s more for each km/h too many."
  </p>
}
