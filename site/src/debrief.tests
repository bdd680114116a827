import ../../share/car { Speed, in_section }
import ../../share/road { Piece, Road }
import ../../share/run { drive, perfect }
import ../../share/terms { Surface }
import ./splits_table { lines_of }

// The safe speed of each section, and the speed that the driver asks for.
type Sections = List<(Speed, Speed)> where it.size <= 40

// Each reason is checked by driving again, with just that section's speed changed.
test "the reason that's given for each loss is true" (surface: Surface, sections: Sections) {
  (safe_speeds, plan) = (sections.map(it => it.0), sections.map(it => it.1))
  (driven, best) = (drive(surface, safe_speeds, plan), perfect(surface, safe_speeds))
  pieces = List.filled_by(sections.size, id => {
    Piece { id, kind: :straight, length: 100, safe_speed: safe_speeds[id] }
  })

  for i, line in lines_of(surface, Road { pieces }, driven, best) {
    if line.lost <= 0 { continue }
    var mended = copy plan
    mended[i] = best.plan()[i]
    readings = in_section(driven.readings, i)
    mended_exit = drive(surface, safe_speeds, mended).readings[i * 10 + 10]

    reason = what_happened(line)
    if readings.any(speed => speed > safe_speeds[i]) {
      expect reason.starts_with(if plan[i] > safe_speeds[i] { "Slid" } else { "Braked too late" })
    } else if mended_exit > readings[10] {
      expect reason.starts_with("Asked for {plan[i]} km/h")
    } else {
      expect reason.starts_with("Came in slower") and readings[0] < best.readings[i * 10]
    }
  }
}
