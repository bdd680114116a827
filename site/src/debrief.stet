// The few places that cost a pair the most, and the note that the driver had for each.
import ../../share/car { section_length }
import ../../share/notes { PinnedNote }
import ./kind_icon { KindIcon }
import ./splits_table { Line }
import ./wording { signed }

pub view Debrief(lines: [Line], notes: [PinnedNote]) {
  live worst = lines.filter(line => line.lost > 0).sorted_by(line => -line.lost)

  if @worst.is_empty() {
    <p class="empty">"Nowhere. It couldn't have been driven faster without a slide."</p>
  }
  <ol class="columns debrief">
    for line in @worst[..min(3, @worst.size)] key line.from {
      <li class="card" class.has-slid={line.penalty > 0}>
        <div class="row">
          <KindIcon kind={line.kind}/>
          <strong>"{line.kind.label}, {line.span()}"</strong>
          <strong class="cost end">"{signed(line.lost)} s"</strong>
        </div>
        <p>{what_happened(line)}</p>
        if notes.last_where(it => it.note.at < line.from + section_length) is some(latest) {
          <p class="muted">"The last note said " <q>{latest.note.text}</q></p>
        }
      </li>
    }
  </ol>
}

fn what_happened(line: Line) -> Text {
  if line.penalty > 0 {
    cause = if line.target <= line.safe_speed { "Braked too late, and slid" } else { "Slid" }
    return "{cause} at {line.top_speed} km/h, where {line.safe_speed} was safe."
  }

  if not line.asked_too_little { return "Came in slower than the perfect run." }
  "Asked for {line.target} km/h, where the perfect run asks for {line.perfect_target}."
}
