// A run section by section, beside the perfect one.
import fields
import extra/data_table { Query }
import ../../share/car { exit_speed, in_section, section_length }
import ../../share/road { Kind, Road, by_section }
import ../../share/run { Run }
import ../../share/terms { Surface }
import ./kind_icon { KindIcon }
import ./wording { seconds, signed, span }

// `lost` is against the perfect run. It's negative where the car was quicker, and paid for it
// later. The driver `asked_too_little` if the perfect run's speed would have made the car go
// faster, which it wouldn't if the car was already speeding up as hard as it could.
pub data Line {
  from: Int,
  kind: Kind,
  safe_speed: Int,
  target: Int,
  perfect_target: Int,
  asked_too_little: Bool,
  top_speed: Int,
  time: Int,
  penalty: Int,
  lost: Int,
}

pub Line is fields.Fields

pub fn Line.span(self) -> Text { span(@from, @from + section_length) }

pub fn lines_of(surface: Surface, course: Road, driven: Run, perfect: Run) -> List<Line> {
  pieces = by_section(course.pieces)
  List.filled_by(pieces.size, i => {
    (split, perfect_target) = (driven.splits[i], perfect.splits[i].target)
    readings = in_section(driven.readings, i)
    Line {
      from: i * section_length,
      kind: pieces[i].kind,
      safe_speed: pieces[i].safe_speed,
      target: split.target,
      perfect_target,
      asked_too_little: exit_speed(surface, readings[0], perfect_target)
        > readings[readings.size - 1],
      top_speed: split.top_speed,
      time: split.time,
      penalty: split.penalty,
      lost: split.total() - perfect.splits[i].total(),
    }
  })
}

pub view SplitsTable(lines: List<Line>, total: Int) {
  // The longest road fits on one page.
  var query = Query { page_size: 50 }
  live columns = [
    data_table.column("from", "Section"),
    data_table.column("time", "Time (s)"),
    data_table.column("penalty", "Penalty (s)"),
    data_table.column("lost", "Lost (s)"),
    data_table.column("safe_speed", "Safe km/h"),
    data_table.column("target", "Asked"),
    data_table.column("top_speed", "Reached"),
  ]

  live table = data_table.table(
    lines,
    line => "{line.from}",
    @columns,
    @query,
    default_sort: "from",
    on.query: @query = value,
  )

  <data_table.Table table={@table} label="Sections" class="splits pin-first" cards={false}>
    view cell(line, field) {
      match field {
        "from" => <span class="section"><KindIcon kind={line.kind}/>{line.span()}</span>
        "top_speed" => <span class.slid={line.penalty > 0}>"{line.top_speed}"</span>
        "time" => <span class="time">{seconds(line.time)}</span>
        "penalty" => <span class="penalty" class.slid={line.penalty > 0}>
          if line.penalty > 0 { {signed(line.penalty)} } else { "–" }
        </span>
        "lost" => <span class="lost">
          if line.lost == 0 { "–" } else { {signed(line.lost)} }
        </span>
        else => "{@table.cell_text(line, field)}"
      }
    }
  </data_table.Table>
  <p class="sum">
    "{seconds(lines.sum(line => line.time))} s of driving + "
    "{seconds(lines.sum(line => line.penalty))} s of penalties = "
    <strong>"{seconds(total)} s"</strong>
  </p>
}
