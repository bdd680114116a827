// The rallies that are over, newest first.
import fields
import extra/data_table
import ../../share/terms { Surface }
import ../../src/rallies { Summary }
import ./stages { total_length }
import ./wording { kilometers }

data Line { id: Text, title: Text, organizer: Text, surface: Text, length: Int, finishers: Int }

Line is fields.Fields

pub view PastRallies(rallies: [Summary]) {
  live lines = rallies.map(rally => Line {
    id: rally.id,
    title: rally.title,
    organizer: rally.organizer,
    surface: surfaces_of(rally),
    length: total_length(rally),
    finishers: rally.progress.finished,
  })

  live columns = [
    data_table.column("title", "Rally", cell_class: "wrap"),
    data_table.column("organizer", "Organizer", cell_class: "wrap"),
    data_table.column("surface", "Surface"),
    data_table.column("length", "Length"),
    data_table.column("finishers", "Finishers"),
  ]

  live table = data_table.table(@lines, line => line.id, @columns)

  <data_table.Table table={@table} label="Past rallies">
    view cell(line, field) {
      match field {
        "title" => <a class="row-link" href="/rallies/{line.id}">{line.title}</a>
        "length" => "{kilometers(line.length)}"
        else => "{@table.cell_text(line, field)}"
      }
    }
  </data_table.Table>
  if @table.page_count > 1 { <data_table.Footer table={@table}/> }
}

fn surfaces_of(rally: Summary) -> Text {
  used = Surface.all.filter(surface => rally.stages.any(stage => stage.surface == surface))
  used.map(surface => surface.label).join(", ")
}
