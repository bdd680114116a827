// The pairs that have driven a stage, fastest first.
import fields
import extra/data_table
import ../../src/rallies { StageSummary, Summary }
import ../../src/standings { Standing }
import ./stages { stage_path }
import ./wording { behind, clock, crew_name, seconds }

data Line {
  id: Text,
  place: Int,
  pair: Text,
  slides: Int,
  penalties: Int,
  total: Int,
  gap: Int,
  is_own: Bool,
}

Line is fields.Fields

pub view StandingsTable(rally: Summary, stage: StageSummary, standings: [Standing]) {
  live best = standings.first()?.score.total else 0
  live lines = standings.map(it => Line {
    id: it.crew.id,
    place: it.place,
    pair: crew_name(it.crew),
    slides: it.score.slides,
    penalties: it.score.penalties,
    total: it.score.total,
    gap: it.score.total - @best,
    is_own: it.is_own,
  })

  live columns = [
    data_table.column("pair", "Place and pair", sortable: false, cell_class: "wrap"),
    data_table.column("slides", "Slides"),
    data_table.column("total", "Total"),
    data_table.column("gap", "Behind", sortable: false),
  ]

  live table = data_table.table(@lines, line => line.id, @columns, default_sort: "total")

  <data_table.Table table={@table} label="Standings" class="standings">
    view cell(line, field) {
      match field {
        "pair" => <PairCell rally={rally} stage={stage} line={line}/>
        "slides" => <span class="slides" class.success={line.slides == 0}>
          if line.slides == 0 { "Clean" } else { "{line.slides} (+{seconds(line.penalties)})" }
        </span>
        "total" => <strong class="total">{clock(line.total)}</strong>
        else => <Gap gap={line.gap}/>
      }
    }
  </data_table.Table>
  if @table.page_count > 1 { <data_table.Footer table={@table}/> }
}

view PairCell(rally: Summary, stage: StageSummary, line: Line) {
  <PlacedPair place={line.place} is_own={line.is_own}>
    if stage.may_see_replays {
      <a class="row-link" href="{stage_path(rally, stage.number)}/replays/{line.id}">{line.pair}</a>
    } else {
      {line.pair}
    }
  </PlacedPair>
}

// `children` is the pair's name.
pub view PlacedPair(place: Int?, is_own: Bool, children: view()) {
  <span class="pair">
    if place is some(number) { <span class="place place-{number}">"{number}"</span> }
    children()
    if is_own { <span class="badge primary own">"You"</span> }
  </span>
}

pub view Gap(gap: Int) {
  <span class="gap muted">
    if gap == 0 { "–" } else { {behind(gap)} }
  </span>
}
