// The standings after a stage, by the sum of each pair's totals so far.
import calls
import fields
import extra/data_table
import widgets/tabs
import ../../share/terms { StageNumber, stage_numbers }
import ../../src/overall { Tally }
import ../../src/pairs { Crew }
import ../../src/rallies { Summary }
import ./stages { anyone_has_driven }
import ./standings_table { Gap, PlacedPair }
import ./wording { clock, crew_name }

pub view OverallStandings(rally: Summary, crews: [Crew]) {
  live latest =
    rally.stages.last_where(it => it.may_see_times and anyone_has_driven(crews, it.number))?.number

  if @latest is some(number) { <ChoiceOfStage rally={rally} latest={number}/> }
}

view ChoiceOfStage(rally: Summary, latest: StageNumber) {
  var chosen: StageNumber? = none
  live stage = @chosen else latest
  live loaded = Server.overall.after(rally.id, @stage)

  // The last table stays, with its own columns, until the next has come.
  live shown = calls.keep_previous(@loaded.map(tallies => (@stage, tallies)))

  <section>
    <h2>"Overall standings after stage {@shown.value?.0 else @stage}"</h2>
    <div class="row choice">
      <span class="muted">"After stage"</span>
      <tabs.Tabs
        id="after"
        aria-label="After stage"
        items={stage_numbers(latest)}
        selected={@stage}
        on.select={@chosen = value}
      >
        view label(number) { "{number}" }
      </tabs.Tabs>
    </div>
    <tabs.Panel id="after">
      if @shown.value is some((last, some(tallies))) {
        <OverallTable last={last} tallies={tallies} is_over={rally.status == :over}/>
      }
    </tabs.Panel>
  </section>
}

// `at` is the pair's position among the tallies.
data Line { id: Text, pair: Text, at: Int }

Line is fields.Fields

view OverallTable(last: StageNumber, tallies: [Tally], is_over: Bool) {
  live lines = List.filled_by(tallies.size, at => Line {
    id: tallies[at].crew.id,
    pair: crew_name(tallies[at].crew),
    at,
  })

  live columns = [data_table.column("pair", "Place and pair", sortable: false, cell_class: "wrap")]
    + stage_numbers(last).map(number => time_column("{number}", "Stage {number}"))
    + [time_column("sum", "Total"), time_column("gap", "Behind")]

  live table = data_table.table(@lines, line => line.id, @columns)

  <data_table.Table table={@table} label="Overall standings" class="overall">
    view cell(line, field) {
      if tallies.get(line.at) is some(tally) {
        <Cell tally={tally} field={field} is_over={is_over}/>
      }
    }
  </data_table.Table>
  if @table.page_count > 1 { <data_table.Footer table={@table}/> }
}

fn time_column(field: Str, label: Str) -> data_table.Column {
  data_table.column(field, label, sortable: false, numeric: true, has_data: false)
}

// A stage's `field` is its number.
view Cell(tally: Tally, field: Str, is_over: Bool) {
  match field {
    "pair" => <PlacedPair place={tally.placing?.place} is_own={tally.is_own}>
      <span class="names">{crew_name(tally.crew)}</span>
    </PlacedPair>
    "sum" => if tally.placing is some(placing) {
      <strong class="total">{clock(placing.sum)}</strong>
    } else if is_over {
      <span class="badge unfinished">"Did not finish"</span>
    }
    "gap" => if tally.placing is some(placing) { <Gap gap={placing.gap}/> }
    else => if field.to_int() is some(number) {
      <span class="stage-total">
        {tally.totals.get(number - 1).map(total => clock(total)) else "–"}
      </span>
    }
  }
}
