// One stage's standings and road. A rally that has only one stage shows these on its own screen.
import ../../share/terms { StageNumber }
import ../../src/rallies { StageSummary, Summary }
import ../../src/roads
import ../../src/standings { Standing }
import ./layout { Shell }
import ./rally_header { RallyHeader }
import ./road_map { RoadMap }
import ./stages { are_several, stage_of }
import ./standings_table { StandingsTable }

view StageScreen(id: Text, number: StageNumber) at "/rallies/{id}/stages/{number}" in Shell {
  live rally = await Server.rallies.one(id)
  live ranked = await Server.standings.list(id, number)
  live stage = stage_of(@rally, number)

  <RallyHeader rally={@rally} part="Stage {number}" stage={@stage}/>
  if @stage.length == 0 {
    <p class="empty">"Stage {number} has no road."</p>
    return
  }
  match @ranked {
    none => <p class="empty">
      "This stage's times are sealed until your own run on it is in, or the rally is over."
    </p>
    some(standings) => if not standings.is_empty() {
      <Standings rally={@rally} stage={@stage} standings={standings}/>
    } else if @rally.status != :building {
      <p class="empty">"Nobody has driven this stage."</p>
    }
  }
  if @stage.may_see_road { <TheRoad id={id} stage={@stage}/> }
}

pub view Standings(rally: Summary, stage: StageSummary, standings: [Standing]) {
  <section>
    <h2>
      if rally.status == :over { "Final standings" } else { "Standings so far" }
    </h2>
    if stage.may_see_replays { <p class="muted">"Choose a pair to watch their replay."</p> }
    if are_several(rally.stages) {
      <p class="muted">"This stage's navigators are named first."</p>
    }
    <StandingsTable rally={rally} stage={stage} standings={standings}/>
  </section>
}

pub view TheRoad(id: Text, stage: StageSummary) {
  live loaded = Server.roads.one(id, stage.number)

  if @loaded is some(course) {
    <section>
      <h2>"The road"</h2>
      <RoadMap pieces={course.pieces} surface={stage.surface}/>
    </section>
  }
}
