// One rally, as far as this person may see it.
import icons { Icon }
import ../../src/pairs { Crew }
import ../../src/rallies { Summary }
import ../../src/roads
import ../../src/standings { Standing }
import ./layout { Shell }
import ./next_step { CloseButton, NextStep }
import ./opening { Opening }
import ./pair_list { PairList }
import ./rally_header { RallyHeader }
import ./road_map { RoadMap }
import ./standings_table { StandingsTable }

view RallyScreen(id: Text) at "/rallies/{id}" in Shell {
  live rally = await Server.rallies.one(id)
  live crews = await Server.pairs.list(id)
  live ranked = await Server.standings.list(id, 1)

  <RallyHeader rally={@rally}>
    if @rally.may_close { <CloseButton rally={@rally}/> }
  </RallyHeader>
  if @rally.status != :building {
    <NextStep rally={@rally}/>
    if @ranked is some(standings) and not standings.is_empty() {
      <Standings rally={@rally} standings={standings}/>
    }
    <Entries rally={@rally} crews={@crews} is_sealed={@ranked is none}/>
  }
  if @rally.stages[0].may_see_road { <TheRoad rally={@rally}/> }
}

view Standings(rally: Summary, standings: [Standing]) {
  <section>
    <h2>
      if rally.status == :over { "Final standings" } else { "Standings so far" }
    </h2>
    if rally.stages[0].may_see_replays {
      <p class="muted">"Choose a pair to watch their replay."</p>
    }
    <StandingsTable rally={rally} stage={rally.stages[0]} standings={standings}/>
  </section>
}

// The pairs that aren't in the standings. One that was never admitted took no part in a rally
// that's over.
view Entries(rally: Summary, crews: [Crew], is_sealed: Bool) {
  live unranked = crews.filter(crew => match crew.turn {
    :forming => rally.status == :open
    :writing | :driving => true
    :finished => is_sealed
  })

  if not @unranked.is_empty() {
    <section>
      <h2>
        if is_sealed {
          "Pairs"
        } else if rally.status == :open {
          "Still to drive"
        } else {
          "Also entered"
        }
      </h2>
      if is_sealed and rally.progress.finished > 0 {
        <p class="muted row">
          <Icon name={icons.lock}/>
          "Times are sealed until your own run is in, or the rally is over."
        </p>
      }
      <PairList rally={rally} crews={@unranked}/>
    </section>
  } else if rally.progress.finished == 0 {
    <p class="empty">
      if rally.status == :open { "Nobody has entered yet." } else { "Nobody took part." }
    </p>
  }
}

view TheRoad(rally: Summary) {
  live loaded = Server.roads.design(rally.id)

  design = @loaded else return

  if rally.status == :building {
    <Opening id={rally.id} design={design}/>
  } else {
    <section>
      <h2>"The road"</h2>
      <RoadMap pieces={design.road.pieces} surface={design.terms.surface}/>
    </section>
  }
}
