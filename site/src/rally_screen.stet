// One rally, as far as this person may see it.
import icons { Icon }
import ../../src/pairs { Crew }
import ../../src/rallies { Summary }
import ../../src/roads
import ../../src/standings
import ./layout { Shell }
import ./next_step { CloseButton, NextStep }
import ./opening { Opening }
import ./overall_standings { OverallStandings }
import ./pair_list { PairList }
import ./rally_header { RallyHeader, StageFacts }
import ./seat_list { SeatList }
import ./stage_screen { Standings, TheRoad }
import ./stages { anyone_has_driven, are_several, stage_path }

view RallyScreen(id: Text) at "/rallies/{id}" in Shell {
  live rally = await Server.rallies.one(id)
  live crews = await Server.pairs.list(id)
  live ranked = await Server.standings.list(id, 1)
  live has_stage_ahead =
    @rally.status == :open and @rally.own_stage is some(own) and own < @rally.stages.size

  <RallyHeader rally={@rally}>
    if @rally.may_close { <CloseButton rally={@rally}/> }
  </RallyHeader>
  if @rally.status == :building {
    <Unopened id={id}/>
  } else {
    <NextStep rally={@rally}/>
    if are_several(@rally.stages) {
      // The seats come first for as long as an offer could be waiting.
      if @has_stage_ahead { <SeatList rally={@rally}/> }
      <OverallStandings rally={@rally} crews={@crews}/>
      if @rally.own_stage is not none and not @has_stage_ahead { <SeatList rally={@rally}/> }
    } else if @ranked is some(standings) and not standings.is_empty() {
      <Standings rally={@rally} stage={@rally.stages[0]} standings={standings}/>
    }
    <Entries rally={@rally} crews={@crews}/>
  }
  if are_several(@rally.stages) {
    <StageList rally={@rally}/>
  } else if @rally.status != :building and @rally.stages[0].may_see_road {
    <TheRoad id={id} stage={@rally.stages[0]}/>
  }
}

view StageList(rally: Summary) {
  <section>
    <h2>"Stages"</h2>
    if rally.status != :building {
      <p class="muted">"Each stage has its own standings and replays."</p>
    }
    <ol class="stage-list">
      for stage in rally.stages {
        <li class="card on-{stage.surface.name}">
          <h3><a href={stage_path(rally, stage.number)}>"Stage {stage.number}"</a></h3>
          <ul class="facts"><StageFacts stage={stage}/></ul>
        </li>
      }
    </ol>
  </section>
}

// The pairs that aren't in the last stage's standings. One that was never admitted took no part in
// a rally that's over.
view Entries(rally: Summary, crews: [Crew]) {
  live first_sealed = rally.stages.first_where(stage => not stage.may_see_times)?.number
  live unranked = crews.filter(crew => match crew.turn {
    :forming => rally.status == :open
    :writing | :driving => true
    :finished => @first_sealed is not none
  })

  if not @unranked.is_empty() {
    <section>
      <h2>
        if @first_sealed is not none {
          "Pairs"
        } else if rally.status == :open {
          "Still to drive"
        } else {
          "Also entered"
        }
      </h2>
      if @first_sealed is some(number) and anyone_has_driven(crews, number) {
        <p class="muted row">
          <Icon name={icons.lock}/>
          if are_several(rally.stages) {
            "A stage's times are sealed until your own run on it is in, or the rally is over."
          } else {
            "Times are sealed until your own run is in, or the rally is over."
          }
        </p>
      }
      <PairList rally={rally} crews={@unranked}/>
    </section>
  } else if rally.progress.finished == 0 {
    <p class="empty">
      if rally.status == :open { "Nobody has entered yet." } else { "Nobody took part." }
    </p>
  }
}

view Unopened(id: Text) {
  live loaded = Server.roads.design(id)

  if @loaded is some(design) { <Opening id={id} design={design}/> }
}
