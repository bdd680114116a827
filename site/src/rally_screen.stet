// One rally, as far as this person may see it.
import icons { Icon }
import ../../src/pairs { Crew }
import ../../src/rallies { Summary }
import ../../src/roads
import ../../src/standings { Standing }
import ./layout { Shell }
import ./next_step { CloseButton, NextStep }
import ./opening { Opening }
import ./overall_standings { OverallStandings }
import ./pair_list { PairList }
import ./rally_header { RallyHeader, StageFacts }
import ./seat_list { SeatList }
import ./stage_screen { Standings, TheRoad }
import ./stages { anyone_has_driven, are_several, has_next_stage, stage_of, stage_path }

view RallyScreen(id: Text) at "/rallies/{id}" in Shell {
  live rally = await Server.rallies.one(id)
  live crews = await Server.pairs.list(id)
  live ranked = await Server.standings.of_only_stage(id)

  <RallyHeader rally={@rally}>
    if @rally.may_close { <CloseButton rally={@rally}/> }
  </RallyHeader>
  if @rally.status == :building {
    <Unopened rally={@rally}/>
  } else if are_several(@rally.stages) {
    <SeveralStages rally={@rally} crews={@crews}/>
  } else {
    <OneStage rally={@rally} crews={@crews} ranked={@ranked}/>
  }
}

view Unopened(rally: Summary) {
  live loaded = Server.roads.design(rally.id)

  if @loaded is some(design) { <Opening id={rally.id} design={design}/> }
  if are_several(rally.stages) { <StageList rally={rally}/> }
}

view OneStage(rally: Summary, crews: [Crew], ranked: List<Standing>?) {
  live stage = stage_of(rally, 1)

  <NextStep rally={rally}/>
  if ranked is some(standings) and not standings.is_empty() {
    <Standings rally={rally} stage={@stage} standings={standings}/>
  }
  <Entries rally={rally} crews={crews}/>
  if @stage.may_see_road { <TheRoad id={rally.id} stage={@stage}/> }
}

view SeveralStages(rally: Summary, crews: [Crew]) {
  <NextStep rally={rally}/>
  for part in parts_of(rally) {
    match part {
      :seats => <SeatList rally={rally}/>
      :standings => <OverallStandings rally={rally} crews={crews}/>
    }
  }
  <Entries rally={rally} crews={crews}/>
  <StageList rally={rally}/>
}

type Part = seats | standings

// An admitted pair's seats come first for as long as an offer could be waiting.
fn parts_of(rally: Summary) -> List<Part> {
  own = rally.own_stage else return [:standings]
  may_swap = rally.status == :open and has_next_stage(rally, own)
  if may_swap { [:seats, :standings] } else { [:standings, :seats] }
}

view StageList(rally: Summary) {
  <section>
    <h2>"Stages"</h2>
    if rally.status != :building {
      <p class="muted">"Each stage has its own standings and replays."</p>
    }
    <ol class="stage-list">
      for stage in rally.stages {
        <li class="card on-{stage.surface.name}">
          <h3><a href={stage_path(rally, stage.number)}>"Stage {stage.number}"</a></h3>
          <ul class="facts"><StageFacts stage={stage}/></ul>
        </li>
      }
    </ol>
  </section>
}

// The pairs that aren't in the last stage's standings. One that was never admitted took no part in
// a rally that's over.
view Entries(rally: Summary, crews: [Crew]) {
  live first_sealed = rally.stages.first_where(stage => not stage.may_see_times)?.number
  live unranked = crews.filter(crew => match crew.turn {
    :forming => rally.status == :open
    :writing | :driving => true
    :finished => @first_sealed is not none
  })

  if not @unranked.is_empty() {
    <section>
      <h2>
        if @first_sealed is not none {
          "Pairs"
        } else if rally.status == :open {
          "Still to drive"
        } else {
          "Also entered"
        }
      </h2>
      if @first_sealed is some(number) and anyone_has_driven(crews, number) {
        <p class="muted row">
          <Icon name={icons.lock}/>
          if are_several(rally.stages) {
            "A stage's times are sealed until your own run on it is in, or the rally is over."
          } else {
            "Times are sealed until your own run is in, or the rally is over."
          }
        </p>
      }
      <PairList rally={rally} crews={@unranked}/>
    </section>
  } else if rally.progress.finished == 0 {
    <p class="empty">
      if rally.status == :open { "Nobody has entered yet." } else { "Nobody took part." }
    </p>
  }
}
