// The pairs that haven't driven yet, with any free seats.
import avatar { Avatar }
import calls
import icons { Icon }
import widgets/dialog
import ../../src/pairs { Crew, Player }
import ../../src/rallies { Summary }
import ../../src/state { Stage }

pub view PairList(rally: Summary, crews: [Crew]) {
  <ul class="list crews">
    for crew in crews { <PairRow rally={rally} crew={crew}/> }
  </ul>
}

pub fn crew_name(crew: Crew) -> Text {
  [crew.navigator, crew.driver].filter_map(player => player?.name).join(" & ")
}

view PairRow(rally: Summary, crew: Crew) {
  live decision = calls.deciding_on(crew)
  live is_full = crew.navigator is not none and crew.driver is not none
  live name = crew_name(crew)

  fn turn_away() {
    if await dialog.confirm("Turn away {@name}?", accept: "Turn away", is_destructive: true) {
      await Server.pairs.turn_away(rally.id, @decision.seen)
    }
  }

  <li class="crew">
    <SeatHolder seat="Navigator" player={crew.navigator}/>
    <SeatHolder seat="Driver" player={crew.driver}/>
    <div class="row crew-state">
      if crew.stage == :forming and rally.step is :admit | :organize {
        <button class="ghost small" aria-label="Turn away {@name}" on.click={await turn_away()}>
          "Turn away"
        </button>
        if @is_full {
          <button
            class="primary small"
            aria-label="Admit {@name}"
            on.click={await Server.pairs.admit(rally.id, @decision.seen)}
          >
            "Admit"
          </button>
        }
      } else if rally.step == :enter and not @is_full {
        <button class="small" on.click={await Server.pairs.join(rally.id, @decision.seen)}>
          if crew.driver is none { "Drive for {@name}" } else { "Navigate for {@name}" }
        </button>
      } else {
        <span class="badge">{state_of(crew.stage, @is_full, rally.status == :over)}</span>
      }
    </div>
  </li>
}

table state_of(stage: Stage, is_full: Bool, is_over: Bool) -> Str {
  :finished | _     | _    => "Finished"
  _         | _     | true => "Didn't finish"
  :forming  | false | _    => "Needs a partner"
  :forming  | true  | _    => "Waiting to be admitted"
  :writing  | _     | _    => "Writing notes"
  :driving  | _     | _    => "Ready to drive"
}

view SeatHolder(seat: Str, player: Player?) {
  <div class="seat">
    if player is some(holder) {
      <Avatar name={holder.name}/>
      <div><strong>{holder.name}</strong><small>{seat}</small></div>
    } else {
      <span class="free"><Icon name={icons.user_plus}/></span>
      <div><span class="muted">"Free seat"</span><small>{seat}</small></div>
    }
  </div>
}
