// A list of pairs, each with its partners or its free seat, and how far it has got.
import avatar { Avatar }
import calls
import icons { Icon }
import widgets/dialog
import ../../src/pairs { Crew, Player }
import ../../src/rallies { Summary }
import ../../src/state { Turn }
import ./stages { are_several }
import ./step_words { address_warning }
import ./wording { crew_name }

pub view PairList(rally: Summary, crews: [Crew]) {
  <ul class="list crews">
    if rally.step is :admit | :organize {
      <OrganizersRows rally={rally} crews={crews}/>
    } else {
      for crew in crews { <PairRow rally={rally} crew={crew}/> }
    }
  </ul>
}

view OrganizersRows(rally: Summary, crews: [Crew]) {
  live loaded = Server.pairs.addresses(rally.id)
  live addresses = @loaded else Map<Text, Text>()

  // That query is only run every 2 seconds, and a newcomer's address is wanted at once.
  task refresh {
    restart on crews

    Server.refresh()
  }

  for crew in crews {
    <PairRow rally={rally} crew={crew} addresses={@addresses}/>
  }
}

// `addresses` are by player id.
view PairRow(rally: Summary, crew: Crew, addresses: Map<Text, Text> = Map()) {
  live decision = calls.deciding_on(crew)
  live is_full = crew.navigator is not none and crew.driver is not none
  live name = crew_name(crew)
  live navigators_address = address_of(crew.navigator, addresses)
  live drivers_address = address_of(crew.driver, addresses)

  fn turn_away() {
    if await dialog.confirm("Turn away {@name}?", accept: "Turn away", is_destructive: true) {
      await Server.pairs.turn_away(rally.id, @decision.seen)
    }
  }

  <li class="crew" class.is-waiting={crew.turn == :forming}>
    <SeatHolder seat="Navigator" player={crew.navigator} address={@navigators_address}/>
    <SeatHolder seat="Driver" player={crew.driver} address={@drivers_address}/>
    <div class="row crew-state">
      if crew.turn == :forming and rally.step is :admit | :organize {
        <button class="ghost small" aria-label="Turn away {@name}" on.click={await turn_away()}>
          "Turn away"
        </button>
        if @is_full {
          <button
            class="primary small"
            aria-label="Admit {@name}"
            disabled={@navigators_address is none or @drivers_address is none}
            on.click={await Server.pairs.admit(rally.id, @decision.seen)}
          >
            "Admit"
          </button>
        }
      } else if rally.step == :enter and not @is_full {
        <button class="small" on.click={await Server.pairs.join(rally.id, @decision.seen)}>
          if crew.driver is none { "Drive for {@name}" } else { "Navigate for {@name}" }
        </button>
        <small class="muted">{address_warning}</small>
      } else {
        <span class="badge">{progress_of(rally, crew, @is_full)}</span>
      }
    </div>
  </li>
}

fn address_of(player: Player?, addresses: Map<Text, Text>) -> Text? {
  addresses.get(try player?.id)
}

fn progress_of(rally: Summary, crew: Crew, is_full: Bool) -> Text {
  state = state_of(crew.turn, is_full, rally.status == :over)
  if not are_several(rally.stages) or crew.turn is :forming | :finished { return state }
  if rally.status == :over {
    "Stopped on stage {crew.stage}"
  } else {
    "Stage {crew.stage} · {state}"
  }
}

table state_of(turn: Turn, is_full: Bool, is_over: Bool) -> Str {
  :finished | _     | _    => "Finished"
  _         | _     | true => "Didn't finish"
  :forming  | false | _    => "Needs a partner"
  :forming  | true  | _    => "Waiting to be admitted"
  :writing  | _     | _    => "Writing notes"
  :driving  | _     | _    => "Ready to drive"
}

view SeatHolder(seat: Str, player: Player?, address: Text?) {
  <div class="seat">
    if player is some(holder) {
      <Avatar name={holder.name}/>
      <div>
        <strong>{holder.name}</strong>
        if address is some(email) { <div class="address">{email}</div> }
        <small>{seat}</small>
      </div>
    } else {
      <span class="free"><Icon name={icons.user_plus}/></span>
      <div><span class="muted">"Free seat"</span><small>{seat}</small></div>
    }
  </div>
}
