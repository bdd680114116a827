// Who has which seat on each stage in the user's own pair, and the offers to swap.
import calls { Seen }
import ../../src/rallies { Summary }
import ../../src/swaps { Lineup, Seating }

pub view SeatList(rally: Summary) {
  live loaded = Server.swaps.lineup(rally.id)

  if @loaded is some(lineup) {
    <section>
      <h2>"Your seats"</h2>
      if rally.status == :open and rally.step != :review {
        <p class="muted">
          "You can swap seats for a stage until your pair reaches it, which shows its navigator the road. An offer that's still waiting then lapses."
        </p>
      }
      <ol class="list">
        for seating in lineup.stages {
          <SeatRow rally_id={rally.id} lineup={lineup} seating={seating}/>
        }
      </ol>
    </section>
  }
}

view SeatRow(rally_id: Text, lineup: Lineup, seating: Seating) {
  // allow(unchecked-edit): the row is meant to change as the partners answer each other.
  live seen = Seen.of(seating)
  live swap = "swap for stage {seating.stage}"
  live new_part = if seating.own_seat == :driver { "navigate" } else { "drive" }

  <li class="seating">
    <strong class="stage">"Stage {seating.stage}"</strong>
    <Holder label="Navigator" lineup={lineup} is_own={seating.own_seat == :navigator}/>
    <Holder label="Driver" lineup={lineup} is_own={seating.own_seat == :driver}/>
    if seating.offer is some(offer) {
      <div class="row swap">
        if offer.is_own {
          <span class="offer">"You've offered to swap, so that you'd {@new_part}."</span>
          <button
            class="small"
            aria-label="Withdraw the offer to {@swap}"
            on.click={await Server.swaps.call_off(rally_id, @seen)}
          >
            "Withdraw"
          </button>
        } else {
          <span class="offer">
            "{lineup.partner_name} offers to swap, so that you'd {@new_part}."
          </span>
          <button
            class="ghost small"
            aria-label="Decline the {@swap}"
            on.click={await Server.swaps.call_off(rally_id, @seen)}
          >
            "Decline"
          </button>
          <button
            class="primary small"
            aria-label="Accept the {@swap}"
            on.click={await Server.swaps.accept(rally_id, @seen)}
          >
            "Accept"
          </button>
        }
      </div>
    } else if seating.may_swap {
      <button
        class="small propose"
        aria-label="Offer to {@swap}"
        on.click={await Server.swaps.offer(rally_id, @seen)}
      >
        "Offer to swap"
      </button>
    }
  </li>
}

// Names needn't be unique, so the user's own is marked.
view Holder(label: Str, lineup: Lineup, is_own: Bool) {
  <div class="holder">
    <span>
      if is_own { "{lineup.own_name} (you)" } else { {lineup.partner_name} }
    </span>
    <small>{label}</small>
  </div>
}
