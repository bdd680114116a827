// Swapping seats for a stage. One partner offers, and the swap is made when the other accepts.
import calls { Seen }
import server/backend { Tx, User }
import ../share/terms { StageNumber, stage_numbers }
import ./access { Entry }
import ./account
import ./sight { drives, has_earned_road, navigates }
import ./state { AttemptKey, Offer, Pair, PairKey, Seat, State }

pub data WaitingOffer { id: Text, is_own: Bool }

// One stage, as one partner sees it. Each mutation takes the one that was on their screen, so a
// late or repeated click can't answer a newer offer, or offer a seat that they no longer have.
pub data Seating { key stage: StageNumber, own_seat: Seat, may_swap: Bool, offer: WaitingOffer? }

pub data Lineup { own_name: Text, partner_name: Text, stages: List<Seating> }

fn key_of(own: Entry, stage: StageNumber) -> AttemptKey { (own.key.0, stage, own.key.1) }

// An offer lapses once its stage can't be swapped.
fn seating(db: State, user: User, own: Entry, stage: StageNumber) -> Seating {
  may_swap = access.may_swap(db, own, stage)
  waiting = if may_swap { db.offers.get(key_of(own, stage)) } else { none }
  Seating {
    stage,
    own_seat: own.seat_on(stage),
    may_swap,
    offer: waiting.map(it => WaitingOffer { id: it.id, is_own: access.is_own_offer(user, it) }),
  }
}

// The seats of the user's own pair.
export query lineup(user: User, db: State, rally_id: Text) -> Lineup {
  own = access.admitted_entry(db, user, rally_id)
  Lineup {
    own_name: account.name_of(db, user.id),
    partner_name: account.name_of(db, own.partner_id() else panic("an admitted pair is full")),
    stages: stage_numbers(access.rally(db, user, rally_id).stages.size)
      .map(stage => seating(db, user, own, stage)),
  }
}

export mutation offer(
  user: User,
  edit db: State,
  edit tx: Tx,
  rally_id: Text,
  seen: Seen<Seating>,
) {
  // An offer changes no seat, and is only for the stage that was named.
  claim identical(db, State { ..old db, offers: db.offers })
  claim every key: AttemptKey {
    key.1 == seen.value.stage or identical(db.offers.row(key), (old db).offers.row(key))
  }

  stage = seen.value.stage
  own = access.entry_to_swap(db, user, rally_id, stage)
  if db.offers.has(key_of(own, stage)) {
    fail calls.invalid("An offer to swap for that stage is already waiting.")
  }

  seen.check_unchanged(seating(db, user, own, stage))
  db.offers.put(key_of(own, stage), Offer { id: tx.new_id(), maker_id: user.id })
}

export mutation accept(user: User, edit db: State, rally_id: Text, seen: Seen<Seating>) {
  // The caller's pair trades seats on the stage that they named, by the offer that they saw.
  claim if succeeds {
    any pair_id: Text {
      (old db).offers.row((rally_id, seen.value.stage, pair_id)) is some(taken)
        and seen.value.offer?.id == taken.id
        and is_only_swap(old db, db, user.id, (rally_id, pair_id), seen.value.stage)
    }
  }

  // No note or run changes, and so no time or place does.
  claim identical(db, State { ..old db, pairs: db.pairs, offers: db.offers })

  // Nobody is shown a road by a swap, or is put back to drive one that they could have seen.
  claim every player: Text {
    every number: StageNumber {
      has_earned_road(db, player, rally_id, number)
        == has_earned_road(old db, player, rally_id, number)
    }
  }

  stage = seen.value.stage
  own = access.entry_to_swap(db, user, rally_id, stage)
  access.check_may_accept(own, seen_offer(db, user, own, seen))
  var pair = own.pair
  if pair.swapped.has(stage) { pair.swapped.swap_remove(stage) } else { pair.swapped.add(stage) }
  db.pairs.put(own.key, pair)
  db.offers.remove(key_of(own, stage))
}

// Withdraws the user's own offer, or declines their partner's.
export mutation call_off(user: User, edit db: State, rally_id: Text, seen: Seen<Seating>) {
  claim identical(db, State { ..old db, offers: db.offers })

  own = access.entry_to_swap(db, user, rally_id, seen.value.stage)
  _ = seen_offer(db, user, own, seen)
  db.offers.remove(key_of(own, seen.value.stage))
}

fn seen_offer(db: State, user: User, own: Entry, seen: Seen<Seating>) -> Offer {
  waiting = db.offers.get(key_of(own, seen.value.stage))
    else fail calls.invalid("That offer is no longer waiting.")
  seen.check_unchanged(seating(db, user, own, seen.value.stage))
  waiting
}

// ## What's claimed

// The user's pair has traded seats on this stage, and nothing else about any pair has changed.
spec fn is_only_swap(
  before: State,
  after: State,
  user_id: Str,
  key: PairKey,
  stage: StageNumber,
) -> Bool {
  before.pairs.row(key) is some(was)
    and after.pairs.row(key) is some(now)
    and navigates(now, user_id, stage) == drives(was, user_id, stage)
    and navigates(now, user_id, stage) != navigates(was, user_id, stage)
    and identical(now, Pair { ..was, swapped: now.swapped })
    and (every other: StageNumber {
      other == stage or now.swapped.has(other) == was.swapped.has(other)
    })
    and every other: PairKey {
      other == key or identical(after.pairs.row(other), before.pairs.row(other))
    }
}
