// Who sees and does what, from NOTES.md, for the claims to use. It reads the saved rows itself and
// calls nothing in access.stet, so that a slip there can't change both.
import server/private_rows
import ../share/terms { StageNumber }
import ./roles { Role }
import ./state { AttemptKey, Pair, State }

pub spec fn organizes(db: State, user_id: Str, rally_id: Str) -> Bool {
  db.rallies.row(rally_id)?.organizer_id == user_id
}

pub spec fn is_over(db: State, rally_id: Str) -> Bool { db.rallies.row(rally_id)?.status == :over }

pub spec fn is_open(db: State, rally_id: Str) -> Bool { db.rallies.row(rally_id)?.status == :open }

// Whether the user is in any of this rally's pairs, admitted or not.
pub spec fn has_seat(db: State, user_id: Str, rally_id: Str) -> Bool {
  any pair_id: Text {
    db.pairs.row((rally_id, pair_id)) is some(pair)
      and (pair.navigator_id == user_id or pair.driver_id == user_id)
  }
}

pub spec fn awaits_admission(db: State, user_id: Str, rally_id: Str) -> Bool {
  any pair_id: Text {
    db.pairs.row((rally_id, pair_id)) is some(pair)
      and pair.turn == :forming
      and (pair.navigator_id == user_id or pair.driver_id == user_id)
  }
}

pub spec fn may_end(db: State, user_id: Str, rank: Int, rally_id: Str) -> Bool {
  is_open(db, rally_id)
    and (organizes(db, user_id, rally_id)
      or (rank >= Role.staff.rank() and not has_seat(db, user_id, rally_id)))
}

pub spec fn navigates(pair: Pair, user_id: Str, stage: StageNumber) -> Bool {
  if pair.swapped.has(stage) { pair.driver_id == user_id } else { pair.navigator_id == user_id }
}

pub spec fn drives(pair: Pair, user_id: Str, stage: StageNumber) -> Bool {
  if pair.swapped.has(stage) { pair.navigator_id == user_id } else { pair.driver_id == user_id }
}

pub spec fn stages_reached(pair: Pair) -> Int {
  if pair.turn == :forming { 0 } else { pair.stage }
}

pub spec fn stages_handed_over(pair: Pair) -> Int {
  if pair.turn is :driving | :finished { pair.stage } else { pair.stage - 1 }
}

pub spec fn stages_driven(pair: Pair) -> Int {
  if pair.turn == :finished { pair.stage } else { pair.stage - 1 }
}

// Whether the user has either seat of a pair in this rally that hasn't got as far as this stage.
pub spec fn has_yet_to_reach(db: State, user_id: Str, rally_id: Str, stage: StageNumber) -> Bool {
  any pair_id: Text {
    db.pairs.row((rally_id, pair_id)) is some(pair)
      and (pair.navigator_id == user_id or pair.driver_id == user_id)
      and stage > stages_reached(pair)
  }
}

// Whether the user is the driver of a pair in this rally that hasn't had its run on this stage.
pub spec fn has_yet_to_drive(db: State, user_id: Str, rally_id: Str, stage: StageNumber) -> Bool {
  any pair_id: Text {
    db.pairs.row((rally_id, pair_id)) is some(pair)
      and drives(pair, user_id, stage)
      and stage > stages_driven(pair)
  }
}

// Whether the user is a navigator whose driver may still have their run on this stage.
pub spec fn awaits_own_driver(db: State, user_id: Str, rally_id: Str, stage: StageNumber) -> Bool {
  db.rallies.row(rally_id)?.status == :open and any pair_id: Text {
    db.pairs.row((rally_id, pair_id)) is some(pair)
      and navigates(pair, user_id, stage)
      and stage > stages_driven(pair)
  }
}

// It's too late for any of these people to drive this stage. By `State.rules`, an organizer can't
// take a seat, an admitted pair's seats can't be left, and those of a stage that it has reached
// can't be swapped.
pub spec fn has_earned_road(db: State, user_id: Str, rally_id: Str, stage: StageNumber) -> Bool {
  organizes(db, user_id, rally_id) or any pair_id: Text {
    db.pairs.row((rally_id, pair_id)) is some(pair)
      and ((navigates(pair, user_id, stage) and stage <= stages_reached(pair))
        or (drives(pair, user_id, stage) and stage <= stages_driven(pair)))
  }
}

pub spec fn has_earned_replays(db: State, user_id: Str, rally_id: Str, stage: StageNumber) -> Bool {
  organizes(db, user_id, rally_id) or any pair_id: Text {
    db.pairs.row((rally_id, pair_id)) is some(pair)
      and if stage <= stages_driven(pair) {
        pair.navigator_id == user_id or pair.driver_id == user_id
      } else {
        navigates(pair, user_id, stage) and stage <= stages_reached(pair) and is_over(db, rally_id)
      }
  }
}

// Whether these notes are the ones that the user writes, or have been handed over to them.
pub spec fn holds_notes(db: State, user_id: Str, key: AttemptKey) -> Bool {
  db.pairs.row((key.0, key.2)) is some(pair)
    and ((navigates(pair, user_id, key.1) and key.1 <= pair.stage)
      or (drives(pair, user_id, key.1) and key.1 <= stages_handed_over(pair)))
}

pub spec fn saved_total(db: State, key: AttemptKey) -> Int? {
  stored = try db.runs.row(key)
  stored.read(private_rows.read_as(key.0))?.run.total
}
