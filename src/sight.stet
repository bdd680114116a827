// Who sees and does what, from NOTES.md, for the claims to use. It reads the saved rows itself and
// calls nothing in access.stet, so that a slip there can't change both.
import ./roles { Role }
import ./state { PairKey, Turn, State }

pub spec fn organizes(db: State, user_id: Str, rally_id: Str) -> Bool {
  db.rallies.row(rally_id)?.organizer_id == user_id
}

pub spec fn is_over(db: State, rally_id: Str) -> Bool { db.rallies.row(rally_id)?.status == :over }

pub spec fn is_open(db: State, rally_id: Str) -> Bool { db.rallies.row(rally_id)?.status == :open }

// Whether the user is in any of this rally's pairs, admitted or not.
pub spec fn has_seat(db: State, user_id: Str, rally_id: Str) -> Bool {
  any pair_id: Text {
    db.pairs.row((rally_id, pair_id)) is some(pair)
      and (pair.navigator_id == user_id or pair.driver_id == user_id)
  }
}

pub spec fn awaits_admission(db: State, user_id: Str, rally_id: Str) -> Bool {
  any pair_id: Text {
    db.pairs.row((rally_id, pair_id)) is some(pair)
      and pair.turn == :forming
      and (pair.navigator_id == user_id or pair.driver_id == user_id)
  }
}

pub spec fn may_end(db: State, user_id: Str, rank: Int, rally_id: Str) -> Bool {
  is_open(db, rally_id)
    and (organizes(db, user_id, rally_id)
      or (rank >= Role.staff.rank() and not has_seat(db, user_id, rally_id)))
}

// Whether the user is the driver of a pair in this rally that hasn't had its run.
pub spec fn has_yet_to_drive(db: State, user_id: Str, rally_id: Str) -> Bool {
  any pair_id: Text {
    db.pairs.row((rally_id, pair_id)) is some(pair)
      and pair.driver_id == user_id
      and pair.turn != :finished
  }
}

// Whether the user is a navigator whose driver may still have their run.
pub spec fn awaits_own_driver(db: State, user_id: Str, rally_id: Str) -> Bool {
  db.rallies.row(rally_id)?.status == :open and any pair_id: Text {
    db.pairs.row((rally_id, pair_id)) is some(pair)
      and pair.navigator_id == user_id
      and pair.turn != :finished
  }
}

// Whether it's too late for the user to drive in this rally, now or later. By `State.rules`, an
// organizer can't take a seat, and the seats of an admitted pair can't be left.
pub spec fn has_no_run_ahead(db: State, user_id: Str, rally_id: Str) -> Bool {
  organizes(db, user_id, rally_id) or any pair_id: Text {
    db.pairs.row((rally_id, pair_id)) is some(pair)
      and ((pair.navigator_id == user_id and pair.turn != :forming)
        or (pair.driver_id == user_id and pair.turn == :finished))
  }
}

pub spec fn has_earned_replays(db: State, user_id: Str, rally_id: Str) -> Bool {
  organizes(db, user_id, rally_id) or any pair_id: Text {
    db.pairs.row((rally_id, pair_id)) is some(pair) and match pair.turn {
      :forming => false
      :writing | :driving => pair.navigator_id == user_id and is_over(db, rally_id)
      :finished => pair.navigator_id == user_id or pair.driver_id == user_id
    }
  }
}

// Whether these notes are the ones that the user writes, or have been handed over to them.
pub spec fn holds_notes(db: State, user_id: Str, key: PairKey) -> Bool {
  db.pairs.row(key) is some(pair)
    and (pair.navigator_id == user_id
      or (pair.driver_id == user_id and pair.turn is :driving | :finished))
}
