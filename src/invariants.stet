// How the saved rows have to agree with one another. `is_valid` says it of all of them, for the
// proofs. It's also checked for the rows that each change touches, and when a new release starts.
import server/private_rows { Private }
import ./state { Rally, SavedRoad, State }

pub spec fn is_valid(db: State) -> Bool {
  every id: Text { has_true_length(id, db.rallies.row(id), db.roads.row(id)) }
}

pub proof fn new_state_is_valid() { claim is_valid(State {}) }

pub fn lengths_are_true(before: State, after: State) -> Bool {
  after.rallies.all_changes(
    before.rallies,
    (id, _, now) => has_true_length(id, now, after.roads.get(id)),
  )
    and after.roads.all_changes(
      before.roads,
      (id, _, now) => has_true_length(id, after.rallies.get(id), now),
    )
}

// A road needs a rally, and a rally with no road has no length.
fn has_true_length(id: Str, rally: Rally?, road: Private<SavedRoad>?) -> Bool {
  stored = road else return rally is none or rally?.length == 0
  stored.read(private_rows.read_as(id)) is some(saved)
    and rally?.length == saved.road.pieces.sum(piece => piece.length)
}
