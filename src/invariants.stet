// How the saved rows have to agree with one another. `is_valid` says it of all of them, for the
// proofs. It's also checked for the rows that each change touches, and when a new release starts.
import server/private_rows { Private }
import ./state { Pair, PairKey, Rally, SavedNotes, SavedRoad, State }

pub spec fn is_valid(db: State) -> Bool {
  (every id: Text { has_true_length(id, db.rallies.row(id), db.roads.row(id)) })
    and (every id: Text { has_road_if_opened(db.rallies.row(id)) })
    and (every key: PairKey {
      has_notes_if_handed_over(key.0, db.pairs.row(key), db.notes.row(key))
    })
}

pub proof fn new_state_is_valid() { claim is_valid(State {}) }

pub fn lengths_are_true(before: State, after: State) -> Bool {
  for_rallies = after.rallies.all_changes(before.rallies, (id, _, now) => {
    has_true_length(id, now, after.roads.get(id))
  })

  for_roads = after.roads.all_changes(before.roads, (id, _, now) => {
    has_true_length(id, after.rallies.get(id), now)
  })

  for_rallies and for_roads
}

// A road needs a rally, and a rally with no road has no length.
fn has_true_length(id: Str, rally: Rally?, road: Private<SavedRoad>?) -> Bool {
  stored = road else return rally is none or rally?.length == 0
  stored.read(private_rows.read_as(id)) is some(saved)
    and rally?.length == saved.road.pieces.sum(piece => piece.length)
}

pub fn opened_have_roads(before: State, after: State) -> Bool {
  after.rallies.all_changes(before.rallies, (_, _, now) => has_road_if_opened(now))
}

// By `has_true_length`, a rally that has a length has a road with a piece in it.
fn has_road_if_opened(rally: Rally?) -> Bool {
  found = rally else return true
  found.status == :building or found.length > 0
}

pub fn handed_over_have_notes(before: State, after: State) -> Bool {
  for_pairs = after.pairs.all_changes(before.pairs, (key, _, now) => {
    has_notes_if_handed_over(key.0, now, after.notes.get(key))
  })

  for_notes = after.notes.all_changes(before.notes, (key, _, now) => {
    has_notes_if_handed_over(key.0, after.pairs.get(key), now)
  })

  for_pairs and for_notes
}

fn has_notes_if_handed_over(rally_id: Str, pair: Pair?, notes: Private<SavedNotes>?) -> Bool {
  if (pair?.turn else :forming) is :forming | :writing { return true }
  notes is some(stored)
    and stored.read(private_rows.read_as(rally_id)) is some(saved)
    and not saved.pinned.is_empty()
}
