// How the saved rows have to agree with one another. `is_valid` says it of all of them, for the
// proofs. It's also checked for the rows that each change touches, and when a new release starts.
import server/private_rows { Private }
import ../share/terms { stage_numbers, max_stages }
import ./state { AttemptKey, Pair, Rally, SavedNotes, SavedRoad, StageKey, State }

pub spec fn is_valid(db: State) -> Bool {
  (every key: StageKey {
    has_true_length(key, db.rallies.row(key.0), db.roads.row(key))
  })
    and (every id: Text { has_roads_if_opened(db.rallies.row(id)) })
    and (every key: AttemptKey {
      has_notes_if_handed_over(key, db.pairs.row((key.0, key.2)), db.notes.row(key))
    })
    and (every key: AttemptKey {
      has_run_if_driven(key, db.pairs.row((key.0, key.2)), db.runs.row(key) is not none)
    })
}

pub proof fn new_state_is_valid() { claim is_valid(State {}) }

pub fn lengths_are_true(before: State, after: State) -> Bool {
  for_rallies = after.rallies.all_changes(before.rallies, (id, _, now) => {
    stage_numbers(max_stages)
      .all(stage => has_true_length((id, stage), now, after.roads.get((id, stage))))
  })

  for_roads = after.roads.all_changes(before.roads, (key, _, now) => {
    has_true_length(key, after.rallies.get(key.0), now)
  })

  for_rallies and for_roads
}

// A road needs a stage, and a stage with no road has no length.
pub fn has_true_length(key: StageKey, rally: Rally?, road: Private<SavedRoad>?) -> Bool {
  stage = rally?.stage(key.1)
  stored = road else return stage is none or stage?.length == 0
  stored.read(private_rows.read_as(key.0)) is some(saved)
    and stage?.length == saved.road.pieces.sum(piece => piece.length)
}

pub fn opened_have_roads(before: State, after: State) -> Bool {
  after.rallies.all_changes(before.rallies, (_, _, now) => has_roads_if_opened(now))
}

// By `has_true_length`, a stage that has a length has a road with a piece in it.
fn has_roads_if_opened(rally: Rally?) -> Bool {
  found = rally else return true
  found.status == :building or found.stages.all(stage => stage.length > 0)
}

pub fn handed_over_have_notes(before: State, after: State) -> Bool {
  for_pairs = after.pairs.all_changes(before.pairs, (key, _, now) => {
    stage_numbers(max_stages).all(stage => {
      attempt: AttemptKey = (key.0, stage, key.1)
      has_notes_if_handed_over(attempt, now, after.notes.get(attempt))
    })
  })

  for_notes = after.notes.all_changes(before.notes, (key, _, now) => {
    has_notes_if_handed_over(key, after.pairs.get((key.0, key.2)), now)
  })

  for_pairs and for_notes
}

fn has_notes_if_handed_over(key: AttemptKey, pair: Pair?, notes: Private<SavedNotes>?) -> Bool {
  if (pair?.turn_on(key.1) else :forming) is :forming | :writing { return true }
  notes is some(stored)
    and stored.read(private_rows.read_as(key.0)) is some(saved)
    and not saved.pinned.is_empty()
}

pub fn runs_are_in_order(before: State, after: State) -> Bool {
  for_pairs = after.pairs.all_changes(before.pairs, (key, _, now) => {
    stage_numbers(max_stages).all(stage => {
      attempt: AttemptKey = (key.0, stage, key.1)
      has_run_if_driven(attempt, now, after.runs.has(attempt))
    })
  })

  for_runs = after.runs.all_changes(before.runs, (key, _, now) => {
    has_run_if_driven(key, after.pairs.get((key.0, key.2)), now is not none)
  })

  for_pairs and for_runs
}

// A pair has a run on every stage that's behind it, and on no other.
fn has_run_if_driven(key: AttemptKey, pair: Pair?, has_run: Bool) -> Bool {
  has_run == (pair?.has_driven(key.1) == true)
}
