// Saved data that's made by hand, for the tests that need no server, and the edits that they make.
import server/private_rows { Private }
import server/saved_state
import ../share/car { Speed }
import ../share/notes { Note, PinnedNote }
import ../share/road { Road, one_straight, short_road }
import ../share/run { Run, drive }
import ../share/terms { StageNumber }
import ./state {
  AttemptKey, Pair, Rally, SavedNotes, SavedRoad, SavedRun, Stage, State, Status, Turn,
}

// Org is still building one rally, has opened another, and has closed a third. The last two have a
// pair at each turn, such as writing-nav and writing-dri, with its notes and its run. Each rally is
// named after its status, and each pair after its turn.
pub fn sample_state() -> State {
  var sample = State {}
  for status in Status.all {
    id = status.name
    sample.rallies.insert(id, rally_of("org", status))
    set_road(edit sample, id, short_road())
    if status == :building { continue }
    for turn in Turn.all {
      pair = Pair { navigator_id: "{turn.name}-nav", driver_id: "{turn.name}-dri", turn }
      sample.pairs.insert((id, turn.name), pair)
      if turn != :forming { write_note(edit sample, turn, 0, "flat out", rally_id: id) }
    }

    add_run(edit sample, (id, 1, "finished"), true_run(1))
  }

  sample
}

// The sample, with three stages in each rally. Each admitted pair has driven the first and is at
// its turn on the second, except that the one that has finished has driven them all.
pub fn staged_sample() -> State {
  var sample = sample_state()
  second = Stage { surface: :snow, word_limit: 6, length: 100 }
  for status in Status.all {
    id = status.name
    _ = sample.rallies.update(id, rally => { rally.stages = [rally.stages[0], second, second] })
    for stage in 2..=3 { set_road(edit sample, id, one_straight(), stage: stage) }
    if status == :building { continue }
    for turn in [Turn.writing, :driving, :finished] {
      reached = if turn == :finished { 3 } else { 2 }
      move_pair(edit sample, turn, turn, stage: reached, rally_id: id)
      add_run(edit sample, (id, 1, turn.name), true_run(1))
      for stage in 2..=reached {
        write_note(edit sample, turn, 0, "go", rally_id: id, stage: stage)
        if turn == :finished {
          add_run(edit sample, (id, stage, turn.name), true_run(stage))
        }
      }
    }
  }

  sample
}

// The sample with stages, in which each admitted pair has swapped seats for stage 2.
pub fn swapped_sample() -> State {
  var sample = staged_sample()
  for id in ["open", "over"] {
    for turn in Turn.all[1..] {
      _ = sample.pairs.update((id, turn.name), pair => { pair.swapped.add(2) })
    }
  }

  sample
}

pub fn rally_of(organizer_id: Str, status: Status, length: Size = 500) -> Rally {
  only = Stage { surface: :gravel, word_limit: 5, length }
  Rally { organizer_id, title: "Col de Turini", stages: [only], status }
}

// What the car does at one speed on this stage of the samples.
pub fn true_run(stage: StageNumber, speed: Speed = 60) -> Run {
  if stage > 1 { return drive(:snow, one_straight().safe_speeds(), [speed]) }
  drive(:gravel, short_road().safe_speeds(), List.filled(5, speed))
}

// ## Edits

pub fn set_road(edit db: State, rally_id: Str, road: Road, stage: StageNumber = 1) {
  db.roads.put((rally_id, stage), Private(rally_id, SavedRoad { road }))
}

// Puts the pair that's named after `from` at this turn on this stage.
pub fn move_pair(
  edit db: State,
  from: Turn,
  to: Turn,
  stage: StageNumber = 1,
  rally_id: Str = "open",
) {
  pair = db.pairs.get((rally_id, from.name)) else panic("the sample has a pair at each turn")
  db.pairs.put((rally_id, from.name), Pair { ..pair, turn: to, stage })
}

pub fn write_note(
  edit db: State,
  turn: Turn,
  at: Int,
  text: Str,
  rally_id: Str = "open",
  stage: StageNumber = 1,
) {
  pinned: List<PinnedNote> = [PinnedNote { id: "1", note: Note { at, text } }]
  db.notes.put((rally_id, stage, turn.name), Private(rally_id, SavedNotes { pinned }))
}

pub fn add_run(edit db: State, key: AttemptKey, run: Run) {
  db.runs.put(key, Private(key.0, SavedRun { run }))
}

// Returns the first rule that `user_id` would break by making this edit to the sample. The tests
// name the rule, or a weakened one could hide behind another that happens to refuse the same edit.
pub fn broken_by(
  user_id: Str,
  role: Int = 0,
  before: State = sample_state(),
  make_edit: fn(edit State),
) -> Text? {
  var after = copy before, tx = saved_state.fake_tx(user_id, Moment.epoch(), role)
  make_edit(edit after)
  saved_state.run_rules(before, after, edit tx)
  tx.broken_rule.map(broken => Text(broken.text()))
}
