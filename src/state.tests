// These tests break each rule in `State.rules` on purpose. The mutations never do, so nothing else
// would notice if a rule were weakened or removed.
import ../share/car { Speed }
import ../share/notes { Note }
import ../share/road { short_road }
import ../share/run { drive }

// Org is still building one rally, has opened another, and has closed a third. The open one has a
// pair at each stage, such as writing-nav and writing-dri.
fn sample_state() -> State {
  var sample = State {}
  for status in Status.all {
    sample.rallies.insert(status.name, rally_of("org", status))
    sample.roads.insert(status.name, Private(status.name, SavedRoad { road: short_road() }))
  }

  for stage in Stage.all { sample.pairs.insert(("open", stage.name), pair_at(stage)) }
  sample
}

fn pair_at(stage: Stage) -> Pair {
  Pair { navigator_id: "{stage.name}-nav", driver_id: "{stage.name}-dri", stage }
}

fn set_stage(edit db: State, from: Stage, to: Stage) {
  db.pairs.put(("open", from.name), Pair { ..pair_at(from), stage: to })
}

fn rally_of(organizer_id: Str, status: Status) -> Rally {
  terms = Terms { title: "Col de Turini", surface: :gravel, word_limit: 5 }
  Rally { organizer_id, terms, length: 500, status }
}

// Returns whether the rules let `user_id` make this edit to the sample.
fn is_allowed(user_id: Str, role: Int = 0, make_edit: fn(edit State)) -> Bool {
  before = sample_state()
  var after = copy before, tx = saved_state.fake_tx(user_id, Moment.epoch(), role)
  make_edit(edit after)
  saved_state.run_rules(before, after, edit tx)
  tx.broken_rule is none
}

test "only staff can set someone else's name" {
  expect is_allowed("ann", db => db.names.put("ann", "Ann"))
  expect not is_allowed("bo", db => db.names.put("ann", "Ann"))
  expect is_allowed("bo", Role.staff.rank(), db => db.names.put("ann", "Ann"))
}

test "only its organizer changes a rally" {
  expect is_allowed("org", db => db.rallies.put("building", rally_of("org", :open)))
  expect not is_allowed("bo", db => db.rallies.put("building", rally_of("org", :open)))
  expect not is_allowed(each("org", "bo"), db => db.rallies.put("building", rally_of("bo", :open)))
  expect not is_allowed("bo", db => db.rallies.put("new", rally_of("org", :building)))
}

test "an open rally can only be closed" {
  expect is_allowed("org", db => db.rallies.put("open", rally_of("org", :over)))
  expect not is_allowed("org", db => db.rallies.put("open", rally_of("org", :building)))
  expect not is_allowed("org", db => db.rallies.put("over", rally_of("org", :open)))
  expect not is_allowed("org", db => db.rallies.remove(each("open", "over")))
  expect not is_allowed("org", db => {
    _ = db.rallies.update("open", rally => { rally.terms.word_limit = 6 })
  })
}

test "a road is locked once its rally opens" {
  expect is_allowed("org", db => db.roads.remove("building"))
  expect not is_allowed("bo", db => db.roads.remove("building"))
  expect not is_allowed("org", db => db.roads.put("open", Private("open", SavedRoad {
    road: Road {},
  })))
}

test "pairs play in someone else's open rally" {
  expect is_allowed("bo", db => db.pairs.put(("open", "new"), Pair { driver_id: "bo" }))
  expect not is_allowed("org", db => db.pairs.put(("open", "new"), Pair { driver_id: "org" }))
  expect not is_allowed("bo", db => {
    db.pairs.put((each("building", "over", "missing"), "new"), Pair { driver_id: "bo" })
  })
}

test "people take and leave their own seats, and only until they're admitted" {
  expect not is_allowed("cy", db => db.pairs.put(("open", "new"), Pair { driver_id: "bo" }))
  alone = Pair { navigator_id: "forming-nav" }
  expect is_allowed("forming-dri", db => db.pairs.put(("open", "forming"), alone))
  expect not is_allowed("forming-nav", db => db.pairs.put(("open", "forming"), alone))
  expect is_allowed("org", db => db.pairs.remove(("open", "forming")))
  expect not is_allowed(each("org", "writing-nav"), db => db.pairs.remove(("open", "writing")))

  swapped = Pair { navigator_id: "writing-dri", driver_id: "writing-nav", stage: :driving }
  expect not is_allowed("writing-nav", db => db.pairs.put(("open", "writing"), swapped))
}

test "a pair moves on one turn at a time" {
  expect is_allowed("org", db => set_stage(edit db, :forming, :writing))
  expect not is_allowed("forming-nav", db => set_stage(edit db, :forming, :writing))
  expect is_allowed("writing-nav", db => set_stage(edit db, :writing, :driving))
  expect not is_allowed(each("org", "writing-dri"), db => set_stage(edit db, :writing, :driving))
  expect not is_allowed(each("org", "driving-nav"), db => set_stage(edit db, :driving, :writing))
  expect not is_allowed("finished-dri", db => set_stage(edit db, :finished, :driving))
}

fn write_note(edit db: State, stage: Stage, at: Int, text: Str) {
  pinned: List<PinnedNote> = [PinnedNote { id: "1", note: Note { at, text } }]
  db.notes.put(("open", stage.name), Private("open", SavedNotes { pinned }))
}

test "only the navigator writes notes, and they lock once they're handed over" {
  for stage in Stage.all {
    expect is_allowed("{stage.name}-nav", db => write_note(edit db, stage, 0, "go"))
      == (stage == :writing)
  }

  expect not is_allowed(each("org", "writing-dri"), db => write_note(edit db, :writing, 0, "go"))
}

test "notes fit the word limit and the road" {
  expect is_allowed("writing-nav", db => write_note(edit db, :writing, 499, "1 2 3 4 5"))
  expect not is_allowed("writing-nav", db => write_note(edit db, :writing, 0, "1 2 3 4 5 6"))
  expect not is_allowed("writing-nav", db => write_note(edit db, :writing, 500, "go"))
}

fn add_run(edit db: State, stage: Stage, safe_speeds: [Speed]) {
  driven = drive(:gravel, safe_speeds, List.filled(safe_speeds.size, Speed(60)))
  db.runs.put(("open", stage.name), Private("open", SavedRun { run: driven }))
}

fn finish(edit db: State, safe_speeds: [Speed]) {
  set_stage(edit db, :driving, :finished)
  add_run(edit db, :driving, safe_speeds)
}

test "a driver has one run, which never changes" {
  safe_speeds = short_road().safe_speeds()
  expect is_allowed("driving-dri", db => finish(edit db, safe_speeds))
  expect not is_allowed(each("org", "driving-nav"), db => finish(edit db, safe_speeds))
  expect not is_allowed("driving-dri", db => set_stage(edit db, :driving, :finished))
  expect not is_allowed("driving-dri", db => add_run(edit db, :driving, safe_speeds))
  expect not is_allowed("finished-dri", db => add_run(edit db, :finished, safe_speeds))
}

test "a run is what the car makes of its plan on that road" {
  expect not is_allowed("driving-dri", db => finish(edit db, [200, 200, 200, 200, 200]))
  expect not is_allowed("driving-dri", db => finish(edit db, [160, 160, 160]))
}
