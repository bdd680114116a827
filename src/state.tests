// These tests break each rule in `State.rules` on purpose. The mutations never do, so nothing else
// would notice if a rule were weakened or removed.
import ../share/road { short_road }

// Org is still building one rally, has opened another, and has closed a third.
fn sample_state() -> State {
  var sample = State {}
  for status in Status.all {
    sample.rallies.insert(status.name, rally_of("org", status))
    sample.roads.insert(status.name, Private(status.name, SavedRoad { road: short_road() }))
  }

  sample
}

fn rally_of(organizer_id: Str, status: Status) -> Rally {
  terms = Terms { title: "Col de Turini", surface: :gravel, word_limit: 5 }
  Rally { organizer_id, terms, length: 500, status }
}

// Returns whether the rules let `user_id` make this edit to the sample.
fn is_allowed(user_id: Str, role: Int = 0, make_edit: fn(edit State)) -> Bool {
  before = sample_state()
  var after = copy before, tx = saved_state.fake_tx(user_id, Moment.epoch(), role)
  make_edit(edit after)
  saved_state.run_rules(before, after, edit tx)
  tx.broken_rule is none
}

test "only staff can set someone else's name" {
  expect is_allowed("ann", db => db.names.put("ann", "Ann"))
  expect not is_allowed("bo", db => db.names.put("ann", "Ann"))
  expect is_allowed("bo", Role.staff.rank(), db => db.names.put("ann", "Ann"))
}

test "only its organizer changes a rally" {
  expect is_allowed("org", db => db.rallies.put("building", rally_of("org", :open)))
  expect not is_allowed("bo", db => db.rallies.put("building", rally_of("org", :open)))
  expect not is_allowed(each("org", "bo"), db => db.rallies.put("building", rally_of("bo", :open)))
  expect not is_allowed("bo", db => db.rallies.put("new", rally_of("org", :building)))
}

test "all that can happen to an open rally is that it's closed" {
  expect is_allowed("org", db => db.rallies.put("open", rally_of("org", :over)))
  expect not is_allowed("org", db => db.rallies.put("open", rally_of("org", :building)))
  expect not is_allowed("org", db => db.rallies.put("over", rally_of("org", :open)))
  expect not is_allowed("org", db => db.rallies.remove(each("open", "over")))
  expect not is_allowed("org", db => {
    _ = db.rallies.update("open", rally => { rally.terms.word_limit = 6 })
  })
}

test "only its organizer changes a road, and not once it's open" {
  expect is_allowed("org", db => db.roads.remove("building"))
  expect not is_allowed("bo", db => db.roads.remove("building"))
  expect not is_allowed("org", db => db.roads.put("open", Private("open", SavedRoad {
    road: Road {},
  })))
}
