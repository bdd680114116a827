// These tests break each rule and invariant on purpose. The mutations never do, so nothing else
// would notice if one were weakened or removed.
import ../share/car { Speed }
import ../share/notes { Note }
import ../share/road { one_straight, short_road }
import ../share/run { drive }

// Org is still building one rally, has opened another, and has closed a third. The last two have a
// pair at each turn, such as writing-nav and writing-dri, with its notes and its run.
pub fn sample_state() -> State {
  var sample = State {}
  for status in Status.all {
    id = status.name
    sample.rallies.insert(id, rally_of("org", status))
    set_road(edit sample, id, short_road())
    if status == :building { continue }
    for turn in Turn.all {
      sample.pairs.insert((id, turn.name), pair_at(turn))
      if turn != :forming { write_note(edit sample, turn, 0, "flat out", rally_id: id) }
    }

    add_run(edit sample, :finished, short_road().safe_speeds(), rally_id: id)
  }

  sample
}

fn pair_at(turn: Turn) -> Pair {
  Pair { navigator_id: "{turn.name}-nav", driver_id: "{turn.name}-dri", turn }
}

fn rally_of(organizer_id: Str, status: Status, length: Size = 500) -> Rally {
  only = Stage { surface: :gravel, word_limit: 5, length }
  Rally { organizer_id, title: "Col de Turini", stages: [only], status }
}

fn set_road(edit db: State, rally_id: Str, built: Road) {
  db.roads.put((rally_id, 1), Private(rally_id, SavedRoad { road: built }))
}

fn delete_rally(edit db: State, id: Str) {
  db.rallies.remove(id)
  db.roads.remove((id, 1))
}

fn set_turn(edit db: State, from: Turn, to: Turn, rally_id: Str = "open") {
  db.pairs.put((rally_id, from.name), Pair { ..pair_at(from), turn: to })
}

fn write_note(
  edit db: State,
  turn: Turn,
  at: Int,
  text: Str,
  rally_id: Str = "open",
  stage: StageNumber = 1,
) {
  pinned: List<PinnedNote> = [PinnedNote { id: "1", note: Note { at, text } }]
  db.notes.put((rally_id, stage, turn.name), Private(rally_id, SavedNotes { pinned }))
}

fn add_run(
  edit db: State,
  turn: Turn,
  safe_speeds: [Speed],
  speed: Speed = 60,
  rally_id: Str = "open",
) {
  driven = drive(:gravel, safe_speeds, List.filled(safe_speeds.size, speed))
  db.runs.put((rally_id, 1, turn.name), Private(rally_id, SavedRun { run: driven }))
}

fn finish(edit db: State, safe_speeds: [Speed], rally_id: Str = "open") {
  set_turn(edit db, :driving, :finished, rally_id: rally_id)
  add_run(edit db, :driving, safe_speeds, rally_id: rally_id)
}

// Returns the first rule that `user_id` would break by making this edit to the sample. The tests
// name the rule, or a weakened one could hide behind another that happens to refuse the same edit.
fn broken_by(
  user_id: Str,
  role: Int = 0,
  before: State = sample_state(),
  make_edit: fn(edit State),
) -> Text? {
  var after = copy before, tx = saved_state.fake_tx(user_id, Moment.epoch(), role)
  make_edit(edit after)
  saved_state.run_rules(before, after, edit tx)
  tx.broken_rule.map(broken => Text(broken.text()))
}

test "only staff can set someone else's name" {
  rule = "only staff can set someone else's name"
  expect broken_by("ann", db => db.names.put("ann", "Ann")) is none
  expect broken_by("bo", db => db.names.put("ann", "Ann")) == rule
  expect broken_by("bo", Role.staff.rank(), db => db.names.put("ann", "Ann")) is none
}

const organizers_rule = "only its organizer changes a rally, or staff with no seat close it"

test "only its organizer changes a rally" {
  (rule, rank) = (organizers_rule, each(Role.all).rank())
  expect broken_by("org", rank, db => db.rallies.put("building", rally_of("org", :open))) is none
  expect broken_by("bo", rank, db => db.rallies.put("building", rally_of("org", :open))) == rule
  expect broken_by(each("org", "bo"), rank, db => db.rallies.put("building", rally_of("bo", :open)))
    == rule
  expect broken_by("bo", rank, db => db.rallies.put("new", rally_of("org", :building))) == rule
  expect broken_by("bo", rank, db => db.rallies.put("building", rally_of("org", :over))) == rule
  expect broken_by("bo", rank, db => db.rallies.put("open", rally_of("bo", :over))) == rule
  expect broken_by("bo", rank, db => delete_rally(edit db, each("building", "open"))) == rule
}

fn close_open_rally(edit db: State) { db.rallies.put("open", rally_of("org", :over)) }

test "staff and admins with no seat may close a rally too" {
  (rule, rank) = (organizers_rule, each(Role.staff, Role.admin).rank())
  expect broken_by("bo", rank, db => close_open_rally(edit db)) is none
  expect broken_by("bo", db => close_open_rally(edit db)) == rule
  for turn in Turn.all {
    for seated in ["{turn.name}-nav", "{turn.name}-dri"] {
      expect broken_by(seated, rank, db => close_open_rally(edit db)) == rule
    }
  }

  // Nor can they leave a seat or take one as they close it.
  expect rule == broken_by("forming-dri", rank, db => {
    db.pairs.put(("open", "forming"), Pair { navigator_id: "forming-nav" })
    close_open_rally(edit db)
  })

  expect rule == broken_by("bo", rank, db => {
    db.pairs.put(("open", "new"), Pair { driver_id: "bo" })
    close_open_rally(edit db)
  })
}

test "a rally is built, then open, then over" {
  rule = "a rally is built, then open, then over"
  expect broken_by("org", db => db.rallies.put("open", rally_of("org", :over))) is none
  expect broken_by("org", db => db.rallies.put("open", rally_of("org", :building))) == rule
  expect broken_by("org", db => db.rallies.put("over", rally_of("org", :open))) == rule
  expect broken_by("org", db => db.rallies.put("building", rally_of("org", :over))) == rule
  expect broken_by("org", db => db.rallies.put("new", rally_of("org", each(:open, :over)))) == rule
  expect broken_by("org", db => db.rallies.remove(each("open", "over"))) == rule
  expect rule == broken_by("org", db => {
    _ = db.rallies.update("open", rally => { rally.stages[0].word_limit = 6 })
  })

  var reworded = rally_of("org", :over)
  reworded.stages[0].surface = :snow
  expect broken_by("org", db => db.rallies.put(each("open", "over"), reworded)) == rule
}

// The sample, in which Ann also has this many rallies at each status.
fn with_anns_rallies(building: Int, open: Int, over: Int) -> State {
  var sample = sample_state()
  for (status, count) in [(Status.building, building), (Status.open, open), (Status.over, over)] {
    for i in 0..count {
      sample.rallies.insert("{status.name}-{i}", rally_of("ann", status))
      set_road(edit sample, "{status.name}-{i}", short_road())
    }
  }

  sample
}

test "nobody starts an eleventh rally under way" {
  (building, open) = (each(0..=11), each(0..=11))
  before = with_anns_rallies(building, open, each(0, 11))
  unbuilt = rally_of("ann", :building, 0)
  broken = broken_by("ann", before: before, db => db.rallies.put("new", unbuilt))
  if building + open < 10 {
    expect broken is none
  } else {
    expect broken == "nobody starts an eleventh rally under way"
  }
}

test "someone who is over the limit can still open, close and delete their rallies" {
  expect none == broken_by("ann", before: with_anns_rallies(12, 12, 0), db => {
    db.rallies.put("building-0", rally_of("ann", :open))
    db.rallies.put("open-0", rally_of("ann", :over))
    delete_rally(edit db, "building-1")
  })
}

test "a road is locked once its rally opens" {
  rule = "a road is locked once its rally opens"
  backward = Road { pieces: short_road().pieces.reversed() }
  expect broken_by("org", db => delete_rally(edit db, "building")) is none
  expect broken_by("bo", db => db.roads.remove(("building", 1))) == rule
  expect broken_by("org", db => set_road(edit db, "building", backward)) is none
  expect broken_by("org", db => set_road(edit db, each("open", "over"), each(Road {}, backward)))
    == rule
}

test "pairs play in someone else's open rally" {
  rule = "pairs play in someone else's open rally"
  expect broken_by("bo", db => db.pairs.put(("open", "new"), Pair { driver_id: "bo" })) is none
  for seated in [Pair { driver_id: "org" }, Pair { navigator_id: "org" }] {
    expect broken_by("org", db => db.pairs.put(("open", "new"), seated)) == rule
  }

  for id in ["building", "over", "missing"] {
    expect broken_by("bo", db => db.pairs.put((id, "new"), Pair { driver_id: "bo" })) == rule
  }

  expect broken_by("writing-nav", db => set_turn(edit db, :writing, :driving, "over")) == rule
  expect broken_by("driving-dri", db => finish(edit db, short_road().safe_speeds(), "over")) == rule
}

test "people take and leave their own seats, and only until they're admitted" {
  rule = "people take and leave their own seats"
  expect broken_by("cy", db => db.pairs.put(("open", "new"), Pair { driver_id: "bo" })) == rule
  alone = Pair { navigator_id: "forming-nav" }
  expect broken_by("forming-dri", db => db.pairs.put(("open", "forming"), alone)) is none
  expect broken_by("forming-nav", db => db.pairs.put(("open", "forming"), alone)) == rule
  expect broken_by("org", db => db.pairs.remove(("open", "forming"))) is none
  expect broken_by("bo", db => db.pairs.remove(("open", "forming"))) == rule
  expect broken_by(each("org", "writing-nav"), db => db.pairs.remove(("open", "writing"))) == rule

  swapped = Pair { navigator_id: "writing-dri", driver_id: "writing-nav", turn: :driving }
  expect broken_by("writing-nav", db => db.pairs.put(("open", "writing"), swapped)) == rule
}

test "a pair moves on one turn at a time" {
  rule = "a pair moves on one turn at a time"
  expect broken_by("org", db => set_turn(edit db, :forming, :writing)) is none
  expect broken_by("forming-nav", db => set_turn(edit db, :forming, :writing)) == rule
  expect broken_by("writing-nav", db => set_turn(edit db, :writing, :driving)) is none
  expect broken_by(each("org", "writing-dri"), db => set_turn(edit db, :writing, :driving)) == rule
  expect broken_by(each("org", "driving-nav"), db => set_turn(edit db, :driving, :writing)) == rule
  expect broken_by("finished-dri", db => set_turn(edit db, :finished, :driving)) == rule
}

test "only the navigator writes notes, and they lock once they're handed over" {
  rule = "notes lock once they're handed over"
  expect broken_by("writing-nav", db => write_note(edit db, :writing, 0, "go")) is none
  for turn in [Turn.forming, :driving, :finished] {
    expect broken_by("{turn.name}-nav", db => write_note(edit db, turn, 0, "go")) == rule
  }

  expect broken_by(each("org", "writing-dri"), db => write_note(edit db, :writing, 0, "go")) == rule
  expect broken_by("driving-nav", db => db.notes.remove(("open", 1, "driving"))) == rule
  expect broken_by("writing-nav", db => write_note(edit db, :writing, 0, "go", "over")) == rule
}

test "notes fit the word limit and the road" {
  rule = "notes fit the word limit and the road"
  expect broken_by("writing-nav", db => write_note(edit db, :writing, 499, "1 2 3 4 5")) is none
  expect broken_by("writing-nav", db => write_note(edit db, :writing, 0, "1 2 3 4 5 6")) == rule
  expect broken_by("writing-nav", db => write_note(edit db, :writing, 500, "go")) == rule
}

test "a driver has one run, which never changes" {
  rule = "a driver has one run, which never changes"
  safe_speeds = short_road().safe_speeds()
  expect broken_by("driving-dri", db => finish(edit db, safe_speeds)) is none
  expect broken_by(each("org", "driving-nav"), db => finish(edit db, safe_speeds))
    == "a pair moves on one turn at a time"
  expect broken_by("driving-dri", db => set_turn(edit db, :driving, :finished)) == rule
  expect broken_by("driving-dri", db => add_run(edit db, :driving, safe_speeds)) == rule
  expect broken_by("finished-dri", db => add_run(edit db, :finished, safe_speeds, 40)) == rule
  expect broken_by(each("org", "finished-dri"), db => db.runs.remove(("open", 1, "finished")))
    == rule
}

test "a run is what the car makes of its plan on that road" {
  rule = "a run is what the car makes of its plan on that road"
  expect broken_by("driving-dri", db => finish(edit db, [200, 200, 200, 200, 200])) == rule
  expect broken_by("driving-dri", db => finish(edit db, [160, 160, 160])) == rule
}

test "a stage is as long as its road" {
  rule = "a stage is as long as its road"
  sample = rally_of("org", :building)
  shorter = Road { pieces: short_road().pieces[..2].list() }
  expect broken_by("org", db => set_road(edit db, "building", shorter)) == rule
  expect broken_by(
    "org",
    db => db.rallies.put("building", rally_of("org", :building, each(400, 600))),
  ) == rule

  expect broken_by("org", db => db.rallies.put("new", sample)) == rule
  expect broken_by("org", db => db.roads.remove(("building", 1))) == rule
  expect broken_by("org", db => db.rallies.remove("building")) == rule

  expect broken_by("org", db => db.rallies.put("new", rally_of("org", :building, 0))) is none
  expect broken_by("org", db => {
    set_road(edit db, "building", shorter)
    db.rallies.put("building", rally_of("org", :building, 400))
  }) is none
}

test "a rally that has opened has every road" {
  rule = "a rally that has opened has every road"
  expect rule == broken_by("org", db => {
    if each(true, false) {
      db.roads.remove(("building", 1))
    } else {
      set_road(edit db, "building", Road {})
    }

    db.rallies.put("building", rally_of("org", :open, 0))
  })
}

test "a pair that has handed over has notes" {
  rule = "a pair that has handed over has notes"
  blank = Private("open", SavedNotes { pinned: [] })
  expect rule == broken_by("writing-nav", db => {
    if each(true, false) {
      db.notes.remove(("open", 1, "writing"))
    } else {
      db.notes.put(("open", 1, "writing"), blank)
    }

    set_turn(edit db, :writing, :driving)
  })
}

// ## Several stages

// The sample, with three stages in each rally. Each admitted pair has driven the first and is at
// its turn on the second, except that the one that has finished has driven them all.
pub fn staged_sample() -> State {
  var sample = sample_state()
  second = Stage { surface: :snow, word_limit: 6, length: 100 }
  for status in Status.all {
    id = status.name
    _ = sample.rallies.update(id, rally => { rally.stages = [rally.stages[0], second, second] })
    for stage in 2..=3 {
      sample.roads.put((id, stage), Private(id, SavedRoad { road: one_straight() }))
    }

    if status == :building { continue }
    for turn in [Turn.writing, :driving, :finished] {
      pair = Pair { ..pair_at(turn), stage: if turn == :finished { 3 } else { 2 } }
      sample.pairs.put((id, turn.name), pair)
      add_run(edit sample, turn, short_road().safe_speeds(), rally_id: id)
      for stage in 2..=pair.stage {
        write_note(edit sample, turn, 0, "go", rally_id: id, stage: stage)
        if turn == :finished { drive_straight(edit sample, (id, stage, turn.name)) }
      }
    }
  }

  sample
}

fn drive_straight(edit db: State, key: AttemptKey, surface: Surface = :snow) {
  db.runs.put(key, Private(key.0, SavedRun { run: drive(surface, [160], [60]) }))
}

fn broken_on_stages(user_id: Str, make_edit: fn(edit State)) -> Text? {
  broken_by(user_id, before: staged_sample(), make_edit)
}

fn move_pair(edit db: State, from: Turn, to: Turn, stage: StageNumber) {
  db.pairs.put(("open", from.name), Pair { ..pair_at(from), turn: to, stage })
}

test "a pair takes the stages in order, and finishes only on the last" {
  (from, to, stage) = (each(Turn.all), each(Turn.all[1..].list()), each(1..=4))
  if staged_sample().pairs.get(("open", from.name)) == Pair { ..pair_at(from), turn: to, stage } {
    return
  }

  mover = ["org", "writing-nav", "driving-dri", "finished-dri"][Int(from)]
  broken = broken_on_stages(mover, db => {
    move_pair(edit db, from, to, stage)
    if from == :driving { drive_straight(edit db, ("open", 2, "driving")) }
  })

  if (from, to, stage) is (:forming, :writing, 1)
      | (:writing, :driving, 2)
      | (:driving, :writing, 3) {
    expect broken is none
  } else {
    expect broken == "a pair moves on one turn at a time"
  }
}

test "no pair goes on past the last stage" {
  expect "a pair moves on one turn at a time" == broken_by("driving-dri", db => {
    move_pair(edit db, :driving, :writing, 2)
    add_run(edit db, :driving, short_road().safe_speeds())
  })
}

test "notes go only on the stage that the pair is on, and fit that stage" {
  expect broken_on_stages(
    "writing-nav",
    db => write_note(edit db, :writing, 99, "1 2 3 4 5 6", stage: 2),
  ) is none
  expect broken_on_stages(
    "writing-nav",
    db => write_note(edit db, :writing, 0, "stop", stage: each(1, 3)),
  ) == "notes lock once they're handed over"
  for (at, text) in [(100, "stop"), (0, "1 2 3 4 5 6 7")] {
    expect broken_on_stages("writing-nav", db => write_note(edit db, :writing, at, text, stage: 2))
      == "notes fit the word limit and the road"
  }
}

test "a run goes only on the stage that the pair is on, with that stage's surface" {
  for stage in [1, 3] {
    expect "a driver has one run, which never changes" == broken_on_stages("driving-dri", db => {
      move_pair(edit db, :driving, :writing, 3)
      if each(true, false) { drive_straight(edit db, ("open", 2, "driving")) }
      drive_straight(edit db, ("open", stage, "driving"))
    })
  }

  expect "a run is what the car makes of its plan on that road"
    == broken_on_stages("driving-dri", db => {
      move_pair(edit db, :driving, :writing, 3)
      drive_straight(edit db, ("open", 2, "driving"), :gravel)
    })
}

test "every stage needs its road to open, and is locked afterward" {
  expect "a rally that has opened has every road" == broken_on_stages("org", db => {
    db.roads.remove(("building", 3))
    _ = db.rallies.update("building", rally => {
      rally.stages[2].length = 0
      rally.status = :open
    })
  })

  for (id, rule) in [
    ("building", "a stage is as long as its road"),
    ("open", "a rally is built, then open, then over"),
  ] {
    expect rule == broken_on_stages("org", db => {
      _ = db.rallies.update(id, rally => {
        rally.stages = each(rally.stages.reversed(), rally.stages[..2].list())
      })
    })
  }
}

// The rules stop any change from making such rows, so this checks them as a start would.
test "a pair has a run on just the stages that are behind it" {
  var sample = staged_sample()
  expect invariants.runs_are_in_order(State {}, sample)
  if each(true, false) {
    sample.runs.remove(("open", each(1..=3), "finished"))
  } else {
    drive_straight(edit sample, ("open", each(2, 3), each("driving", "missing")))
  }

  expect not invariants.runs_are_in_order(State {}, sample)
}

// ## Swapped seats

// The sample with stages, in which each admitted pair has swapped seats for stage 2.
pub fn swapped_sample() -> State {
  var sample = staged_sample()
  for id in ["open", "over"] {
    for turn in Turn.all[1..] {
      _ = sample.pairs.update((id, turn.name), pair => { pair.swapped.add(2) })
    }
  }

  sample
}

test "on a swapped stage, only the other partner writes, hands over or drives" {
  (before, turns) = (swapped_sample(), "a pair moves on one turn at a time")
  is_right = each(true, false)
  (writer, driver) = if is_right {
    ("writing-dri", "driving-nav")
  } else {
    ("writing-nav", "driving-dri")
  }

  wrote = broken_by(writer, before: before, db => write_note(edit db, :writing, 0, "on", stage: 2))
  handed_over = broken_by(writer, before: before, db => {
    _ = db.pairs.update(("open", "writing"), pair => { pair.turn = :driving })
  })

  drove = broken_by(driver, before: before, db => {
    _ = db.pairs.update(("open", "driving"), pair => { (pair.turn, pair.stage) = (:writing, 3) })
    drive_straight(edit db, ("open", 2, "driving"))
  })

  if is_right {
    expect wrote is none and handed_over is none and drove is none
  } else {
    expect wrote == "notes lock once they're handed over"
      and handed_over == turns
      and drove == turns
  }
}

fn offer_from(maker_id: Str) -> Offer { Offer { id: "1", maker_id } }

// The sample with stages, with an offer to the pair at this turn.
fn with_offer(turn: Turn, stage: StageNumber, maker_id: Str) -> State {
  var sample = staged_sample()
  sample.offers.put(("open", stage, turn.name), offer_from(maker_id))
  sample
}

fn take_up(edit db: State, turn: Turn, stage: StageNumber) {
  _ = db.pairs.update(("open", turn.name), pair => { pair.swapped.add(stage) })
  db.offers.remove(("open", stage, turn.name))
}

test "a stage's seats are fixed once it's reached, even if both partners agree" {
  (turn, stage) = (each(Turn.writing, :driving, :finished), each(1..=3))
  before = with_offer(turn, stage, "{turn.name}-nav")
  broken = broken_by("{turn.name}-dri", before: before, db => take_up(edit db, turn, stage))
  if stage == 3 and turn != :finished {
    expect broken is none
  } else {
    expect broken == "a stage's seats are fixed once it's reached"
  }
}

test "a swap takes one partner's offer for that stage, and the other's acceptance" {
  rule = "a swap takes both partners' consent"
  offered = with_offer(:writing, 3, "writing-nav")
  for user_id in ["writing-nav", "org", "driving-dri"] {
    expect broken_by(user_id, before: offered, db => take_up(edit db, :writing, 3)) == rule
  }

  for before in [
    staged_sample(),
    with_offer(:writing, 2, "writing-nav"),
    with_offer(:writing, 3, "org"),
    with_offer(:driving, 3, "writing-nav"),
  ] {
    expect broken_by("writing-dri", before: before, db => take_up(edit db, :writing, 3)) == rule
  }

  // An offer that stayed could be accepted twice.
  expect rule == broken_by("writing-dri", before: offered, db => {
    _ = db.pairs.update(("open", "writing"), pair => { pair.swapped.add(3) })
  })

  expect rule == broken_by("bo", db => {
    db.pairs.put(("open", "new"), Pair { driver_id: "bo", swapped: Set.of([StageNumber(2)]) })
  })
}

test "swapping back takes consent too" {
  var before = staged_sample()
  take_up(edit before, :writing, 3)
  expect "a swap takes both partners' consent" == broken_by("writing-dri", before: before, db => {
    _ = db.pairs.update(("open", "writing"), pair => { pair.swapped = Set() })
  })
}

test "only an admitted pair's partners make or end its offers, in an open rally" {
  rule = "only partners make or end their offers"
  key: AttemptKey = ("open", 3, "writing")
  offered = with_offer(:writing, 3, "writing-nav")
  for user_id in ["writing-nav", "writing-dri", "org", "driving-nav"] {
    expected: Text? = if user_id.starts_with("writing") { none } else { rule }
    expect broken_on_stages(user_id, db => db.offers.put(key, offer_from(user_id))) == expected
    expect broken_by(user_id, before: offered, db => db.offers.remove(key)) == expected
  }

  expect broken_on_stages("writing-dri", db => db.offers.put(key, offer_from("writing-nav")))
    == rule
  expect rule == broken_by(
    "writing-dri",
    before: offered,
    db => db.offers.put(key, offer_from("writing-dri")),
  )
  for (id, stage, pair) in [
    ("open", 3, "forming"), ("open", 4, "writing"), ("over", 3, "writing"),
  ] {
    maker_id = "{pair}-nav"
    expect broken_on_stages(maker_id, db => db.offers.put((id, stage, pair), offer_from(maker_id)))
      == rule
  }
}
