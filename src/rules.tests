// These tests break each of `State.rules` on purpose, in the order that it has them. The mutations
// never do, so nothing else would notice if one were weakened or removed.
import ../share/road { Road, short_road }
import ../share/run { Run }
import ../share/terms { StageNumber }
import ./samples {
  add_run, broken_by, move_pair, rally_of, sample_state, set_road, staged_sample, swapped_sample,
  true_run, write_note,
}
import ./state { AttemptKey, Offer, Status, Turn }

// ## Names

test "only staff can set someone else's name" {
  rule = "only staff can set someone else's name"
  expect broken_by("ann", db => db.names.put("ann", "Ann")) is none
  expect broken_by("bo", db => db.names.put("ann", "Ann")) == rule
  expect broken_by("bo", Role.staff.rank(), db => db.names.put("ann", "Ann")) is none
}

// ## Rallies and roads

const organizers_rule = "only its organizer changes a rally, or staff with no seat close it"

fn delete_rally(edit db: State, id: Str) {
  db.rallies.remove(id)
  db.roads.remove((id, 1))
}

test "only its organizer changes a rally" {
  (rule, rank) = (organizers_rule, each(Role.all).rank())
  expect broken_by("org", rank, db => db.rallies.put("building", rally_of("org", :open))) is none
  expect broken_by("bo", rank, db => db.rallies.put("building", rally_of("org", :open))) == rule
  expect broken_by(each("org", "bo"), rank, db => db.rallies.put("building", rally_of("bo", :open)))
    == rule
  expect broken_by("bo", rank, db => db.rallies.put("new", rally_of("org", :building))) == rule
  expect broken_by("bo", rank, db => db.rallies.put("building", rally_of("org", :over))) == rule
  expect broken_by("bo", rank, db => db.rallies.put("open", rally_of("bo", :over))) == rule
  expect broken_by("bo", rank, db => delete_rally(edit db, each("building", "open"))) == rule
}

fn close_open_rally(edit db: State) { db.rallies.put("open", rally_of("org", :over)) }

test "staff and admins with no seat may close a rally too" {
  (rule, rank) = (organizers_rule, each(Role.staff, Role.admin).rank())
  expect broken_by("bo", rank, db => close_open_rally(edit db)) is none
  expect broken_by("bo", db => close_open_rally(edit db)) == rule
  for turn in Turn.all {
    for seated in ["{turn.name}-nav", "{turn.name}-dri"] {
      expect broken_by(seated, rank, db => close_open_rally(edit db)) == rule
    }
  }

  // Nor can they leave a seat or take one as they close it.
  expect rule == broken_by("forming-dri", rank, db => {
    db.pairs.put(("open", "forming"), Pair { navigator_id: "forming-nav" })
    close_open_rally(edit db)
  })

  expect rule == broken_by("bo", rank, db => {
    db.pairs.put(("open", "new"), Pair { driver_id: "bo" })
    close_open_rally(edit db)
  })
}

test "a rally is built, then open, then over" {
  rule = "a rally is built, then open, then over"
  expect broken_by("org", db => db.rallies.put("open", rally_of("org", :over))) is none
  expect broken_by("org", db => db.rallies.put("open", rally_of("org", :building))) == rule
  expect broken_by("org", db => db.rallies.put("over", rally_of("org", :open))) == rule
  expect broken_by("org", db => db.rallies.put("building", rally_of("org", :over))) == rule
  expect broken_by("org", db => db.rallies.put("new", rally_of("org", each(:open, :over)))) == rule
  expect broken_by("org", db => db.rallies.remove(each("open", "over"))) == rule
  expect rule == broken_by("org", db => {
    _ = db.rallies.update("open", rally => { rally.stages[0].word_limit = 6 })
  })

  var reworded = rally_of("org", :over)
  reworded.stages[0].surface = :snow
  expect broken_by("org", db => db.rallies.put(each("open", "over"), reworded)) == rule
}

test "an open rally's stages can't be moved or removed" {
  expect "a rally is built, then open, then over"
    == broken_by("org", before: staged_sample(), db => {
      _ = db.rallies.update("open", rally => {
        rally.stages = each(rally.stages.reversed(), rally.stages[..2].list())
      })
    })
}

// The sample, in which Ann also has this many rallies at each status.
fn with_anns_rallies(building: Int, open: Int, over: Int) -> State {
  var sample = sample_state()
  for (status, count) in [(Status.building, building), (Status.open, open), (Status.over, over)] {
    for i in 0..count {
      sample.rallies.insert("{status.name}-{i}", rally_of("ann", status))
      set_road(edit sample, "{status.name}-{i}", short_road())
    }
  }

  sample
}

test "nobody starts an eleventh rally under way" {
  (building, open) = (each(0..=11), each(0..=11))
  before = with_anns_rallies(building, open, each(0, 11))
  unbuilt = rally_of("ann", :building, 0)
  broken = broken_by("ann", before: before, db => db.rallies.put("new", unbuilt))
  if building + open < 10 {
    expect broken is none
  } else {
    expect broken == "nobody starts an eleventh rally under way"
  }
}

test "someone who is over the limit can still open, close and delete their rallies" {
  expect none == broken_by("ann", before: with_anns_rallies(12, 12, 0), db => {
    db.rallies.put("building-0", rally_of("ann", :open))
    db.rallies.put("open-0", rally_of("ann", :over))
    delete_rally(edit db, "building-1")
  })
}

test "a road is locked once its rally opens" {
  rule = "a road is locked once its rally opens"
  backward = Road { pieces: short_road().pieces.reversed() }
  expect broken_by("org", db => delete_rally(edit db, "building")) is none
  expect broken_by("bo", db => db.roads.remove(("building", 1))) == rule
  expect broken_by("org", db => set_road(edit db, "building", backward)) is none
  expect broken_by("org", db => set_road(edit db, each("open", "over"), each(Road {}, backward)))
    == rule
}

// ## Seats

// The pair that's driving a rally's only stage commits this run.
fn finish(edit db: State, driven: Run = true_run(1), rally_id: Str = "open") {
  move_pair(edit db, :driving, :finished, rally_id: rally_id)
  add_run(edit db, (rally_id, 1, "driving"), driven)
}

test "pairs play in someone else's open rally" {
  rule = "pairs play in someone else's open rally"
  expect broken_by("bo", db => db.pairs.put(("open", "new"), Pair { driver_id: "bo" })) is none
  for seated in [Pair { driver_id: "org" }, Pair { navigator_id: "org" }] {
    expect broken_by("org", db => db.pairs.put(("open", "new"), seated)) == rule
  }

  for id in ["building", "over", "missing"] {
    expect broken_by("bo", db => db.pairs.put((id, "new"), Pair { driver_id: "bo" })) == rule
  }

  expect broken_by("writing-nav", db => move_pair(edit db, :writing, :driving, rally_id: "over"))
    == rule
  expect broken_by("driving-dri", db => finish(edit db, rally_id: "over")) == rule
}

test "people take and leave their own seats, and only until they're admitted" {
  rule = "people take and leave their own seats"
  expect broken_by("cy", db => db.pairs.put(("open", "new"), Pair { driver_id: "bo" })) == rule
  alone = Pair { navigator_id: "forming-nav" }
  expect broken_by("forming-dri", db => db.pairs.put(("open", "forming"), alone)) is none
  expect broken_by("forming-nav", db => db.pairs.put(("open", "forming"), alone)) == rule
  expect broken_by("org", db => db.pairs.remove(("open", "forming"))) is none
  expect broken_by("bo", db => db.pairs.remove(("open", "forming"))) == rule
  expect broken_by(each("org", "writing-nav"), db => db.pairs.remove(("open", "writing"))) == rule

  swapped = Pair { navigator_id: "writing-dri", driver_id: "writing-nav", turn: :driving }
  expect broken_by("writing-nav", db => db.pairs.put(("open", "writing"), swapped)) == rule
}

// ## Swaps

fn offer_from(maker_id: Str) -> Offer { Offer { id: "1", maker_id } }

// The sample with stages, with an offer to the pair at this turn.
fn with_offer(turn: Turn, stage: StageNumber, maker_id: Str) -> State {
  var sample = staged_sample()
  sample.offers.put(("open", stage, turn.name), offer_from(maker_id))
  sample
}

fn take_up(edit db: State, turn: Turn, stage: StageNumber) {
  _ = db.pairs.update(("open", turn.name), pair => { pair.swapped.add(stage) })
  db.offers.remove(("open", stage, turn.name))
}

test "a stage's seats are fixed once it's reached, even if both partners agree" {
  (turn, stage) = (each(Turn.writing, :driving, :finished), each(1..=3))
  before = with_offer(turn, stage, "{turn.name}-nav")
  broken = broken_by("{turn.name}-dri", before: before, db => take_up(edit db, turn, stage))
  if stage == 3 and turn != :finished {
    expect broken is none
  } else {
    expect broken == "a stage's seats are fixed once it's reached"
  }
}

test "a swap takes one partner's offer for that stage, and the other's acceptance" {
  rule = "a swap takes both partners' consent"
  offered = with_offer(:writing, 3, "writing-nav")
  for user_id in ["writing-nav", "org", "driving-dri"] {
    expect broken_by(user_id, before: offered, db => take_up(edit db, :writing, 3)) == rule
  }

  for before in [
    staged_sample(),
    with_offer(:writing, 2, "writing-nav"),
    with_offer(:writing, 3, "org"),
    with_offer(:driving, 3, "writing-nav"),
  ] {
    expect broken_by("writing-dri", before: before, db => take_up(edit db, :writing, 3)) == rule
  }

  // An offer that stayed could be accepted twice.
  expect rule == broken_by("writing-dri", before: offered, db => {
    _ = db.pairs.update(("open", "writing"), pair => { pair.swapped.add(3) })
  })

  expect rule == broken_by("bo", db => {
    db.pairs.put(("open", "new"), Pair { driver_id: "bo", swapped: Set.of([StageNumber(2)]) })
  })
}

test "swapping back takes consent too" {
  var before = staged_sample()
  take_up(edit before, :writing, 3)
  expect "a swap takes both partners' consent" == broken_by("writing-dri", before: before, db => {
    _ = db.pairs.update(("open", "writing"), pair => { pair.swapped = Set() })
  })
}

test "only an admitted pair's partners make or end its offers, in an open rally" {
  rule = "only partners make or end their offers"
  key: AttemptKey = ("open", 3, "writing")
  offered = with_offer(:writing, 3, "writing-nav")
  for user_id in ["writing-nav", "writing-dri", "org", "driving-nav"] {
    expected: Text? = if user_id.starts_with("writing") { none } else { rule }
    expect broken_by(
      user_id,
      before: staged_sample(),
      db => db.offers.put(key, offer_from(user_id)),
    ) == expected
    expect broken_by(user_id, before: offered, db => db.offers.remove(key)) == expected
  }

  expect broken_by(
    "writing-dri",
    before: staged_sample(),
    db => db.offers.put(key, offer_from("writing-nav")),
  ) == rule
  expect rule == broken_by(
    "writing-dri",
    before: offered,
    db => db.offers.put(key, offer_from("writing-dri")),
  )
  for (id, stage, pair) in [
    ("open", 3, "forming"), ("open", 4, "writing"), ("over", 3, "writing"),
  ] {
    maker_id = "{pair}-nav"
    expect broken_by(
      maker_id,
      before: staged_sample(),
      db => db.offers.put((id, stage, pair), offer_from(maker_id)),
    ) == rule
  }
}

// ## Turns

const turns_rule = "a pair moves on one turn at a time"

test "a pair moves on one turn at a time" {
  rule = turns_rule
  expect broken_by("org", db => move_pair(edit db, :forming, :writing)) is none
  expect broken_by("forming-nav", db => move_pair(edit db, :forming, :writing)) == rule
  expect broken_by("writing-nav", db => move_pair(edit db, :writing, :driving)) is none
  expect broken_by(each("org", "writing-dri"), db => move_pair(edit db, :writing, :driving)) == rule
  expect broken_by(each("org", "driving-nav"), db => move_pair(edit db, :driving, :writing)) == rule
  expect broken_by("finished-dri", db => move_pair(edit db, :finished, :driving)) == rule
}

test "a pair takes the stages in order, and finishes only on the last" {
  (from, to, stage) = (each(Turn.all), each(Turn.all[1..].list()), each(1..=4))
  if to == from and staged_sample().pairs.get(("open", from.name))?.stage == stage { return }

  mover = ["org", "writing-nav", "driving-dri", "finished-dri"][Int(from)]
  broken = broken_by(mover, before: staged_sample(), db => {
    move_pair(edit db, from, to, stage: stage)
    if from == :driving { add_run(edit db, ("open", 2, "driving"), true_run(2)) }
  })

  if (from, to, stage) is (:forming, :writing, 1)
      | (:writing, :driving, 2)
      | (:driving, :writing, 3) {
    expect broken is none
  } else {
    expect broken == turns_rule
  }
}

test "no pair goes on past the last stage" {
  expect turns_rule == broken_by("driving-dri", db => {
    move_pair(edit db, :driving, :writing, stage: 2)
    add_run(edit db, ("open", 1, "driving"), true_run(1))
  })
}

test "only the driver finishes a pair" {
  expect broken_by(each("org", "driving-nav"), db => finish(edit db)) == turns_rule
}

test "on a swapped stage, only the other partner hands over or drives" {
  before = swapped_sample()
  for (writer, driver, expected) in [
    ("writing-dri", "driving-nav", none),
    ("writing-nav", "driving-dri", some(Text(turns_rule))),
  ] {
    expect expected == broken_by(writer, before: before, db => {
      move_pair(edit db, :writing, :driving, stage: 2)
    })

    expect expected == broken_by(driver, before: before, db => {
      move_pair(edit db, :driving, :writing, stage: 3)
      add_run(edit db, ("open", 2, "driving"), true_run(2))
    })
  }
}

// ## Notes

const lock_rule = "notes lock once they're handed over"

test "only the navigator writes notes, and they lock once they're handed over" {
  rule = lock_rule
  expect broken_by("writing-nav", db => write_note(edit db, :writing, 0, "go")) is none
  for turn in [Turn.forming, :driving, :finished] {
    expect broken_by("{turn.name}-nav", db => write_note(edit db, turn, 0, "go")) == rule
  }

  expect broken_by(each("org", "writing-dri"), db => write_note(edit db, :writing, 0, "go")) == rule
  expect broken_by("driving-nav", db => db.notes.remove(("open", 1, "driving"))) == rule
  expect broken_by("writing-nav", db => write_note(edit db, :writing, 0, "go", "over")) == rule
}

// Writes a note for the pair that's writing, in a sample with stages.
fn broken_by_note(user_id: Str, before: State, stage: StageNumber, at: Int, text: Str) -> Text? {
  broken_by(user_id, before: before, db => write_note(edit db, :writing, at, text, stage: stage))
}

test "notes go only on the stage that the pair is on, from whoever navigates there" {
  expect broken_by_note("writing-nav", staged_sample(), each(1, 3), 0, "stop") == lock_rule
  expect broken_by_note("writing-dri", swapped_sample(), 2, 0, "on") is none
  expect broken_by_note("writing-nav", swapped_sample(), 2, 0, "on") == lock_rule
}

test "notes fit the word limit and the road" {
  rule = "notes fit the word limit and the road"
  expect broken_by("writing-nav", db => write_note(edit db, :writing, 499, "1 2 3 4 5")) is none
  expect broken_by("writing-nav", db => write_note(edit db, :writing, 0, "1 2 3 4 5 6")) == rule
  expect broken_by("writing-nav", db => write_note(edit db, :writing, 500, "go")) == rule

  // The second stage allows a word more, and is shorter.
  expect broken_by_note("writing-nav", staged_sample(), 2, 99, "1 2 3 4 5 6") is none
  expect broken_by_note("writing-nav", staged_sample(), 2, 0, "1 2 3 4 5 6 7") == rule
  expect broken_by_note("writing-nav", staged_sample(), 2, 100, "stop") == rule
}

// ## Runs

const one_run_rule = "a driver has one run, which never changes"

test "a driver has one run, which never changes" {
  rule = one_run_rule
  expect broken_by("driving-dri", db => finish(edit db)) is none
  expect broken_by("driving-dri", db => move_pair(edit db, :driving, :finished)) == rule
  expect broken_by("driving-dri", db => add_run(edit db, ("open", 1, "driving"), true_run(1)))
    == rule
  expect broken_by(
    "finished-dri",
    db => add_run(edit db, ("open", 1, "finished"), true_run(1, speed: 40)),
  ) == rule
  expect broken_by(each("org", "finished-dri"), db => db.runs.remove(("open", 1, "finished")))
    == rule
}

test "a run goes only on the stage that the pair is on" {
  for stage in [1, 3] {
    expect one_run_rule == broken_by("driving-dri", before: staged_sample(), db => {
      move_pair(edit db, :driving, :writing, stage: 3)
      if each(true, false) { add_run(edit db, ("open", 2, "driving"), true_run(2)) }
      add_run(edit db, ("open", stage, "driving"), true_run(2))
    })
  }
}

test "a run is what the car makes of its plan on that road" {
  rule = "a run is what the car makes of its plan on that road"
  on_faster_road = drive(:gravel, [200, 200, 200, 200, 200], [60, 60, 60, 60, 60])
  on_shorter_road = drive(:gravel, [160, 160, 160], [60, 60, 60])
  expect broken_by("driving-dri", db => finish(edit db, each(on_faster_road, on_shorter_road)))
    == rule

  // The first stage is gravel, but the second is snow.
  expect rule == broken_by("driving-dri", before: staged_sample(), db => {
    move_pair(edit db, :driving, :writing, stage: 3)
    add_run(edit db, ("open", 2, "driving"), drive(:gravel, [160], [60]))
  })
}
