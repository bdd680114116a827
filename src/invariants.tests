// These tests break each invariant on purpose, as rules.tests does each rule.
import ../share/road { Road, short_road }
import ./samples { add_run, broken_by, move_pair, rally_of, set_road, staged_sample, true_run }

test "a stage is as long as its road" {
  rule = "a stage is as long as its road"
  sample = rally_of("org", :building)
  shorter = Road { pieces: short_road().pieces[..2].list() }
  expect broken_by("org", db => set_road(edit db, "building", shorter)) == rule
  expect broken_by(
    "org",
    db => db.rallies.put("building", rally_of("org", :building, each(400, 600))),
  ) == rule

  expect broken_by("org", db => db.rallies.put("new", sample)) == rule
  expect broken_by("org", db => db.roads.remove(("building", 1))) == rule
  expect broken_by("org", db => db.rallies.remove("building")) == rule
  expect rule == broken_by("org", before: staged_sample(), db => {
    _ = db.rallies.update("building", rally => {
      rally.stages = each(rally.stages.reversed(), rally.stages[..2].list())
    })
  })

  expect broken_by("org", db => db.rallies.put("new", rally_of("org", :building, 0))) is none
  expect broken_by("org", db => {
    set_road(edit db, "building", shorter)
    db.rallies.put("building", rally_of("org", :building, 400))
  }) is none
}

test "a rally that has opened has every road" {
  rule = "a rally that has opened has every road"
  expect rule == broken_by("org", db => {
    if each(true, false) {
      db.roads.remove(("building", 1))
    } else {
      set_road(edit db, "building", Road {})
    }

    db.rallies.put("building", rally_of("org", :open, 0))
  })

  expect rule == broken_by("org", before: staged_sample(), db => {
    db.roads.remove(("building", 3))
    _ = db.rallies.update("building", rally => {
      rally.stages[2].length = 0
      rally.status = :open
    })
  })
}

test "a pair that has handed over has notes" {
  rule = "a pair that has handed over has notes"
  blank = Private("open", SavedNotes { pinned: [] })
  expect rule == broken_by("writing-nav", db => {
    if each(true, false) {
      db.notes.remove(("open", 1, "writing"))
    } else {
      db.notes.put(("open", 1, "writing"), blank)
    }

    move_pair(edit db, :writing, :driving)
  })
}

// The rules stop any change from making such rows, so this checks them as a start would.
test "a pair has a run on just the stages that are behind it" {
  var sample = staged_sample()
  expect runs_are_in_order(State {}, sample)
  if each(true, false) {
    sample.runs.remove(("open", each(1..=3), "finished"))
  } else {
    add_run(edit sample, ("open", each(2, 3), each("driving", "missing")), true_run(2))
  }

  expect not runs_are_in_order(State {}, sample)
}
