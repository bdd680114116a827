// Playing a rally of several stages.
import calls { Edit, Seen }
import tasks
import test_tabs { css }
import server/scenarios { wait }
import ../share/car { Speed }
import ../share/notes { Note }
import ./account { joined }
import ./helpers {
  Cast, brief, briefed_cast, hand_over_notes, navigators, new_cast, new_pair, p_and_q, pin_note,
  play_stage, reversed, roads_shown, steady, straights, swap, three_stages,
}
import ./main { play }
import ./pace_notes
import ./rallies
import ./roads { StageDesign }
import ./runs

with scenarios, test_tabs

test "a run takes a pair to the next stage, which has its own road, words and hand-over" {
  play(() => {
    cast = new_cast(:writing, three_stages())
    Cast { id, nav, dri, .. } = cast
    expect roads_shown(id, nav) == [1] and roads_shown(id, dri).is_empty()
    for stage in [2, 3] {
      expect pin_note(id, nav, 0, "go", stage: stage) fails e and e.kind is :forbidden
    }

    pair_id = play_stage(cast, 1, [100])
    expect roads_shown(id, nav) == [1, 2] and roads_shown(id, dri) == [1]
    expect dri.send(Server.runs.replay(id, 1, pair_id)).run.total == 718
    expect pin_note(id, nav, 0, "1 2 3 4 5 6 7 8 9 10 11", stage: 2) fails e
      and e.message == "That's 1 word more than you have left."
    pin_note(id, nav, 199, "1 2 3 4 5 6 7 8 9 10", stage: 2)
    expect dri.send(Server.runs.commit(id, 2, [70, 60])) fails e
      and e.message == "The notes haven't been handed over yet."

    hand_over_notes(id, nav, stage: 2)
    expect dri.send(Server.runs.commit(id, 3, [50])) fails e and e.kind is :forbidden
    _ = dri.send(Server.runs.commit(id, 2, [70, 60]))
    second = copy dri.send(Server.runs.replay(id, 2, pair_id)).run
    expect second.total == 2_055 and second.penalties() == 600 and second.readings[0] == 0
  })
}

test "a pair plays every stage through the page, and everyone sees which it's on" {
  play(() => {
    Cast { id, nav, dri, .. } = new_cast(:writing, three_stages())
    (navigator, driver) = (nav.open_tab("/rallies/{id}"), dri.open_tab("/"))
    onlooker = joined("bo").open_tab("/rallies/{id}")
    for i, total in ["0:08.13", "0:14.97", "0:16.48"] {
      stage = "Stage {i + 1}"
      expect onlooker.texts(css(".crew .badge")) == ["{stage} · Writing notes"]
      expect onlooker.has_text(css("main"), "times are sealed") == (i > 0)
      expect navigator.texts(css(".next-step .caption")) == ["{stage} of 3"]
      expect navigator.is_visible("Watch your stage {i} replay") == (i > 0)
      for button in ["Write the notes", "Pin a note at 0 m"] { navigator.click(button) }
      navigator.type("Note", stage)
      navigator.click("Pin it")
      expect navigator.is_visible(if i == 1 { "8 of 10 words left" } else { "3 of 5 words left" })
      for button in ["Hand over", "Hand them over"] { navigator.click(button) }

      driver.visit("/")
      expect driver.texts(css(".rally-card .badge")) == ["{stage} · Your turn to drive"]
      for link in ["Col de Turini", "Read the notes and drive"] { driver.click(link) }
      expect driver.texts(css(".slip-text")) == [stage]
      for button in ["Commit the run", "Drive it"] { driver.click(button) }
      expect driver.texts(css(".stats dd"))[0] == total and driver.is_visible("{stage} of 3")
      wait(5s)
    }

    expect onlooker.texts(css(".crew .badge")) == ["Finished"]
    navigator.click("Watch your stage 3 replay")
    expect navigator.texts(css(".stats dd"))[0] == "0:16.48"
  })
}

// ## Addresses

test "a stage's screens are at its number, and there are none past the last" {
  play(() => {
    Cast { id, nav, dri, .. } = briefed_cast()
    expect nav.open_tab("/rallies/{id}/stages/1/notes").count(css(".slip")) == 2
    expect dri.open_tab("/rallies/{id}/stages/1/drive").is_visible("Commit the run")
    pair_id = dri.send(Server.runs.commit(id, 1, steady))
    expect dri.open_tab("/rallies/{id}/stages/1/replays/{pair_id}").is_visible("0:42.13")
    expect dri.open_tab("/rallies/{id}/stages/2/replays/{pair_id}")
      .is_visible("There's no such stage.")
  })
}

test "an address that names no stage is stage 1's, wherever the pair is now" {
  play(() => {
    cast = p_and_q(straights(3)
      .map(it => StageDesign { ..it, surface: if it.id == 2 { :tarmac } else { :snow } }))

    Cast { id, nav: p, dri: q, .. } = cast
    swap(cast, 2)
    pin_note(id, p, 0, "go")
    hand_over_notes(id, p)
    pair_id = q.send(Server.runs.commit(id, 1, [100]))
    brief(reversed(cast), 2)

    tab = p.open_tab("/rallies/{id}/notes")
    expect tab.is_visible("Stage 1 of 3") and tab.is_visible("Your run is in")
    expect tab.texts(css(".slip-text")) == ["go"]

    tab.visit("/rallies/{id}/drive")
    expect tab.count(css("main input")) == 0
    tab.click("Read the notes and drive")
    expect tab.address() == "/rallies/{id}/stages/2/drive"
    expect tab.texts(css(".slip-text")) == ["go 2"]

    tab.visit("/rallies/{id}/replays/{pair_id}")
    expect tab.is_visible("Stage 1 of 3") and tab.texts(css(".stats dd"))[0] == "0:10.36"
    expect tab.is_visible("p navigated, and q drove.")
  })
}

// ## Screens that are out of date

const locked = "The notes have been handed over, so they're locked."
const spent = "You've already driven your one run."

test "notes and speeds from a tab that's still on stage 1 don't land on stage 2" {
  play(() => {
    cast = new_cast(:writing, straights(2))
    Cast { id, nav, dri, .. } = cast
    first: Text = each("/rallies/{id}/stages/1", "/rallies/{id}")
    old_notes = nav.open_tab("{first}/notes")
    old_notes.click("Pin a note at 0 m")
    old_notes.type("Note", "stale")
    old_notes.set_network(:offline)
    brief(cast, 1)
    old_speeds = dri.open_tab("{first}/drive")
    old_speeds.type("Speed for 0–100 m", "45")
    old_speeds.click("Commit the run")
    wait(2s)
    old_speeds.set_network(:offline)

    pair_id = dri.send(Server.runs.commit(id, 1, [100]))
    old_notes.click("Pin it")
    old_notes.set_network(:ok)
    wait(20s)
    expect old_notes.screen().contains(locked) and nav.send(Server.pace_notes.own(id, 2)).is_empty()
    expect old_notes.count(css(".road-book button")) == 0

    brief(cast, 2)
    old_speeds.click("Drive it")
    old_speeds.set_network(:ok)
    wait(20s)
    expect old_speeds.screen().contains(spent) and not old_speeds.is_visible("Commit the run")
    expect dri.send(Server.runs.replay(id, 1, pair_id)).run.total == 718
    old_speeds.click("Read the notes and drive")
    expect old_speeds.is_visible("Stage 2 of 2") and old_speeds.value("Speed for 0–100 m") == ""
  })
}

test "a change or a hand-over that was meant for stage 1 leaves stage 2 alone" {
  play(() => {
    cast = new_cast(:writing, straights(2))
    Cast { id, nav, .. } = cast
    play_stage(cast, 1, [100])
    pin_note(id, nav, 0, "go 1", stage: 2)
    pinned = nav.send(Server.pace_notes.own(id, 2))
    change = Edit.of(pinned[0].note, Note { at: 0, text: "stop" })
    expect nav.send(Server.pace_notes.reword(id, 1, pinned[0].id, change)) fails e
      and e.message == locked
    expect nav.send(Server.pace_notes.remove(id, 1, Seen.of(pinned[0]))) fails e
      and e.message == locked
    expect nav.send(Server.pace_notes.hand_over(id, 1, Seen.of(pinned))) fails e
      and e.message == locked
    expect nav.send(Server.pace_notes.own(id, 2)) == pinned
  })
}

test "runs that are committed at once move a pair on by one stage" {
  play(() => {
    cast = new_cast(:driving, straights(2))
    replies =
      tasks.map_index(4, i => cast.dri.post_call(Server.runs.commit(cast.id, 1 + i % 2, [100])))
    after = cast.dri.send(Server.rallies.one(cast.id))
    expect replies.count(reply => reply.status() == 200) == 1
    expect after.own_stage == 2 and after.step == :await_notes
  })
}

// ## Swapped seats

test "on a swapped stage each partner plays the other's part, and it's still one pair" {
  play(() => {
    cast = p_and_q()
    Cast { id, nav, dri, .. } = cast
    swap(cast, 2)
    play_stage(cast, 1, [100])
    (p, q) = (nav.open_tab("/rallies/{id}"), dri.open_tab("/rallies/{id}"))
    expect p.is_visible("Your navigator is writing") and p.texts(css(".crew strong")) == ["q", "p"]
    expect roads_shown(id, nav) == [1] and roads_shown(id, dri) == [1, 2]
    expect pin_note(id, nav, 0, "go", stage: 2) fails e
      and e.message == "Only your navigator can do that."
    for button in ["Write the notes", "Pin a note at 0 m"] { q.click(button) }
    q.type("Note", "left 60")
    for button in ["Pin it", "Hand over", "Hand them over"] { q.click(button) }
    expect dri.send(Server.runs.commit(id, 2, [70, 60])) fails e
      and e.message == "Only your driver can do that."

    wait(5s)
    p.click("Read the notes and drive")
    expect p.texts(css(".slip-text")) == ["left 60"]
    p.type("Speed for 0–100 m", "70")
    p.type("Speed for 100–200 m", "60")
    for button in ["Commit the run", "Drive it"] { p.click(button) }
    expect p.texts(css(".stats dd"))[0] == "0:20.55"
    expect roads_shown(id, nav) == [1, 2, 3] and roads_shown(id, dri) == [1, 2]

    play_stage(cast, 3, [50])
    q.reload()
    expect q.texts(css(".overall :is(.names, .stage-total, .total)"))
      == ["p & q", "0:07.18", "0:20.55", "0:10.93", "0:38.66"]
    for i, (navigator, driver) in [("p", "q"), ("q", "p"), ("p", "q")] {
      q.visit("/rallies/{id}/stages/{i + 1}")
      q.click("{navigator} & {driver}")
      expect q.texts(css("h1, .seats"))
        == ["{navigator} & {driver}", "{navigator} navigated, and {driver} drove."]
    }
  })
}

test "a pair that finishes swapped is named as it entered, and its rivals keep their seats" {
  play(() => {
    cast = p_and_q()
    rivals = new_pair(:writing, cast.id, cast.org, "r1", "r2")
    for stage in [2, 3] { swap(cast, stage) }
    expect navigators(cast) == "p q q" and navigators(rivals) == "r1 r1 r1"
    plans: List<List<Speed>> = [[100], [70, 60], [50]]
    for i, plan in plans {
      play_stage(if i == 0 { cast } else { reversed(cast) }, i + 1, plan)
      play_stage(rivals, i + 1, plan)
    }

    tab = cast.org.open_tab("/rallies/{cast.id}")
    expect tab.texts(css(".overall .names")) == ["p & q", "r1 & r2"]
    tab.click(css(".stage-list a", text: "Stage 3"))
    expect tab.texts(css("tbody .row-link")) == ["q & p", "r1 & r2"]
  })
}
