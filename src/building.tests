// Building a rally of several stages.
import calls { Edit, Seen }
import test_tabs { BrowserTab, css }
import server/scenarios { TestClient, wait }
import ../share/road { Piece, Road, one_straight }
import ./account { joined }
import ./helpers {
  built_rally, one_stage, opened_rally, save_stages, seen_design, straights, three_stages,
}
import ./main { play }
import ./roads { Design, StageDesign }

with scenarios, test_tabs

test "an organizer adds, removes and moves stages, and opens the rally once each has a road" {
  set_time_limit(2m)
  play(() => {
    org = joined("org")
    id = built_rally(org, one_stage(Road {}))
    tab = org.open_tab("/rallies/{id}/build")
    expect not tab.is_visible("Remove stage 1")
    for stage in [2, 0, 1].map(i => three_stages()[i]) {
      tab.type("Surface", stage.surface.label)
      tab.type("Words for each navigator", "{stage.word_limit}")
      for i, piece in stage.road.pieces {
        tab.click("Add a {piece.kind.label.lower_ascii()}")
        tab.type("Length of piece {i + 1}", "100 m")
        tab.type("Safe speed of piece {i + 1}", "{piece.safe_speed}")
      }

      tab.click("Add a stage")
    }

    for _ in 0..2 { tab.click("Add a stage") }
    expect tab.is_disabled("Add a stage") and tab.is_visible("A rally can have at most 6 stages.")
    for button in ["Save the stages", "Open the rally", "Open it"] { tab.click(button) }
    expect tab.screen().contains("Stage 4 has no road.")

    tab.click("Edit the stages")
    for number in [5, 5, 4] { tab.click("Remove stage {number}") }
    tab.press_in(css(".stage-order li:first-child > button"), "space")
    for key in ["down", "down", "space"] { tab.press(key) }
    expect tab.texts(css("form h2")) == ["Stage 3"] and tab.value("Surface") == "snow"
    for button in ["Save the stages", "Open the rally", "Open it"] { tab.click(button) }
    expect org.send(Server.roads.design(id)).stages.map(it => it.road.safe_speeds())
      == three_stages().map(it => it.road.safe_speeds())

    onlooker = joined("bo").open_tab("/rallies/{id}")
    expect onlooker.texts(css("header .facts li")) == ["3 stages", "0.4 km", "By org"]
    expect onlooker.texts(css(".stage-list .facts li")).join(" ")
      == "0.1 km Tarmac 5 words 0.2 km Gravel 10 words 0.1 km Snow 5 words"
  })
}

test "opening locks every stage, and shows no road to a member with no seat" {
  play(() => {
    (org, bo, stages) = (joined("org"), joined("bo"), three_stages())
    id = opened_rally(org, three_stages())
    extra: List<StageDesign> = [StageDesign { ..stages[2], id: 4, word_limit: 6 }]
    fewer = stages[..2].list()
    for changed in [stages + extra, fewer + extra, stages.reversed(), fewer] {
      expect save_stages(id, org, changed) fails e and e.message.contains("has already opened")
    }

    expect bo.send(Server.roads.design(id)) fails e and e.kind is :forbidden
    for stage in 1..=3 {
      expect bo.send(Server.roads.one(id, stage)) fails e and e.kind is :forbidden
    }
  })
}

// Such a Design can't be made, so this writes the request by hand.
test "a design has from one to six stages" {
  play(() => {
    (org, count) = (joined("org"), each(0, 1, 6, 7))
    id = built_rally(org, one_stage(Road {}))
    stage = `{"id":0,"surface":"tarmac","word_limit":8,"road":{"pieces":[]}}`
    designs = [1, count].map(
      n => `{"title":"Col de Turini","stages":[` + List.filled(n, stage).join(",") + "]}"
    )
    reply = org.post(
      "/_calls/roads/save",
      "\{\"id\":\"{id}\",\"change\":\{\"was\":{designs[0]},\"now\":{designs[1]}}}",
    )
    match count {
      0 => expect reply.contains("A rally needs at least one stage.")
      7 => expect reply.contains("A rally can have at most 6 stages.")
      else => expect org.send(Server.roads.design(id)).stages.size == count
    }
  })
}

test "a stage's road goes with it, and a rally of several stages can be deleted" {
  play(() => {
    org = joined("org")
    id = built_rally(org, three_stages())
    tab = org.open_tab("/rallies/{id}/build")
    for button in ["Remove stage 2", "Remove it", "Save the stages", "Stage 2"] {
      tab.click(button)
    }

    expect tab.texts(css(".sign")) == ["50"]
    expect org.send(Server.roads.one(id, 3)) fails e and e.message == "There's no such stage."

    // The screen of a stage that has gone says so.
    save_stages(id, org, three_stages()[..1].list())
    wait(5s)
    expect tab.is_visible("There's no such stage.")
    save_stages(id, org, three_stages())
    org.send(Server.roads.delete(id, seen_design(id, org)))
  })
}

test "a mistake on a stage that's out of sight is brought into view" {
  play(() => {
    org = joined("org")
    tab = org.open_tab("/rallies/{built_rally(org, three_stages())}/build")
    tab.click("Stage 2")
    tab.type("Safe speed of piece 2", "250")
    tab.click("Stage 3")
    tab.click("Save the stages")
    expect tab.value("Safe speed of piece 2") == "250"
    expect tab.has_text(css("form"), "Choose a speed from 30 to 200 km/h.")
  })
}

test "unsaved stages are still there after a reload" {
  play(() => {
    org = joined("org")
    tab = org.open_tab("/rallies/{built_rally(org)}/build")
    tab.type("Words for each navigator", "12")
    tab.click("Add a stage")
    tab.type("Surface", "Snow")
    tab.click("Add a crest")
    wait(2s)
    tab.reload()
    expect tab.texts(css(".stage-row small"))
      == ["0.5 km · Tarmac · 12 words", "0.1 km · Snow · 12 words"]
  })
}

test "a rally doesn't open if its stages have been moved since the organizer looked" {
  play(() => {
    org = joined("org")
    id = built_rally(org, three_stages())
    seen = seen_design(id, org)
    save_stages(id, org, three_stages().reversed())
    expect org.send(Server.roads.open(id, seen)) fails e and e.code == "changed_elsewhere"
  })
}

// ## Changes from two devices

const conflict = "Your unsaved changes conflict with ones that have been saved since"

test "removing a different one of two stages on each device is a conflict, which can be discarded" {
  play(() => {
    (org, is_closed) = (joined("org"), each(false, true))
    id = built_rally(org, three_stages()[..2].list())
    (first, second) =
      (org.open_tab("/rallies/{id}/build"), org.open_tab("/rallies/{id}/build", browser: "phone"))
    for button in ["Remove stage 2", "Remove it"] { first.click(button) }
    if is_closed { first.close() }
    for button in ["Remove stage 1", "Remove it", "Save the road"] { second.click(button) }
    tab = if is_closed { org.open_tab("/rallies/{id}/build") } else { first }
    wait(5s)
    expect tab.has_text(css("form"), conflict) and not tab.is_visible("Add a stage")

    tab.click("Discard my changes")
    expect tab.value("Surface") == "gravel" and not tab.has_text(css("form"), conflict)
    for button in ["Add a stage", "Save the stages"] { tab.click(button) }
    expect org.send(Server.roads.design(id)).stages.map(it => (it.surface, it.road.pieces.size))
      == [(:gravel, 2), (:gravel, 0)]
  })
}

// How a form with unsaved changes comes to hear of another device's save.
type News = followed | reloaded | refused_save

// The word limit of each stage that the form has, which tells them apart.
fn word_limits(tab: BrowserTab) -> List<Text> {
  count = tab.count(css(".stage-row"))
  if count == 0 { return [tab.value("Words for each navigator")] }
  List.filled_by(count, i => {
    tab.click("Stage {i + 1}")
    tab.value("Words for each navigator")
  })
}

test "whichever stages two devices remove, the form has the rest, or a way back to what's saved" {
  set_time_limit(3m)
  play(() => {
    (org, news) = (joined("org"), each(News.all))
    stages = straights(3).map(it => StageDesign { ..it, word_limit: it.id * 10 })
    id = built_rally(org, stages)

    // Each has a bit for every stage that it keeps.
    (kept_here, kept_there) = (each(0b001, 0b011, 0b101), each(1..0b111))
    tab = org.open_tab("/rallies/{id}/build")
    for at in reverse 0..3 {
      if kept_here & (1 << at) != 0 { continue }
      for button in ["Remove stage {at + 1}", "Remove it"] { tab.click(button) }
    }

    if news == :refused_save { tab.set_network(:offline) }
    saved = stages.filter(it => kept_there & (1 << (it.id - 1)) != 0)
    save_stages(id, org, saved)
    if news == :refused_save {
      tab.click(css("form button.primary"))
      tab.set_network(:ok)
    }

    wait(20s)
    if news == :reloaded { tab.reload() }
    var expected = saved.filter(it => kept_here & (1 << (it.id - 1)) != 0)
    expect tab.has_text(css("form"), conflict) == expected.is_empty()
    if expected.is_empty() {
      tab.click("Discard my changes")
      expected = saved
      expect tab.stored_keys(:unsent).is_empty()
    }

    expect word_limits(tab) == expected.map(it => "{it.word_limit}")
    tab.click("Add a stage")
    expect word_limits(tab).size == expected.size + 1
  })
}
