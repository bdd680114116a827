// Building a rally and opening it, through the page.
import test_tabs { css }
import server/scenarios { wait }
import ../share/road { Road }
import ./account { joined }
import ./helpers { built_rally, one_stage, save_stages, seen_design, straights, three_stages }
import ./main { play }
import ./rallies
import ./roads

with scenarios, test_tabs

test "an organizer builds a road piece by piece, and opens the rally" {
  play(() => {
    org = joined("org")
    id = built_rally(org, one_stage(Road {}))
    tab = org.open_tab("/rallies/{id}/build")
    for kind in ["straight", "crest", "right bend", "left bend"] { tab.click("Add a {kind}") }
    tab.click("Remove piece 3")
    tab.type("Length of piece 1", "500 m")
    tab.type("Safe speed of piece 3", "45")
    tab.drag(css(".pieces li:last-child > button"), css(".pieces li:first-child"))
    expect tab.texts(css(".sign")) == ["45", "160", "100"]
    expect tab.is_visible("0.7 km of at most 4.0 km")

    tab.click("Save the road")
    tab.click("Open the rally")
    tab.click("Open it")
    expect org.send(Server.roads.one(id, 1)).safe_speeds() == [45, 160, 160, 160, 160, 160, 100]
    expect joined("bo").send(Server.rallies.one(id)).stages[0].length == 700
  })
}

test "a speed that's out of range and a road that's too long are explained" {
  play(() => {
    org = joined("org")
    tab = org.open_tab("/rallies/{built_rally(org)}/build")
    tab.type("Safe speed of piece 1", "250")
    tab.click("Save the road")
    expect tab.is_visible("Choose a speed from 30 to 200 km/h.")
    tab.type("Safe speed of piece 1", "150")
    for _ in 0..12 { tab.click("Add a straight") }
    tab.click("Save the road")
    expect tab.has_text(css("form"), "A road can be at most 4 km long.")
  })
}

test "an organizer adds, removes and moves stages, and opens the rally once each has a road" {
  set_time_limit(2m)
  play(() => {
    org = joined("org")
    id = built_rally(org, one_stage(Road {}))
    tab = org.open_tab("/rallies/{id}/build")
    expect not tab.is_visible("Remove stage 1")
    for stage in [2, 0, 1].map(i => three_stages()[i]) {
      tab.type("Surface", stage.surface.label)
      tab.type("Words for each navigator", "{stage.word_limit}")
      for i, piece in stage.road.pieces {
        tab.click("Add a {piece.kind.label.lower_ascii()}")
        tab.type("Length of piece {i + 1}", "100 m")
        tab.type("Safe speed of piece {i + 1}", "{piece.safe_speed}")
      }

      tab.click("Add a stage")
    }

    for _ in 0..2 { tab.click("Add a stage") }
    expect tab.is_disabled("Add a stage") and tab.is_visible("A rally can have at most 6 stages.")
    for button in ["Save the stages", "Open the rally", "Open it"] { tab.click(button) }
    expect tab.screen().contains("Stage 4 has no road.")

    tab.click("Edit the stages")
    for number in [5, 5, 4] { tab.click("Remove stage {number}") }
    tab.press_in(css(".stage-order li:first-child > button"), "space")
    for key in ["down", "down", "space"] { tab.press(key) }
    expect tab.texts(css("form h2")) == ["Stage 3"] and tab.value("Surface") == "snow"
    for button in ["Save the stages", "Open the rally", "Open it"] { tab.click(button) }
    expect org.send(Server.roads.design(id)).stages.map(it => it.road.safe_speeds())
      == three_stages().map(it => it.road.safe_speeds())

    onlooker = joined("bo").open_tab("/rallies/{id}")
    expect onlooker.texts(css("header .facts li")) == ["3 stages", "0.4 km", "By org"]
    expect onlooker.texts(css(".stage-list .facts li")).join(" ")
      == "0.1 km Tarmac 5 words 0.2 km Gravel 10 words 0.1 km Snow 5 words"
  })
}

test "a stage's road goes with it, and a rally of several stages can be deleted" {
  play(() => {
    org = joined("org")
    id = built_rally(org, three_stages())
    tab = org.open_tab("/rallies/{id}/build")
    for button in ["Remove stage 2", "Remove it", "Save the stages", "Stage 2"] {
      tab.click(button)
    }

    expect tab.texts(css(".sign")) == ["50"]
    expect org.send(Server.roads.one(id, 3)) fails e and e.message == "There's no such stage."

    // The screen of a stage that has gone says so.
    save_stages(id, org, three_stages()[..1].list())
    wait(5s)
    expect tab.is_visible("There's no such stage.")
    save_stages(id, org, three_stages())
    org.send(Server.roads.delete(id, seen_design(id, org)))
  })
}

test "the list of stages follows what's typed, and a surprise that's canceled changes nothing" {
  play(() => {
    (org, outline) = (joined("org"), "0.1 km · Tarmac · 5 words")
    tab = org.open_tab("/rallies/{built_rally(org, straights(2))}/build")
    tab.type("Safe speed of piece 1", "201")
    tab.click("Stage 2")
    expect tab.texts(css(".stage-row small")) == ["Needs correcting", outline]

    tab.click("Surprise me")
    expect tab.has_text(css("dialog"), "Replace this road with a new one?")
    tab.click("Cancel")
    expect tab.count(css(".piece")) == 1 and tab.value("Safe speed of piece 1") == "160"

    tab.click("Stage 1")
    tab.type("Safe speed of piece 1", "150")
    expect tab.texts(css(".stage-row small")) == [outline, outline]
  })
}

test "a mistake on a stage that's out of sight is brought into view" {
  play(() => {
    org = joined("org")
    tab = org.open_tab("/rallies/{built_rally(org, three_stages())}/build")
    tab.click("Stage 2")
    tab.type("Safe speed of piece 2", "250")
    tab.click("Stage 3")
    tab.click("Save the stages")
    expect tab.value("Safe speed of piece 2") == "250"
    expect tab.has_text(css("form"), "Choose a speed from 30 to 200 km/h.")
  })
}

test "an organizer is told what opening locks, and then has no form to change it in" {
  play(() => {
    (count, to_be_locked, locked) =
      each((1, "the road and the terms", "its road"), (2, "the stages", "its stages"))
    org = joined("org")
    id = built_rally(org, straights(count))
    tab = org.open_tab("/rallies/{id}")
    tab.click("Open the rally")
    expect tab.has_text(css("dialog"), "Open this rally?")
    expect tab.is_visible(
      "Everyone will be able to enter, and {to_be_locked} can't be changed again."
    )
    tab.click("Open it")

    tab.visit("/rallies/{id}/build")
    expect tab.count(css("main form")) == 0
    expect tab.is_visible("This rally has opened, so {locked} can't be changed.")
  })
}

test "an organizer deletes a rally that hasn't opened" {
  play(() => {
    org = joined("org")
    tab = org.open_tab("/rallies/{built_rally(org)}")
    tab.click("Delete")
    tab.click("Delete it")
    expect tab.address() == "/" and org.send(Server.rallies.list()).is_empty()
  })
}
