import test_tabs { css }
import server/scenarios { TestClient, wait }
import ../share/road { one_bend, short_road }
import ./account { joined }
import ./helpers {
  built_rally, change_of_stages, one_stage, open_rally, opened_rally, save_stages, seen_design,
  three_stages, usual_terms,
}
import ./main { play }
import ./rallies

with scenarios, test_tabs

test "a new rally has one stage on its terms, and its stages are then saved just as they're sent" {
  play(() => {
    org = joined("org")
    id = org.send(Server.rallies.create(usual_terms()))
    expect org.send(Server.roads.design(id))
      == Design { title: "Col de Turini", stages: one_stage(Road {}) }
    for stages in [one_stage(), three_stages()] {
      save_stages(id, org, stages)
      expect org.send(Server.roads.design(id)) == Design { title: "Col de Turini", stages }
    }
  })
}

test "a rally doesn't open without a road, or with one that its organizer hasn't seen" {
  play(() => {
    org = joined("org")
    id = built_rally(org, one_stage(Road {}))
    expect open_rally(id, org) fails e
      and e.message == "Add a piece of road before you open the rally."
    seen = seen_design(id, org)
    save_stages(id, org, one_stage())
    expect org.send(Server.roads.open(id, seen)) fails e and e.code == "changed_elsewhere"
  })
}

test "an open rally can't be changed or deleted" {
  play(() => {
    org = joined("org")
    id = opened_rally(org)
    expect save_stages(id, org, one_stage(Road {})) fails e
      and e.message.contains("has already opened")
    expect org.send(Server.roads.delete(id, seen_design(id, org))) fails e
      and e.message.contains("has already opened")
  })
}

test "nobody else can see, change, open or delete a rally that's being built" {
  play(() => {
    (org, bo) = (joined("org"), joined("bo"))
    id = built_rally(org)
    (seen, change) = (seen_design(id, org), change_of_stages(id, org, one_stage(Road {})))
    expect bo.send(Server.roads.design(id)) fails e and e.kind is :not_found
    expect bo.send(Server.roads.save(id, change)) fails e and e.kind is :not_found
    expect bo.send(Server.roads.open(id, seen)) fails e and e.kind is :not_found
    expect bo.send(Server.roads.delete(id, seen)) fails e and e.kind is :not_found
  })
}

// ## Through the page

test "an organizer builds a road piece by piece, and opens the rally" {
  play(() => {
    org = joined("org")
    id = built_rally(org, one_stage(Road {}))
    tab = org.open_tab("/rallies/{id}/build")
    for kind in ["straight", "crest", "right bend", "left bend"] { tab.click("Add a {kind}") }
    tab.click("Remove piece 3")
    tab.type("Length of piece 1", "500 m")
    tab.type("Safe speed of piece 3", "45")
    tab.drag(css(".pieces li:last-child > button"), css(".pieces li:first-child"))
    expect tab.texts(css(".sign")) == ["45", "160", "100"]
    expect tab.is_visible("0.7 km of at most 4.0 km")

    tab.click("Save the road")
    tab.click("Open the rally")
    tab.click("Open it")
    expect org.send(Server.roads.one(id, 1)).safe_speeds() == [45, 160, 160, 160, 160, 160, 100]
    expect joined("bo").send(Server.rallies.one(id)).stages[0].length == 700
  })
}

test "a speed that's out of range and a road that's too long are explained" {
  play(() => {
    org = joined("org")
    tab = org.open_tab("/rallies/{built_rally(org)}/build")
    tab.type("Safe speed of piece 1", "250")
    tab.click("Save the road")
    expect tab.is_visible("Choose a speed from 30 to 200 km/h.")
    tab.type("Safe speed of piece 1", "150")
    for _ in 0..12 { tab.click("Add a straight") }
    tab.click("Save the road")
    expect tab.has_text(css("form"), "A road can be at most 4 km long.")
  })
}

test "an unsaved road is still there after a reload" {
  play(() => {
    org = joined("org")
    tab = org.open_tab("/rallies/{built_rally(org)}/build")
    tab.click("Surprise me")
    tab.click("Replace")
    signs = tab.texts(css(".sign"))
    wait(2s)
    tab.reload()
    expect signs.size > 10 and tab.texts(css(".sign")) == signs
  })
}

pub const unsaved_warning = "You've made changes that aren't saved"

test "an organizer is warned before opening a rally without a change that they haven't saved" {
  play(() => {
    org = joined("org")
    id = built_rally(org)
    tab = org.open_tab("/rallies/{id}/build")
    tab.type("Safe speed of piece 2", "55")
    tab.click("Col de Turini")
    tab.click("Open the rally")
    expect tab.has_text(css("dialog"), unsaved_warning)

    tab.click("Open it without them")
    expect org.send(Server.rallies.one(id)).status == :open
    expect org.send(Server.roads.one(id, 1)) == short_road()
  })
}

test "changes that were made at an address with a final slash are warned of, and found again" {
  play(() => {
    org = joined("org")
    id = built_rally(org, one_stage(one_bend(45)))
    tab = org.open_tab("/rallies/{id}/build/")
    tab.type("Safe speed of piece 1", "55")
    for step in ["Col de Turini", "Open the rally"] { tab.click(step) }
    expect tab.has_text(css("dialog"), unsaved_warning)
    for step in ["Cancel", "Edit the road"] { tab.click(step) }
    expect tab.value("Safe speed of piece 1") == "55"

    for step in ["Save the road", "Open the rally"] { tab.click(step) }
    expect not tab.screen().contains(unsaved_warning)
    tab.click("Open it")
    expect org.send(Server.rallies.one(id)).status == :open
    expect org.send(Server.roads.one(id, 1)) == one_bend(55)
  })
}

type Change = rename | resurface | change_speed | add_piece | remove_piece
type Ending = saved | discarded | left | reloaded | left_open | for_another_rally

test "an organizer is warned just when this rally has changes that aren't saved" {
  play(() => {
    (org, change, ending) = (joined("org"), each(Change.all), each(Ending.all))
    id = built_rally(org)
    edited_id = if ending == :for_another_rally { built_rally(org) } else { copy id }
    editor = org.open_tab("/rallies/{edited_id}/build")
    match change {
      :rename => editor.type("Name", "Ouninpohja")
      :resurface => editor.type("Surface", "Snow")
      :change_speed => editor.type("Safe speed of piece 2", "55")
      :add_piece => editor.click("Add a crest")
      :remove_piece => editor.click("Remove piece 1")
    }

    match ending {
      :saved => editor.click("Save the road")
      :discarded => {
        editor.reload()
        editor.click("Discard")
      }
      :left | :for_another_rally => editor.click("Col de Turini")
      :reloaded => editor.reload()
      :left_open => {}
    }

    wait(2s)
    tab = org.open_tab("/rallies/{id}")
    is_unsaved = ending is :left | :reloaded | :left_open
    expect tab.has_text(css("main"), unsaved_warning) == is_unsaved
    tab.click("Open the rally")
    expect tab.has_text(css("dialog"), unsaved_warning) == is_unsaved
  })
}

test "an organizer deletes a rally that hasn't opened" {
  play(() => {
    org = joined("org")
    tab = org.open_tab("/rallies/{built_rally(org)}")
    tab.click("Delete")
    tab.click("Delete it")
    expect tab.address() == "/" and org.send(Server.rallies.list()).is_empty()
  })
}
