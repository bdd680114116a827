// The stages and speeds that wait on a device until they're saved. signing_out.tests has how
// they're erased.
import test_tabs { BrowserTab, css }
import server/scenarios { wait }
import ../share/road { short_road }
import ./account { joined }
import ./helpers { Cast, built_rally, new_cast, one_stage, save_stages, straights, three_stages }
import ./main { play }
import ./rallies
import ./roads

with scenarios, test_tabs

// ## After a reload

test "an unsaved road is still there after a reload" {
  play(() => {
    org = joined("org")
    tab = org.open_tab("/rallies/{built_rally(org)}/build")
    tab.click("Surprise me")
    tab.click("Replace")
    signs = tab.texts(css(".sign"))
    wait(2s)
    tab.reload()
    expect signs.size > 10 and tab.texts(css(".sign")) == signs
  })
}

test "unsaved stages are still there after a reload" {
  play(() => {
    org = joined("org")
    tab = org.open_tab("/rallies/{built_rally(org)}/build")
    tab.type("Words for each navigator", "12")
    tab.click("Add a stage")
    tab.type("Surface", "Snow")
    tab.click("Add a crest")
    wait(2s)
    tab.reload()
    expect tab.texts(css(".stage-row small"))
      == ["0.5 km · Tarmac · 12 words", "0.1 km · Snow · 12 words"]
  })
}

test "a driver's speeds are still there after they cancel the run and reload" {
  play(() => {
    Cast { id, dri, .. } = new_cast(:driving)
    tab = dri.open_tab("/rallies/{id}/drive")
    tab.type("Speed for 100–200 m", "120")
    for button in ["Commit the run", "Cancel"] { tab.click(button) }
    wait(2s)
    tab.reload()
    expect tab.value("Speed for 100–200 m") == "120"
  })
}

// ## The warning before a rally opens

const unsaved_warning = "You've made changes that aren't saved"

test "an organizer is warned before opening a rally without a change that they haven't saved" {
  play(() => {
    org = joined("org")
    id = built_rally(org)
    tab = org.open_tab("/rallies/{id}/build")
    tab.type("Safe speed of piece 2", "55")
    tab.click("Col de Turini")
    tab.click("Open the rally")
    expect tab.has_text(css("dialog"), unsaved_warning)

    tab.click("Open it without them")
    expect org.send(Server.rallies.one(id)).status == :open
    expect org.send(Server.roads.one(id, 1)) == short_road()
  })
}

type Change = rename | resurface | change_speed | add_piece | remove_piece
type Ending = saved | discarded | left | reloaded | left_open | for_another_rally

test "an organizer is warned just when this rally has changes that aren't saved" {
  play(() => {
    (org, change, ending) = (joined("org"), each(Change.all), each(Ending.all))
    id = built_rally(org)
    edited_id = if ending == :for_another_rally { built_rally(org) } else { copy id }
    editor = org.open_tab("/rallies/{edited_id}/build")
    match change {
      :rename => editor.type("Name", "Ouninpohja")
      :resurface => editor.type("Surface", "Snow")
      :change_speed => editor.type("Safe speed of piece 2", "55")
      :add_piece => editor.click("Add a crest")
      :remove_piece => editor.click("Remove piece 1")
    }

    match ending {
      :saved => editor.click("Save the road")
      :discarded => {
        editor.reload()
        editor.click("Discard")
      }
      :left | :for_another_rally => editor.click("Col de Turini")
      :reloaded => editor.reload()
      :left_open => {}
    }

    wait(2s)
    tab = org.open_tab("/rallies/{id}")
    is_unsaved = ending is :left | :reloaded | :left_open
    expect tab.has_text(css("main"), unsaved_warning) == is_unsaved
    tab.click("Open the rally")
    expect tab.has_text(css("dialog"), unsaved_warning) == is_unsaved
  })
}

test "a change that's made in another tab while the question is open is warned of too" {
  play(() => {
    org = joined("org")
    id = built_rally(org)
    tab = org.open_tab("/rallies/{id}")
    tab.click("Open the rally")
    org.open_tab("/rallies/{id}/build").type("Safe speed of piece 2", "55")
    tab.click("Open it")
    expect org.send(Server.rallies.one(id)).status == :building
    expect tab.has_text(css("dialog"), unsaved_warning)
    tab.click("Open it without them")
    expect org.send(Server.rallies.one(id)).status == :open
  })
}

// ## At every spelling of an address
// Unsaved work belongs to its rally and its stage, and not to the address that it was typed at.

// Other ways to write an address under /rallies/, all of which lead to its screen.
fn respellings(path: Str) -> List<Text> {
  escaped: Text = "{path[..path.size - 1]}%{Int(path[path.size - 1]).hex(2)}"
  ["{path}/", "{path}//", path.replace("/rallies/", "/rallies//"), "{path}?from=mail", escaped]
}

fn expect_warned_of_55(tab: BrowserTab) {
  for step in ["Col de Turini", "Open the rally"] { tab.click(step) }
  expect tab.has_text(css("dialog"), unsaved_warning)
  for step in ["Cancel", "Edit the road"] { tab.click(step) }
  expect tab.value("Safe speed of piece 2") == "55"
  tab.click("Save the road")
  expect not tab.screen().contains(unsaved_warning) and tab.stored_keys(:unsent).is_empty()
}

test "a road's unsaved changes are the same at every spelling of its address" {
  play(() => {
    (org, visits_the_rest) = (joined("org"), each(false, true))
    id = built_rally(org)
    addresses = respellings("/rallies/{id}/build")
    tab = org.open_tab(each(addresses))
    tab.type("Safe speed of piece 2", "55")
    if visits_the_rest {
      for address in addresses {
        tab.visit(address)
        expect tab.value("Safe speed of piece 2") == "55"
      }
    }

    expect_warned_of_55(tab)
    for button in ["Open the rally", "Open it"] { tab.click(button) }
    expect org.send(Server.rallies.one(id)).status == :open
    expect org.send(Server.roads.one(id, 1)).safe_speeds() == [160, 160, 160, 55, 90]
  })
}

test "a driver's unsaved speeds are the same at every address of their stage" {
  play(() => {
    Cast { id, dri, .. } = new_cast(:driving, each(one_stage(), three_stages()))
    numbered: List<Text> = ["/rallies/{id}/stages/1/drive", "/rallies/{id}/stages/01/drive"]
    addresses = respellings("/rallies/{id}/drive") + numbered
    tab = dri.open_tab(each(addresses))
    tab.type("Speed for 0–100 m", "100")
    for address in addresses {
      tab.visit(address)
      expect tab.value("Speed for 0–100 m") == "100"
    }

    for link in ["Col de Turini", "Read the notes and drive"] { tab.click(link) }
    expect tab.value("Speed for 0–100 m") == "100"
    for button in ["Commit the run", "Drive it"] { tab.click(button) }
    expect tab.stored_keys(:unsent).is_empty()
  })
}

// ## From an earlier release

// These are as browsers already have them, so don't bring them up to date. A draft has its form's
// key and the names of its rows' types, and isn't put back if those have changed.
const stored_design: Str = embed "stored_drafts/design.json"
const stored_plan: Str = embed "stored_drafts/plan.json"

test "a road and speeds that an earlier release stored are put back" {
  play(() => {
    Cast { id, org, dri, .. } = new_cast(:driving, straights(2))
    for (client, rally_id, stored, screen, field, typed) in [
      (org, built_rally(org, straights(1)), stored_design, "build", "Safe speed of piece 1", "55"),
      (dri, id, stored_plan, "stages/1/drive", "Speed for 0–100 m", "100"),
    ] {
      tab = client.open_tab("/")
      tab.store(:unsent, "stet-draft/earlier", stored.replace("RALLY", rally_id))
      tab.visit("/rallies/{rally_id}/{screen}")
      expect tab.value(field) == typed
    }
  })
}

test "a change that an earlier release kept under the address as it was typed is found" {
  play(() => {
    org = joined("org")
    path: Text = "/rallies/{built_rally(org)}/build"
    tab = org.open_tab(path)
    tab.type("Safe speed of piece 2", "55")
    tab.visit("/")
    key = copy tab.stored_keys(:unsent)[0]
    kept = tab.stored(:unsent, key) else panic("it has just been listed")
    expect kept.contains("\"place\":\"{path}#design\"")
    tab.store(:unsent, key, kept.replace(path, "{path}{each("/", "//")}"))
    tab.reload()
    expect_warned_of_55(tab)
  })
}

// ## Changes from two devices

const conflict = "Your unsaved changes conflict with ones that have been saved since"

test "removing a different one of two stages on each device is a conflict, which can be discarded" {
  play(() => {
    (org, is_closed) = (joined("org"), each(false, true))
    id = built_rally(org, three_stages()[..2].list())
    (first, second) =
      (org.open_tab("/rallies/{id}/build"), org.open_tab("/rallies/{id}/build", browser: "phone"))
    for button in ["Remove stage 2", "Remove it"] { first.click(button) }
    if is_closed { first.close() }
    for button in ["Remove stage 1", "Remove it", "Save the road"] { second.click(button) }
    tab = if is_closed { org.open_tab("/rallies/{id}/build") } else { first }
    wait(5s)
    expect tab.has_text(css("form"), conflict) and not tab.is_visible("Add a stage")

    tab.click("Discard my changes")
    expect tab.value("Surface") == "gravel" and not tab.has_text(css("form"), conflict)
    for button in ["Add a stage", "Save the stages"] { tab.click(button) }
    expect org.send(Server.roads.design(id)).stages.map(it => (it.surface, it.road.pieces.size))
      == [(:gravel, 2), (:gravel, 0)]
  })
}

test "someone who is typing keeps their place when another device adds or removes a stage" {
  play(() => {
    (org, (count, count_there)) = (joined("org"), each((1, 2), (2, 1)))
    id = built_rally(org, straights(count))
    tab = org.open_tab("/rallies/{id}/build")
    tab.type("Safe speed of piece 1", "55")
    save_stages(id, org, straights(count_there))
    wait(5s)
    expect tab.is_visible("Stage 2") == (count_there == 2)
    expect tab.value("Safe speed of piece 1") == "55" and tab.is_focused("Safe speed of piece 1")
  })
}

// How a form with unsaved changes comes to hear of another device's save.
type News = followed | reloaded | refused_save

// The word limit of each stage that the form has, which tells them apart.
fn word_limits(tab: BrowserTab) -> List<Text> {
  count = tab.count(css(".stage-row"))
  if count == 0 { return [tab.value("Words for each navigator")] }
  List.filled_by(count, i => {
    tab.click("Stage {i + 1}")
    tab.value("Words for each navigator")
  })
}

test "whichever stages two devices remove, the form has the rest, or a way back to what's saved" {
  set_time_limit(3m)
  play(() => {
    (org, news) = (joined("org"), each(News.all))
    stages = straights(3).map(it => roads.StageDesign { ..it, word_limit: it.id * 10 })
    id = built_rally(org, stages)

    // Each has a bit for every stage that it keeps.
    (kept_here, kept_there) = (each(0b001, 0b011, 0b101), each(1..0b111))
    tab = org.open_tab("/rallies/{id}/build")
    for at in reverse 0..3 {
      if kept_here & (1 << at) != 0 { continue }
      for button in ["Remove stage {at + 1}", "Remove it"] { tab.click(button) }
    }

    if news == :refused_save { tab.set_network(:offline) }
    saved = stages.filter(it => kept_there & (1 << (it.id - 1)) != 0)
    save_stages(id, org, saved)
    if news == :refused_save {
      tab.click(css("form button.primary"))
      tab.set_network(:ok)
    }

    wait(20s)
    if news == :reloaded { tab.reload() }
    var expected = saved.filter(it => kept_here & (1 << (it.id - 1)) != 0)
    expect tab.has_text(css("form"), conflict) == expected.is_empty()
    if expected.is_empty() {
      tab.click("Discard my changes")
      expected = saved
      expect tab.stored_keys(:unsent).is_empty()
    }

    expect word_limits(tab) == expected.map(it => "{it.word_limit}")
    tab.click("Add a stage")
    expect word_limits(tab).size == expected.size + 1
  })
}
