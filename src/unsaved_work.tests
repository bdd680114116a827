// Unsaved work belongs to its rally and its stage, and not to the address that it was typed at.
import test_tabs { BrowserTab, css }
import server/scenarios
import ./account { joined }
import ./helpers { Cast, built_rally, new_cast, one_stage, three_stages }
import ./main { play }
import ./roads { unsaved_warning }
import ./rallies

with scenarios, test_tabs

// Other ways to write an address under /rallies/, all of which lead to its screen.
fn respellings(path: Str) -> List<Text> {
  escaped: Text = "{path[..path.size - 1]}%{Int(path[path.size - 1]).hex(2)}"
  ["{path}/", "{path}//", path.replace("/rallies/", "/rallies//"), "{path}?from=mail", escaped]
}

fn expect_warned_of_55(tab: BrowserTab) {
  for step in ["Col de Turini", "Open the rally"] { tab.click(step) }
  expect tab.has_text(css("dialog"), unsaved_warning)
  for step in ["Cancel", "Edit the road"] { tab.click(step) }
  expect tab.value("Safe speed of piece 2") == "55"
  tab.click("Save the road")
  expect not tab.screen().contains(unsaved_warning) and tab.stored_keys(:unsent).is_empty()
}

test "a road's unsaved changes are the same at every spelling of its address" {
  play(() => {
    org = joined("org")
    addresses = respellings("/rallies/{built_rally(org)}/build")
    tab = org.open_tab(each(addresses))
    tab.type("Safe speed of piece 2", "55")
    for address in addresses {
      tab.visit(address)
      expect tab.value("Safe speed of piece 2") == "55"
    }

    expect_warned_of_55(tab)
  })
}

test "a driver's unsaved speeds are the same at every address of their stage" {
  play(() => {
    Cast { id, dri, .. } = new_cast(:driving, each(one_stage(), three_stages()))
    numbered: List<Text> = ["/rallies/{id}/stages/1/drive", "/rallies/{id}/stages/01/drive"]
    addresses = respellings("/rallies/{id}/drive") + numbered
    tab = dri.open_tab(each(addresses))
    tab.type("Speed for 0–100 m", "100")
    for address in addresses {
      tab.visit(address)
      expect tab.value("Speed for 0–100 m") == "100"
    }

    for link in ["Col de Turini", "Read the notes and drive"] { tab.click(link) }
    expect tab.value("Speed for 0–100 m") == "100"
    for button in ["Commit the run", "Drive it"] { tab.click(button) }
    expect tab.stored_keys(:unsent).is_empty()
  })
}

test "a change that an earlier release kept under the address as it was typed is found" {
  play(() => {
    org = joined("org")
    path: Text = "/rallies/{built_rally(org)}/build"
    tab = org.open_tab(path)
    tab.type("Safe speed of piece 2", "55")
    tab.visit("/")
    key = copy tab.stored_keys(:unsent)[0]
    kept = tab.stored(:unsent, key) else panic("it has just been listed")
    expect kept.contains("\"place\":\"{path}#design\"")
    tab.store(:unsent, key, kept.replace(path, "{path}{each("/", "//")}"))
    tab.reload()
    expect_warned_of_55(tab)
  })
}

test "a change that's made in another tab while the question is open is warned of too" {
  play(() => {
    org = joined("org")
    id = built_rally(org)
    tab = org.open_tab("/rallies/{id}")
    tab.click("Open the rally")
    org.open_tab("/rallies/{id}/build").type("Safe speed of piece 2", "55")
    tab.click("Open it")
    expect org.send(Server.rallies.one(id)).status == :building
    expect tab.has_text(css("dialog"), unsaved_warning)
    tab.click("Open it without them")
    expect org.send(Server.rallies.one(id)).status == :open
  })
}
