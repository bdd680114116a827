// What signing out does with unsaved work.
import test_tabs { BrowserTab, TabStorageArea, css }
import server/scenarios { wait }
import ../share/road { Piece, Road }
import ./account { joined, sign_in_by_form }
import ./main { play }
import ./pace_notes { briefed_cast }
import ./pairs { Cast }
import ./roads { built_rally }
import ../share/car { Speed }

with scenarios, test_tabs

pub fn one_bend(safe_speed: Speed) -> Road {
  Road { pieces: [Piece { id: 1, kind: :left, length: 100, safe_speed }] }
}

const loss_warning = "unsaved changes to stages or speeds on this device will be lost"

// A test's tab only reads the keys of whoever is signed in, so this signs them in again.
fn left_behind(tab: BrowserTab, name: Str) -> List<Text> {
  sign_in_by_form(tab, name, "a-password")
  expect tab.is_visible("Sign out")
  TabStorageArea.all.flat_map(area => tab.stored_keys(area))
}

test "an organizer's unsaved road goes when they sign out, once they've agreed" {
  play(() => {
    org = joined("org")
    tab = org.open_tab("/rallies/{built_rally(org, one_bend(137))}/build")
    tab.type("Safe speed of piece 1", "173")
    for button in ["Col de Turini", "Open the rally", "Open it without them", "Sign out"] {
      tab.click(button)
    }

    expect tab.has_text(css("dialog"), loss_warning)
    tab.click("Cancel")
    tab.reload()
    expect tab.stored_keys(:unsent).any(key => (tab.stored(:unsent, key) else "").contains("173"))

    for button in ["Sign out", "Discard and sign out"] { tab.click(button) }
    expect left_behind(tab, "org").is_empty()
    tab.click("Sign out")
    expect tab.is_visible("Sign in")
  })
}

test "a driver's speeds outlast a reload but not a sign-out, and they can still drive" {
  play(() => {
    Cast { id, dri, .. } = briefed_cast()
    tab = dri.open_tab("/rallies/{id}/drive")
    tab.type("Speed for 0–100 m", "100")
    tab.reload()
    expect tab.value("Speed for 0–100 m") == "100"
    tab.click("Sign out")
    expect tab.has_text(css("dialog"), loss_warning)
    tab.click("Discard and sign out")

    sign_in_by_form(tab, "dri", "a-password")
    for link in ["Col de Turini", "Read the notes and drive"] { tab.click(link) }
    expect tab.count(css(".section.is-carried")) == 5
    for button in ["Commit the run", "Drive it"] { tab.click(button) }
    expect tab.texts(css(".stats dd"))[0] == "0:42.13"
  })
}
