// What signing out does with unsaved work.
import test_tabs { BrowserTab, TabStorageArea, css }
import server/scenarios { TestClient, anonymous, checkpoint, wait }
import ../share/road { one_bend }
import ./account { joined, mailed_code, sign_in_by_form }
import ./helpers { Cast, briefed_cast, built_rally, new_cast, one_stage }
import ./main { play }
import ./reset

with scenarios, test_tabs

const loss_warning = "unsaved changes to stages or speeds on this device will be lost"

// A test's tab only reads the keys of whoever is signed in, so this signs them in again.
fn left_behind(tab: BrowserTab, name: Str) -> List<Text> {
  sign_in_by_form(tab, name, "a-password")
  expect tab.is_visible("Sign out")
  TabStorageArea.all.flat_map(area => tab.stored_keys(area))
}

test "an organizer's unsaved road goes when they sign out, once they've agreed" {
  play(() => {
    org = joined("org")
    tab = org.open_tab("/rallies/{built_rally(org, one_stage(one_bend(137)))}/build")
    tab.type("Safe speed of piece 1", "173")
    for button in ["Col de Turini", "Open the rally", "Open it without them", "Sign out"] {
      tab.click(button)
    }

    expect tab.has_text(css("dialog"), loss_warning)
    tab.click("Cancel")
    tab.reload()
    expect tab.stored_keys(:unsent).any(key => (tab.stored(:unsent, key) else "").contains("173"))

    for button in ["Sign out", "Discard and sign out"] { tab.click(button) }
    expect left_behind(tab, "org").is_empty()
    tab.click("Sign out")
    expect tab.is_visible("Sign in")
  })
}

test "a driver's speeds outlast a reload but not a sign-out, and they can still drive" {
  play(() => {
    Cast { id, dri, .. } = briefed_cast()
    tab = dri.open_tab("/rallies/{id}/drive")
    tab.type("Speed for 0–100 m", "100")
    tab.reload()
    expect tab.value("Speed for 0–100 m") == "100"
    tab.click("Sign out")
    expect tab.has_text(css("dialog"), loss_warning)
    tab.click("Discard and sign out")

    sign_in_by_form(tab, "dri", "a-password")
    for link in ["Col de Turini", "Read the notes and drive"] { tab.click(link) }
    expect tab.count(css(".section.is-carried")) == 5
    for button in ["Commit the run", "Drive it"] { tab.click(button) }
    expect tab.texts(css(".stats dd"))[0] == "0:42.13"
  })
}

// ## Every kind of work, wherever it was left

table Work | worker: Str | field: Str              | button: Str      | is_warned_of: Bool {
  road     | "org"       | "Safe speed of piece 1" | "Save the road"  | true
  speeds   | "dri"       | "Speed for 0–100 m"     | "Commit the run" | true
  note     | "nav"       | "Note"                  | "Pin it"         | false
}

// Returns whoever typed it, and their tab.
fn type_unsaved(work: Work) -> (TestClient, BrowserTab) {
  (client, address): (TestClient, Text) = match work {
    :road => {
      org = joined("org")
      (org, "/rallies/{built_rally(org)}/build")
    }
    :speeds => {
      cast = briefed_cast()
      (cast.dri, "/rallies/{cast.id}/drive")
    }
    :note => {
      cast = new_cast(:writing)
      (cast.nav, "/rallies/{cast.id}/notes")
    }
  }

  tab = client.open_tab(address)
  if work == :note { tab.click("Pin a note at 0 m") }
  tab.type(work.field, "173")
  wait(2s)
  (client, tab)
}

fn send(work: Work, tab: BrowserTab) {
  tab.click(work.button)
  if work == :speeds { tab.click("Drive it") }
}

type Place =
  | on_screen
  | on_last_screen
  | in_other_tab
  | in_closed_tab
  | being_sent
  | being_sent_by_other_tab
  | saved

test "signing out leaves nothing stored, and asks just when stages or speeds would be lost" {
  set_time_limit(5m)
  play(() => {
    (work, place) = (each(Work.all), each(Place.all))
    (client, first) = type_unsaved(work)
    is_elsewhere = place is :in_other_tab | :in_closed_tab | :being_sent_by_other_tab
    tab = if is_elsewhere { client.open_tab("/") } else { first }
    match place {
      :on_screen | :in_other_tab => {}
      :on_last_screen => first.click("Col de Turini")
      :in_closed_tab => first.close()
      :being_sent | :being_sent_by_other_tab => {
        first.set_network(:offline)
        send(work, first)
      }
      :saved => send(work, first)
    }

    tab.click("Sign out")
    if work.is_warned_of and place != :saved {
      expect tab.has_text(css("dialog"), loss_warning)
      tab.click("Discard and sign out")
    }

    wait(1m)
    tab.set_network(:ok)
    tab.visit("/")
    expect left_behind(tab, work.worker).is_empty()
  })
}

test "someone else's new password signs the browser's user out in the same way" {
  play(() => {
    work = each(Work.road, Work.speeds)
    (_, tab) = type_unsaved(work)
    (_, since) = (joined("ann"), checkpoint())
    anonymous().send(Server.reset.send_link("ann@example.com"))
    tab.visit("/reset#{mailed_code("ann", since)}")
    tab.type("Password", "another-password")
    for button in ["Set password", "Sign in with it"] { tab.click(button) }
    expect tab.has_text(css("dialog"), loss_warning)
    tab.click("Discard and sign out")
    expect left_behind(tab, work.worker).is_empty()
  })
}

test "a session that ends by itself keeps the work, even if another member signs in and out" {
  play(() => {
    work = each(Work.road, Work.speeds)
    (client, first) = type_unsaved(work)
    address = first.address()
    first.close()
    wait(31 * 24h)

    tab = client.open_tab("/")
    sign_in_by_form(tab, "admin", "a-password")
    tab.click("Sign out")
    sign_in_by_form(tab, work.worker, "a-password")
    tab.visit(address)
    expect tab.value(work.field) == "173"
  })
}
