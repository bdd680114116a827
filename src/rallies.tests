import tasks
import test_tabs { css, open_tab }
import server/scenarios { TestClient, anonymous }
import ./account { join_by_form, joined }
import ./helpers {
  Cast, admit_newest, briefed_cast, built_rally, close_rally, new_cast, new_pair, newest_crew,
  opened_rally, seen_design, straights, usual_terms,
}
import ./main { play }
import ./pairs
import ./roads

with scenarios, test_tabs

test "a new rally is listed for its organizer, and for nobody else" {
  play(() => {
    tab = open_tab("/")
    join_by_form(tab, "org")
    tab.click("Organize a rally")
    tab.type("Name", "Col de Turini")
    tab.click("Build the road")
    tab.visit("/")
    expect tab.texts(css(".rally-card h3")) == ["Col de Turini"]
    expect joined("bo").send(Server.rallies.list()).is_empty()
    expect anonymous().send(Server.rallies.list()) fails e and e.kind is :signed_out
  })
}

test "the organizer sees an open rally's road, and others see only its terms" {
  play(() => {
    org = joined("org")
    address = "/rallies/{opened_rally(org)}"
    (organizer, onlooker) = (org.open_tab(address), joined("bo").open_tab(address))
    expect organizer.texts(css(".sign")) == ["160", "40", "90"]
    expect onlooker.texts(css(".facts li")) == ["0.5 km", "Tarmac", "8 words", "By org"]
    expect onlooker.count(css(".map")) == 0
  })
}

test "only the organizer closes a rally, and not if a pair has been admitted since they looked" {
  play(() => {
    Cast { id, org, nav, .. } = new_cast(:forming)
    expect close_rally(id, nav) fails e and e.message == "Only the organizer can do that."
    admit_newest(id, org)
    expect org.send(Server.rallies.close(id, Seen.of(Progress {
      admitted: 0,
      finished: 0,
    }))) fails e and e.code == "changed_elsewhere"
  })
}

test "nobody enters or is admitted to a rally that's over" {
  play(() => {
    (Cast { id, org, nav, .. }, bo) = (new_cast(:forming), joined("bo"))
    close_rally(id, org)
    over = "This rally is over."
    expect admit_newest(id, org) fails e and e.message == over
    expect bo.send(Server.pairs.start(id, :driver)) fails e and e.message == over
    expect bo.send(Server.pairs.join(id, newest_crew(id, bo))) fails e and e.message == over
    expect nav.send(Server.roads.one(id, 1)) fails e and e.kind is :forbidden
  })
}

test "an organizer is told who would be shut out before closing" {
  play(() => {
    Cast { id, org, dri, .. } = new_cast(:writing)
    tab = org.open_tab("/rallies/{id}")
    tab.click("Close the rally")
    expect tab.is_visible("1 pair hasn't driven yet, and won't be able to.")
    tab.click("Close it")
    expect tab.is_visible("This rally is over") and tab.is_visible("Didn't finish")
    expect dri.open_tab("/rallies/{id}").is_visible("The rally closed before your run")
  })
}

test "the first screen puts a rally under Your move only for the person whose turn it is" {
  play(() => {
    expect joined("early").open_tab("/").has_text(css("main"), "No rally is open.")
    cast = briefed_cast()
    new_pair(:finished, cast.id, cast.org, "bo", "cy")
    (driver, navigator) = (cast.dri.open_tab("/"), cast.nav.open_tab("/"))
    expect driver.texts(css(`[aria-label="Your move"] .badge`)) == ["Your turn to drive"]
    expect navigator.texts(css(`[aria-label="Under way"] .badge`)) == ["Your driver has the notes"]
    expect navigator.texts(css(".rally-card small")) == ["1 of 2 driven"]

    close_rally(cast.id, cast.org)
    driver.reload()
    expect driver.count(css(".rally-card")) == 0
    expect driver.texts(css("tbody td")) == ["Col de Turini", "org", "Tarmac", "0.5 km", "1"]
  })
}

// ## The limit on rallies

const at_limit = "You already have 10 rallies under way. Close or delete one first."

fn expect_room_for_just_one(org: TestClient) {
  _ = org.send(Server.rallies.create(usual_terms()))
  expect org.send(Server.rallies.create(usual_terms())) fails e and e.message == at_limit
}

test "an eleventh rally is refused until one is deleted or closed" {
  play(() => {
    (org, bo) = (joined("org"), joined("bo"))
    opened = List.filled_by(6, _ => opened_rally(org, straights(1)))
    built = List.filled_by(4, _ => built_rally(org, straights(1)))

    tab = org.open_tab("/")
    tab.click("Organize a rally")
    tab.type("Name", "Ouninpohja")
    tab.type("Surface", "snow")
    tab.type("Words for each navigator", "12")
    tab.click("Build the road")
    expect tab.has_text(css("dialog form"), at_limit)
    expect tab.value("Name") == "Ouninpohja" and tab.value("Surface") == "snow"
    expect tab.value("Words for each navigator") == "12"
    _ = bo.send(Server.rallies.create(usual_terms()))

    org.send(Server.roads.delete(built[0], seen_design(built[0], org)))
    expect_room_for_just_one(org)
    _ = bo.send(Server.rallies.create(usual_terms()))

    close_rally(opened[0], org)
    expect_room_for_just_one(org)
    _ = bo.send(Server.rallies.create(usual_terms()))
  })
}

test "of two rallies that are started at once with room for one, one is made" {
  play(() => {
    org = joined("org")
    for _ in 0..9 { _ = org.send(Server.rallies.create(usual_terms())) }
    replies = tasks.map_index(2, _ => org.post_call(Server.rallies.create(usual_terms())))
    expect replies.count(reply => reply.status() == 200) == 1
    expect replies.count(reply => reply.contains(at_limit)) == 1
    expect org.send(Server.rallies.list()).size == 10
  })
}
