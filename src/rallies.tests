import tasks
import test_tabs { css }
import server/scenarios { TestClient }
import ./account { joined }
import ./helpers { built_rally, close_rally, opened_rally, seen_design, straights, usual_terms }
import ./main { play }
import ./roads

with scenarios, test_tabs

test "the organizer sees an open rally's road, and others see only its terms" {
  play(() => {
    org = joined("org")
    address = "/rallies/{opened_rally(org)}"
    (organizer, onlooker) = (org.open_tab(address), joined("bo").open_tab(address))
    expect organizer.texts(css(".sign")) == ["160", "40", "90"]
    expect onlooker.texts(css(".facts li")) == ["0.5 km", "Tarmac", "8 words", "By org"]
    expect onlooker.count(css(".map")) == 0
  })
}

test "on a wide screen, a header's button is at its right edge" {
  play(() => {
    org = joined("org")
    id = opened_rally(org, straights(1))
    for (address, button) in [("/", "Organize a rally"), ("/rallies/{id}", "Close the rally")] {
      tab = org.open_tab(address)
      tab.resize(1280, 800)
      (header, box) = (tab.bounding_box(css("main > header")), tab.bounding_box(button))
      expect (header.x + header.width - box.x - box.width).abs() < 1.0
    }
  })
}

// ## The limit on rallies

const at_limit = "You already have 10 rallies under way. Close or delete one first."

fn expect_room_for_just_one(org: TestClient) {
  _ = org.send(Server.rallies.create(usual_terms()))
  expect org.send(Server.rallies.create(usual_terms())) fails e and e.message == at_limit
}

test "an eleventh rally is refused until one is deleted or closed" {
  play(() => {
    (org, bo) = (joined("org"), joined("bo"))
    opened = List.filled_by(6, _ => opened_rally(org, straights(1)))
    built = List.filled_by(4, _ => built_rally(org, straights(1)))

    tab = org.open_tab("/")
    tab.click("Organize a rally")
    tab.type("Name", "Ouninpohja")
    tab.type("Surface", "snow")
    tab.type("Words for each navigator", "12")
    tab.click("Build the road")
    expect tab.has_text(css("dialog form"), at_limit)
    expect tab.value("Name") == "Ouninpohja" and tab.value("Surface") == "snow"
    expect tab.value("Words for each navigator") == "12"
    _ = bo.send(Server.rallies.create(usual_terms()))

    org.send(Server.roads.delete(built[0], seen_design(built[0], org)))
    expect_room_for_just_one(org)
    _ = bo.send(Server.rallies.create(usual_terms()))

    close_rally(opened[0], org)
    expect_room_for_just_one(org)
    _ = bo.send(Server.rallies.create(usual_terms()))
  })
}

test "of two rallies that are started at once with room for one, one is made" {
  play(() => {
    org = joined("org")
    for _ in 0..9 { _ = org.send(Server.rallies.create(usual_terms())) }
    replies = tasks.map_index(2, _ => org.post_call(Server.rallies.create(usual_terms())))
    expect replies.count(reply => reply.status() == 200) == 1
    expect replies.count(reply => reply.contains(at_limit)) == 1
    expect org.send(Server.rallies.list()).size == 10
  })
}
