import tasks
import test_tabs { css }
import server/scenarios { becomes_true }
import ./account { joined }
import ./helpers { Cast, admit_newest, new_cast, newest_crew, opened_rally }
import ./main { play }
import ./roads

with scenarios, test_tabs

test "the navigator sees the road once the pair is admitted, and the driver doesn't" {
  play(() => {
    Cast { id, org, nav, dri } = new_cast(:forming)
    expect nav.send(Server.roads.one(id, 1)) fails e and e.kind is :forbidden
    admit_newest(id, org)
    expect nav.send(Server.roads.one(id, 1)).pieces.size == 3
    expect dri.send(Server.roads.one(id, 1)) fails e and e.kind is :forbidden
  })
}

test "nobody who has seen the road can get a driver's seat" {
  play(() => {
    Cast { id, org, nav, .. } = new_cast(:writing)
    bo = joined("bo")
    bo.send(Server.pairs.start(id, :navigator))
    expect nav.send(Server.pairs.leave(id)) fails e and e.message.contains("has been admitted")
    expect org.send(Server.pairs.turn_away(id, Seen.of(org.send(Server.pairs.list(id))[0]))) fails e
      and e.message.contains("has been admitted")
    for (client, reason) in [(nav, "already have a seat"), (org, "your own rally")] {
      expect client.send(Server.pairs.start(id, :driver)) fails e and e.message.contains(reason)
      expect client.send(Server.pairs.join(id, newest_crew(id, bo))) fails e
        and e.message.contains(reason)
    }
  })
}

test "only the organizer admits or turns away a pair" {
  play(() => {
    Cast { id, nav, .. } = new_cast(:forming)
    crew = newest_crew(id, nav)
    expect nav.send(Server.pairs.admit(id, crew)) fails e and e.kind is :forbidden
    expect nav.send(Server.pairs.turn_away(id, crew)) fails e and e.kind is :forbidden
  })
}

test "a pair isn't admitted with a free seat, or if someone else has taken one" {
  play(() => {
    Cast { id, org, dri, .. } = new_cast(:forming)
    as_it_was = newest_crew(id, org)
    dri.send(Server.pairs.leave(id))
    expect admit_newest(id, org) fails e and e.message == "That pair still has a free seat."
    joined("bo").send(Server.pairs.join(id, newest_crew(id, org)))
    expect org.send(Server.pairs.admit(id, as_it_was)) fails e and e.code == "changed_elsewhere"
  })
}

test "a pair goes when its last member leaves" {
  play(() => {
    Cast { id, nav, dri, .. } = new_cast(:forming)
    nav.send(Server.pairs.leave(id))
    expect newest_crew(id, nav).value.driver?.name == "dri"
    dri.send(Server.pairs.leave(id))
    expect nav.send(Server.pairs.list(id)).is_empty()
  })
}

test "three people race for one seat, and exactly one gets it" {
  play(() => {
    (id, nav) = (opened_rally(joined("org")), joined("nav"))
    nav.send(Server.pairs.start(id, :navigator))
    (crew, rivals) = (newest_crew(id, nav), ["bo", "cy", "di"].map(name => joined(name)))
    replies = tasks.map_index(3, i => rivals[i].post_call(Server.pairs.join(id, crew)))
    expect replies.count(reply => reply.status() == 200) == 1
    expect replies.count(reply => reply.contains("Someone has just taken that seat.")) == 2
  })
}

// ## Through the page

test "two people pair up and are admitted, and each sees it happen" {
  play(() => {
    organizer = joined("org")
    address = "/rallies/{opened_rally(organizer)}"
    (dri, nav) = (joined("dri").open_tab(address), joined("nav").open_tab(address))
    dri.click("Start as driver")
    expect dri.is_visible("Waiting for a partner")
    expect becomes_true(15s, () => nav.is_visible("Navigate for dri"))
    nav.click("Navigate for dri")
    expect nav.texts(css(".seat strong")) == ["nav", "dri"]

    organizer.open_tab(address).click("Admit nav & dri")
    expect becomes_true(15s, () => nav.is_visible("Your turn to write the notes"))
    expect becomes_true(15s, () => dri.is_visible("Your navigator is writing"))
    expect nav.count(css(".map")) == 1 and dri.count(css(".map")) == 0
  })
}

test "a player leaves their seat, and the organizer turns away the other" {
  play(() => {
    Cast { id, org, dri, .. } = new_cast(:forming)
    dri.open_tab("/rallies/{id}").click("Leave my seat")
    tab = org.open_tab("/rallies/{id}")
    tab.click("Turn away nav")
    tab.click(css("dialog button", text: "Turn away"))
    expect tab.is_visible("Nobody has entered yet.")
  })
}
