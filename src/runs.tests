import tasks
import test_tabs { css }
import server/scenarios { TestClient, kill, start, wait }
import ./account { joined, signed_in }
import ./helpers {
  Cast, briefed_cast, careful, close_rally, hand_over_notes, new_cast, new_pair, pin_note, steady,
}
import ./main { play }
import ./rallies
import ./roads

with scenarios, test_tabs

test "once the driver has committed, both partners see the road and the run" {
  play(() => {
    Cast { id, nav, dri, .. } = briefed_cast()
    pair_id = dri.send(Server.runs.commit(id, 1, steady))
    for partner in [nav, dri] {
      shown = partner.send(Server.runs.replay(id, 1, pair_id))
      expect shown.run.splits.map(split => split.penalty) == [0, 0, 0, 1_000, 0]
      expect shown.road.pieces.size == 3 and shown.notes.size == 2
    }
  })
}

test "only the driver drives, after the hand-over, with a speed for every section" {
  play(() => {
    Cast { id, org, nav, dri } = new_cast(:writing)
    expect dri.send(Server.runs.commit(id, 1, steady)) fails e
      and e.message == "The notes haven't been handed over yet."
    pin_note(id, nav, 0, "go")
    hand_over_notes(id, nav)
    expect nav.send(Server.runs.commit(id, 1, steady)) fails e
      and e.message == "Only your driver can do that."
    expect org.send(Server.runs.commit(id, 1, steady)) fails e and e.kind is :forbidden
    expect dri.send(Server.runs.commit(id, 1, each(steady[1..].list(), steady + careful))) fails e
      and e.message == "Give a speed for each of the 5 sections."
    expect dri.send(Server.roads.one(id, 1)) fails e and e.kind is :forbidden
  })
}

test "of two runs that are committed at once, one counts, and it lasts through a restart" {
  play(() => {
    (Cast { id, dri, .. }, plans) = (briefed_cast(), [steady, careful])
    replies = tasks.map_index(2, i => dri.post_call(Server.runs.commit(id, 1, plans[i])))
    expect replies.count(reply => reply.contains("already driven your one run")) == 1
    winner = replies.find_where(reply => reply.status() == 200) else panic("neither was saved")

    kill()
    start([])
    pair_id = copy dri.send(Server.pairs.list(id))[0].id
    expect dri.send(Server.runs.replay(id, 1, pair_id)).run.plan() == plans[winner]
  })
}

test "a run is saved whole or not at all, even if the server crashes or its disk fails" {
  play(() => {
    Cast { id, dri, .. } = briefed_cast()
    same_call = dri.with_header("idempotency-key", "the-run")
    _ = simulate(() => same_call.post_call(Server.runs.commit(id, 1, steady)))
    pair_id = same_call.send(Server.runs.commit(id, 1, steady))
    expect dri.send(Server.runs.replay(id, 1, pair_id)).run.plan() == steady
  })
}

test "a replay is kept from everyone who hasn't earned it, even once the rally is over" {
  play(() => {
    cast = briefed_cast()
    Cast { nav, dri, .. } = new_pair(:driving, cast.id, cast.org, "bo", "cy")
    watching = Server.runs.replay(cast.id, 1, cast.dri.send(Server.runs.commit(cast.id, 1, steady)))
    outsiders = [copy dri, joined("di"), signed_in("admin")]
    expect nav.send(watching) fails e and e.kind is :forbidden
    for outsider in outsiders {
      expect outsider.send(watching) fails e and e.kind is :forbidden
    }

    close_rally(cast.id, cast.org)
    expect dri.send(Server.runs.commit(cast.id, 1, steady)) fails e
      and e.message == "This rally is over."
    for outsider in outsiders {
      expect outsider.send(watching) fails e and e.kind is :forbidden
    }

    for insider in [nav, copy cast.org] { expect insider.send(watching).run.plan() == steady }
  })
}

// ## Through the page

fn own_plan(id: Str, driver: TestClient) -> List<Speed> {
  pair_id = copy driver.send(Server.pairs.list(id))[0].id
  driver.send(Server.runs.replay(id, 1, pair_id)).run.plan()
}

test "a driver sets speeds by the notes alone, and each carries on until the next" {
  play(() => {
    Cast { id, dri, .. } = briefed_cast()
    tab = dri.open_tab("/rallies/{id}")
    tab.click("Read the notes and drive")
    expect tab.texts(css(".sections > li:nth-child(3) .slip-text")) == ["brake hairpin"]
    expect not tab.received_text().contains("safe_speed")

    // The first 100 m take 8.13 s, and each of the rest takes 6 s.
    expect tab.texts(css("output")) == ["0:32.13"]
    tab.type("Slider for 0–100 m", "200")
    tab.type("Speed for 200–300 m", "40")
    tab.type("Speed for 400–500 m", "90")
    expect tab.texts(css(".where small"))
      == ["0 → 99", "99 → 137", "137 → 40", "Holds 40", "40 → 90"]

    // The chart takes 148 pixels for each 100 m from x = 44, and 0.9 for each km/h up from y = 216.
    expect (tab.attribute(css(".trace"), "points") else "").contains(" 340.0,92.7 ")

    tab.click("Commit the run")
    tab.click("Drive it")
    expect own_plan(id, dri) == [200, 200, 40, 40, 90]
  })
}

test "a driver is warned where the car can't slow down in time" {
  play(() => {
    Cast { id, dri, .. } = briefed_cast()
    tab = dri.open_tab("/rallies/{id}/drive")
    tab.type("Speed for 0–100 m", "200")
    tab.type("Speed for 300–400 m", "30")
    expect tab.texts(css(".where .warning")) == ["167 → only 93"]
    expect tab.has_text(css(".car-facts"), "from 160 down to 79 km/h, or from 120 to 30.")
  })
}

test "a plan isn't committed with a speed that's out of range, or if the driver cancels" {
  play(() => {
    Cast { id, dri, .. } = briefed_cast()
    tab = dri.open_tab("/rallies/{id}/drive")
    tab.type("Speed for 100–200 m", "20")
    tab.click("Commit the run")
    expect tab.is_visible("Choose a speed from 30 to 200 km/h.")
    tab.type("Speed for 100–200 m", "120")
    tab.click("Commit the run")
    tab.click("Cancel")
    wait(2s)
    expect dri.send(Server.rallies.one(id)).step == :drive
  })
}

test "a driver whose reply is lost still gets to their replay" {
  play(() => {
    Cast { id, dri, .. } = briefed_cast()
    tab = dri.open_tab("/rallies/{id}/drive")
    tab.click("Commit the run")
    tab.set_network(:lost_reply(1))
    tab.click("Drive it")
    wait(20s)
    expect tab.address().contains("/replays/") and own_plan(id, dri) == steady
  })
}
