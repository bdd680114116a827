// Each test plays a scene twice, changing only a secret, and fails if any call then gives an
// outsider a different answer. That includes calls that are added later.
import calls { Edit, Seen }
import server/scenarios { TestClient, anonymous, as_user }
import server/two_worlds
import ../share/notes { Note }
import ../share/road { Piece, Road, short_road }
import ./account { join_with_code, joined, signed_in }
import ./main { play }
import ./pace_notes { briefed_cast, hand_over_notes, pin_note }
import ./pairs { Cast, admit_newest, admitted_cast, form_pair }
import ./roads { built_rally, change_of_road, opened_rally }
import ./runs { careful, rivals, steady }
import ./rallies { close_rally }
import ./standings

with scenarios

// This is as long as the short road, and has nothing else in common with it.
fn other_road() -> Road {
  Road { pieces: [Piece { id: 9, kind: :right, length: 500, safe_speed: 55 }] }
}

// Opens a rally on a different road in each world, and returns its id.
fn open_either_road(
  edit worlds: two_worlds.Worlds,
  org: TestClient,
  outsiders: [TestClient],
) -> Text {
  id = built_rally(org, Road {})
  _ = worlds.secretly_either(
    owner: org,
    outsiders: outsiders,
    () => org.post_call(Server.roads.save(id, change_of_road(Road {}, short_road()))),
    () => org.post_call(Server.roads.save(id, change_of_road(Road {}, other_road()))),
  )

  org.send(Server.roads.open(id, Seen.of(org.send(Server.roads.design(id)))))
  id
}

test "a driver can't tell one road from another before their run" {
  set_time_limit(5m)
  two_worlds.run(play, worlds => {
    (org, nav, dri) = (joined("org"), joined("nav"), joined("dri"))
    id = open_either_road(edit worlds, org, [dri, joined("bo"), signed_in("admin"), anonymous()])
    form_pair(id, nav, dri)
    admit_newest(id, org)
    pin_note(id, nav, 0, "good luck")
    hand_over_notes(id, nav)
    expect dri.send(Server.runs.commit(id, 1, [60])) fails e and e.kind is :invalid
  })
}

// The steady plan slides once on one road, and in every section on the other.
test "another pair's run tells nobody who could still drive which road it was" {
  set_time_limit(5m)
  two_worlds.run(play, worlds => {
    (org, nav, dri, late) = (joined("org"), joined("nav"), joined("dri"), joined("late"))
    id = open_either_road(edit worlds, org, [dri, late])
    form_pair(id, nav, dri)
    admit_newest(id, org)
    _ = rivals(Cast { id, org, nav, dri }, "bo", "cy").1.send(Server.runs.commit(id, 1, steady))

    // Late looks with no seat, and then from one that can still be swapped for a driver's.
    _ = late.send(Server.standings.list(id, 1))
    late.send(Server.pairs.start(id, :navigator))
  })
}

// The standings are public by then, so the rivals crawl, which scores the same on both roads.
test "a driver who never drove can't tell one road from another once the rally is over" {
  set_time_limit(5m)
  two_worlds.run(play, worlds => {
    (org, nav, dri) = (joined("org"), joined("nav"), joined("dri"))
    (unbriefed, unadmitted) = (joined("unbriefed"), joined("unadmitted"))
    id = open_either_road(edit worlds, org, [dri, unbriefed, unadmitted])
    form_pair(id, nav, dri)
    admit_newest(id, org)
    pin_note(id, nav, 0, "good luck")
    hand_over_notes(id, nav)
    form_pair(id, joined("di"), unbriefed)
    admit_newest(id, org)
    unadmitted.send(Server.pairs.start(id, :driver))
    (_, rival) = rivals(Cast { id, org, nav, dri }, "bo", "cy")
    _ = rival.send(Server.runs.commit(id, 1, [30, 30, 30, 30, 30]))

    close_rally(id, org)
    expect dri.send(Server.standings.list(id, 1))?.size == 1
    expect dri.send(Server.runs.commit(id, 1, steady)) fails e
      and e.message == "This rally is over."
  })
}

test "a finished pair's notes are kept from everyone who is still playing, or could be" {
  set_time_limit(5m)
  two_worlds.run(play, worlds => {
    cast = admitted_cast()
    (nav, dri) = rivals(cast, "bo", "cy")
    outsiders = [nav, dri, joined("di")]
    _ = worlds.secretly_either(
      owner: cast.nav,
      outsiders: outsiders,
      () => cast.nav.post_call(Server.pace_notes.pin(cast.id, 1, Note {
        at: 300,
        text: "hairpin",
      })),
      () => cast.nav.post_call(Server.pace_notes.pin(cast.id, 1, Note { at: 0, text: "flat out" })),
    )

    hand_over_notes(cast.id, cast.nav)
    pair_id = cast.dri.send(Server.runs.commit(cast.id, 1, steady))
    for outsider in outsiders {
      _ = outsider.post_call(Server.runs.replay(cast.id, 1, pair_id))
    }
  })
}

test "a pair that hasn't driven can't tell how another pair's run went" {
  set_time_limit(5m)
  two_worlds.run(play, worlds => {
    cast = briefed_cast()
    (_, rival) = rivals(cast, "bo", "cy")
    _ = worlds.secretly_either(
      owner: rival,
      outsiders: [cast.nav, cast.dri, joined("di")],
      () => rival.post_call(Server.runs.commit(cast.id, 1, steady)),
      () => rival.post_call(Server.runs.commit(cast.id, 1, careful)),
    )

    pair_id = rival.send(Server.rallies.one(cast.id)).pair_id else panic("they have a seat")
    for partner in [cast.nav, cast.dri] {
      _ = partner.post_call(Server.runs.replay(cast.id, 1, pair_id))
    }
  })
}

test "nobody else can tell what a navigator is writing" {
  set_time_limit(5m)
  two_worlds.run(play, worlds => {
    cast = admitted_cast()
    _ = worlds.secretly(
      owner: cast.nav,
      outsiders: [cast.dri, cast.org, rivals(cast, "bo", "cy").0],
      () => cast.nav.post_call(Server.pace_notes.pin(cast.id, 1, Note { at: 0, text: "hairpin" })),
    )
  })
}

type Fate = waiting | admitted | closed

// Someone named Ann has one of two addresses, which the admin can tell by the list of members.
fn seat_either_ann(edit worlds: two_worlds.Worlds, fate: Fate) {
  (org, dri, rival) = (joined("org"), joined("dri"), joined("rival"))
  var outsiders: List<TestClient> = [dri, rival, joined("bo"), anonymous()]
  if fate != :waiting { outsiders.push(org) }
  login = worlds.secretly_either(
    owner: signed_in("admin"),
    outsiders: outsiders,
    () => join_with_code("ann", "Ann"),
    () => join_with_code("eve", "Ann"),
  )

  id = opened_rally(org)
  form_pair(id, as_user("nav").with_login(login), dri)
  if fate == :admitted { admit_newest(id, org) }
  rival.send(Server.pairs.start(id, :driver))
  if fate == :closed { close_rally(id, org) }
}

test "a player's address is kept from all but the organizer, and from them once they've decided" {
  set_time_limit(5m)
  fate = each(Fate.all)

  // For these two, the outsiders would be lent Ann's own mailed code and password.
  with_her_secrets = ["POST /_calls/account/join", "POST /_calls/account/sign_in"]
  two_worlds.run(play, worlds => seat_either_ann(edit worlds, fate), except: with_her_secrets)
}
