// Each test plays a scene twice, changing only a secret, and fails if any call then gives an
// outsider a different answer. That includes calls that are added later.
import server/scenarios { TestClient, anonymous, as_user }
import server/two_worlds
import ../share/notes { Note }
import ../share/road { Piece, Road, length_of }
import ../share/terms { StageNumber }
import ./account { join_with_code, joined, signed_in }
import ./helpers {
  Cast, admit_newest, brief, briefed_cast, built_rally, careful, change_of_stages, close_rally,
  hand_over_notes, new_cast, new_pair, one_stage, open_rally, opened_rally, p_and_q, play_stage,
  play_until, reversed, seen_seating, steady, swap, three_stages,
}
import ./main { play }
import ./overall
import ./roads { StageDesign }
import ./standings

with scenarios

// Opens a rally in which this stage has a different road in each world, and returns its id. The two
// roads are as long as each other, and have nothing else in common.
fn open_either_road(
  edit worlds: two_worlds.Worlds,
  org: TestClient,
  outsiders: [TestClient],
  stages: List<StageDesign> = one_stage(),
  stage: StageNumber = 1,
) -> Text {
  var others = copy stages
  length = length_of(stages[stage - 1].road.pieces)
  others[stage - 1].road = Road { pieces: [Piece { id: 9, kind: :right, length, safe_speed: 55 }] }

  id = built_rally(org, one_stage(Road {}))
  changes = [stages, others].map(it => change_of_stages(id, org, it))
  _ = worlds.secretly_either(
    owner: org,
    outsiders: outsiders,
    () => org.post_call(Server.roads.save(id, changes[0])),
    () => org.post_call(Server.roads.save(id, changes[1])),
  )

  open_rally(id, org)
  id
}

// The test makes up calls by itself too, but may not get a rally, a stage and a pair to agree.
fn ask_about_each_stage(id: Str, pair_id: Str, outsider: TestClient) {
  _ = outsider.post_call(Server.standings.of_only_stage(id))
  for stage in 1..=3 {
    _ = outsider.post_call(Server.roads.one(id, stage))
    _ = outsider.post_call(Server.pace_notes.own(id, stage))
    _ = outsider.post_call(Server.runs.replay(id, stage, pair_id))
    _ = outsider.post_call(Server.standings.list(id, stage))
    _ = outsider.post_call(Server.overall.after(id, stage))
  }
}

test "a driver can't tell one road from another before their run" {
  set_time_limit(10m)
  two_worlds.run(play, worlds => {
    (org, nav, dri) = (joined("org"), joined("nav"), joined("dri"))
    id = open_either_road(edit worlds, org, [dri, joined("bo"), signed_in("admin"), anonymous()])
    play_until(:driving, Cast { id, org, nav, dri })
    expect dri.send(Server.runs.commit(id, 1, [60])) fails e and e.kind is :invalid
  })
}

// The steady plan slides once on one road, and in every section on the other.
test "another pair's run tells nobody who could still drive which road it was" {
  set_time_limit(10m)
  two_worlds.run(play, worlds => {
    (org, nav, dri, late) = (joined("org"), joined("nav"), joined("dri"), joined("late"))
    id = open_either_road(edit worlds, org, [dri, late])
    play_until(:writing, Cast { id, org, nav, dri })
    pair_id = play_stage(new_pair(:writing, id, org, "bo", "cy"), 1, steady)

    // Late looks with no seat, and then from one that can still be swapped for a driver's.
    _ = late.send(Server.standings.list(id, 1))
    late.send(Server.pairs.start(id, :navigator))
    for outsider in [dri, late] { ask_about_each_stage(id, pair_id, outsider) }
  })
}

// The standings are public by then, so the rivals crawl, which scores the same on both roads.
test "a driver who never drove can't tell one road from another once the rally is over" {
  set_time_limit(10m)
  two_worlds.run(play, worlds => {
    (org, nav, dri) = (joined("org"), joined("nav"), joined("dri"))
    (unbriefed, unadmitted) = (joined("unbriefed"), joined("unadmitted"))
    id = open_either_road(edit worlds, org, [dri, unbriefed, unadmitted])
    play_until(:driving, Cast { id, org, nav, dri })
    play_until(:writing, Cast { id, org, nav: joined("di"), dri: unbriefed })
    unadmitted.send(Server.pairs.start(id, :driver))
    pair_id = play_stage(new_pair(:writing, id, org, "bo", "cy"), 1, [30, 30, 30, 30, 30])

    close_rally(id, org)
    for outsider in [copy dri, unbriefed, unadmitted] {
      ask_about_each_stage(id, pair_id, outsider)
    }

    expect dri.send(Server.standings.list(id, 1))?.size == 1
    expect dri.send(Server.runs.commit(id, 1, steady)) fails e
      and e.message == "This rally is over."
  })
}

test "a finished pair's notes are kept from everyone who is still playing, or could be" {
  set_time_limit(10m)
  two_worlds.run(play, worlds => {
    cast = new_cast(:writing)
    Cast { nav, dri, .. } = new_pair(:driving, cast.id, cast.org, "bo", "cy")
    outsiders = [nav, dri, joined("di")]
    _ = worlds.secretly_either(
      owner: cast.nav,
      outsiders: outsiders,
      () => cast.nav.post_call(Server.pace_notes.pin(cast.id, 1, Note {
        at: 300,
        text: "hairpin",
      })),
      () => cast.nav.post_call(Server.pace_notes.pin(cast.id, 1, Note { at: 0, text: "flat out" })),
    )

    hand_over_notes(cast.id, cast.nav)
    pair_id = cast.dri.send(Server.runs.commit(cast.id, 1, steady))
    for outsider in outsiders { ask_about_each_stage(cast.id, pair_id, outsider) }
  })
}

fn drive_either_plan(edit worlds: two_worlds.Worlds, cast: Cast) {
  rival = new_pair(:driving, cast.id, cast.org, "bo", "cy").dri
  _ = worlds.secretly_either(
    owner: rival,
    outsiders: [cast.nav, cast.dri, joined("di")],
    () => rival.post_call(Server.runs.commit(cast.id, 1, steady)),
    () => rival.post_call(Server.runs.commit(cast.id, 1, careful)),
  )

  pair_id = rival.send(Server.rallies.one(cast.id)).pair_id else panic("they have a seat")
  for partner in [cast.nav, cast.dri] { ask_about_each_stage(cast.id, pair_id, partner) }
}

test "a pair that hasn't driven can't tell how another pair's run went" {
  set_time_limit(10m)
  is_briefed = each(false, true)
  if is_briefed {
    // This driver can commit their own run, which is meant to show them the others.
    own_run = ["POST /_calls/runs/commit"]
    two_worlds.run(play, worlds => drive_either_plan(edit worlds, briefed_cast()), except: own_run)
  } else {
    two_worlds.run(play, worlds => drive_either_plan(edit worlds, new_cast(:writing)))
  }
}

test "nobody else can tell what a navigator is writing" {
  set_time_limit(10m)
  two_worlds.run(play, worlds => {
    cast = new_cast(:writing)
    rivals = new_pair(:driving, cast.id, cast.org, "bo", "cy")
    _ = worlds.secretly(
      owner: cast.nav,
      outsiders: [cast.dri, cast.org, rivals.nav],
      () => cast.nav.post_call(Server.pace_notes.pin(cast.id, 1, Note { at: 0, text: "hairpin" })),
    )
  })
}

// Once the rally is over its times are public, so A then crawls, which scores the same on both.
test "a pair can't tell one road from another on a stage that it hasn't reached" {
  set_time_limit(10m)
  is_closed = each(false, true)
  two_worlds.run(play, worlds => {
    (org, nav, dri) = (joined("org"), joined("nav"), joined("dri"))
    id = open_either_road(edit worlds, org, [nav, dri], stages: three_stages(), stage: 3)
    play_stage(play_until(:writing, Cast { id, org, nav, dri }), 1, [60])
    a = new_pair(:writing, id, org, "a1", "a2")
    play_stage(a, 1, [100])
    play_stage(a, 2, [70, 60])
    pair_id = play_stage(a, 3, [if is_closed { 30 } else { 60 }])
    if is_closed { close_rally(id, org) }
    for outsider in [nav, dri] { ask_about_each_stage(id, pair_id, outsider) }
  })
}

test "a pair that has driven one stage can't tell how another drove the later ones" {
  set_time_limit(10m)
  two_worlds.run(play, worlds => {
    a = new_cast(:writing, three_stages())
    b = new_pair(:writing, a.id, a.org, "b1", "b2")
    play_stage(b, 1, [60])
    pair_id = play_stage(a, 1, [100])
    for (stage, sections) in [(2, 2), (3, 1)] {
      brief(a, stage)
      _ = worlds.secretly_either(
        owner: a.dri,
        outsiders: [b.nav, b.dri],
        () => a.dri.post_call(Server.runs.commit(a.id, stage, steady[..sections].list())),
        () => a.dri.post_call(Server.runs.commit(a.id, stage, careful[..sections].list())),
      )
    }

    for outsider in [b.nav, b.dri] { ask_about_each_stage(a.id, pair_id, outsider) }
  })
}

test "a navigator who has swapped to drive a stage can't tell one road from another there" {
  set_time_limit(10m)
  two_worlds.run(play, worlds => {
    (org, nav, dri) = (joined("org"), joined("nav"), joined("dri"))
    id = open_either_road(edit worlds, org, [nav], stages: three_stages(), stage: 2)
    cast = play_until(:writing, Cast { id, org, nav, dri })
    swap(cast, 2)
    pair_id = play_stage(cast, 1, [60])
    brief(reversed(cast), 2)
    _ = nav.post_call(Server.swaps.offer(id, seen_seating(id, nav, 2)))
    ask_about_each_stage(id, pair_id, nav)
  })
}

test "nobody but the partners can tell that they have an offer waiting" {
  set_time_limit(10m)
  two_worlds.run(play, worlds => {
    Cast { id, org, nav, .. } = p_and_q()
    outsiders = [copy org, new_pair(:writing, id, org, "r1", "r2").dri]
    seen = seen_seating(id, nav, 2)
    _ = worlds.secretly(
      owner: nav,
      outsiders: outsiders,
      () => nav.post_call(Server.swaps.offer(id, seen)),
    )

    for outsider in outsiders {
      _ = outsider.post_call(Server.swaps.lineup(id))
      _ = outsider.post_call(Server.swaps.accept(id, seen))
    }
  })
}

type Fate = waiting | admitted | closed

// Someone named Ann has one of two addresses, which the admin can tell by the list of members.
fn seat_either_ann(edit worlds: two_worlds.Worlds, fate: Fate) {
  (org, dri, rival) = (joined("org"), joined("dri"), joined("rival"))
  var outsiders: List<TestClient> = [dri, rival, joined("bo"), anonymous()]
  if fate != :waiting { outsiders.push(org) }
  login = worlds.secretly_either(
    owner: signed_in("admin"),
    outsiders: outsiders,
    () => join_with_code("ann", "Ann"),
    () => join_with_code("eve", "Ann"),
  )

  id = opened_rally(org)
  play_until(:forming, Cast { id, org, nav: as_user("nav").with_login(login), dri })
  if fate == :admitted { admit_newest(id, org) }
  rival.send(Server.pairs.start(id, :driver))
  if fate == :closed { close_rally(id, org) }
}

test "a player's address is kept from all but the organizer, and from them once they've decided" {
  set_time_limit(10m)
  fate = each(Fate.all)

  // For these two, the outsiders would be lent Ann's own mailed code and password.
  with_her_secrets = ["POST /_calls/account/join", "POST /_calls/account/sign_in"]
  two_worlds.run(play, worlds => seat_either_ann(edit worlds, fate), except: with_her_secrets)
}
