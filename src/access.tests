import calls { Edit, Seen }
import server/access_test { Customer }
import server/request_search
import server/scenarios { TestClient, anonymous }
import server/two_worlds
import ../share/notes { Note }
import ./account { joined, signed_in }
import ./helpers {
  Cast, brief, built_rally, close_rally, hand_over_notes, newest_crew, offer_swap, opened_rally,
  pin_note, play_stage, play_until, seen_design, seen_seating, steady, swap, three_stages,
}
import ./main { play }
import ./pace_notes
import ./pairs
import ./people { invited }
import ./roads
import ./runs
import ./state { Turn }
import ./swaps

// This fails if a user can see or change what's another's, or use what's only for staff. It finds
// each export by itself, so whatever the app is meant to share is listed here.
test "each route keeps users apart" with scenarios {
  set_time_limit(5m)
  access_test.run(play, set_up_users, [
    :shared("/_calls/account/join"),
    :shared("/_calls/reset/*"),
    :shared("/_calls/rallies/list"),
    :shared("/_calls/rallies/one"),
    :shared("/_calls/overall/after"),  // once a rally is over. secrecy.tests has the rest.
    :shared("/_calls/pairs/list"),
    :shared("/_calls/pairs/start"),
    :shared("/_calls/pairs/join"),

    // Any member may ask about an open rally, and is told that its times are sealed.
    :shared_input("/_calls/standings/of_only_stage", "rally_id"),
  ])
}

// A rule that's broken gives a 500, so this finds a mutation that lacks a refusal of its own. A
// search takes a few minutes, so it has one fixed seed.
test "no request breaks a rule" with scenarios {
  set_time_limit(40m)
  request_search.run(play, 1, set_up_users)
}

// The first test lets a `:shared` route send anything. This one plays a scene twice, changing only
// a secret, and fails if any route then sends an outsider something different.
test "only staff can tell what a member's email address is" with scenarios {
  set_time_limit(5m)
  two_worlds.run(play, worlds => {
    (admin, (bo, _)) = (signed_in("admin"), invited("bo"))
    _ = worlds.secretly_either(
      owner: admin,
      outsiders: [bo, anonymous()],
      () => admin.post_call(Server.people.invite("Ann", "ann@example.com", :member)),
      () => admin.post_call(Server.people.invite("Ann", "amy@example.com", :member)),
    )
  })
}

// List what a lower role may use after `except`, so that a route that's added later is refused too.
const only_for_admins = """
  /_calls/people/* except /_calls/people/list /_calls/people/invite /_calls/people/withdraw
  /_calls/people/set_disabled
  """

// This is called for each of two users, on one server. If the test can't make an export work, it
// prints a line to add here, and a release waits for that.
fn set_up_users(name: Str) -> Customer {
  (user, signed_out, admin) = (joined(name), joined("old-{name}"), signed_in("admin"))
  expect signed_out.post("/_calls/sign_out", "").status() == 204
  ((clerk, _), (leaver, leaver_id)) =
    (invited("clerk-{name}", :staff), invited("left-{name}", :staff))
  (nav, dri) = (joined("nav-{name}"), joined("dri-{name}"))
  add_rallies(name, user, nav, dri)

  // These have another organizer, or the search's replays would run into the limit on rallies.
  call_things_off(name, nav, user, dri)
  reach_second_stage(dri, user, nav)
  Customer {
    people: [user, nav, dri],
    staff: [copy admin, copy clerk],  // They may see every user's data.
    staff_only: ["/_calls/people/*"],
    refused: [(signed_out, "/_calls/account/my_name"), (clerk, only_for_admins)],
    leavers: [(leaver, admin.new_call(Server.people.set_disabled(leaver_id, true)))],
  }
}

// Adds a rally for each turn that a pair can be at, and calls each export on the way.
fn add_rallies(name: Str, org: TestClient, nav: TestClient, dri: TestClient) {
  _ = built_rally(org)
  for turn in Turn.all {
    id = opened_rally(org)
    play_until(if turn == :forming { :forming } else { :writing }, Cast { id, org, nav, dri })
    if turn == :forming { continue }

    // The test looks for `name` in what others are sent, so the notes have to have it.
    write_notes(id, name, nav)
    if turn == :writing { continue }
    hand_over_notes(id, nav)
    if turn == :finished { _ = dri.send(Server.runs.commit(id, 1, steady)) }
  }
}

fn reach_second_stage(org: TestClient, nav: TestClient, dri: TestClient) {
  cast = play_until(:writing, Cast { id: opened_rally(org, three_stages()), org, nav, dri })
  offer_swap(cast.id, nav, 2)
  dri.send(Server.swaps.call_off(cast.id, seen_seating(cast.id, dri, 2)))
  swap(cast, 3)
  play_stage(cast, 1, [60])
  brief(cast, 2)
  offer_swap(cast.id, dri, 3)
}

// Deletes a rally, breaks up a pair, and closes a rally before its driver's run.
fn call_things_off(name: Str, org: TestClient, nav: TestClient, dri: TestClient) {
  unopened = built_rally(org)
  org.send(Server.roads.delete(unopened, seen_design(unopened, org)))
  id = opened_rally(org)
  cast = play_until(:forming, Cast { id, org, nav, dri })
  dri.send(Server.pairs.leave(id))
  org.send(Server.pairs.turn_away(id, newest_crew(id, org)))

  play_until(:writing, cast)
  pin_note(id, nav, 0, "{name} go")
  hand_over_notes(id, nav)
  close_rally(id, org)
}

fn write_notes(id: Str, name: Str, nav: TestClient) {
  pin_note(id, nav, 0, "{name} go")
  pin_note(id, nav, 100, "{name} slow")
  [first, second] = nav.send(Server.pace_notes.own(id, 1)) else panic("two were pinned")
  change = Edit.of(first.note, Note { at: 10, text: "{name} fast" })
  _ = nav.send(Server.pace_notes.reword(id, 1, first.id, change))
  nav.send(Server.pace_notes.remove(id, 1, Seen.of(second)))
}
