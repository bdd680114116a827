// Which rallies each person has on their first screen.
import test_tabs { css, open_tab }
import server/scenarios { TestClient, anonymous, becomes_true }
import ./account { join_by_form, joined, signed_in }
import ./helpers {
  Cast, briefed_cast, built_rally, close_rally, new_cast, new_pair, opened_rally, pin_note,
  play_stage, play_until, straights, three_stages,
}
import ./main { play }
import ./people { invited }
import ./rallies
import ./runs
import ./state { Turn, Status }

with scenarios, test_tabs

// Returns the ids of the rallies that they're sent, oldest first.
fn listed_for(client: TestClient) -> List<Text> {
  client.send(Server.rallies.list()).map(rally => rally.id).reversed()
}

test "a new rally is listed for its organizer, and for nobody else" {
  play(() => {
    tab = open_tab("/")
    join_by_form(tab, "org")
    tab.click("Organize a rally")
    tab.type("Name", "Col de Turini")
    tab.click("Build the road")
    tab.visit("/")
    expect tab.texts(css(".rally-card h3")) == ["Col de Turini"]
    expect joined("bo").send(Server.rallies.list()).is_empty()
    expect anonymous().send(Server.rallies.list()) fails e and e.kind is :signed_out
  })
}

test "the first screen puts a rally under Your move only for the person whose turn it is" {
  play(() => {
    expect joined("early").open_tab("/").has_text(css("main"), "No rally is open.")
    cast = briefed_cast()
    new_pair(:finished, cast.id, cast.org, "bo", "cy")
    (driver, navigator) = (cast.dri.open_tab("/"), cast.nav.open_tab("/"))
    expect driver.texts(css(`[aria-label="Your move"] .badge`)) == ["Your turn to drive"]
    expect navigator.texts(css(`[aria-label="Under way"] .badge`)) == ["Your driver has the notes"]
    expect navigator.texts(css(".rally-card small")) == ["1 of 2 driven"]

    close_rally(cast.id, cast.org)
    driver.reload()
    expect driver.count(css(".rally-card")) == 0
    expect driver.texts(css("tbody td")) == ["Col de Turini", "org", "Tarmac", "0.5 km", "1"]
  })
}

test "a rally that's over with no run is listed only for those who were in it" {
  play(() => {
    (org, nav, dri, bo) = (joined("org"), joined("nav"), joined("dri"), joined("bo"))
    (undriven, driven) = (opened_rally(org, straights(1)), opened_rally(org, straights(1)))
    play_until(:writing, Cast { id: undriven, org, nav, dri })
    new_pair(:finished, driven, org, "cy", "di")
    close_rally(undriven, org)
    close_rally(driven, org)

    expect listed_for(bo) == [driven]
    for insider in [org, nav, dri] { expect listed_for(insider) == [undriven, driven] }

    tab = bo.open_tab("/")
    expect tab.texts(css("tbody td")) == ["Col de Turini", "org", "Tarmac", "0.1 km", "1"]
    tab.visit("/rallies/{undriven}")
    expect tab.is_visible("This rally is over") and tab.is_visible("Didn't finish")
  })
}

test "a run on any stage keeps a closed rally listed" {
  play(() => {
    cast = new_cast(:writing, three_stages())
    play_stage(cast, 1, [100])
    close_rally(cast.id, cast.org)
    expect pin_note(cast.id, cast.nav, 0, "go", stage: 2) fails e
      and e.message == "This rally is over."
    tab = joined("bo").open_tab("/")
    expect tab.texts(css("tbody td"))
      == ["Col de Turini", "org", "Tarmac, Gravel, Snow", "0.4 km", "0"]
    tab.click("Col de Turini")
    expect tab.texts(css(".crew .badge")) == ["Stopped on stage 2"]
  })
}

test "a disabled organizer's rallies are left out until they're enabled again" {
  play(() => {
    ((org, org_id), (clerk, _)) = (invited("org"), invited("clerk", :staff))
    (admin, dri, bo) = (signed_in("admin"), joined("dri"), joined("bo"))
    (open, over) = (opened_rally(org, straights(1)), opened_rally(org, straights(1)))
    play_until(:driving, Cast { id: open, org, nav: joined("nav"), dri })
    new_pair(:finished, over, org, "cy", "di")
    close_rally(over, org)
    tab = bo.open_tab("/")

    admin.send(Server.people.set_disabled(org_id, true))
    expect listed_for(bo).is_empty()
    expect becomes_true(5s, () => tab.count(css(".rally-card, tbody tr")) == 0)
    expect listed_for(clerk) == [open] and listed_for(dri) == [open]
    pair_id = dri.send(Server.runs.commit(open, 1, [100]))
    expect dri.send(Server.runs.replay(open, 1, pair_id)).run.total == 718

    admin.send(Server.people.set_disabled(org_id, false))
    for client in [bo, clerk, dri] { expect listed_for(client) == [open, over] }
    expect becomes_true(5s, () => tab.count(css(".rally-card, tbody tr")) == 2)
  })
}

// ## Every kind of rally, for every kind of person

type Viewer = organizer | seated | staff | member

table belongs_in_list(viewer: Viewer, status: Status, has_run: Bool, is_disabled: Bool) -> Bool {
  :organizer | _         | _     | _     => true
  _          | :building | _     | _     => false
  :seated    | _         | _     | _     => true
  :staff     | :open     | _     | _     => true
  _          | _         | _     | true  => false
  _          | :open     | _     | false => true
  _          | :over     | true  | false => true
  _          | :over     | false | false => false
}

// `turn` is that of its one pair, if it has one.
data Sample { id: Text, status: Status, turn: Turn? }

fn rallies_of_every_kind(org: TestClient, nav: TestClient, dri: TestClient) -> List<Sample> {
  var samples: List<Sample> = [Sample { id: built_rally(org), status: :building, turn: none }]
  turns: List<Turn?> = [none, :forming, :writing, :driving, :finished]
  for status in [Status.open, Status.over] {
    for turn in turns {
      id = opened_rally(org, straights(1))
      if turn is some(reached) { play_until(reached, Cast { id, org, nav, dri }) }
      if status == :over { close_rally(id, org) }
      samples.push(Sample { id, status, turn })
    }
  }

  samples
}

test "each person has just the rallies that concern them, and can reach the rest by address" {
  play(() => {
    ((org, org_id), (nav, nav_id), dri) = (invited("org"), invited("nav"), joined("dri"))
    (admin, (clerk, _), bo) = (signed_in("admin"), invited("clerk", :staff), joined("bo"))
    samples = rallies_of_every_kind(org, nav, dri)

    // Disabling a player makes no difference to a rally.
    disabled_id = each("", org_id, nav_id)
    if disabled_id != "" { admin.send(Server.people.set_disabled(disabled_id, true)) }
    var people: List<(TestClient, Viewer)> = [
      (dri, :seated),
      (admin, :staff),
      (clerk, :staff),
      (bo, :member),
    ]
    if disabled_id != org_id { people.push((org, :organizer)) }
    if disabled_id != nav_id { people.push((nav, :seated)) }

    for (client, viewer) in people {
      expected = samples.filter(sample => {
        here = if viewer == :seated and sample.turn is none { Viewer.member } else { viewer }
        belongs_in_list(here, sample.status, sample.turn == :finished, disabled_id == org_id)
      })

      expect listed_for(client) == expected.map(sample => sample.id)
      for sample in samples.filter(it => it.status != :building) {
        expect client.send(Server.rallies.one(sample.id)).status == sample.status
      }
    }
  })
}
