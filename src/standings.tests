import test_tabs { BrowserTab, css }
import server/scenarios
import ./account { joined }
import ./helpers {
  Cast, briefed_cast, careful, close_rally, hand_over_notes, new_cast, new_pair, opened_rally,
  pin_note, steady, straights,
}
import ./main { play }
import ./pairs
import ./runs

with scenarios, test_tabs

// The times are from a model in exact fractions. The steady plan takes 32.13 s and a 10 s penalty,
// and the careful one takes 32.10 s.
test "the standings rank by time and penalties, and equal totals share a place" {
  play(() => {
    cast = briefed_cast()

    // This is the quickest on the road, at 26.60 s, but it slides twice for 32 s.
    _ = cast.dri.send(Server.runs.commit(cast.id, 1, [100, 100, 100, 40, 100]))
    for (nav, dri, plan) in [("bo", "cy", careful), ("di", "ed", steady), ("flo", "gus", careful)] {
      rivals = new_pair(:writing, cast.id, cast.org, nav, dri)
      pin_note(cast.id, rivals.nav, 100, "{nav} says slow")
      hand_over_notes(cast.id, rivals.nav)
      _ = rivals.dri.send(Server.runs.commit(cast.id, 1, plan))
    }

    tab = cast.nav.open_tab("/rallies/{cast.id}")
    expect tab.texts(css("tbody .place")) == ["1", "1", "3", "4"]
    expect tab.texts(css("tbody .row-link")) == ["bo & cy", "flo & gus", "di & ed", "nav & dri"]
    expect tab.texts(css("tbody .total")) == ["0:32.10", "0:32.10", "0:42.13", "0:58.60"]
    expect tab.texts(css("tbody .gap")) == ["–", "–", "+10.03", "+26.50"]
    expect tab.texts(css("tbody .slides")) == ["Clean", "Clean", "1 (+10.00)", "2 (+32.00)"]
    expect tab.texts(css("tr:has(.own) .row-link")) == ["nav & dri"]

    tab.click("di & ed")
    expect tab.texts(css(".stats dd"))[..2].list() == ["0:42.13", "3 of 4"]
    expect tab.texts(css(".slip-text")) == ["di says slow"]
  })
}

test "times are sealed for whoever hasn't had their run, until the rally is over" {
  play(() => {
    cast = briefed_cast()
    Cast { nav, dri, .. } = new_pair(:driving, cast.id, cast.org, "bo", "cy")
    _ = cast.dri.send(Server.runs.commit(cast.id, 1, steady))
    for waiting in [nav, copy dri, joined("di")] {
      expect waiting.send(Server.standings.list(cast.id, 1)) is none
    }

    tab = dri.open_tab("/rallies/{cast.id}")
    expect tab.has_text(css("main"), "Times are sealed") and tab.is_visible("Finished")

    close_rally(cast.id, cast.org)
    tab.reload()
    expect tab.texts(css("tbody .total")) == ["0:42.13"]
    expect tab.count(css(".row-link")) == 0 and tab.count(css(".map")) == 0
  })
}

// ## What a rally's screen has around them

fn sections(tab: BrowserTab) -> List<Text> { tab.texts(css("main section > h2")) }

// Each listed pair's partners, and then how far it has got or what can be done about it.
fn listed_pairs(tab: BrowserTab) -> List<Text> {
  tab.texts(css(".crew :is(strong, .badge, button)"))
}

// A has driven, B is writing, and C has no partner. Returns A.
fn three_entries() -> Cast {
  a = new_cast(:finished, straights(1), "a1", "a2")
  new_pair(:writing, a.id, a.org, "b1", "b2")
  joined("c1").send(Server.pairs.start(a.id, :navigator))
  a
}

fn replay_of_a(a: Cast) -> BrowserTab {
  tab = a.nav.open_tab("/rallies/{a.id}")
  tab.click("Watch your replay")
  tab
}

test "an open rally lists the pairs that are still to drive, or all of them if times are sealed" {
  play(() => {
    a = three_entries()
    organizer = a.org.open_tab("/rallies/{a.id}")
    expect sections(organizer) == ["Standings so far", "Still to drive", "The road"]
    expect organizer.texts(css("tbody :is(.row-link, .slides, .total)"))
      == ["a1 & a2", "Clean", "0:07.18"]
    expect listed_pairs(organizer) == ["b1", "b2", "Writing notes", "c1", "Turn away"]

    member = joined("bo").open_tab("/rallies/{a.id}")
    expect sections(member) == ["Pairs"] and not member.screen().contains("7.18")
    expect listed_pairs(member)
      == ["a1", "a2", "Finished", "b1", "b2", "Writing notes", "c1", "Drive for c1"]
    expect replay_of_a(a).texts(css(".stats > :nth-child(2) > *")) == ["Place so far", "1 of 1"]
  })
}

test "a closed rally lists the admitted pairs that didn't finish, after its final standings" {
  play(() => {
    a = three_entries()
    close_rally(a.id, a.org)
    for (client, is_organizer) in [(a.org, true), (joined("bo"), false)] {
      tab = client.open_tab("/rallies/{a.id}")
      expect sections(tab)[..2].list() == ["Final standings", "Also entered"]
      expect tab.count(css("tbody tr")) == 1 and tab.has_text(css("tbody"), "a1 & a2")
      expect listed_pairs(tab) == ["b1", "b2", "Didn't finish"]
      expect tab.is_visible("Choose a pair to watch their replay.") == is_organizer
    }

    expect replay_of_a(a).texts(css(".stats > :nth-child(2) > *")) == ["Place", "1 of 1"]
  })
}

test "a rally's own screen is sent a stage's standings only if that's its one stage" {
  play(() => {
    count = each(1, 2)
    Cast { id, org, .. } = new_cast(:finished, straights(count))
    expect org.open_tab("/rallies/{id}").received_text().contains("penalties") == (count == 1)
  })
}

test "a stage that nobody has driven says so to whoever may see its times" {
  play(() => {
    (org, bo, undriven) = (joined("org"), joined("bo"), "Nobody has driven this stage.")
    id = opened_rally(org, straights(2))
    (organizer, member) =
      (org.open_tab("/rallies/{id}/stages/2"), bo.open_tab("/rallies/{id}/stages/2"))
    expect organizer.texts(css(".empty")) == [undriven] and sections(organizer) == ["The road"]
    expect member.texts(css(".empty"))
      == ["This stage's times are sealed until your own run on it is in, or the rally is over."]
    expect sections(member).is_empty()

    close_rally(id, org)
    for (tab, signs) in [(organizer, 1), (member, 0)] {
      tab.visit("/rallies/{id}")
      expect tab.texts(css(".empty")) == ["Nobody took part."]
      tab.visit("/rallies/{id}/stages/2")
      expect tab.texts(css(".empty")) == [undriven] and tab.count(css(".map .sign")) == signs
    }
  })
}
