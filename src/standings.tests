import test_tabs { css }
import server/scenarios
import ./account { joined }
import ./helpers {
  Cast, briefed_cast, careful, close_rally, hand_over_notes, new_pair, pin_note, steady,
}
import ./main { play }
import ./runs

with scenarios, test_tabs

// The times are from a model in exact fractions. The steady plan takes 32.13 s and a 10 s penalty,
// and the careful one takes 32.10 s.
test "the standings rank by time and penalties, and equal totals share a place" {
  play(() => {
    cast = briefed_cast()

    // This is the quickest on the road, at 26.60 s, but it slides twice for 32 s.
    _ = cast.dri.send(Server.runs.commit(cast.id, 1, [100, 100, 100, 40, 100]))
    for (nav, dri, plan) in [("bo", "cy", careful), ("di", "ed", steady), ("flo", "gus", careful)] {
      rivals = new_pair(:writing, cast.id, cast.org, nav, dri)
      pin_note(cast.id, rivals.nav, 100, "{nav} says slow")
      hand_over_notes(cast.id, rivals.nav)
      _ = rivals.dri.send(Server.runs.commit(cast.id, 1, plan))
    }

    tab = cast.nav.open_tab("/rallies/{cast.id}")
    expect tab.texts(css("tbody .place")) == ["1", "1", "3", "4"]
    expect tab.texts(css("tbody .row-link")) == ["bo & cy", "flo & gus", "di & ed", "nav & dri"]
    expect tab.texts(css("tbody .total")) == ["0:32.10", "0:32.10", "0:42.13", "0:58.60"]
    expect tab.texts(css("tbody .gap")) == ["–", "–", "+10.03", "+26.50"]
    expect tab.texts(css("tbody .slides")) == ["Clean", "Clean", "1 (+10.00)", "2 (+32.00)"]
    expect tab.texts(css("tr:has(.own) .row-link")) == ["nav & dri"]

    tab.click("di & ed")
    expect tab.texts(css(".stats dd"))[..2].list() == ["0:42.13", "3 of 4"]
    expect tab.texts(css(".slip-text")) == ["di says slow"]
  })
}

test "times are sealed for whoever hasn't had their run, until the rally is over" {
  play(() => {
    cast = briefed_cast()
    Cast { nav, dri, .. } = new_pair(:driving, cast.id, cast.org, "bo", "cy")
    _ = cast.dri.send(Server.runs.commit(cast.id, 1, steady))
    for waiting in [nav, copy dri, joined("di")] {
      expect waiting.send(Server.standings.list(cast.id, 1)) is none
    }

    tab = dri.open_tab("/rallies/{cast.id}")
    expect tab.has_text(css("main"), "Times are sealed") and tab.is_visible("Finished")

    close_rally(cast.id, cast.org)
    tab.reload()
    expect tab.texts(css("tbody .total")) == ["0:42.13"]
    expect tab.count(css(".row-link")) == 0 and tab.count(css(".map")) == 0
  })
}
