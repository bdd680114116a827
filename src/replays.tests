// What a replay's screen shows. The figures are from a model of the car in exact fractions.
import test_tabs { BrowserTab, css }
import server/scenarios { wait }
import ../share/car { Speed }
import ../share/road { Piece, Road }
import ./helpers { Cast, briefed_cast, hand_over_notes, new_cast, new_pair, one_stage, pin_note }
import ./main { play }
import ./runs

with scenarios, test_tabs

// This brakes a section too late for the hairpin, and is then 10 km/h too fast over the crest.
const late: List<Speed> = [100, 100, 100, 40, 100]

// Has the driver commit this plan, and opens the replay as their navigator.
fn watch(plan: List<Speed>) -> BrowserTab {
  Cast { id, nav, dri, .. } = briefed_cast()
  _ = dri.send(Server.runs.commit(id, 1, plan))
  tab = nav.open_tab("/rallies/{id}")
  tab.click("Watch your replay")
  tab
}

test "the section times and penalties on the screen add up to the total" {
  play(() => {
    tab = watch(late)
    expect tab.texts(css(".stats dd")) == ["0:58.60", "1 of 1", "2", "+29.73 s"]
    expect tab.texts(css(".splits .time")) == ["7.18", "3.60", "3.60", "7.32", "4.90"]
    expect tab.texts(css(".splits .penalty")) == ["–", "–", "–", "+26.00", "+6.00"]
    expect tab.is_visible("26.60 s of driving + 32.00 s of penalties = 58.60 s")

    // The perfect run takes 7.18, 3.04, 4.65, 9.00 and 5.00 s.
    expect tab.is_visible("Off the perfect 0:28.87")
    expect tab.texts(css(".splits .lost")) == ["–", "+0.56", "−1.05", "+24.32", "+5.90"]
    expect tab.texts(css(".splits tbody tr:nth-child(5) td"))[4..].list() == ["90", "100", "100"]
  })
}

test "the three costliest sections are explained, with the note that the driver had" {
  play(() => {
    tab = watch(late)
    expect tab.texts(css(".debrief .cost")) == ["+24.32 s", "+5.90 s", "+0.56 s"]
    expect tab.texts(css(".debrief p:not(.muted)")) == [
      "Braked too late, and slid at 100 km/h, where 40 was safe.",
      "Slid at 100 km/h, where 90 was safe.",
      "Asked for 100 km/h, where the perfect run asks for 147.",
    ]

    expect tab.texts(css(".debrief q")) == ["brake hairpin", "brake hairpin", "flat out"]
  })
}

// From 30 km/h the car only gets to 103 in the second section, so asking for 120 costs it nothing.
test "a speed that the car never reached isn't blamed for the time lost" {
  play(() => {
    tab = watch([30, 120, 40, 40, 90])
    expect tab.texts(css(".debrief .cost")) == ["+6.02 s", "+2.48 s", "+2.35 s"]
    expect tab.texts(css(".debrief p:not(.muted)")) == [
      "Asked for 30 km/h, where the perfect run asks for 160.",
      "Came in slower than the perfect run.",
      "Came in slower than the perfect run.",
    ]
  })
}

test "the chart marks the slides, and follows the car's speed" {
  play(() => {
    tab = watch(late)

    // The road takes 148 pixels for each 100 m from x = 44, and 0.9 for each km/h up from y = 216.
    expect tab.count(css(".chart .slide")) == 2 and tab.count(css(`.slide[x="488"]`)) == 1
    expect (tab.attribute(css(".trace"), "points") else "").contains(" 488.0,126.0 ")
    expect (tab.attribute(css(".ghost-trace"), "points") else "").contains(" 488.0,180.0 ")
  })
}

test "a perfect run has lost no time" {
  play(() => {
    tab = watch([200, 200, 40, 40, 90])
    expect tab.texts(css(".stats dd")) == ["0:28.87", "1 of 1", "0", "0.00 s"]
    expect tab.is_visible("Nowhere. It couldn't have been driven faster without a slide.")
  })
}

test "a perfect run that has lost to a slide isn't called the fastest" {
  play(() => {
    pieces: List<Piece> = [
      Piece { id: 1, kind: :straight, length: 100, safe_speed: 160 },
      Piece { id: 2, kind: :left, length: 100, safe_speed: 30 },
      Piece { id: 3, kind: :straight, length: 300, safe_speed: 160 },
    ]
    Cast { id, org, nav, dri } = new_cast(:driving, one_stage(Road { pieces }))
    pair_id = dri.send(Server.runs.commit(id, 1, [30, 30, 160, 160, 160]))

    // The rivals take 35.45 s, including their penalty.
    rivals = new_pair(:driving, id, org, "bo", "cy")
    _ = rivals.dri.send(Server.runs.commit(id, 1, [43, 43, 160, 160, 160]))
    tab = nav.open_tab("/rallies/{id}/replays/{pair_id}")
    expect tab.texts(css(".stats dd")) == ["0:35.90", "2 of 2", "0", "0.00 s"]
    expect tab.texts(css(".empty"))
      == ["Nowhere. It couldn't have been driven faster without a slide."]
  })
}

test "the replay can be wound to any moment, and plays to the finish" {
  play(() => {
    tab = watch(late)
    expect tab.count(css(".skid")) == 2
    expect tab.texts(css(".dials strong")) == ["0", "0:00.00", "0.00"]
    expect tab.texts(css("[aria-current] .slip-text")) == ["flat out"]

    // The car reaches the hairpin after 7.18 + 3.60 + 3.60 s.
    tab.type("Moment of the run", "1438")
    expect tab.texts(css(".dials strong")) == ["100", "0:14.38", "+26.00"]
    expect tab.texts(css("[aria-current] .slip-text")) == ["brake hairpin"]
    expect tab.count(css(".is-sliding")) == 1

    tab.click("Play")
    wait(4s)
    expect tab.texts(css(".dials strong")) == ["100", "0:26.60", "+32.00"]
      and tab.is_visible("Play")
  })
}

test "the cars, the notes and the slides are at the right places on the map" {
  play(() => {
    tab = watch(late)
    expect place_of(tab, ".map .own") == place_of(tab, ".map .pin:not(.pin + .pin)")

    // The hairpin is the first slide. The car gets there after 14.38 s, and the ghost after 14.87.
    skid = tab.attribute(css(".skid:not(.skid + .skid)"), "points") else ""
    hairpin = "translate({skid.cut(' ').0.replace(",", " ")}"
    tab.type("Moment of the run", "1438")
    expect place_of(tab, ".map .own") == hairpin and place_of(tab, ".map .ghost") != hairpin
    tab.type("Moment of the run", "1487")
    expect place_of(tab, ".map .ghost") == hairpin

    // The second note is at 250 m, which the car passes after 7.18 + 3.60 + 1.80 s.
    tab.type("Moment of the run", "1258")
    expect place_of(tab, ".map .own") == place_of(tab, ".map .pin + .pin")
  })
}

fn place_of(tab: BrowserTab, selector: Str) -> Text {
  transform = tab.attribute(css(selector), "transform") else panic("it isn't placed")
  Text(transform.cut(')').0)
}

test "every section of the longest and slowest road is listed" {
  play(() => {
    pieces = List.filled_by(40, id => Piece { id, kind: :left, length: 100, safe_speed: 30 })
    Cast { id, nav, dri, .. } = new_cast(:writing, one_stage(Road { pieces }))
    pin_note(id, nav, 3_999, "sorry")
    hand_over_notes(id, nav)
    pair_id = dri.send(Server.runs.commit(id, 1, List.filled(40, Speed(31))))

    // Each section is 1 km/h too fast, which costs 2.40 s.
    tab = dri.open_tab("/rallies/{id}/replays/{pair_id}")
    expect tab.texts(css(".splits .penalty")) == List.filled(40, "+2.40")
    expect tab.has_text(css(".sum"), "96.00 s of penalties")
  })
}
