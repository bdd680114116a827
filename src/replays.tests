// What a replay's screen shows. The figures are from a model of the car in exact fractions.
import test_tabs { BrowserTab, css }
import server/scenarios { wait }
import ../share/car { Speed }
import ./main { play }
import ./pace_notes { briefed_cast }
import ./pairs { Cast }
import ./runs

with scenarios, test_tabs

// This brakes a section too late for the hairpin, and is then 10 km/h too fast over the crest.
const late: List<Speed> = [100, 100, 100, 40, 100]

// Has the driver commit this plan, and opens the replay as their navigator.
fn watch(plan: List<Speed>) -> BrowserTab {
  Cast { id, nav, dri, .. } = briefed_cast()
  _ = dri.send(Server.runs.commit(id, plan))
  tab = nav.open_tab("/rallies/{id}")
  tab.click("Watch your replay")
  tab
}

test "the section times and penalties on the screen add up to the total" {
  play(() => {
    tab = watch(late)
    expect tab.texts(css(".stats dd")) == ["0:58.60", "1 of 1", "2", "+29.73 s"]
    expect tab.texts(css(".splits .time")) == ["7.18", "3.60", "3.60", "7.32", "4.90"]
    expect tab.texts(css(".splits .penalty")) == ["–", "–", "–", "+26.00", "+6.00"]
    expect tab.is_visible("26.60 s of driving + 32.00 s of penalties = 58.60 s")

    // The perfect run takes 7.18, 3.04, 4.65, 9.00 and 5.00 s.
    expect tab.is_visible("Off the perfect 0:28.87")
    expect tab.texts(css(".splits .lost")) == ["–", "+0.56", "−1.05", "+24.32", "+5.90"]
    expect tab.texts(css(".splits tbody tr:nth-child(5) td"))[4..].list() == ["90", "100", "100"]
  })
}

test "the three costliest sections are explained, with the note that the driver had" {
  play(() => {
    tab = watch(late)
    expect tab.texts(css(".debrief .cost")) == ["+24.32 s", "+5.90 s", "+0.56 s"]
    expect tab.texts(css(".debrief p:not(.muted)")) == [
      "Braked too late, and slid at 100 km/h, where 40 was safe.",
      "Slid at 100 km/h, where 90 was safe.",
      "Asked for 100 km/h, where the perfect run asks for 147.",
    ]

    expect tab.texts(css(".debrief q")) == ["brake hairpin", "brake hairpin", "flat out"]
  })
}

test "the chart marks the slides, and follows the car's speed" {
  play(() => {
    tab = watch(late)

    // The road takes 148 pixels for each 100 m from x = 44, and 0.9 for each km/h up from y = 216.
    expect tab.count(css(".chart .slide")) == 2 and tab.count(css(`.slide[x="488"]`)) == 1
    expect (tab.attribute(css(".trace"), "points") else "").contains(" 488.0,126.0 ")
    expect (tab.attribute(css(".ghost-trace"), "points") else "").contains(" 488.0,180.0 ")
  })
}

test "a perfect run has lost no time" {
  play(() => {
    tab = watch([200, 200, 40, 40, 90])
    expect tab.texts(css(".stats dd")) == ["0:28.87", "1 of 1", "0", "0.00 s"]
    expect tab.is_visible("Nowhere. It couldn't have been driven faster.")
  })
}

test "the replay can be wound to any moment, and plays to the finish" {
  play(() => {
    tab = watch(late)
    expect tab.count(css(".skid")) == 2
    expect tab.texts(css(".dials strong")) == ["0", "0:00.00", "0.00"]
    expect tab.texts(css("[aria-current] .slip-text")) == ["flat out"]

    // The car reaches the hairpin after 7.18 + 3.60 + 3.60 s.
    tab.type("Moment of the run", "1438")
    expect tab.texts(css(".dials strong")) == ["100", "0:14.38", "+26.00"]
    expect tab.texts(css("[aria-current] .slip-text")) == ["brake hairpin"]
    expect tab.count(css(".is-sliding")) == 1

    tab.click("Play")
    wait(4s)
    expect tab.texts(css(".dials strong")) == ["100", "0:26.60", "+32.00"]
      and tab.is_visible("Play")
  })
}
