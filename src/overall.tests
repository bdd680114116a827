// The overall standings. Most scenes are on `three_stages`, with each pair's speeds from
// `plans_of`.
import test_tabs { BrowserTab, css }
import server/scenarios { TestClient, wait }
import ../share/car { Speed }
import ../share/road { Piece, Road }
import ./account { joined }
import ./helpers {
  Cast, close_rally, new_cast, new_pair, opened_rally, play_stage, roads_shown, three_stages,
}
import ./main { play }
import ./roads { StageDesign }
import ./runs

with scenarios, test_tabs

table plans_of(name: Str) -> List<List<Speed>> {
  "a"  => [[100], [70, 60], [50]]
  "b"  => [[60], [60, 60], [60]]
  "c"  => [[70], [50, 50]]
  "d"  => [[70], [60, 30], [50]]
  else => []
}

// Admits a pair, such as a1 and a2 for "a", which drives as many of its plans as `stages` allows.
fn entered(id: Str, org: TestClient, name: Str, stages: Int = 3) -> ignorable Cast {
  cast = new_pair(:writing, id, org, "{name}1", "{name}2")
  for i, plan in plans_of(name) {
    if i < stages { play_stage(cast, i + 1, plan) }
  }

  cast
}

// A and B have driven every stage. Returns C, which has driven two.
fn three_pairs() -> Cast {
  org = joined("org")
  id = opened_rally(org, three_stages())
  for name in ["a", "b"] { entered(id, org, name) }
  entered(id, org, "c")
}

// Each row has a pair's navigator and totals, and then its place, sum and gap.
fn rows_after(stage: StageNumber, id: Str, client: TestClient) -> List<Text> {
  shown = client.send(Server.overall.after(id, stage)) else return ["sealed"]
  shown.map(it => {
    start = "{it.crew.navigator?.name else ""} {it.totals.map(total => "{total}").join(" ")}"
    if it.placing is some(own) { "{start}: #{own.place} {own.sum} +{own.gap}" } else { start }
  })
}

fn expect_standings_of_three(id: Str, client: TestClient, others: List<Text>) {
  expected: List<List<Text>> = [
    ["a1 718: #1 718 +0", "c1 763: #2 763 +45", "b1 813: #3 813 +95"],
    ["b1 813 1497: #1 2310 +0", "c1 763 1688: #2 2451 +141", "a1 718 2055: #3 2773 +463"],
    ["a1 718 2055 1093: #1 3866 +0", "b1 813 1497 1648: #2 3958 +92", "c1 763 1688"],
  ]

  for i, rows in expected { expect rows_after(i + 1, id, client) == rows + others }
  second = client.send(Server.standings.list(id, 2)) else panic("they're sealed")
  expect second.map(it => it.score.total) == [1_497, 1_688, 2_055]
}

// The stages on which they're shown the first pair's replay, with its notes.
fn replays_shown(id: Str, client: TestClient) -> List<Int> {
  pair_id = copy client.send(Server.pairs.list(id))[0].id
  [1, 2, 3].filter(stage => {
    reply = client.post_call(Server.runs.replay(id, stage, pair_id))
    expect reply.status() == 403 or reply.contains("go {stage}")
    reply.status() != 403
  })
}

test "the standings after each stage rank the pairs by the sum so far" {
  play(() => {
    Cast { id, org, .. } = three_pairs()
    new_pair(:forming, id, org, "waiting1", "waiting2")
    expect_standings_of_three(id, org, [])
  })
}

test "equal sums share a place" {
  play(() => {
    Cast { id, org, .. } = three_pairs()
    entered(id, org, "d")
    expect rows_after(2, id, org) == [
      "b1 813 1497: #1 2310 +0",
      "c1 763 1688: #2 2451 +141",
      "a1 718 2055: #3 2773 +463",
      "d1 763 2010: #3 2773 +463",
    ]

    expect rows_after(3, id, org) == [
      "a1 718 2055 1093: #1 3866 +0",
      "d1 763 2010 1093: #1 3866 +0",
      "b1 813 1497 1648: #3 3958 +92",
      "c1 763 1688",
    ]
  })
}

test "a pair gets times, standings and replays only as far as it has driven" {
  play(() => {
    (org, bo) = (joined("org"), joined("bo"))
    id = opened_rally(org, three_stages())
    expect rows_after(3, id, org).is_empty()
    entered(id, org, "a")
    b = entered(id, org, "b", stages: 1)
    for partner in [b.nav, b.dri] {
      expect replays_shown(id, partner) == [1]
      expect rows_after(1, id, partner) == ["a1 718: #1 718 +0", "b1 813: #2 813 +95"]
    }

    for (client, first_sealed) in [(b.nav, 2), (b.dri, 2), (bo, 1)] {
      for stage in first_sealed..=3 {
        expect rows_after(stage, id, client) == ["sealed"]
        expect client.send(Server.standings.list(id, stage)) is none
      }
    }
  })
}

test "closing shows every time to every member, and nobody a stage that they never reached" {
  play(() => {
    (c, bo) = (three_pairs(), joined("bo"))
    e = entered(c.id, c.org, "e")
    close_rally(c.id, c.org)
    for (client, count) in [(c.nav, 3), (c.dri, 2), (e.nav, 1), (e.dri, 0), (bo, 0)] {
      expect_standings_of_three(c.id, client, ["e1 "])
      expected = List.filled_by(count, i => i + 1)
      expect roads_shown(c.id, client) == expected and replays_shown(c.id, client) == expected
    }
  })
}

// Small totals make for many ties.
type Total = Int where 1 <= it <= 4
type Totals = List<Total> where it.size <= 2

test "every pair is listed once, by its sum, with its place and its gap" (field: List<Totals>) {
  tallies = List.filled_by(field.size, i => Tally {
    crew: crew(State {}, "{i}", Pair { navigator_id: "nav" }),
    totals: field[i].map(total => Int(total)),
    placing: none,
    is_own: false,
  })

  // This goes through every possible sum, from the lowest.
  var expected = List<Tally>()
  for sum in 2..=8 {
    (place, gap) = (expected.size + 1, sum - (expected.first()?.placing?.sum else sum))
    for it in tallies {
      if it.totals is [first, second] and first + second == sum {
        expected.push(Tally { ..it, placing: Placing { place, sum, gap } })
      }
    }
  }

  expect rank(tallies, 2) == expected + tallies.filter(it => it.totals.size < 2)
}

// ## Through the page

fn rows_on(tab: BrowserTab) -> List<Text> {
  List.filled_by(tab.count(css(".overall tbody tr")), i => {
    parts = ".place, .names, .own, .stage-total, .total, .gap, .unfinished"
    tab.texts(css(".overall tbody tr:nth-child({i + 1}) :is({parts})")).join(" ")
  })
}

fn choose(tab: BrowserTab, stage: Int) { tab.click(css("[role=tab]", text: "{stage}")) }

test "the page starts at the latest standings that each may see, and offers the earlier ones" {
  play(() => {
    Cast { id, org, nav, dri } = three_pairs()
    tab = org.open_tab("/rallies/{id}")
    expect tab.is_visible("Overall standings after stage 3")
    expect rows_on(tab) == [
      "1 a1 & a2 0:07.18 0:20.55 0:10.93 0:38.66 –",
      "2 b1 & b2 0:08.13 0:14.97 0:16.48 0:39.58 +0.92",
      "c1 & c2 0:07.63 0:16.88 –",
    ]

    choose(tab, 1)
    expect rows_on(tab) == [
      "1 a1 & a2 0:07.18 0:07.18 –",
      "2 c1 & c2 0:07.63 0:07.63 +0.45",
      "3 b1 & b2 0:08.13 0:08.13 +0.95",
    ]

    for partner in [nav, dri].map(it => it.open_tab("/rallies/{id}")) {
      expect partner.texts(css("[role=tab]")) == ["1", "2"]
      expect rows_on(partner) == [
        "1 b1 & b2 0:08.13 0:14.97 0:23.10 –",
        "2 c1 & c2 You 0:07.63 0:16.88 0:24.51 +1.41",
        "3 a1 & a2 0:07.18 0:20.55 0:27.73 +4.63",
      ]
    }

    expect not joined("bo").open_tab("/rallies/{id}").screen().contains("Overall")
  })
}

test "the overall standings wait for a run, and follow the latest" {
  play(() => {
    cast = new_cast(:writing, three_stages())
    tab = cast.org.open_tab("/rallies/{cast.id}")
    expect not tab.screen().contains("Overall")
    for i, sum in ["0:07.18", "0:27.73"] {
      play_stage(cast, i + 1, plans_of("a")[i])
      wait(5s)
      expect tab.count(css("[role=tab]")) == i + 1 and tab.texts(css(".overall .total")) == [sum]
    }
  })
}

test "each stage has its own standings and replays" {
  play(() => {
    Cast { id, nav, .. } = three_pairs()
    tab = nav.open_tab("/rallies/{id}")
    tab.click(css(".stage-list a", text: "Stage 2"))
    expect tab.texts(css("tbody .row-link")) == ["b1 & b2", "c1 & c2", "a1 & a2"]
    expect tab.texts(css(".sign")) == ["160", "60"]
    tab.click("a1 & a2")
    expect tab.texts(css(".stats dd")) == ["0:20.55", "3 of 3", "1", "+5.58 s"]

    tab.visit("/rallies/{id}/stages/3")
    expect tab.has_text(css("main"), "times are sealed") and tab.texts(css(".sign")) == ["50"]
  })
}

test "a gap of a minute or more is written as a total is, on a stage and overall" {
  play(() => {
    org = joined("org")
    road = Road { pieces: [Piece { id: 9, kind: :straight, length: 1_000, safe_speed: 160 }] }
    stages = [1, 2].map(id => StageDesign { id, surface: :tarmac, word_limit: 5, road })
    id = opened_rally(org, stages)
    for (name, speed) in [("a", 100), ("b", 40), ("c", 30)] {
      cast = entered(id, org, name, stages: 0)
      for stage in 1..=2 { play_stage(cast, stage, List.filled(10, Speed(speed))) }
    }

    tab = org.open_tab("/rallies/{id}")
    expect tab.texts(css("tbody .gap")) == ["–", "+1:43.74", "+2:43.24"]
    for stage in 1..=2 {
      tab.visit("/rallies/{id}/stages/{stage}")
      expect tab.texts(css("tbody .total")) == ["0:39.58", "1:31.45", "2:01.20"]
      expect tab.texts(css("tbody .gap")) == ["–", "+51.87", "+1:21.62"]
    }
  })
}

test "closing counts the pairs with a stage to go, and marks them where one is missing" {
  play(() => {
    Cast { id, org, .. } = three_pairs()
    entered(id, org, "e")
    closer = org.open_tab("/rallies/{id}")
    closer.click("Close the rally")
    expect closer.is_visible("2 pairs haven't driven every stage, and won't be able to.")
    closer.click("Close it")

    tab = joined("bo").open_tab("/rallies/{id}")
    expect rows_on(tab)[2..].list()
      == ["c1 & c2 0:07.63 0:16.88 – Did not finish", "e1 & e2 – – – Did not finish"]
    for stage in [2, 1] {
      choose(tab, stage)
      expect tab.texts(css("tr:has(.unfinished) .names")) == ["e1 & e2"]
    }
  })
}

// Six stages of 4 km. Two pairs have driven them all, and a third has one left. Returns the second.
fn longest_rally() -> Cast {
  org = joined("org")
  id = opened_rally(org, List.filled_by(6, i => {
    pieces =
      List.filled_by(40, at => Piece { id: i * 40 + at, kind: :crest, length: 100, safe_speed: 60 })
    StageDesign { id: i, surface: :snow, word_limit: 200, road: Road { pieces } }
  }))

  casts = ["fabrizia.pons", "michele.mouton", "c"].map(name => entered(id, org, name, stages: 0))
  for i, (speed, stages) in [(60, 6), (200, 6), (30, 5)] {
    for stage in 1..=stages { play_stage(casts[i], stage, List.filled(40, Speed(speed))) }
  }

  casts[1]
}

test "with six stages, every figure is in view and unbroken on a phone and on a tablet" {
  set_time_limit(2m)
  play(() => {
    Cast { id, org, nav, .. } = longest_rally()
    close_rally(id, org)
    tab = nav.open_tab("/rallies/{id}")
    for width in [340, 700, 1_000] {
      tab.resize(width, 800)
      cells = List.filled_by(8, i => ".overall tr:nth-child(2) td:nth-child({i + 2}) > *")
      for part in cells + ["[role=tab]:last-of-type", ".unfinished"] {
        box = tab.bounding_box(css(part))
        expect box.width > 0.0 and box.x >= 0.0 and box.x + box.width <= F64(width)
        expect box.height < 50.0
      }
    }
  })
}
