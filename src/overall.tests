// The overall standings. The times are the ticket's, on `three_stages`.
import server/scenarios { TestClient }
import ../share/car { Speed }
import ./account { joined }
import ./building { opened_stages }
import ./main { play }
import ./pairs { Cast, form_pair }
import ./playing { admitted_pair, play_stage, roads_shown }
import ./rallies { close_rally }
import ./runs

with scenarios

table plans_of(name: Str) -> List<List<Speed>> {
  "a"  => [[100], [70, 60], [50]]
  "b"  => [[60], [60, 60], [60]]
  "c"  => [[70], [50, 50]]
  "d"  => [[70], [60, 30], [50]]
  else => []
}

// Admits a pair, which then drives as many of its plans as `stages` allows.
fn entered(id: Str, org: TestClient, name: Str, stages: Int = 3) -> ignorable Cast {
  cast = admitted_pair(id, org, name)
  for i, plan in plans_of(name) {
    if i < stages { play_stage(cast, i + 1, plan) }
  }

  cast
}

// A and B have driven every stage. Returns C, which has driven two.
fn three_pairs() -> Cast {
  org = joined("org")
  id = opened_stages(org)
  for name in ["a", "b"] { entered(id, org, name) }
  entered(id, org, "c")
}

// Each row has a pair's navigator and totals, and then its place, sum and gap.
fn rows_after(stage: StageNumber, id: Str, client: TestClient) -> List<Text> {
  shown = client.send(Server.overall.after(id, stage)) else return ["sealed"]
  shown.map(it => {
    start = "{it.crew.navigator?.name else ""} {it.totals.map(total => "{total}").join(" ")}"
    if it.placing is some(own) { "{start}: #{own.place} {own.sum} +{own.gap}" } else { start }
  })
}

fn expect_standings_of_three(id: Str, client: TestClient, others: List<Text>) {
  expected: List<List<Text>> = [
    ["a1 718: #1 718 +0", "c1 763: #2 763 +45", "b1 813: #3 813 +95"],
    ["b1 813 1497: #1 2310 +0", "c1 763 1688: #2 2451 +141", "a1 718 2055: #3 2773 +463"],
    ["a1 718 2055 1093: #1 3866 +0", "b1 813 1497 1648: #2 3958 +92", "c1 763 1688"],
  ]

  for i, rows in expected { expect rows_after(i + 1, id, client) == rows + others }
  second = client.send(Server.standings.list(id, 2)) else panic("they're sealed")
  expect second.map(it => it.score.total) == [1_497, 1_688, 2_055]
}

// The stages on which they're shown the first pair's replay, with its notes.
fn replays_shown(id: Str, client: TestClient) -> List<Int> {
  pair_id = copy client.send(Server.pairs.list(id))[0].id
  [1, 2, 3].filter(stage => {
    reply = client.post_call(Server.runs.replay(id, stage, pair_id))
    expect reply.status() == 403 or reply.contains("go {stage}")
    reply.status() != 403
  })
}

test "the standings after each stage rank the pairs by the sum so far" {
  play(() => {
    Cast { id, org, .. } = three_pairs()
    form_pair(id, joined("waiting1"), joined("waiting2"))
    expect_standings_of_three(id, org, [])
  })
}

test "equal sums share a place" {
  play(() => {
    Cast { id, org, .. } = three_pairs()
    entered(id, org, "d")
    expect rows_after(2, id, org) == [
      "b1 813 1497: #1 2310 +0",
      "c1 763 1688: #2 2451 +141",
      "a1 718 2055: #3 2773 +463",
      "d1 763 2010: #3 2773 +463",
    ]

    expect rows_after(3, id, org) == [
      "a1 718 2055 1093: #1 3866 +0",
      "d1 763 2010 1093: #1 3866 +0",
      "b1 813 1497 1648: #3 3958 +92",
      "c1 763 1688",
    ]
  })
}

test "a pair gets times, standings and replays only as far as it has driven" {
  play(() => {
    (org, bo) = (joined("org"), joined("bo"))
    id = opened_stages(org)
    expect rows_after(3, id, org).is_empty()
    entered(id, org, "a")
    b = entered(id, org, "b", stages: 1)
    for partner in [b.nav, b.dri] {
      expect replays_shown(id, partner) == [1]
      expect rows_after(1, id, partner) == ["a1 718: #1 718 +0", "b1 813: #2 813 +95"]
    }

    for (client, first_sealed) in [(b.nav, 2), (b.dri, 2), (bo, 1)] {
      for stage in first_sealed..=3 {
        expect rows_after(stage, id, client) == ["sealed"]
        expect client.send(Server.standings.list(id, stage)) is none
      }
    }
  })
}

test "closing shows every time to every member, and nobody a stage that they never reached" {
  play(() => {
    (c, bo) = (three_pairs(), joined("bo"))
    e = entered(c.id, c.org, "e")
    close_rally(c.id, c.org)
    for (client, count) in [(c.nav, 3), (c.dri, 2), (e.nav, 1), (e.dri, 0), (bo, 0)] {
      expect_standings_of_three(c.id, client, ["e1 "])
      expected = List.filled_by(count, i => i + 1)
      expect roads_shown(c.id, client) == expected and replays_shown(c.id, client) == expected
    }
  })
}

// Small totals make for many ties.
type Total = Int where 1 <= it <= 4
type Totals = List<Total> where it.size <= 2

test "every pair is listed once, by its sum, with its place and its gap" (field: List<Totals>) {
  tallies = List.filled_by(field.size, i => Tally {
    crew: crew(State {}, "{i}", Pair { navigator_id: "nav" }),
    totals: field[i].map(total => Int(total)),
    placing: none,
    is_own: false,
  })

  // This goes through every possible sum, from the lowest.
  var expected = List<Tally>()
  for sum in 2..=8 {
    (place, gap) = (expected.size + 1, sum - (expected.first()?.placing?.sum else sum))
    for it in tallies {
      if it.totals is [first, second] and first + second == sum {
        expected.push(Tally { ..it, placing: Placing { place, sum, gap } })
      }
    }
  }

  expect rank(tallies, 2) == expected + tallies.filter(it => it.totals.size < 2)
}
