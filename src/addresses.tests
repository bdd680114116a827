// Who is told a player's email address.
import calls { Seen }
import test_tabs { BrowserTab, css }
import server/scenarios { TestClient, becomes_true, wait }
import ./account { joined, signed_in }
import ./helpers { Cast, close_rally, new_cast, opened_rally, play_until, straights }
import ./main { play }
import ./pairs
import ./people { invited }
import ./rallies
import ./state { Seat }

with scenarios, test_tabs

const warning = "The organizer will see your email address."

// Which of these people's addresses have reached the tab's browser, whether or not it showed them.
fn addresses_sent(tab: BrowserTab, names: [Str]) -> List<Text> {
  names.filter(name => tab.received_text().contains("{name}@example.com")).map(name => Text(name))
}

// Two accounts that are named ann each start a pair, and Dri joins the real one's.
fn two_anns() -> Cast {
  (org, ann, dri) = (joined("org"), joined("ann"), joined("dri"))
  id = opened_rally(org, straights(1))
  for navigator in [copy ann, joined("eve", alias: "ann")] {
    tab = navigator.open_tab("/rallies/{id}")
    expect tab.has_text(css(".next-step"), warning)
    tab.click("Start as navigator")
    tab.close()
  }

  dri.send(Server.pairs.join(id, Seen.of(dri.send(Server.pairs.list(id))[0])))
  Cast { id, org, nav: ann, dri }
}

test "the organizer can tell two people with one name apart, and nobody else gets an address" {
  play(() => {
    Cast { id, org, dri, .. } = two_anns()
    tab = org.open_tab("/rallies/{id}")
    expect tab.texts(css(".seat strong")) == ["ann", "dri", "ann"]
    expect tab.texts(css(".seat .address"))
      == ["ann@example.com", "dri@example.com", "eve@example.com"]

    for client in [dri, joined("bo"), signed_in("admin")] {
      other = client.open_tab("/rallies/{id}")
      wait(5s)
      expect other.texts(css(".seat strong")) == ["ann", "dri", "ann"]
      expect addresses_sent(other, ["ann", "eve"]).is_empty()
      expect client.send(Server.pairs.addresses(id)) fails e and e.kind is :forbidden
    }
  })
}

test "an address is no longer sent once its pair is admitted, or the rally is over" {
  play(() => {
    (Cast { id, org, .. }, players) = (two_anns(), ["ann", "dri", "eve"])
    tab = org.open_tab("/rallies/{id}")
    tab.click("Admit ann & dri")
    expect tab.texts(css(".seat .address")) == ["eve@example.com"]
    expect addresses_sent(org.open_tab("/rallies/{id}", browser: "later"), players) == ["eve"]

    close_rally(id, org)
    expect becomes_true(1s, () => tab.count(css(".address")) == 0)
    expect addresses_sent(org.open_tab("/rallies/{id}", browser: "last"), players).is_empty()
    expect org.send(Server.pairs.addresses(id)) fails e and e.message == "This rally is over."
  })
}

test "a pair can't be admitted until its addresses are on the screen" {
  play(() => {
    Cast { id, org, .. } = two_anns()
    tab = org.open_tab("/")
    tab.set_network(:late_request(5s), only: "/_calls/pairs/addresses")
    tab.click("Col de Turini")
    expect tab.count(css(".address")) == 0 and tab.is_disabled("Admit ann & dri")
    wait(10s)
    expect tab.count(css(".address")) == 3 and tab.is_enabled("Admit ann & dri")
  })
}

test "a free seat has the warning beside it" {
  play(() => {
    tab = joined("bo").open_tab("/rallies/{two_anns().id}")
    expect tab.texts(css(".crew button")) == ["Drive for ann"]
    expect tab.has_text(css(".crew:has(button)"), warning)
  })
}

test "on a phone, each waiting player has the row's full width, and their address one line" {
  play(() => {
    Cast { id, org, .. } = new_cast(:forming, nav: "fabrizia.pons", dri: "michele.mouton")
    tab = org.open_tab("/rallies/{id}")
    tab.resize(390, 800)
    row = tab.bounding_box(css(".crew-state"))
    for seat in [".seat:nth-child(1)", ".seat:nth-child(2)"] {
      expect (tab.bounding_box(css(seat)).width - row.width).abs() < 1.0
      expect tab.bounding_box(css("{seat} .address")).height < 30.0
    }
  })
}

// ## Whatever has happened

type Player = ann | eve | flo | gus
type Move = start(Player, Seat) | join(Player) | leave(Player) | admit | turn_away | close
type Moves = List<Move> where it.size <= 8

// Joining, admitting and turning away go for the oldest pair that they could. A move may be
// refused.
fn make_move(move: Move, id: Str, org: TestClient, players: [TestClient]) {
  forming = org.send(Server.pairs.list(id)).filter(crew => crew.turn == :forming)
  with_free_seat = forming.first_where(crew => crew.navigator is none or crew.driver is none)
  match move {
    :start(player, seat) => _ = players[Int(player)].post_call(Server.pairs.start(id, seat))
    :join(player) => if with_free_seat is some(crew) {
      _ = players[Int(player)].post_call(Server.pairs.join(id, Seen.of(crew)))
    }
    :leave(player) => _ = players[Int(player)].post_call(Server.pairs.leave(id))
    :admit => if forming.first() is some(crew) {
      _ = org.post_call(Server.pairs.admit(id, Seen.of(crew)))
    }
    :turn_away => if forming.first() is some(crew) {
      _ = org.post_call(Server.pairs.turn_away(id, Seen.of(crew)))
    }
    :close => _ = close_rally(id, org) catch _ {}
  }
}

// The ids of those who sit in a pair that could still be admitted, in the list's order.
fn waiting_in(id: Str, org: TestClient) -> List<Text> {
  if org.send(Server.rallies.one(id)).status != :open { return [] }
  forming = org.send(Server.pairs.list(id)).filter(crew => crew.turn == :forming)
  forming.flat_map(crew => [crew.navigator, crew.driver].filter_map(player => player?.id))
}

test "the organizer has the address of just those who are waiting, and nobody else has any" (
  moves: Moves,
) {
  set_time_limit(5m)
  play(() => {
    (org, names) = (joined("org"), Player.all.map(player => player.name))
    accounts = names.map(name => invited(name, alias: "ann"))
    (players, name_of) =
      (accounts.map(it => it.0), Map.of(Player.all, it => (accounts[Int(it)].1, Text(it.name))))
    id = opened_rally(org, straights(1))
    play_until(:forming, Cast { id, org, nav: players[0], dri: players[1] })
    tab = org.open_tab("/rallies/{id}")
    others = [copy players[0], signed_in("admin")].map(it => it.open_tab("/rallies/{id}"))

    for i, move in moves {
      make_move(move, id, org, players)
      waiting = waiting_in(id, org).map(it => name_of[it])
      expected = waiting.map(name => "{name}@example.com")
      expect becomes_true(1s, () => tab.texts(css(".seat .address")) == expected)

      fresh = org.open_tab("/rallies/{id}", browser: "after-{i}")
      expect addresses_sent(fresh, names) == waiting.sorted()
      fresh.close()
    }

    wait(3s)
    for other in others { expect addresses_sent(other, names).is_empty() }
  })
}
