// Who is told a player's email address.
import calls { Seen }
import test_tabs { BrowserTab, css }
import server/scenarios { becomes_true, wait }
import ../share/road { one_straight }
import ./account { joined, signed_in }
import ./main { play }
import ./pairs { Cast }
import ./rallies { close_rally }
import ./roads { opened_rally }

with scenarios, test_tabs

const warning = "The organizer will see your email address."

// Which of these people's addresses have reached the tab's browser, whether or not it showed them.
fn addresses_sent(tab: BrowserTab, names: [Str]) -> List<Text> {
  names.filter(name => tab.received_text().contains("{name}@example.com")).map(name => Text(name))
}

// Two accounts that are named ann each start a pair, and Dri joins the real one's.
fn two_anns() -> Cast {
  (org, ann, dri) = (joined("org"), joined("ann"), joined("dri"))
  id = opened_rally(org, one_straight())
  for navigator in [copy ann, joined("eve", alias: "ann")] {
    tab = navigator.open_tab("/rallies/{id}")
    expect tab.has_text(css(".next-step"), warning)
    tab.click("Start as navigator")
    tab.close()
  }

  dri.send(Server.pairs.join(id, Seen.of(dri.send(Server.pairs.list(id))[0])))
  Cast { id, org, nav: ann, dri }
}

test "the organizer can tell two people with one name apart, and nobody else gets an address" {
  play(() => {
    Cast { id, org, dri, .. } = two_anns()
    tab = org.open_tab("/rallies/{id}")
    expect tab.texts(css(".seat strong")) == ["ann", "dri", "ann"]
    expect tab.texts(css(".seat .address"))
      == ["ann@example.com", "dri@example.com", "eve@example.com"]

    for client in [dri, joined("bo"), signed_in("admin")] {
      other = client.open_tab("/rallies/{id}")
      wait(5s)
      expect other.texts(css(".seat strong")) == ["ann", "dri", "ann"]
      expect addresses_sent(other, ["ann", "eve"]).is_empty()
    }
  })
}

test "an address is no longer sent once its pair is admitted, or the rally is over" {
  play(() => {
    (Cast { id, org, .. }, players) = (two_anns(), ["ann", "dri", "eve"])
    tab = org.open_tab("/rallies/{id}")
    tab.click("Admit ann & dri")
    expect tab.texts(css(".seat .address")) == ["eve@example.com"]
    expect addresses_sent(org.open_tab("/rallies/{id}", browser: "later"), players) == ["eve"]

    close_rally(id, org)
    expect becomes_true(1s, () => tab.count(css(".address")) == 0)
    expect addresses_sent(org.open_tab("/rallies/{id}", browser: "last"), players).is_empty()
  })
}

test "a free seat has the warning beside it" {
  play(() => {
    tab = joined("bo").open_tab("/rallies/{two_anns().id}")
    expect tab.texts(css(".crew button")) == ["Drive for ann"]
    expect tab.has_text(css(".crew:has(button)"), warning)
  })
}
