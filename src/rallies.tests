import test_tabs { css, open_tab }
import server/scenarios { anonymous }
import ./account { join_by_form, joined }
import ./main { play }
import ./roads { opened_rally }

with scenarios, test_tabs

test "a new rally is listed for its organizer, and for nobody else" {
  play(() => {
    tab = open_tab("/")
    join_by_form(tab, "org")
    tab.click("Organize a rally")
    tab.type("Name", "Col de Turini")
    tab.click("Build the road")
    tab.visit("/")
    expect tab.texts(css(".rally-card h3")) == ["Col de Turini"]
    expect joined("bo").send(Server.rallies.list()).is_empty()
    expect anonymous().send(Server.rallies.list()) fails e and e.kind is :signed_out
  })
}

test "the organizer sees an open rally's road, and others see only its terms" {
  play(() => {
    org = joined("org")
    address = "/rallies/{opened_rally(org)}"
    (organizer, onlooker) = (org.open_tab(address), joined("bo").open_tab(address))
    expect organizer.texts(css(".sign")) == ["160", "40", "90"]
    expect onlooker.texts(css(".facts li")) == ["0.5 km", "Tarmac", "8 words", "By org"]
    expect onlooker.count(css(".map")) == 0
  })
}
