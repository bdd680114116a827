import test_tabs { css, open_tab }
import server/scenarios { anonymous }
import ./account { join_by_form, joined }
import ./main { play }

with scenarios, test_tabs

test "a new rally is listed for its organizer, and for nobody else" {
  play(() => {
    tab = open_tab("/")
    join_by_form(tab, "org")
    tab.click("Organize a rally")
    tab.type("Name", "Col de Turini")
    tab.click("Build the road")
    expect tab.texts(css(".rally-card h3")) == ["Col de Turini"]
    expect joined("bo").send(Server.rallies.list()).is_empty()
    expect anonymous().send(Server.rallies.list()) fails e and e.kind is :signed_out
  })
}
