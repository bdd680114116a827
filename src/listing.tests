// Which rallies each person has on their first screen.
import test_tabs { css }
import server/scenarios { TestClient, becomes_true }
import ../share/road { one_straight }
import ./account { joined, signed_in }
import ./main { play }
import ./people { invited }
import ./rallies { close_rally }
import ./roads { opened_rally }
import ./runs { play_until }

with scenarios, test_tabs

// Returns the ids of the rallies that they're sent, oldest first.
fn listed_for(client: TestClient) -> List<Text> {
  client.send(Server.rallies.list()).map(rally => rally.id).reversed()
}

test "a rally that's over with no run is listed only for those who were in it" {
  play(() => {
    (org, nav, dri, bo) = (joined("org"), joined("nav"), joined("dri"), joined("bo"))
    (undriven, driven) = (opened_rally(org, one_straight()), opened_rally(org, one_straight()))
    play_until(:writing, undriven, org, nav, dri)
    play_until(:finished, driven, org, joined("cy"), joined("di"))
    close_rally(undriven, org)
    close_rally(driven, org)

    expect listed_for(bo) == [driven]
    for insider in [org, nav, dri] { expect listed_for(insider) == [undriven, driven] }

    tab = bo.open_tab("/")
    expect tab.texts(css("tbody td")) == ["Col de Turini", "org", "Tarmac", "0.1 km", "1"]
    tab.visit("/rallies/{undriven}")
    expect tab.is_visible("This rally is over") and tab.is_visible("Didn't finish")
  })
}

test "a disabled organizer's rallies are left out until they're enabled again" {
  play(() => {
    ((org, org_id), (clerk, _)) = (invited("org"), invited("clerk", :staff))
    (admin, dri, bo) = (signed_in("admin"), joined("dri"), joined("bo"))
    (open, over) = (opened_rally(org, one_straight()), opened_rally(org, one_straight()))
    play_until(:driving, open, org, joined("nav"), dri)
    play_until(:finished, over, org, joined("cy"), joined("di"))
    close_rally(over, org)
    tab = bo.open_tab("/")

    admin.send(Server.people.set_disabled(org_id, true))
    expect listed_for(bo).is_empty()
    expect becomes_true(5s, () => tab.count(css(".rally-card, tbody tr")) == 0)
    expect listed_for(clerk) == [open] and listed_for(dri) == [open]
    pair_id = dri.send(Server.runs.commit(open, [100]))
    expect dri.send(Server.runs.replay(open, pair_id)).run.total == 718

    admin.send(Server.people.set_disabled(org_id, false))
    for client in [bo, clerk, dri] { expect listed_for(client) == [open, over] }
    expect becomes_true(5s, () => tab.count(css(".rally-card, tbody tr")) == 2)
  })
}
