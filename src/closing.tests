// Closing a rally.
import calls { Seen }
import tasks
import test_tabs { css }
import server/scenarios
import ./account { joined, signed_in }
import ./helpers {
  Cast, admit_newest, built_rally, close_rally, new_cast, new_pair, newest_crew, opened_rally,
  play_until, straights,
}
import ./main { play }
import ./pace_notes
import ./pairs
import ./people { invited }
import ./rallies { Progress }
import ./roads
import ./runs

with scenarios, test_tabs

// ## By its organizer

test "only the organizer closes a rally, and not if a pair has been admitted since they looked" {
  play(() => {
    Cast { id, org, nav, .. } = new_cast(:forming)
    expect close_rally(id, nav) fails e and e.message == "Only the organizer can do that."
    admit_newest(id, org)
    expect org.send(Server.rallies.close(id, Seen.of(Progress {
      admitted: 0,
      finished: 0,
    }))) fails e and e.code == "changed_elsewhere"
  })
}

test "nobody enters or is admitted to a rally that's over" {
  play(() => {
    (Cast { id, org, nav, .. }, bo) = (new_cast(:forming), joined("bo"))
    close_rally(id, org)
    over = "This rally is over."
    expect admit_newest(id, org) fails e and e.message == over
    expect bo.send(Server.pairs.start(id, :driver)) fails e and e.message == over
    expect bo.send(Server.pairs.join(id, newest_crew(id, bo))) fails e and e.message == over
    expect nav.send(Server.roads.one(id, 1)) fails e and e.kind is :forbidden
  })
}

test "with no pair admitted, an organizer is only told that closing is final" {
  play(() => {
    org = joined("org")
    tab = org.open_tab("/rallies/{opened_rally(org, straights(each(1, 2)))}")
    tab.click("Close the rally")
    expect tab.has_text(css("dialog"), "Close this rally?")
    expect tab.is_visible("Nobody else will be able to enter, and it can't be opened again.")
  })
}

test "an organizer is told who would be shut out before closing" {
  play(() => {
    Cast { id, org, dri, .. } = new_cast(:writing)
    tab = org.open_tab("/rallies/{id}")
    tab.click("Close the rally")
    expect tab.is_visible("1 pair hasn't driven yet, and won't be able to.")
    tab.click("Close it")
    expect tab.is_visible("This rally is over") and tab.is_visible("Didn't finish")
    expect dri.open_tab("/rallies/{id}").is_visible("The rally closed before your run")
  })
}

// ## By staff and admins

test "an admin closes an abandoned rally, and then sees only what any member does" {
  play(() => {
    (org, admin, late) = (joined("org"), signed_in("admin"), joined("late"))
    id = opened_rally(org, straights(1))
    new_pair(:finished, id, org, "nav", "dri")
    pair_id = copy newest_crew(id, admin).value.id
    play_until(:driving, Cast { id, org, nav: joined("bo"), dri: late })

    tab = admin.open_tab("/rallies/{id}")
    expect tab.has_text(css("main"), "Times are sealed") and tab.is_visible("Close the rally")
    tab.click("Close the rally")
    expect tab.is_visible("1 pair hasn't driven yet, and won't be able to.")
    tab.click("Close it")
    expect tab.texts(css("tbody .place")) == ["1"] and tab.texts(css("tbody .total")) == ["0:07.18"]
    expect not tab.is_visible("Close the rally")
    expect admin.send(Server.roads.one(id, 1)) fails e and e.kind is :forbidden
    expect admin.send(Server.pace_notes.own(id, 1)) fails e and e.kind is :forbidden
    expect admin.send(Server.runs.replay(id, 1, pair_id)) fails e and e.kind is :forbidden

    expect late.send(Server.runs.commit(id, 1, [100])) fails e
      and e.message == "This rally is over."
    expect late.send(Server.roads.one(id, 1)) fails e and e.kind is :forbidden
    expect not late.open_tab("/rallies/{id}").has_text(css(".next-step"), "organizer")
  })
}

test "staff who have a seat can't close a rally, and nor can an ordinary member" {
  play(() => {
    (org, (clerk, _), bo) = (joined("org"), invited("clerk", :staff), joined("bo"))
    id = opened_rally(org, straights(1))
    play_until(each(:forming, :finished), Cast { id, org, nav: joined("nav"), dri: clerk })
    for client in [copy clerk, copy bo] {
      expect not client.open_tab("/rallies/{id}").is_visible("Close the rally")
    }

    expect close_rally(id, clerk) fails e
      and e.message == "You can't close a rally that you have a seat in."
    expect close_rally(id, bo) fails e and e.message == "Only the organizer can do that."
  })
}

test "staff don't judge another's pairs, or find a rally that's being built" {
  play(() => {
    (org, (clerk, _)) = (joined("org"), invited("clerk", :staff))
    id = opened_rally(org, straights(1))
    new_pair(:forming, id, org, "nav", "dri")
    refusal = "Only the organizer can do that."
    expect admit_newest(id, clerk) fails e and e.message == refusal
    expect clerk.send(Server.pairs.turn_away(id, newest_crew(id, clerk))) fails e
      and e.message == refusal
    expect clerk.open_tab("/rallies/{id}").count(css(".crew button")) == 0

    unplayed = Seen.of(Progress { admitted: 0, finished: 0 })
    expect clerk.send(Server.rallies.close(built_rally(org, straights(1)), unplayed)) fails e
      and e.message == "There's no such rally."
  })
}

test "staff don't close a rally if a pair has been admitted since they looked" {
  play(() => {
    (org, (clerk, _)) = (joined("org"), invited("clerk", :staff))
    id = opened_rally(org, straights(1))
    as_it_was = Seen.of(clerk.send(Server.rallies.one(id)).progress)
    new_pair(:writing, id, org, "nav", "dri")
    expect clerk.send(Server.rallies.close(id, as_it_was)) fails e and e.code == "changed_elsewhere"
  })
}

test "of three closings and a run that are sent at once, just one counts" {
  play(() => {
    (org, dri) = (joined("org"), joined("dri"))
    closers = [copy org, invited("clerk", :staff).0, signed_in("admin")]
    id = opened_rally(org, straights(1))
    play_until(:driving, Cast { id, org, nav: joined("nav"), dri })
    (seen, drivers_turn) = (Seen.of(org.send(Server.rallies.one(id)).progress), each(0..4))
    replies = tasks.map_index(4, i => {
      if i == drivers_turn { return dri.post_call(Server.runs.commit(id, 1, [100])) }
      closers[if i < drivers_turn { i } else { i - 1 }].post_call(Server.rallies.close(id, seen))
    })

    // If the run came first, every closer's screen was out of date.
    has_driven = replies[drivers_turn].status() == 200
    after = org.send(Server.rallies.one(id))
    expect replies.count(reply => reply.status() == 200) == 1
    expect (after.status == :open) == has_driven and (after.progress.finished == 1) == has_driven
  })
}
