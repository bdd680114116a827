// Swapping seats. P entered as navigator and Q as driver.
import tasks
import test_tabs { BrowserTab, css }
import server/scenarios { wait }
import ./account { joined, signed_in }
import ./helpers {
  Cast, brief, close_rally, navigators, new_cast, new_pair, offer_swap, p_and_q, pin_note,
  play_stage, reversed, roads_shown, seen_seating, straights, swap,
}
import ./main { play }
import ./runs

with scenarios, test_tabs

// What someone could make up who was never shown the stage.
fn made_up(stage: StageNumber) -> Seen<Seating> {
  Seen.of(Seating { stage, own_seat: :navigator, may_swap: true, offer: none })
}

const gone = "That offer is no longer waiting."
const reached = "Your pair has reached that stage, so its navigator may have seen the road."

test "a swap is made when the other partner accepts, on that stage alone" {
  play(() => {
    cast = p_and_q()
    Cast { id, nav: p, dri: q, .. } = cast
    offer_swap(id, p, 2)
    offer_swap(id, p, 3)
    expect navigators(cast) == "p p p"
    expect p.send(Server.swaps.accept(id, seen_seating(id, p, 2))) fails e
      and e.message == "Only your partner can accept your offer."
    expect offer_swap(id, each(p, q), 2) fails e and e.message.contains("already waiting")
    q.send(Server.swaps.accept(id, seen_seating(id, q, 2)))
    expect navigators(cast) == "p q p" and seen_seating(id, q, 3).value.offer is not none
    expect roads_shown(id, p) == [1] and roads_shown(id, q).is_empty()
  })
}

test "an offer can be declined or withdrawn, and swapping again puts the seats back" {
  play(() => {
    cast = p_and_q()
    Cast { id, nav: p, dri: q, .. } = cast
    for ender in [p, q] {
      offer_swap(id, q, 3)
      on_screen = seen_seating(id, p, 3)
      ender.send(Server.swaps.call_off(id, seen_seating(id, ender, 3)))
      expect p.send(Server.swaps.accept(id, on_screen)) fails e and e.message == gone
      expect navigators(cast) == "p p p"
    }

    swap(cast, 3)
    expect navigators(cast) == "p p q"
    swap(reversed(cast), 3)
    expect navigators(cast) == "p p p"
  })
}

test "a second click on Accept swaps nothing back, even if there's a new offer" {
  play(() => {
    cast = p_and_q()
    Cast { id, nav: p, dri: q, .. } = cast
    unswapped = seen_seating(id, q, 3)
    offer_swap(id, p, 3)
    first = seen_seating(id, q, 3)
    q.send(Server.swaps.accept(id, first))
    expect q.send(Server.swaps.accept(id, first)) fails e and e.message == gone
    expect q.send(Server.swaps.offer(id, unswapped)) fails e and e.code == "changed_elsewhere"

    for expected in ["p p q", "p p p"] {
      offer_swap(id, p, 3)
      expect q.send(Server.swaps.accept(id, first)) fails e and e.code == "changed_elsewhere"
      expect q.send(Server.swaps.call_off(id, first)) fails e and e.code == "changed_elsewhere"
      expect navigators(cast) == expected
      q.send(Server.swaps.accept(id, seen_seating(id, q, 3)))
    }
  })
}

test "a navigator who could have seen the road can't swap to drive it, with or without notes" {
  play(() => {
    cast = p_and_q()
    Cast { id, nav: p, dri: q, .. } = cast
    expect offer_swap(id, each(p, q), 1) fails e and e.message == reached

    // This offer is still waiting when the pair gets there.
    offer_swap(id, p, 2)
    on_screen = seen_seating(id, q, 2)
    play_stage(cast, 1, [100])
    for has_notes in [false, true] {
      if has_notes { pin_note(id, p, 0, "go", stage: 2) }
      expect q.send(Server.swaps.accept(id, on_screen)) fails e and e.message == reached
      expect offer_swap(id, p, 2) fails e and e.message == reached
      expect seen_seating(id, q, 2).value.offer is none and navigators(cast) == "p p p"
    }
  })
}

test "an offer that can't be made is refused with the reason" {
  play(() => {
    cast = p_and_q()
    Cast { id, org, nav: p, .. } = cast
    play_stage(cast, 1, [100])
    waiting = new_pair(:forming, id, org, "waiting1", "waiting2").nav
    for (client, stage, reason) in [
      (p, 1, "Your pair has already driven that stage."),
      (p, 4, "There's no such stage."),
      (waiting, 3, "Your pair hasn't been admitted yet."),
      (joined("bo"), 3, "You don't have a seat in this rally."),
      (org, 3, "You don't have a seat in this rally."),
    ] {
      expect client.send(Server.swaps.offer(id, made_up(stage))) fails e and e.message == reason
    }
  })
}

test "a rally of one stage has no swaps" {
  play(() => {
    Cast { id, nav, .. } = new_cast(:writing)
    expect nav.send(Server.swaps.offer(id, made_up(each(1, 2)))) fails e
      and e.message == "Seats can only be swapped in a rally of several stages."
    screen = nav.open_tab("/rallies/{id}").screen()
    expect not screen.contains("swap") and not screen.contains("Your seats")
  })
}

test "nobody else can answer a pair's offer, and nor can the partner once the rally is over" {
  play(() => {
    cast = p_and_q()
    Cast { id, org, nav: p, dri: q } = cast
    rivals = new_pair(:writing, id, org, "r1", "r2")
    offer_swap(id, p, 3)
    if each(true, false) { offer_swap(id, rivals.nav, 3) }
    for outsider in [org, signed_in("admin"), rivals.nav, rivals.dri] {
      for seen in [seen_seating(id, p, 3), seen_seating(id, q, 3)] {
        expect outsider.send(Server.swaps.accept(id, seen)) fails _
        expect outsider.send(Server.swaps.call_off(id, seen)) fails _
      }
    }

    on_screen = seen_seating(id, q, 3)
    expect on_screen.value.offer is not none
    close_rally(id, org)
    expect q.send(Server.swaps.accept(id, on_screen)) fails e and e.message == "This rally is over."
    expect navigators(cast) == "p p p" and navigators(rivals) == "r1 r1 r1"
  })
}

test "two acceptances, a withdrawal and a run at once make at most one swap, before the road shows" {
  play(() => {
    cast = p_and_q()
    Cast { id, nav: p, dri: q, .. } = cast
    brief(cast, 1)
    offer_swap(id, p, 2)
    (own, theirs) = (seen_seating(id, p, 2), seen_seating(id, q, 2))
    (first, head_start) = (each(0..4), each(0ms, 1s))
    replies = tasks.map_index(4, i => {
      if i != first { wait(head_start) }
      match i {
        0 | 1 => q.post_call(Server.swaps.accept(id, theirs))
        2 => p.post_call(Server.swaps.call_off(id, own))
        else => q.post_call(Server.runs.commit(id, 1, [100]))
      }
    })

    went_through = replies.map(reply => reply.status() == 200)
    expect went_through[3] and went_through.count(it => it) <= 2
    expect head_start == 0ms or went_through[first]
    expect replies.all(reply => reply.status() < 500)
    is_swapped = went_through[0] or went_through[1]
    expect navigators(cast) == if is_swapped { "p q p" } else { "p p p" }
    expect roads_shown(id, if is_swapped { p } else { q }) == [1]
  })
}

// ## Against a model

type Move = offer | accept | call_off | play
type Position = Int where 0 <= it <= 2

// `is_first` says whether it's the partner who entered as navigator.
data Attempt { move: Move, is_first: Bool, at: Position }

type Attempts = List<Attempt> where it.size <= 24

test "seats follow a plain model through any calls, and nobody drives a road that they were shown" (
  attempts: Attempts,
) {
  set_time_limit(5m)
  play(() => {
    cast = p_and_q(straights(3))
    (id, names) = (cast.id, ["p", "q"])

    // By each stage's position, these have who navigates it and who has made an offer.
    var navigator = [0, 0, 0], offerer = List<Int?>.filled(3, none), driven = 0
    var shown = Set<(Int, Int)>()
    for Attempt { move, is_first, at } in attempts {
      for who, partner in [cast.nav, cast.dri] {
        for stage in roads_shown(id, partner) { shown.add((who, stage - 1)) }
      }

      if move == :play {
        if driven == 3 { continue }
        expect not shown.has((1 - navigator[driven], driven))
        play_stage(if navigator[driven] == 0 { cast } else { reversed(cast) }, driven + 1, [100])
        driven += 1
        continue
      }

      (who, partner) = if is_first { (0, cast.nav) } else { (1, cast.dri) }
      seen = seen_seating(id, partner, at + 1)
      (reply, is_due) = match move {
        :offer => (partner.post_call(Server.swaps.offer(id, seen)), offerer[at] is none)
        :accept => (partner.post_call(Server.swaps.accept(id, seen)), offerer[at] == 1 - who)
        else => (partner.post_call(Server.swaps.call_off(id, seen)), offerer[at] is not none)
      }

      expect reply.status() < 500 and (reply.status() == 200) == (is_due and at > driven)
      if reply.status() == 200 {
        offerer[at] = if move == :offer { who } else { none }
        if move == :accept { navigator[at] = 1 - navigator[at] }
      }

      expect navigators(cast) == navigator.map(it => names[it]).join(" ")
    }
  })
}

// ## Through the page

// Each stage's navigator, and then its driver.
fn seats_on(tab: BrowserTab) -> List<Text> {
  tab.texts(css(".holder span")).chunks(2).map(names => names.join(", "))
}

test "both partners see the seats and the offer, and then the swap" {
  play(() => {
    Cast { id, org, nav, dri } = p_and_q()
    (p, q) = (nav.open_tab("/rallies/{id}"), dri.open_tab("/rallies/{id}"))
    expect not p.is_visible("Offer to swap for stage 1")
    p.click("Offer to swap for stage 2")
    wait(5s)
    expect p.texts(css(".offer")) == ["You've offered to swap, so that you'd drive."]
    expect q.texts(css(".offer")) == ["p offers to swap, so that you'd navigate."]
    expect seats_on(p) == List.filled(3, "p (you), q")
      and seats_on(q) == List.filled(3, "p, q (you)")
    expect not p.is_visible("Accept the swap for stage 2")

    q.click("Accept the swap for stage 2")
    wait(5s)
    expect seats_on(p) == ["p (you), q", "q, p (you)", "p (you), q"]
    expect seats_on(q) == ["p, q (you)", "q (you), p", "p, q (you)"]
    expect p.count(css(".offer")) == 0 and p.texts(css(".crew strong")) == ["p", "q"]
    for outsider in [org, joined("bo")] {
      expect not outsider.open_tab("/rallies/{id}").screen().contains("swap")
    }
  })
}

test "an offer is declined, withdrawn or accepted too late, and a lost reply swaps only once" {
  play(() => {
    cast = p_and_q()
    (p, q) = (cast.nav.open_tab("/rallies/{cast.id}"), cast.dri.open_tab("/rallies/{cast.id}"))
    q.click("Offer to swap for stage 3")
    wait(5s)
    p.click("Decline the swap for stage 3")
    wait(5s)
    q.click("Offer to swap for stage 3")
    wait(5s)
    p.set_network(:offline)
    q.click("Withdraw the offer to swap for stage 3")
    p.click("Accept the swap for stage 3")
    p.set_network(:ok)
    wait(20s)
    expect p.screen().contains(gone) and navigators(cast) == "p p p"

    for (maker, taker, expected) in [(p, q, "p p q"), (q, p, "p p p")] {
      maker.click("Offer to swap for stage 3")
      wait(5s)
      taker.set_network(:lost_reply(1))
      taker.click("Accept the swap for stage 3")
      wait(20s)
      expect navigators(cast) == expected and taker.count(css(".offer")) == 0
    }
  })
}

test "a closed rally shows the seats, and no offer" {
  play(() => {
    cast = p_and_q()
    swap(cast, 2)
    offer_swap(cast.id, cast.nav, 3)
    close_rally(cast.id, cast.org)
    tab = cast.dri.open_tab("/rallies/{cast.id}")
    expect seats_on(tab)[1] == "q (you), p" and not tab.screen().contains("swap")
  })
}

test "the seats come before the standings until there's no stage left to swap" {
  play(() => {
    cast = p_and_q()
    tab = cast.nav.open_tab("/rallies/{cast.id}")
    play_stage(cast, 1, [100])
    wait(5s)
    expect tab.texts(css("section h2"))[..2].list()
      == ["Your seats", "Overall standings after stage 1"]
    play_stage(cast, 2, [70, 60])
    wait(5s)
    expect tab.texts(css("section h2"))[..2].list()
      == ["Overall standings after stage 2", "Your seats"]
  })
}

// ## On the driving screen

fn ends_offer(stage: Int) -> Text {
  "Committing this run ends the offer to swap seats for stage {stage}"
}

// P has handed over the first of three straights, and Q has typed 100 for it.
fn about_to_drive() -> (Cast, BrowserTab) {
  cast = p_and_q(straights(3))
  brief(cast, 1)
  tab = cast.dri.open_tab("/rallies/{cast.id}/stages/1/drive")
  tab.type("Speed for 0–100 m", "100")
  (cast, tab)
}

test "a driver hears of an offer that their run would end, and can answer it first" {
  play(() => {
    (cast, q) = about_to_drive()
    offer_swap(cast.id, cast.nav, 3)
    wait(5s)
    expect not q.screen().contains("swap")
    offer_swap(cast.id, cast.nav, 2)
    wait(5s)
    expect q.has_text(css("form"), ends_offer(2))
    q.click("Commit the run")
    expect q.has_text(css("dialog"), ends_offer(2))

    for step in ["Cancel", "See the offer", "Accept the swap for stage 2"] { q.click(step) }
    q.click("Read the notes and drive")
    expect q.value("Speed for 0–100 m") == "100" and not q.screen().contains("swap")
    for button in ["Commit the run", "Drive it"] { q.click(button) }
    expect q.texts(css(".stats dd"))[0] == "0:07.18" and navigators(cast) == "p q p"
    expect seen_seating(cast.id, cast.dri, 3).value.offer is not none
  })
}

test "a driver is warned of their own offer too, and can commit anyway" {
  play(() => {
    (cast, q) = about_to_drive()
    offer_swap(cast.id, cast.dri, 2)
    wait(5s)
    expect q.has_text(css("form"), ends_offer(2))
    q.click("Commit the run")
    expect q.has_text(css("dialog"), ends_offer(2))
    q.click("Drive it")
    expect q.texts(css(".stats dd"))[0] == "0:07.18" and navigators(cast) == "p p p"
    expect seen_seating(cast.id, cast.dri, 2).value.offer is none
  })
}

fn stages_on_offer(cast: Cast) -> List<Int> {
  stages = cast.dri.send(Server.swaps.lineup(cast.id)).stages
  stages.filter(it => it.offer is not none).map(it => it.stage)
}

fn stages_warned_of(tab: BrowserTab, part: Str) -> List<Int> {
  [1, 2, 3, 4].filter(stage => tab.has_text(css(part), ends_offer(stage)))
}

test "a driver is warned of just the offers that their run then ends" {
  set_time_limit(2m)
  play(() => {
    cast = p_and_q(straights(3))
    (stage, maker) = (each(1..=3), each(cast.nav, cast.dri))
    for driven in 1..stage { play_stage(cast, driven, [100]) }
    brief(cast, stage)
    tab = cast.dri.open_tab("/rallies/{cast.id}/stages/{stage}/drive")
    for ahead in stage + 1..=3 {
      offer_swap(cast.id, maker, ahead)
      if each(false, true) {
        wait(5s)
        maker.send(Server.swaps.call_off(cast.id, seen_seating(cast.id, maker, ahead)))
      }
    }

    wait(5s)
    (waiting, on_screen) = (stages_on_offer(cast), stages_warned_of(tab, "form"))
    tab.click("Commit the run")
    in_question = stages_warned_of(tab, "dialog")
    tab.click("Drive it")
    left = stages_on_offer(cast)
    expect tab.address().contains("/replays/")
    expect on_screen == waiting.filter(it => not left.has(it)) and in_question == on_screen
  })
}

test "the question has an offer that came while the driver's screen was out of touch" {
  play(() => {
    (cast, q) = about_to_drive()
    q.set_network(:offline)
    offer_swap(cast.id, cast.nav, 2)
    q.click("Commit the run")
    q.set_network(:ok)
    wait(20s)
    expect q.has_text(css("dialog"), ends_offer(2))
  })
}
