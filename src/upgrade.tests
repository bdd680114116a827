// Starting on the data that was saved before rallies had stages, and before pairs could swap seats.
import test_tabs { css }
import server/scenarios { checkpoint, kill, start, wait }
import ./account { signed_in }
import ./helpers {
  Cast, change_of_stages, hand_over_notes, navigators, offer_swap, only_mail, pin_note, play_stage,
  roads_shown, seen_seating, swap, three_stages,
}
import ./main { play_after_old_release }
import ./roads

with scenarios, test_tabs

fn play_on_old_data(scene: fn()) {
  play_after_old_release(:before_stages, () => {
    before_upgrade = checkpoint()
    start(["RELEASE=new"])
    expect only_mail(before_upgrade, "driving-dri")
      == ["Your pace notes have arrived, in Col de Turini.", "https://app.example/rallies/open"]
    scene()
  })
}

test "every old road, note, run and place is where its link leads" {
  play_on_old_data(() => {
    org = signed_in("org").open_tab("/")
    for id in ["building", "open", "over"] {
      org.visit("/rallies/{id}")
      expect org.texts(css(".facts li")) == ["0.5 km", "Tarmac", "8 words", "By org"]
      expect org.texts(css(".sign")) == ["160", "40", "90"]
      expect not org.screen().contains("Overall") and not org.screen().contains("tage")
      if id == "building" { continue }

      expect org.texts(css("tbody .place")) == ["1"]
      org.click("finished-nav & finished-dri")
      expect org.address() == "/rallies/{id}/replays/finished"
      expect org.texts(css(".stats dd")) == ["0:42.13", "1 of 1", "1", "+13.26 s"]
      for turn in ["writing", "driving", "finished"] {
        notes = signed_in("{turn}-nav").open_tab("/rallies/{id}/notes")
        expect notes.texts(css(".slip-at, .slip-text")) == ["250 m", "brake {turn}"]
      }
    }
  })
}

test "the pairs of an old rally play on from each turn, and finish after one run" {
  play_on_old_data(() => {
    org = signed_in("org").open_tab("/rallies/open")
    expect org.texts(css(".crew .badge")) == ["Ready to drive", "Writing notes"]
    org.click("Admit forming-nav & forming-dri")
    pin_note("open", signed_in("forming-nav"), 250, "brake forming")
    for turn in ["forming", "writing"] { hand_over_notes("open", signed_in("{turn}-nav")) }

    for turn in ["forming", "writing", "driving"] {
      tab = signed_in("{turn}-dri").open_tab("/rallies/open/drive")
      expect tab.texts(css(".slip-text")) == ["brake {turn}"]
      tab.click("Commit the run")
      tab.click("Drive it")
      tab.visit("/rallies/open")
      expect tab.is_visible("Your run is in")
    }

    start([])
    wait(5s)
    org.reload()
    expect org.texts(css("tbody .total")) == List.filled(4, "0:42.13")
    expect org.count(css(".crew")) == 0
  })
}

test "only an old rally that's still being built can be given a second stage" {
  play_on_old_data(() => {
    org = signed_in("org")
    tab = org.open_tab("/rallies/building/build")
    for button in ["Add a stage", "Add a crest", "Save the stages"] { tab.click(button) }
    expect tab.texts(css(".stage-list .facts li:first-child")) == ["0.5 km", "0.1 km"]
    for id in ["open", "over"] {
      expect org.send(Server.roads.save(id, change_of_stages(id, org, three_stages()))) fails e
        and e.message.contains("has already opened")
    }
  })
}

// ## From before swaps

fn expect_stage_1_as_saved() {
  tab = signed_in("q").open_tab("/rallies/open")
  expect tab.texts(css(".crew strong")) == ["p", "q", "r", "s"]
  expect tab.texts(css(".crew .badge")) == List.filled(2, "Stage 2 · Writing notes")
  expect tab.texts(css(".overall :is(.place, .names, .total)"))
    == ["1", "p & q", "0:07.18", "2", "r & s", "0:08.13"]
  for (pair, total, note) in [
    ("p & q", "0:07.18", "p says 100"), ("r & s", "0:08.13", "r says 60"),
  ] {
    tab.visit("/rallies/open/stages/1")
    tab.click(pair)
    expect tab.texts(css(".stats dd"))[0] == total and tab.texts(css(".slip-text")) == [note]
  }
}

test "a rally of stages keeps every seat, note, run and place, and its pairs can swap" {
  play_after_old_release(:before_swaps, () => {
    start(["RELEASE=new"])
    expect_stage_1_as_saved()
    cast = Cast { id: "open", org: signed_in("org"), nav: signed_in("p"), dri: signed_in("q") }
    expect navigators(cast) == "p p p"
    swap(cast, 3)
    offer_swap("open", signed_in("r"), 3)

    kill()
    start(["RELEASE=new"])
    expect navigators(cast) == "p p q"
      and seen_seating("open", signed_in("s"), 3).value.offer is not none
    expect_stage_1_as_saved()
    play_stage(cast, 2, [70, 60])
    expect roads_shown("open", cast.nav) == [1, 2] and roads_shown("open", cast.dri) == [1, 2, 3]
  })
}
