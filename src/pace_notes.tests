import tasks
import test_tabs { BrowserTab, css }
import server/scenarios { wait }
import ./account { joined }
import ./helpers {
  Cast, admit_newest, briefed_cast, careful, close_rally, hand_over_notes, new_cast, pin_note,
}
import ./main { play }
import ./rallies
import ./runs

with scenarios, test_tabs

test "the driver reads the notes in order, and only once they're handed over" {
  play(() => {
    Cast { id, nav, dri, .. } = new_cast(:writing)
    pin_note(id, nav, 300, "left")
    pin_note(id, nav, 0, "go")
    expect dri.send(Server.pace_notes.own(id, 1)) fails e and e.message.contains("handed over")
    hand_over_notes(id, nav)
    expect dri.send(Server.pace_notes.own(id, 1)).map(it => it.note.text) == ["go", "left"]
  })
}

test "notes lock once they're handed over" {
  play(() => {
    Cast { id, nav, .. } = briefed_cast()
    first = copy nav.send(Server.pace_notes.own(id, 1))[0]
    change = Edit.of(first.note, Note { at: 0, text: "careful" })
    locked = "The notes have been handed over, so they're locked."
    expect pin_note(id, nav, 400, "crest") fails e and e.message == locked
    expect nav.send(Server.pace_notes.reword(id, 1, first.id, change)) fails e
      and e.message == locked
    expect nav.send(Server.pace_notes.remove(id, 1, Seen.of(first))) fails e and e.message == locked
    expect hand_over_notes(id, nav) fails e and e.message == locked
  })
}

test "only the navigator of an admitted pair writes, and only while the rally is open" {
  play(() => {
    Cast { id, org, nav, dri } = new_cast(:forming)
    expect pin_note(id, nav, 0, "go") fails e and e.message.contains("hasn't been admitted")
    admit_newest(id, org)
    for other in [dri, copy org, joined("bo")] {
      expect pin_note(id, other, 0, "go") fails e and e.kind is :forbidden
      expect other.send(Server.pace_notes.hand_over(id, 1, Seen.of([]))) fails e
        and e.kind is :forbidden
    }

    close_rally(id, org)
    expect pin_note(id, nav, 0, "go") fails e and e.message == "This rally is over."
  })
}

test "a stage that a pair hasn't reached takes no notes and no speeds" {
  play(() => {
    Cast { id, nav, dri, .. } = new_cast(:writing)
    refusal = "Your pair hasn't reached that stage."
    expect pin_note(id, nav, 0, "go", stage: 2) fails e and e.message == refusal
    expect nav.send(Server.pace_notes.own(id, 2)) fails e and e.message == refusal
    expect nav.send(Server.pace_notes.own(id, 1)).is_empty()
    expect dri.send(Server.runs.commit(id, 2, [60])) fails e and e.message == refusal
  })
}

test "notes may use every word, but no more, and have to be on the road" {
  play(() => {
    Cast { id, nav, .. } = new_cast(:writing)
    expect pin_note(id, nav, 500, "stop") fails e and e.message.contains("before the finish")
    pin_note(id, nav, 499, "1 2 3 4 5 6")
    expect pin_note(id, nav, 0, "7 8 9") fails e and e.message.contains("1 word more")
    pin_note(id, nav, 0, "7 8")
    first = copy nav.send(Server.pace_notes.own(id, 1))[0]
    longer = Edit.of(first.note, Note { at: 0, text: "7 8 9 10" })
    expect nav.send(Server.pace_notes.reword(id, 1, first.id, longer)) fails e
      and e.message.contains("2 words more")
  })
}

test "notes that are pinned at the same time can't add up to more than the limit" {
  play(() => {
    Cast { id, nav, .. } = new_cast(:writing)
    pinning = Server.pace_notes.pin(id, 1, Note { at: 0, text: "one two three" })
    replies = tasks.map_index(4, _ => nav.post_call(pinning))
    expect replies.count(reply => reply.status() == 200) == 2
  })
}

test "no notes are handed over if there are none, or from a screen that's behind" {
  play(() => {
    Cast { id, nav, .. } = new_cast(:writing)
    expect hand_over_notes(id, nav) fails e and e.message.contains("at least one note")
    pin_note(id, nav, 0, "go")
    seen = Seen.of(nav.send(Server.pace_notes.own(id, 1)))
    pin_note(id, nav, 100, "half a thought")
    expect nav.send(Server.pace_notes.hand_over(id, 1, seen)) fails e
      and e.code == "changed_elsewhere"
  })
}

// ## Through the page

test "a navigator pins, rewords and removes notes, and hands over the rest" {
  play(() => {
    Cast { id, nav, dri, .. } = new_cast(:writing)
    tab = nav.open_tab("/rallies/{id}")
    tab.click("Write the notes")
    expect tab.texts(css(".stretch small")) == ["0–300 m", "300–400 m", "400–500 m"]
    expect tab.texts(css(".limit")) == ["160", "40", "90"] and tab.is_disabled("Hand over")

    for (at, text) in [(400, "crest"), (300, "hairpin left"), (0, "flat out now")] {
      tab.click("Pin a note at {at} m")
      tab.type("Note", text)
      tab.click("Pin it")
    }

    expect tab.is_visible("2 of 8 words left")
    tab.click("Edit note 2")
    tab.type("At (m)", "200")
    tab.type("Note", "brake 40")
    tab.click("Save")
    tab.click("Remove note 3")
    expect tab.texts(css(".road-book > li:first-child .slip-text")) == ["flat out now", "brake 40"]
    expect tab.texts(css(".slip-at")) == ["0 m", "200 m"] and tab.is_visible("3 of 8 words left")

    tab.click("Hand over")
    tab.click("Hand them over")
    tab.click("Read your notes")
    expect tab.count(css(".slip")) == 2 and tab.count(css(".road-book button")) == 0
    expect dri.send(Server.rallies.one(id)).step == :drive
  })
}

test "notes aren't handed over while a correction is still in its form" {
  play(() => {
    Cast { id, nav, dri, .. } = new_cast(:writing)
    pin_note(id, nav, 200, "left 140")
    tab = nav.open_tab("/rallies/{id}/notes")
    tab.click("Edit note 1")
    tab.type("Note", "left 40")
    expect tab.is_disabled("Hand over")
    expect tab.is_visible("Save or cancel the note that you're writing first.")

    tab.click("Save")
    tab.click("Hand over")
    tab.click("Hand them over")
    expect dri.send(Server.pace_notes.own(id, 1)).map(it => it.note.text) == ["left 40"]
  })
}

// The short road's book has three rows. These tests keep at most one form open in each.
type Row = Int where 0 <= it < 3
type Move = add | correct | type_words | type_too_many | type_distance | submit | cancel
type Moves = List<(Row, Move, Move)> where it.size <= 4

const row_starts = [0, 300, 400]

fn in_row(row: Row, selector: Str) -> Text { ".road-book > li:nth-child({row + 1}) {selector}" }

// A move that needs a form opens one first.
fn make_move(tab: BrowserTab, row: Row, move: Move) {
  if tab.count(css(in_row(row, "form"))) == 0 {
    opener = if move == :add { ".stretch button" } else { `.stretch + .slip [aria-label^="Edit"]` }
    tab.click(css(in_row(row, opener)))
  }

  match move {
    :add | :correct => {}
    :type_words => tab.type(css(in_row(row, "[placeholder]")), "slow now")
    :type_too_many => tab.type(css(in_row(row, "[placeholder]")), "1 2 3 4 5 6 7 8 9")
    :type_distance => tab.type(css(in_row(row, "[type=number]")), "{row_starts[row] + 50}")
    :submit => tab.click(css(in_row(row, "form button:last-child")))
    :cancel => tab.click(css(in_row(row, "form button"), text: "Cancel"))
  }
}

// Reads every note off the screen, whether it's on a slip or in a form that isn't blank.
fn notes_on_screen(tab: BrowserTab) -> List<Text> {
  (places, texts) = (tab.texts(css(".slip-at")), tab.texts(css(".slip-text")))
  var shown = List.filled_by(places.size, i => "{places[i]}: {texts[i]}")
  for row in 0..3 {
    if tab.count(css(in_row(row, "form"))) == 0 { continue }
    at = tab.value(css(in_row(row, "[type=number]")))
    text = tab.value(css(in_row(row, "[placeholder]")))
    if text != "" or at != "{row_starts[row]}" { shown.push("{at} m: {text}") }
  }

  shown.sorted()
}

test "notes can be handed over just when the driver would get what's on the screen" (moves: Moves) {
  play(() => {
    Cast { id, nav, .. } = new_cast(:writing)
    for at in row_starts { pin_note(id, nav, at, "go") }
    tab = nav.open_tab("/rallies/{id}/notes")
    for (row, first, second) in moves {
      for move in [first, second] {
        make_move(tab, row, move)
        saved = nav.send(Server.pace_notes.own(id, 1)).map(it => "{it.note.at} m: {it.note.text}")
        expect tab.is_disabled("Hand over") == (notes_on_screen(tab) != saved.sorted())
      }
    }
  })
}

test "the chart has each safe speed and each note where it belongs" {
  play(() => {
    Cast { id, nav, .. } = briefed_cast()
    tab = nav.open_tab("/rallies/{id}/notes")

    // The road takes 148 pixels for each 100 m from x = 44, and 0.9 for each km/h up from y = 216.
    expect tab.attribute(css(".chart .kind-left path"), "d") == "M488 180H636"
    expect tab.count(css(`.chart g[transform="translate(414.0 14)"]`)) == 1
  })
}

test "a note that's too long is explained, and stays to be shortened" {
  play(() => {
    Cast { id, nav, .. } = new_cast(:writing)
    tab = nav.open_tab("/rallies/{id}/notes")
    tab.click("Pin a note at 0 m")
    tab.type("Note", "flat-out-then-left")
    tab.click("Pin it")
    expect tab.is_visible("A word can have at most 12 characters.")
    tab.type("Note", "1 2 3 4 5 6 7 8 9")
    tab.click("Pin it")
    expect tab.is_visible("That's 1 word more than you have left.")
    expect tab.value("Note") == "1 2 3 4 5 6 7 8 9"
  })
}

test "a note is pinned once, whatever the network does" {
  play(() => {
    Cast { id, nav, .. } = new_cast(:writing)
    tab = nav.open_tab("/rallies/{id}/notes")
    tab.click("Pin a note at 0 m")
    tab.type("Note", "go")
    tab.set_network(each(:lost_request(1), :lost_reply(1), :repeat(5s)))
    tab.click("Pin it")
    wait(45s)
    expect tab.texts(css(".slip-text")) == ["go"]
  })
}
