import tasks
import server/scenarios { TestClient }
import ./account { joined }
import ./main { play }
import ./pairs { Cast, admitted_cast, formed_cast }
import ./rallies { close_rally }

with scenarios

pub fn pin_note(id: Str, navigator: TestClient, at: Int, text: Str) {
  navigator.send(Server.pace_notes.pin(id, Note { at, text }))
}

pub fn hand_over_notes(id: Str, navigator: TestClient) {
  navigator.send(
    Server.pace_notes.hand_over(id, Seen.of(navigator.send(Server.pace_notes.own(id))))
  )
}

// Nav has handed over two notes, so it's Dri's turn.
pub fn briefed_cast() -> Cast {
  cast = admitted_cast()
  pin_note(cast.id, cast.nav, 250, "brake hairpin")
  pin_note(cast.id, cast.nav, 0, "flat out")
  hand_over_notes(cast.id, cast.nav)
  cast
}

test "the driver reads the notes in order, and only once they're handed over" {
  play(() => {
    Cast { id, nav, dri, .. } = admitted_cast()
    pin_note(id, nav, 300, "left")
    pin_note(id, nav, 0, "go")
    expect dri.send(Server.pace_notes.own(id)) fails e and e.message.contains("handed over")
    hand_over_notes(id, nav)
    expect dri.send(Server.pace_notes.own(id)).map(it => it.note.text) == ["go", "left"]
  })
}

test "notes lock once they're handed over" {
  play(() => {
    Cast { id, nav, .. } = briefed_cast()
    first = copy nav.send(Server.pace_notes.own(id))[0]
    change = Edit.of(first.note, Note { at: 0, text: "careful" })
    locked = "The notes have been handed over, so they're locked."
    expect pin_note(id, nav, 400, "crest") fails e and e.message == locked
    expect nav.send(Server.pace_notes.reword(id, first.id, change)) fails e and e.message == locked
    expect nav.send(Server.pace_notes.remove(id, Seen.of(first))) fails e and e.message == locked
    expect hand_over_notes(id, nav) fails e and e.message == locked
  })
}

test "only the navigator of an admitted pair writes, and only while the rally is open" {
  play(() => {
    Cast { id, org, nav, dri } = formed_cast()
    expect pin_note(id, nav, 0, "go") fails e and e.message.contains("hasn't been admitted")
    pairs.admit_newest(id, org)
    for other in [dri, copy org, joined("bo")] {
      expect pin_note(id, other, 0, "go") fails e and e.kind is :forbidden
      expect other.send(Server.pace_notes.hand_over(id, Seen.of([]))) fails e
        and e.kind is :forbidden
    }

    close_rally(id, org)
    expect pin_note(id, nav, 0, "go") fails e and e.message == "This rally is over."
  })
}

test "notes may use every word, but no more, and have to be on the road" {
  play(() => {
    Cast { id, nav, .. } = admitted_cast()
    expect pin_note(id, nav, 500, "stop") fails e and e.message.contains("before the finish")
    pin_note(id, nav, 499, "1 2 3 4 5 6")
    expect pin_note(id, nav, 0, "7 8 9") fails e and e.message.contains("1 word more")
    pin_note(id, nav, 0, "7 8")
    first = copy nav.send(Server.pace_notes.own(id))[0]
    longer = Edit.of(first.note, Note { at: 0, text: "7 8 9 10" })
    expect nav.send(Server.pace_notes.reword(id, first.id, longer)) fails e
      and e.message.contains("2 words more")
  })
}

test "notes that are pinned at the same time can't add up to more than the limit" {
  play(() => {
    Cast { id, nav, .. } = admitted_cast()
    pinning = Server.pace_notes.pin(id, Note { at: 0, text: "one two three" })
    replies = tasks.map_index(4, _ => nav.post_call(pinning))
    expect replies.count(reply => reply.status() == 200) == 2
  })
}

test "no notes are handed over if there are none, or from a screen that's behind" {
  play(() => {
    Cast { id, nav, .. } = admitted_cast()
    expect hand_over_notes(id, nav) fails e and e.message.contains("at least one note")
    pin_note(id, nav, 0, "go")
    seen = Seen.of(nav.send(Server.pace_notes.own(id)))
    pin_note(id, nav, 100, "half a thought")
    expect nav.send(Server.pace_notes.hand_over(id, seen)) fails e and e.code == "changed_elsewhere"
  })
}
