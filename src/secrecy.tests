// Each test plays a scene twice, changing only a secret, and fails if any call then gives an
// outsider a different answer. That includes calls that are added later.
import calls { Edit, Seen }
import server/scenarios { anonymous }
import server/two_worlds
import ../share/notes { Note }
import ../share/road { Piece, Road, short_road }
import ./account { joined, signed_in }
import ./main { play }
import ./pace_notes { briefed_cast, hand_over_notes, pin_note }
import ./pairs { admit_newest, admitted_cast, form_pair }
import ./roads { built_rally, change_of_road }
import ./runs { careful, rivals, steady }
import ./rallies

with scenarios

// This is as long as the short road, and has nothing else in common with it.
fn other_road() -> Road {
  Road { pieces: [Piece { id: 9, kind: :right, length: 500, safe_speed: 55 }] }
}

test "a driver can't tell one road from another before their run" {
  set_time_limit(5m)
  two_worlds.run(play, worlds => {
    (org, nav, dri) = (joined("org"), joined("nav"), joined("dri"))
    id = built_rally(org, Road {})
    _ = worlds.secretly_either(
      owner: org,
      outsiders: [dri, joined("bo"), signed_in("admin"), anonymous()],
      () => org.post_call(Server.roads.save(id, change_of_road(Road {}, short_road()))),
      () => org.post_call(Server.roads.save(id, change_of_road(Road {}, other_road()))),
    )

    org.send(Server.roads.open(id, Seen.of(org.send(Server.roads.design(id)))))
    form_pair(id, nav, dri)
    admit_newest(id, org)
    pin_note(id, nav, 0, "good luck")
    hand_over_notes(id, nav)
    expect dri.send(Server.runs.commit(id, [60])) fails e and e.kind is :invalid
  })
}

test "a pair that hasn't driven can't tell how another pair's run went" {
  set_time_limit(5m)
  two_worlds.run(play, worlds => {
    cast = briefed_cast()
    (_, rival) = rivals(cast, "bo", "cy")
    _ = worlds.secretly_either(
      owner: rival,
      outsiders: [cast.nav, cast.dri, joined("di")],
      () => rival.post_call(Server.runs.commit(cast.id, steady)),
      () => rival.post_call(Server.runs.commit(cast.id, careful)),
    )

    pair_id = rival.send(Server.rallies.one(cast.id)).pair_id else panic("they have a seat")
    for partner in [cast.nav, cast.dri] {
      _ = partner.post_call(Server.runs.replay(cast.id, pair_id))
    }
  })
}

test "nobody else can tell what a navigator is writing" {
  set_time_limit(5m)
  two_worlds.run(play, worlds => {
    cast = admitted_cast()
    _ = worlds.secretly(
      owner: cast.nav,
      outsiders: [cast.dri, cast.org, rivals(cast, "bo", "cy").0],
      () => cast.nav.post_call(Server.pace_notes.pin(cast.id, Note { at: 0, text: "hairpin" })),
    )
  })
}
