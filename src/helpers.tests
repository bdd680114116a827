// What scenes share, from building a rally to swapping seats. Their people come from `joined` and
// `signed_in` in account.tests and `invited` in people.tests, as Stet's guide has it.
import calls { Edit, Seen }
import server/scenarios { Checkpoint, TestClient, last_as_reply, wait }
import ../share/car { Speed, section_length }
import ../share/notes { Note }
import ../share/road { Piece, Road, one_straight, short_road }
import ../share/terms { StageNumber, Terms }
import ./account { joined }
import ./pace_notes
import ./pairs { Crew }
import ./rallies
import ./roads { Design, StageDesign }
import ./runs
import ./state { Turn }
import ./swaps { Seating }

// ## Stages

pub fn usual_terms() -> Terms {
  Terms { title: "Col de Turini", surface: :tarmac, word_limit: 8 }
}

// The stage that a new rally has on the usual terms, with this road.
pub fn one_stage(road: Road = short_road()) -> List<StageDesign> {
  [
    StageDesign {
      id: 0,
      surface: usual_terms().surface,
      word_limit: usual_terms().word_limit,
      road,
    },
  ]
}

// These stages are all alike, so whatever was meant for one would fit another.
pub fn straights(count: Size) -> List<StageDesign> {
  List.filled_by(count, i => StageDesign {
    id: i + 1,
    surface: :tarmac,
    word_limit: 5,
    road: one_straight(),
  })
}

// No two of these have the same surface or road.
pub fn three_stages() -> List<StageDesign> {
  straight = Piece { id: 2, kind: :straight, length: 100, safe_speed: 160 }
  bend = Piece { id: 3, kind: :left, length: 100, safe_speed: 60 }
  crest = Piece { id: 4, kind: :crest, length: 100, safe_speed: 50 }
  [
    StageDesign { id: 1, surface: :tarmac, word_limit: 5, road: one_straight() },
    StageDesign {
      id: 2,
      surface: :gravel,
      word_limit: 10,
      road: Road { pieces: [straight, bend] },
    },
    StageDesign { id: 3, surface: :snow, word_limit: 5, road: Road { pieces: [crest] } },
  ]
}

// ## Rallies

// Returns the id of a new rally that has these stages, and hasn't opened.
pub fn built_rally(org: TestClient, stages: List<StageDesign> = one_stage()) -> Text {
  id = org.send(Server.rallies.create(usual_terms()))
  save_stages(id, org, stages)
  id
}

pub fn opened_rally(org: TestClient, stages: List<StageDesign> = one_stage()) -> Text {
  id = built_rally(org, stages)
  open_rally(id, org)
  id
}

pub fn change_of_stages(id: Str, org: TestClient, stages: List<StageDesign>) -> Edit<Design> {
  saved = org.send(Server.roads.design(id))
  Edit.of(saved, Design { ..saved, stages })
}

pub fn save_stages(id: Str, org: TestClient, stages: List<StageDesign>) {
  _ = org.send(Server.roads.save(id, change_of_stages(id, org, stages)))
}

pub fn seen_design(id: Str, org: TestClient) -> Seen<Design> {
  Seen.of(org.send(Server.roads.design(id)))
}

pub fn open_rally(id: Str, org: TestClient) {
  org.send(Server.roads.open(id, seen_design(id, org)))
}

pub fn close_rally(id: Str, org: TestClient) {
  org.send(Server.rallies.close(id, Seen.of(org.send(Server.rallies.one(id)).progress)))
}

// ## Pairs

// A rally, and one pair in it, by the seats that the partners entered in.
pub type Cast { pub id: Text, pub org: TestClient, pub nav: TestClient, pub dri: TestClient }

// Most scenes start here. Org opens a rally, and its first pair plays until it's at `turn`.
pub fn new_cast(
  turn: Turn,
  stages: List<StageDesign> = one_stage(),
  nav: Str = "nav",
  dri: Str = "dri",
) -> Cast {
  org = joined("org")
  new_pair(turn, opened_rally(org, stages), org, nav, dri)
}

// Adds a pair of new members, with these names, to a rally that's open.
pub fn new_pair(turn: Turn, id: Str, org: TestClient, nav: Str, dri: Str) -> ignorable Cast {
  play_until(turn, Cast { id, org, nav: joined(nav), dri: joined(dri) })
}

// Seats the cast's pair, and plays until it's at this turn on stage 1. To finish, it drives every
// stage at 100 km/h.
pub fn play_until(turn: Turn, take cast: Cast) -> ignorable Cast {
  cast.nav.send(Server.pairs.start(cast.id, :navigator))
  cast.dri.send(Server.pairs.join(cast.id, newest_crew(cast.id, cast.dri)))
  if turn != :forming { admit_newest(cast.id, cast.org) }
  match turn {
    :forming | :writing => {}
    :driving => brief(cast, 1)
    :finished => for stage in cast.dri.send(Server.rallies.one(cast.id)).stages {
      play_stage(cast, stage.number, List.filled(stage.length / section_length, Speed(100)))
    }
  }

  cast
}

// Nav has handed over two notes that describe the short road, so it's Dri's turn.
pub fn briefed_cast() -> Cast {
  cast = new_cast(:writing)
  pin_note(cast.id, cast.nav, 250, "brake hairpin")
  pin_note(cast.id, cast.nav, 0, "flat out")
  hand_over_notes(cast.id, cast.nav)
  cast
}

// For scenes with swaps, where "nav" and "dri" would mislead. P has entered as navigator.
pub fn p_and_q(stages: List<StageDesign> = three_stages()) -> Cast {
  new_cast(:writing, stages, "p", "q")
}

pub fn admit_newest(id: Str, org: TestClient) {
  org.send(Server.pairs.admit(id, newest_crew(id, org)))
}

pub fn newest_crew(id: Str, client: TestClient) -> Seen<Crew> {
  Seen.of(client.send(Server.pairs.list(id)).last() else panic("there are no pairs"))
}

// ## Notes and runs

// On the short road, this slides through the hairpin by 20 km/h.
pub const steady: List<Speed> = [60, 60, 60, 60, 60]

// This one doesn't slide.
pub const careful: List<Speed> = [100, 100, 40, 40, 90]

pub fn pin_note(id: Str, navigator: TestClient, at: Int, text: Str, stage: StageNumber = 1) {
  navigator.send(Server.pace_notes.pin(id, stage, Note { at, text }))
}

pub fn hand_over_notes(id: Str, navigator: TestClient, stage: StageNumber = 1) {
  navigator.send(
    Server.pace_notes.hand_over(
      id,
      stage,
      Seen.of(navigator.send(Server.pace_notes.own(id, stage))),
    )
  )
}

pub fn brief(cast: Cast, stage: StageNumber) {
  pin_note(cast.id, cast.nav, 0, "go {stage}", stage: stage)
  hand_over_notes(cast.id, cast.nav, stage: stage)
}

// Returns the pair's id.
pub fn play_stage(cast: Cast, stage: StageNumber, plan: List<Speed>) -> ignorable Text {
  brief(cast, stage)
  cast.dri.send(Server.runs.commit(cast.id, stage, plan))
}

// ## Swaps

// The cast as it plays a swapped stage.
pub fn reversed(cast: Cast) -> Cast { Cast { ..cast, nav: cast.dri, dri: cast.nav } }

pub fn seen_seating(id: Str, partner: TestClient, stage: StageNumber) -> Seen<Seating> {
  Seen.of(partner.send(Server.swaps.lineup(id)).stages[stage - 1])
}

pub fn offer_swap(id: Str, partner: TestClient, stage: StageNumber) {
  partner.send(Server.swaps.offer(id, seen_seating(id, partner, stage)))
}

// `cast.nav` offers, and `cast.dri` accepts.
pub fn swap(cast: Cast, stage: StageNumber) {
  offer_swap(cast.id, cast.nav, stage)
  cast.dri.send(Server.swaps.accept(cast.id, seen_seating(cast.id, cast.dri, stage)))
}

// ## What people are told

pub fn roads_shown(id: Str, client: TestClient) -> List<Int> {
  [1, 2, 3].filter(stage => client.post_call(Server.roads.one(id, stage)).status() != 403)
}

// Who navigates each stage, which both partners have to be told alike.
pub fn navigators(cast: Cast) -> Text {
  told = [cast.nav, cast.dri].map(partner => {
    shown = partner.send(Server.swaps.lineup(cast.id))
    shown.stages
      .map(it => if it.own_seat == :navigator { shown.own_name } else { shown.partner_name })
      .join(" ")
  })

  expect told[0] == told[1]
  told[0]
}

// Returns the lines of the one mail that this person has been sent.
pub fn only_mail(since: Checkpoint, name: Str) -> List<Text> {
  wait(20s)
  sent = since.outgoing_calls("MAIL {name}@example.com")
  expect sent.size == 1
  last_as_reply(sent).body.lines().filter(line => not line.is_blank()).map(line => Text(line))
}
