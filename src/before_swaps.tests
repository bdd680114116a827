// Stands in for the last release whose pairs couldn't swap seats. Its types are as saved/0005
// records them, so don't bring them up to date.
import server/private_rows { Private }
import server/rules
import server/saved_state
import server/store
import ../share/car { Speed }
import ../share/notes { Note, PinnedNote }
import ../share/road { Road, length_of }
import ../share/run { Run, drive }
import ../share/terms { Surface, Terms }
import ./helpers { three_stages }
import ./old_releases { Named, add_member }

type Status = building | open | over
type Turn = forming | writing | driving | finished
data Stage { id: Int = 0, surface: Surface, word_limit: Int, length: Size }
data Rally { organizer_id: Text, title: Text, stages: List<Stage>, status: Status = :building }
data RallyV1 { organizer_id: Text, terms: Terms, length: Size = 0, status: Status = :building }

Rally is store.Row {
  version = 2

  fn upgrade(take _old: RallyV1) -> Rally { panic("this release starts with no data") }
}

RallyV1 is store.Row

data Pair {
  navigator_id: Text? = none,
  driver_id: Text? = none,
  turn: Turn = :forming,
  stage: Int = 1,
}

Pair is store.Row {
  turn as "stage"
  stage as "stage_number"
}

data SavedRoad { road: Road }
data SavedNotes { pinned: List<PinnedNote> }
data SavedRun { run: Run }

type State {
  names: store.Table<Text, Text> = store.Table(),
  rallies: store.Table<Text, Rally> = store.Table(),
  roads: store.Table<(Text, Int), Private<SavedRoad>> = store.Table(),
  pairs: store.Table<(Text, Text), Pair> = store.Table(),
  notes: store.Table<(Text, Int, Text), Private<SavedNotes>> = store.Table(),
  runs: store.Table<(Text, Int, Text), Private<SavedRun>> = store.Table(),
}

State is store.Tables {
  roads as store.key_version(2, by: first_stage_of)
  notes as store.key_version(2, by: first_attempt_of)
  runs as store.key_version(2, by: first_attempt_of)
}

fn first_stage_of(rally_id: Text) -> (Text, Int)? { (rally_id, 1) }
fn first_attempt_of(key: (Text, Text)) -> (Text, Int, Text)? { (key.0, 1, key.1) }

State is saved_state.Stored {
  keeps_members = true
  keeps_jobs = true

  fn rules(_before: State, _after: State, edit _tx: saved_state.Tx) {}
}

State is Named {
  fn add_name(edit self, id: Str, name: Str) { @names.insert(id, name) }
}

const database = saved_state.Database<State>.new()

// Saves Org's rally "open", of three stages. P navigates for Q in the pair "p", and R for S in "r".
// Both have driven stage 1.
pub fn save_rally(options: saved_state.Options) {
  with saved_state.Store = database.open(options) {
    [org, p, q, r, s] = ["org", "p", "q", "r", "s"].map(name => add_member(database, name))
      else panic("there are five")
    database.change(rules.no_caller(), (db, _) => {
      add_rally(edit db, org)
      add_pair(edit db, "p", Pair { navigator_id: p, driver_id: q, turn: :writing, stage: 2 }, 100)
      add_pair(edit db, "r", Pair { navigator_id: r, driver_id: s, turn: :writing, stage: 2 }, 60)
    })
  }
}

fn add_rally(edit db: State, organizer_id: Str) {
  stages = three_stages().map(it => Stage {
    id: it.id,
    surface: it.surface,
    word_limit: it.word_limit,
    length: length_of(it.road.pieces),
  })

  db.rallies.insert("open", Rally { organizer_id, title: "Col de Turini", stages, status: :open })
  for i, it in three_stages() {
    db.roads.insert(("open", i + 1), Private("open", SavedRoad { road: it.road }))
  }
}

fn add_pair(edit db: State, id: Str, pair: Pair, speed: Speed) {
  db.pairs.insert(("open", id), pair)
  note = PinnedNote { id: "1", note: Note { at: 0, text: "{id} says {speed}" } }
  db.notes.insert(("open", 1, id), Private("open", SavedNotes { pinned: [note] }))
  driven = drive(:tarmac, [160], [speed])
  db.runs.insert(("open", 1, id), Private("open", SavedRun { run: driven }))
}
