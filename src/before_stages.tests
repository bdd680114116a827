// Stands in for the last release whose rallies had no stages. Its types are as saved/0002 records
// them, so don't bring them up to date.
import json { Json }
import server/jobs
import server/private_rows { Private }
import server/rules
import server/saved_state
import server/store
import ../share/notes { Note, PinnedNote }
import ../share/road { Road, short_road }
import ../share/run { Run, drive }
import ../share/terms { Terms }
import ./old_releases { Named, add_member }

type Status = building | open | over
type Stage = forming | writing | driving | finished
data Rally { organizer_id: Text, terms: Terms, length: Size = 0, status: Status = :building }
data Pair { navigator_id: Text? = none, driver_id: Text? = none, stage: Stage = :forming }
data SavedRoad { road: Road }
data SavedNotes { pinned: List<PinnedNote> }
data SavedRun { run: Run }

type State {
  names: store.Table<Text, Text> = store.Table(),
  rallies: store.Table<Text, Rally> = store.Table(),
  roads: store.Table<Text, Private<SavedRoad>> = store.Table(),
  pairs: store.Table<(Text, Text), Pair> = store.Table(),
  notes: store.Table<(Text, Text), Private<SavedNotes>> = store.Table(),
  runs: store.Table<(Text, Text), Private<SavedRun>> = store.Table(),
}

State is store.Tables

State is saved_state.Stored {
  keeps_members = true
  keeps_jobs = true

  fn rules(_before: State, _after: State, edit _tx: saved_state.Tx) {}
}

State is Named {
  fn add_name(edit self, id: Str, name: Str) { @names.insert(id, name) }
}

const database = saved_state.Database<State>.new()

data Letter { to: Text, rally_id: Text, news: Text }

Letter is Json { is_saved = true }

data Letters {}

Letters is jobs.Queue {
  name = "letters"
  Value = Letter
}

// Saves Org's rallies "building", "open" and "over", which are all on the short road. The last two
// have a pair at each turn, such as "writing", which is writing-nav and writing-dri.
pub fn save_rallies(options: saved_state.Options) {
  with saved_state.Store = database.open(options) {
    org_id = add_member(database, "org")
    pairs = Stage.all.map(stage => Pair {
      navigator_id: add_member(database, "{stage.name}-nav"),
      driver_id: add_member(database, "{stage.name}-dri"),
      stage,
    })

    database.change(rules.no_caller(), (db, tx) => {
      for status in Status.all { add_rally(edit db, org_id, status, pairs) }

      // This letter hadn't gone out when the server stopped.
      to = pairs[Int(Stage.driving)].driver_id else panic("the pair is full")
      Letters {}.add(edit tx, to, Letter { to, rally_id: "open", news: "handed_over" })
    })
  }
}

fn add_rally(edit db: State, organizer_id: Str, status: Status, pairs: [Pair]) {
  (id, terms) = (status.name, Terms { title: "Col de Turini", surface: :tarmac, word_limit: 8 })
  db.rallies.insert(id, Rally { organizer_id, terms, length: 500, status })
  db.roads.insert(id, Private(id, SavedRoad { road: short_road() }))
  if status == :building { return }

  for pair in pairs {
    db.pairs.insert((id, pair.stage.name), pair)
    if pair.stage == :forming { continue }
    note = PinnedNote { id: "1", note: Note { at: 250, text: "brake {pair.stage.name}" } }
    db.notes.insert((id, pair.stage.name), Private(id, SavedNotes { pinned: [note] }))
  }

  driven = drive(:tarmac, short_road().safe_speeds(), [60, 60, 60, 60, 60])
  db.runs.insert((id, "finished"), Private(id, SavedRun { run: driven }))
}
