// Writing a pair's notes, and handing them over. Each call names its stage, so that one from a
// screen that's out of date can't land on the next.
import calls { Edit, Seen }
import server/backend { Tx, User }
import server/private_rows { Private }
import ../share/notes { Note, PinnedNote, are_on_road, words_used }
import ../share/terms { StageNumber }
import ./access
import ./post
import ./state { Pair, SavedNotes, State }

// The notes of the user's own pair, in the order that they come on the road.
export query own(user: User, db: State, rally_id: Text, stage: StageNumber) -> List<PinnedNote> {
  access.own_notes(db, user, rally_id, stage)
}

export mutation pin(
  user: User,
  edit db: State,
  edit tx: Tx,
  rally_id: Text,
  stage: StageNumber,
  note: Note,
) {
  var pinned = notes_to_write(db, user, rally_id, stage)
  pinned.push(PinnedNote { id: tx.new_id(), note })
  save(edit db, user, rally_id, stage, pinned)
}

export mutation reword(
  user: User,
  edit db: State,
  rally_id: Text,
  stage: StageNumber,
  id: Text,
  change: Edit<Note>,
) -> Note {
  var pinned = notes_to_write(db, user, rally_id, stage)
  at = position_of(pinned, id)
  note = change.over(pinned[at].note)
  pinned[at].note = note
  save(edit db, user, rally_id, stage, pinned)
  note
}

export mutation remove(
  user: User,
  edit db: State,
  rally_id: Text,
  stage: StageNumber,
  seen: Seen<PinnedNote>,
) {
  var pinned = notes_to_write(db, user, rally_id, stage)
  seen.check_unchanged(pinned.remove(position_of(pinned, seen.value.id)))
  save(edit db, user, rally_id, stage, pinned)
}

// Handing over locks the notes, so they have to be the ones that the navigator is looking at.
export mutation hand_over(
  user: User,
  edit db: State,
  edit tx: Tx,
  rally_id: Text,
  stage: StageNumber,
  seen: Seen<List<PinnedNote>>,
) {
  entry = access.entry_to_play(db, user, rally_id, stage, :navigator)
  pinned = access.own_notes(db, user, rally_id, stage)
  seen.check_unchanged(pinned)
  if pinned.is_empty() {
    fail calls.invalid("Write at least one note before you hand over.")
  }

  db.pairs.put(entry.key, Pair { ..entry.pair, turn: :driving })
  post.tell_partner(edit tx, rally_id, entry.pair, :handed_over)
}

fn notes_to_write(db: State, user: User, rally_id: Str, stage: StageNumber) -> List<PinnedNote> {
  _ = access.entry_to_play(db, user, rally_id, stage, :navigator)
  access.own_notes(db, user, rally_id, stage)
}

fn position_of(pinned: [PinnedNote], id: Str) -> Size {
  pinned.find_where(it => it.id == id) else fail calls.not_found("That note has been removed.")
}

fn save(edit db: State, user: User, rally_id: Str, stage: StageNumber, unsorted: [PinnedNote]) {
  key = access.entry_to_play(db, user, rally_id, stage, :navigator).key
  limits = access.stage_of(db, user, key.0, stage)
  pinned = unsorted.sorted_by(it => it.note.at)
  if not are_on_road(pinned, limits.length) {
    fail calls.invalid("Pin the note before the finish, at {limits.length.with_commas()} m.")
  }

  excess = words_used(pinned) - limits.word_limit
  if excess > 0 {
    fail calls.invalid("That's {excess.with_noun("word", "words")} more than you have left.")
  }

  db.notes.put((key.0, stage, key.1), Private(key.0, SavedNotes { pinned }))
}
