// Writing a pair's notes, and handing them over.
import calls { Edit, Seen }
import server/backend { Tx, User }
import server/private_rows { Private }
import ../share/notes { Note, PinnedNote, are_on_road, words_used }
import ./access
import ./post
import ./state { Pair, SavedNotes, State }

// The notes of the user's own pair, in the order that they come on the road.
export query own(user: User, db: State, rally_id: Text) -> List<PinnedNote> {
  access.own_notes(db, user, rally_id)
}

export mutation pin(user: User, edit db: State, edit tx: Tx, rally_id: Text, note: Note) {
  var pinned = notes_to_write(db, user, rally_id)
  pinned.push(PinnedNote { id: tx.new_id(), note })
  save(edit db, user, rally_id, pinned)
}

export mutation reword(
  user: User,
  edit db: State,
  rally_id: Text,
  id: Text,
  change: Edit<Note>,
) -> Note {
  var pinned = notes_to_write(db, user, rally_id)
  at = position_of(pinned, id)
  note = change.over(pinned[at].note)
  pinned[at].note = note
  save(edit db, user, rally_id, pinned)
  note
}

export mutation remove(user: User, edit db: State, rally_id: Text, seen: Seen<PinnedNote>) {
  var pinned = notes_to_write(db, user, rally_id)
  seen.check_unchanged(pinned.remove(position_of(pinned, seen.value.id)))
  save(edit db, user, rally_id, pinned)
}

// Handing over locks the notes, so they have to be the ones that the navigator is looking at.
export mutation hand_over(
  user: User,
  edit db: State,
  edit tx: Tx,
  rally_id: Text,
  seen: Seen<List<PinnedNote>>,
) {
  entry = access.entry_to_play(db, user, rally_id, :navigator)
  pinned = access.own_notes(db, user, rally_id)
  seen.check_unchanged(pinned)
  if pinned.is_empty() {
    fail calls.invalid("Write at least one note before you hand over.")
  }

  db.pairs.put(entry.key, Pair { ..entry.pair, turn: :driving })
  post.tell_partner(edit tx, rally_id, entry.pair, :handed_over)
}

fn notes_to_write(db: State, user: User, rally_id: Str) -> List<PinnedNote> {
  _ = access.entry_to_play(db, user, rally_id, :navigator)
  access.own_notes(db, user, rally_id)
}

fn position_of(pinned: [PinnedNote], id: Str) -> Size {
  pinned.find_where(it => it.id == id) else fail calls.not_found("That note has been removed.")
}

fn save(edit db: State, user: User, rally_id: Str, unsorted: [PinnedNote]) {
  key = access.entry_to_play(db, user, rally_id, :navigator).key
  limits = access.stage_of(db, user, key.0, 1)
  pinned = unsorted.sorted_by(it => it.note.at)
  if not are_on_road(pinned, limits.length) {
    fail calls.invalid("Pin the note before the finish, at {limits.length.with_commas()} m.")
  }

  excess = words_used(pinned) - limits.word_limit
  if excess > 0 {
    fail calls.invalid("That's {excess.with_noun("word", "words")} more than you have left.")
  }

  db.notes.put((key.0, 1, key.1), Private(key.0, SavedNotes { pinned }))
}
