// A note as its navigator sees it, and the forms that pin one and change one.
import calls
import editing { Draft }
import form_state
import icons { Icon }
import ../../share/notes { Note, PinnedNote, count_words }
import ../../share/road { Piece, stretches }
import ../../share/terms { StageNumber }
import ../../src/pace_notes
import ./wording { meters }

// A note, as if it were written on a slip of paper. `children` are its buttons.
pub view Slip(number: Int, note: Note, children: view()) {
  <div class="slip">
    <span class="slip-number">"{number}"</span>
    <small class="slip-at">{meters(note.at)}</small>
    <p class="slip-text">{note.text}</p>
    children()
  </div>
}

pub view EditableSlip(rally_id: Text, stage: StageNumber, number: Int, pinned: PinnedNote) {
  live decision = calls.deciding_on(pinned)
  var is_editing = false

  if @is_editing {
    <NoteEditor rally_id={rally_id} stage={stage} pinned={pinned} on.close={@is_editing = false}/>
  } else {
    <Slip number={number} note={pinned.note}>
      <button
        class="ghost icon small"
        aria-label="Edit note {number}"
        on.click={@is_editing = true}
      >
        <Icon name={icons.pencil}/>
      </button>
      <button
        class="ghost icon small"
        aria-label="Remove note {number}"
        on.click={await Server.pace_notes.remove(rally_id, stage, @decision.seen)}
      >
        <Icon name={icons.trash_2}/>
      </button>
    </Slip>
  }
}

// Whether any of the road book's forms has typing that isn't saved.
pub fn has_unsaved_note(pieces: [Piece], pinned: [PinnedNote]) -> Bool {
  stretches(pieces).any(stretch => form_state.is_dirty("new-note-{stretch.from}"))
    or pinned.any(it => form_state.is_dirty("note-{it.id}"))
}

// `at` is the distance that's suggested, where a piece of road begins.
pub view NewNoteForm(rally_id: Text, stage: StageNumber, at: Int, on.close) {
  var draft = Draft<Note>.blank().preset((edit new) => new.at.set(at))

  <form
    id="new-note-{at}"
    class="note-form"
    edits={edit @draft}
    key={at}
    on.submit={
      await Server.pace_notes.pin(rally_id, stage, form)
      on.close()
    }
  >
    <NoteFields note={edit @draft} verb="Pin it" on.cancel={on.close()}/>
  </form>
}

view NoteEditor(rally_id: Text, stage: StageNumber, pinned: PinnedNote, on.close) {
  var draft = Draft.of(pinned.note)

  <form
    id="note-{pinned.id}"
    class="note-form"
    edits={edit @draft}
    key={pinned.id}
    on.submit={
      await Server.pace_notes.reword(rally_id, stage, pinned.id, form)
      on.close()
    }
  >
    <NoteFields note={edit @draft} verb="Save" on.cancel={on.close()}/>
  </form>
}

view NoteFields(edit note: Draft<Note>, verb: Str, on.cancel) {
  <div class="note-fields" on.keydown.escape={on.cancel()}>
    <div>
      <label>"At (m)" <input type="number" value={edit @note.at} required/></label>
    </div>
    <div>
      <label>
        "Note"
        <input
          value={edit @note.text}
          placeholder="brake, left 60"
          autocomplete="off"
          required
          autofocus
        />
      </label>
    </div>
  </div>
  <div class="row">
    <small class="muted">{count_words(@note.text.text()).with_noun("word", "words")}</small>
    <button type="button" class="ghost small end" on.click={on.cancel()}>"Cancel"</button>
    <button class="small">{verb}</button>
  </div>
}
