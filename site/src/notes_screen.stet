// Where a navigator studies the road and writes their notes.
import calls
import icons { Icon }
import router
import widgets/dialog
import ../../share/notes { PinnedNote, words_used }
import ../../share/road { Piece, Stretch, stretches }
import ../../share/terms { StageNumber }
import ../../src/pace_notes
import ../../src/rallies { StageSummary, Summary }
import ../../src/roads
import ./car_facts { CarFacts }
import ./kind_icon { KindIcon }
import ./layout { Shell }
import ./next_step { StepCard }
import ./note_forms { EditableSlip, NewNoteForm, Slip, has_unsaved_note }
import ./rally_header { RallyHeader }
import ./road_map { MapPins, RoadMap }
import ./speed_chart { SafeSpeeds, SpeedChart }
import ./stages { stage_of, step_on }
import ./wording { meters, span }

view NotesScreen(id: Text, number: StageNumber) at "/rallies/{id}/stages/{number}/notes" in Shell {
  live rally = await Server.rallies.one(id)
  live course = await Server.roads.one(id, number)
  live pinned = await Server.pace_notes.own(id, number)

  <Notes rally={@rally} stage={stage_of(@rally, number)} pieces={@course.pieces} pinned={@pinned}/>
}

// The same screen for stage 1, at an address that names no stage. `stage_path` says why.
view FirstNotesScreen(id: Text) at "/rallies/{id}/notes" in Shell {
  live rally = await Server.rallies.one(id)
  live course = await Server.roads.one(id, 1)
  live pinned = await Server.pace_notes.own(id, 1)

  <Notes rally={@rally} stage={stage_of(@rally, 1)} pieces={@course.pieces} pinned={@pinned}/>
}

view Notes(rally: Summary, stage: StageSummary, pieces: [Piece], pinned: List<PinnedNote>) {
  live step = step_on(rally, stage.number)

  <RallyHeader rally={rally} part="Pace notes" stage={stage}/>
  if @step != :write { <StepCard step={@step}/> }
  <div class="workbench map-first">
    <ol class="road-book">
      for stretch in stretches(pieces) key stretch.from {
        <RoadBookRow rally={rally} stage={stage.number} stretch={stretch} pinned={pinned}/>
      }
    </ol>
    <div class="stack stays">
      if @step == :write {
        <HandOver
          rally={rally}
          stage={stage}
          pinned={pinned}
          is_writing={has_unsaved_note(pieces, pinned)}
        />
      }
      <RoadMap pieces={pieces} surface={stage.surface}>
        view overlay(course) { <MapPins course={course} notes={pinned}/> }
      </RoadMap>
      <SpeedChart length={stage.length} label="Safe speeds along the road" notes={pinned}>
        view layers(scale) { <SafeSpeeds scale={scale} pieces={pieces}/> }
      </SpeedChart>
      <CarFacts surface={stage.surface}/>
    </div>
  </div>
}

// One piece of the road, and the notes that are pinned along it.
view RoadBookRow(rally: Summary, stage: StageNumber, stretch: Stretch, pinned: [PinnedNote]) {
  var is_adding = false
  live may_write = step_on(rally, stage) == :write

  <li tabindex="-1">
    <div class="stretch">
      <KindIcon kind={stretch.piece.kind}/>
      <div>
        <strong>{stretch.piece.kind.label}</strong><small>{span(stretch.from, stretch.to)}</small>
      </div>
      <span class="limit" aria-label="Safe at {stretch.piece.safe_speed} km/h" role="img">
        "{stretch.piece.safe_speed}"
      </span>
      if @may_write {
        <button
          class="small"
          aria-label="Pin a note at {meters(stretch.from)}"
          on.click={@is_adding = true}
        >
          <Icon name={icons.pin}/>
          "Note"
        </button>
      }
    </div>
    for i, it in pinned if stretch.from <= it.note.at < stretch.to {
      if @may_write {
        // allow(old-index): the number is only a label, and the slip goes by the id of its note.
        <EditableSlip rally_id={rally.id} stage={stage} number={i + 1} pinned={it}/>
      } else {
        <Slip number={i + 1} note={it.note}/>
      }
    }
    if @is_adding and @may_write {
      <NewNoteForm
        rally_id={rally.id}
        stage={stage}
        at={stretch.from}
        on.close={@is_adding = false}
      />
    }
  </li>
}

// Handing over locks only what's saved, so it waits while the navigator `is_writing` a note.
view HandOver(rally: Summary, stage: StageSummary, pinned: List<PinnedNote>, is_writing: Bool) {
  live decision = calls.deciding_on(pinned)
  live used = words_used(pinned)
  live limit = stage.word_limit

  fn hand_over() {
    detail = "Your driver gets these {@used.with_noun("word", "words")} and nothing else, and you can't change them afterward."
    if await dialog.confirm("Hand over your notes?", detail: detail, accept: "Hand them over") {
      await Server.pace_notes.hand_over(rally.id, stage.number, @decision.seen)
      router.push("/rallies/{rally.id}")
    }
  }

  <div class="card word-count">
    <div>
      <output><strong>"{@limit - @used}"</strong>" of {@limit} words left"</output>
      <progress aria-label="Words used" value={@used} max={@limit}></progress>
      if is_writing {
        <small class="muted">"Save or cancel the note that you're writing first."</small>
      }
    </div>
    <button class="primary" disabled={pinned.is_empty() or is_writing} on.click={await hand_over()}>
      <Icon name={icons.send}/>
      "Hand over"
    </button>
  </div>
}
