// Where a driver reads the notes and sets a speed for each section. Nothing here knows the road.
import drafts
import editing { Draft }
import icons { Icon }
import ../../share/car { Reading, Speed, fastest, in_section, section_length, slowest, trace }
import ../../share/notes { PinnedNote }
import ../../share/terms { StageNumber }
import ../../src/pace_notes
import ../../src/rallies { StageSummary, Summary }
import ./car_facts { CarFacts }
import ./committing { OfferAtStake, commit_run }
import ./layout { Shell }
import ./next_step { NextStep }
import ./note_forms { Slip }
import ./plan { clean_time, fill_in }
import ./rally_header { RallyHeader }
import ./speed_chart { SpeedChart, Trace }
import ./stages { has_next_stage, stage_of, step_on }
import ./unsaved_work { plan_name }
import ./wording { clock, span }

view DriveScreen(id: Text, number: StageNumber) at "/rallies/{id}/stages/{number}/drive" in Shell {
  live rally = await Server.rallies.one(id)
  live pinned = await Server.pace_notes.own(id, number)

  <Drive rally={@rally} stage={stage_of(@rally, number)} pinned={@pinned}/>
}

// The same screen for stage 1, at an address that names no stage. `stage_path` says why.
view FirstDriveScreen(id: Text) at "/rallies/{id}/drive" in Shell {
  live rally = await Server.rallies.one(id)
  live pinned = await Server.pace_notes.own(id, 1)

  <Drive rally={@rally} stage={stage_of(@rally, 1)} pinned={@pinned}/>
}

view Drive(rally: Summary, stage: StageSummary, pinned: List<PinnedNote>) {
  <RallyHeader rally={rally} part="Your run" stage={stage}/>
  if step_on(rally, stage.number) == :drive {
    // The draft and its name are made once, so another stage has to start the view over.
    <PlanForm key="{rally.id}/{stage.number}" rally={rally} stage={stage} pinned={pinned}/>
  } else {
    <NextStep rally={rally}/>
  }
}

data Choices { speeds: List<Speed?> }

view PlanForm(rally: Summary, stage: StageSummary, pinned: List<PinnedNote>) {
  // allow(unchecked-edit): a plan starts blank, and the server takes only one.
  var draft = Draft.of(Choices { speeds: List<Speed?>.filled(stage.length / section_length, none) })
  var draft_name = plan_name(rally, stage.number)
  live plan = fill_in(@draft.speeds.map(speed => speed.value()))
  live readings = trace(stage.surface, @plan)
  live time = clean_time(@readings)

  fn commit(choices: Choices) -> Bool {
    await commit_run(rally, stage.number, fill_in(choices.speeds), @time)
  }

  // The view's key has the stage already. The form's is stored with each draft, so if it had the
  // stage too, the drafts that browsers have now wouldn't be put back.
  <form
    class="whole-width"
    edits={edit @draft}
    key={rally.id}
    on.submit={if await commit(form) { form.reset() }}
  >
    <drafts.Autosave name={@draft_name}/>
    <div class="workbench">
      <SectionList choices={edit @draft} plan={@plan} readings={@readings} pinned={pinned}/>
      <Forecast rally={rally} stage={stage} readings={@readings} time={@time} pinned={pinned}/>
    </div>
  </form>
}

// What the plan comes to, and the button that commits it.
view Forecast(
  rally: Summary,
  stage: StageSummary,
  readings: [Reading],
  time: Int,
  pinned: [PinnedNote],
) {
  <div class="stack stays">
    <h2>"What the car will do"</h2>
    <SpeedChart length={stage.length} label="How fast your plan makes the car go" notes={pinned}>
      view layers(scale) { <Trace scale={scale} readings={readings}/> }
    </SpeedChart>
    if has_next_stage(rally, stage.number) {
      <OfferAtStake rally_id={rally.id} stage={stage.number}/>
    }
    <div class="card commit">
      <div><small class="muted">"If nothing slides"</small><output>{clock(time)}</output></div>
      <button class="primary"><Icon name={icons.flag}/>"Commit the run"</button>
    </div>
    <CarFacts surface={stage.surface}/>
  </div>
}

view SectionList(
  edit choices: Draft<Choices>,
  plan: [Speed],
  readings: [Reading],
  pinned: [PinnedNote],
) {
  <div class="stack">
    <p class="muted">
      "Work down from the start, setting speeds in km/h. A section that you leave alone keeps the speed before it."
    </p>
    <ol class="sections">
      for i, speed in plan key i {
        <SectionRow
          section={i}
          chosen={edit @choices.speeds[i]}
          speed={speed}
          readings={in_section(readings, i)}
          pinned={pinned}
        />
      }
    </ol>
  </div>
}

view SectionRow(
  section: Int,
  edit chosen: Draft<Speed?>,
  speed: Speed,
  readings: [Reading],
  pinned: [PinnedNote],
) {
  live from = section * section_length
  live name = span(@from, @from + section_length)

  // A browser moves a slider to a finger or a pen as it lands, before it can tell that it's
  // scrolling. So a slider takes nothing from either, and a phone doesn't show it.
  var is_touched = false

  <li>
    for i, it in pinned if it.note.at / section_length == section {
      <Slip number={i + 1} note={it.note}/>
    }
    <div class="section" class.is-carried={@chosen.value() is none}>
      <div class="where">{@name}<Outcome speed={speed} readings={readings}/></div>
      <input
        type="range"
        aria-label="Slider for {@name}"
        tabindex="-1"
        min={slowest}
        max={fastest}
        step="5"
        value={speed}
        on.pointerdown={@is_touched = event.touch or event.pen}
        on.keydown={@is_touched = false}
        on.input={if not @is_touched { @chosen.set(value) }}
      />
      <input
        type="number"
        aria-label="Speed for {@name}"
        placeholder="{speed}"
        value={edit @chosen}
      />
    </div>
  </li>
}

// What the car will really do in a section, which may fall short of what's asked.
view Outcome(speed: Speed, readings: [Reading]) {
  (enters, leaves) = (readings[0], readings[readings.size - 1])

  <small class.warning={leaves > speed}>
    if enters == leaves {
      "Holds {leaves}"
    } else if leaves > speed {
      "{enters} → only {leaves}"
    } else {
      "{enters} → {leaves}"
    }
  </small>
}
