// Where an organizer builds a road, and sees its map change as they go.
import drafts
import editing { Draft }
import icons { Icon }
import router
import extra/sortable { Sortable }
import widgets/dialog
import ../../share/road { Kind, Piece, Road, length_of, longest_road }
import ../../share/terms { Surface }
import ../../src/rallies
import ../../src/roads { Design, StageDesign }
import ./kind_icon { KindIcon }
import ./layout { Field, Shell }
import ./rally_header { RallyHeader }
import ./road_map { RoadMap }
import ./stage_order { AddStageButton, StageOrder, new_id }
import ./stages { are_several }
import ./surprise { surprise_road }
import ./unsaved_work { design_name }
import ./wording { kilometers }

view BuildScreen(id: Text) at "/rallies/{id}/build" in Shell {
  live rally = await Server.rallies.one(id)
  live design = await Server.roads.design(id)

  <RallyHeader
    rally={@rally}
    part={if are_several(@rally.stages) { "Build the stages" } else { "Build the road" }}
  />
  if @rally.status == :building {
    <DesignForm id={id} design={@design}/>
  } else if are_several(@rally.stages) {
    <p class="alert">"This rally has opened, so its stages can't be changed."</p>
  } else {
    <p class="alert">"This rally has opened, so its road can't be changed."</p>
  }
}

view DesignForm(id: Text, design: Design) {
  var draft = Draft.of(design)
  var draft_name = design_name(id)
  var chosen_id: Int? = none

  // The first stage is shown until another is chosen, and again if that one goes.
  live at = @draft.stages.find_where(stage => stage.id.value() == @chosen_id) else 0

  <form
    class="whole-width"
    edits={edit @draft}
    key={id}
    on.submit={
      // A field that doesn't fit stops the form, so it mustn't be on a stage that's out of sight.
      unfit = @draft.stages.find_where(stage => stage.value() is none)
      if unfit is some(i) { @chosen_id = @draft.stages[i].id.value() }
      await Server.roads.save(id, form)
      router.push("/rallies/{id}")
    }
  >
    <drafts.Autosave name={@draft_name}/>
    if @draft.stages.is_empty() {
      <NoStageLeft>
        <button type="button" on.click={form.reset()}>"Discard my changes"</button>
      </NoStageLeft>
    } else {
      <DesignFields design={edit @draft} chosen={@at} on.choose={@chosen_id = value}/>
    }
  </form>
}

// Neither of two devices can remove its last stage, but each can remove those that the other kept.
// `children` is the way out.
view NoStageLeft(children: view()) {
  <div class="alert warning stack" role="alert">
    <p>
      "Your unsaved changes conflict with ones that have been saved since. Together they leave no stage."
    </p>
    <div class="row">children()</div>
  </div>
}

type Part = stage_list | chosen_stage

// `chosen` is the position of the stage that's being edited, and `on.choose` is given an id.
view DesignFields(edit design: Draft<Design>, chosen: Int, on.choose: Int) {
  live has_several = are_several(@design.stages[..])

  // With one stage, all there is of the list is the button that adds a second, and that comes last.
  live parts: List<Part> = if @has_several {
    [:stage_list, :chosen_stage]
  } else {
    [:chosen_stage, :stage_list]
  }

  <div class={if @has_several { "several-stages" } else { "columns one-stage" }}>
    <Field label="Name" value={edit @design.title} required/>
    for part in @parts {
      match part {
        :stage_list => {
          if @has_several {
            <StageOrder design={edit @design} chosen={chosen} on.choose={on.choose(value)}/>
          }
          <AddStageButton design={edit @design} on.add={on.choose(value)}/>
        }
        :chosen_stage => for i, stage in @design.stages if i == chosen {
          if @has_several { <h2>"Stage {i + 1}"</h2> }
          <TermsFields stage={edit @design.stages[i]}/>
          <RoadFields
            road={edit @design.stages[i].road}
            surface={stage.surface.value() else :gravel}
          >
            <button class="primary end">
              if @has_several { "Save the stages" } else { "Save the road" }
            </button>
          </RoadFields>
        }
      }
    }
  </div>
}

view TermsFields(edit stage: Draft<StageDesign>) {
  <div class="columns terms">
    <label>
      "Surface"
      <select value={edit @stage.surface}>
        for surface in Surface.all { <option value={surface.name}>{surface.label}</option> }
      </select>
    </label>
    <Field label="Words for each navigator" type="number" value={edit @stage.word_limit} required/>
  </div>
}

// `children` is the button that saves.
view RoadFields(edit road: Draft<Road>, surface: Surface, children: view()) {
  // A piece is left off the map while one of its fields doesn't fit.
  live pieces = @road.pieces.filter_map(piece => piece.value())
  live length = length_of(@pieces)

  <div class="workbench">
    <div class="stack">
      <PieceList road={edit @road}/>
      <AddButtons road={edit @road}/>
    </div>
    <div class="stack stays">
      <RoadMap pieces={@pieces} surface={surface}/>
      <div class="row">
        <output class.danger={@length > longest_road}>
          "{kilometers(@length)} of at most {kilometers(longest_road)}"
        </output>
        children()
      </div>
    </div>
  </div>
}

view PieceList(edit road: Draft<Road>) {
  live ids = @road.pieces.filter_map(piece => piece.id.value())

  fn move(from: Int, to: Int) { @road.pieces.insert(to, @road.pieces.remove(from)) }

  if @ids.is_empty() {
    <p class="empty">"There's no road yet. Add its first piece, or start from a surprise."</p>
  }
  <Sortable
    class="pieces"
    items={@ids}
    id={id => id}
    name={id => "piece {(@ids.find(id) else 0) + 1}"}
    label="Pieces of the road"
    by_handle_only={true}
    on.move={move(value.from.index, value.to.index)}
  >
    view row(id) {
      if @ids.find(id) is some(at) {
        <PieceFields
          piece={edit @road.pieces[at]}
          number={at + 1}
          on.remove={@road.pieces.retain(piece => piece.id.value() != id)}
        />
      }
    }
  </Sortable>
}

view PieceFields(edit piece: Draft<Piece>, number: Int, on.remove) {
  <div class="piece">
    <KindIcon kind={@piece.kind.value() else :straight}/>
    <select aria-label="Kind of piece {number}" value={edit @piece.kind}>
      for kind in Kind.all { <option value={kind.name}>{kind.label}</option> }
    </select>
    <select aria-label="Length of piece {number}" value={edit @piece.length}>
      for length in 100..=1_000 by 100 { <option value="{length}">"{length} m"</option> }
    </select>
    <div class="input">
      <input
        type="number"
        aria-label="Safe speed of piece {number}"
        value={edit @piece.safe_speed}
      />
      <span>"km/h"</span>
    </div>
    <button
      type="button"
      class="ghost icon"
      aria-label="Remove piece {number}"
      on.click={on.remove()}
    >
      <Icon name={icons.x}/>
    </button>
  </div>
}

view AddButtons(edit road: Draft<Road>) {
  fn add(kind: Kind) { @road.pieces.push(Draft.of(usual_piece(kind, new_id()))) }

  fn surprise() {
    is_wanted = @road.pieces.is_empty()
      or await dialog.confirm("Replace this road with a new one?", accept: "Replace")
    if is_wanted {
      @road.set(Road { pieces: surprise_road(u64(new_id()), new_id()) })
    }
  }

  <div class="row add-pieces">
    for kind in Kind.all {
      <button
        type="button"
        class="small"
        aria-label="Add a {kind.label.lower_ascii()}"
        on.click={add(kind)}
      >
        <Icon name={icons.plus}/>
        {kind.label}
      </button>
    }
    <button type="button" class="small ghost" on.click={await surprise()}>
      <Icon name={icons.dices}/>
      "Surprise me"
    </button>
  </div>
}

fn usual_piece(kind: Kind, id: Int) -> Piece {
  match kind {
    :straight => Piece { id, kind, length: 300, safe_speed: 160 }
    :left | :right => Piece { id, kind, length: 100, safe_speed: 60 }
    :crest => Piece { id, kind, length: 100, safe_speed: 100 }
  }
}
