// Adding, removing and moving the stages of a rally that's being built.
import editing { Draft }
import icons { Icon }
import extra/sortable { Sortable }
import widgets/dialog
import ../../share/terms { max_stages }
import ../../src/roads { Design, StageDesign }
import ./stages { are_several }
import ./wording { kilometers }

pub fn new_id() -> Int { Random.below(1 << 50) }

// `chosen` is the position of the stage that's being edited, and `on.choose` is given an id.
pub view StageOrder(edit design: Draft<Design>, chosen: Int, on.choose: Int) {
  live ids = @design.stages.filter_map(stage => stage.id.value())

  fn move(from: Int, to: Int) {
    on.choose(@ids[chosen])  // so that the same stage stays in view
    @design.stages.insert(to, @design.stages.remove(from))
  }

  fn remove(id: Int) {
    at = @ids.find(id) else return
    is_wanted = @design.stages[at].road.pieces.is_empty()
      or await dialog.confirm(
        "Remove stage {at + 1} and its road?",
        accept: "Remove it",
        is_destructive: true,
      )
    if is_wanted and are_several(@design.stages[..]) {
      @design.stages.retain(stage => stage.id.value() != id)
    }
  }

  <Sortable
    class="stage-order"
    items={@ids}
    id={id => id}
    name={id => "stage {(@ids.find(id) else 0) + 1}"}
    label="Stages"
    by_handle_only={true}
    on.move={move(value.from.index, value.to.index)}
  >
    view row(id) {
      if @ids.find(id) is some(at) {
        <div class="stage-row">
          <button type="button" class="small" aria-pressed={at == chosen} on.click={on.choose(id)}>
            "Stage {at + 1}"
          </button>
          <small class="muted">{outline(@design.stages[at].value())}</small>
          <button
            type="button"
            class="ghost icon"
            aria-label="Remove stage {at + 1}"
            on.click={await remove(id)}
          >
            <Icon name={icons.x}/>
          </button>
        </div>
      }
    }
  </Sortable>
}

fn outline(typed: StageDesign?) -> Text {
  stage = typed else return "Needs correcting"
  length = stage.road.pieces.sum(piece => piece.length)
  extent = if length == 0 { "No road" } else { kilometers(length) }
  "{extent} · {stage.surface.label} · {stage.word_limit} words"
}

// `on.add` is given the new stage's id.
pub view AddStageButton(edit design: Draft<Design>, on.add: Int) {
  live is_full = @design.stages.size >= max_stages

  fn add() {
    var stage = copy @design.stages[@design.stages.size - 1]
    id = new_id()
    stage.id.set(id)
    stage.road.pieces.clear()
    @design.stages.push(stage)
    on.add(id)
  }

  <div class="row">
    <button type="button" class="small" disabled={@is_full} on.click={add()}>
      <Icon name={icons.plus}/>
      "Add a stage"
    </button>
    if @is_full {
      <small class="muted">"A rally can have at most {max_stages} stages."</small>
    }
  </div>
}
