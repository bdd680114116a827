// What an organizer sees of a rally that hasn't opened.
import calls
import drafts
import router
import widgets/dialog
import ../../src/roads { Design }
import ./next_step { StepCard }
import ./road_map { RoadMap }

const unsaved_warning = "You've made changes that aren't saved."

pub view Opening(id: Text, design: Design) {
  live decision = calls.deciding_on(design)
  live is_staged = design.stages.size > 1
  live has_roads = design.stages.all(stage => not stage.road.pieces.is_empty())
  live has_unsaved = drafts.on_other_screens().any(draft => draft.path == "/rallies/{id}/build")

  fn open() {
    locked = if @is_staged { "the stages" } else { "the road and the terms" }
    effect = "Everyone will be able to enter, and {locked} can't be changed again."
    detail = if @has_unsaved { "{unsaved_warning} {effect}" } else { effect }
    accept = if @has_unsaved { "Open it without them" } else { "Open it" }
    if await dialog.confirm("Open this rally?", detail: detail, accept: accept) {
      await Server.roads.open(id, @decision.seen)
    }
  }

  fn delete() {
    if await dialog.confirm("Delete this rally?", accept: "Delete it", is_destructive: true) {
      await Server.roads.delete(id, @decision.seen)
      router.replace("/")
    }
  }

  <StepCard step={:build}>
    <button class="ghost" on.click={await delete()}>"Delete"</button>
    <a class="button" class.primary={not @has_roads} href="/rallies/{id}/build">
      if @is_staged { "Edit the stages" } else { "Edit the road" }
    </a>
    if @has_roads or @is_staged {
      <button class.primary={@has_roads} on.click={await open()}>"Open the rally"</button>
    }
  </StepCard>
  if @has_unsaved {
    <p class="alert warning">"{unsaved_warning} Edit the road to save or discard them."</p>
  }
  if @has_roads and not @is_staged {
    <RoadMap pieces={design.stages[0].road.pieces} surface={design.stages[0].surface}/>
  }
}
