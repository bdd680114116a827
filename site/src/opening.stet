// What an organizer sees of a rally that hasn't opened.
import calls
import router
import widgets/dialog
import ../../src/roads { Design }
import ./next_step { StepCard }
import ./road_map { RoadMap }
import ./stages { are_several }
import ./unsaved_work { has_unsaved_design }

const unsaved_warning = "You've made changes that aren't saved."

pub view Opening(id: Text, design: Design) {
  live decision = calls.deciding_on(design)
  live has_roads = design.stages.all(stage => not stage.road.pieces.is_empty())
  live has_unsaved = has_unsaved_design(id)

  fn open() {
    locked = if are_several(design.stages) { "the stages" } else { "the road and the terms" }
    effect = "Everyone will be able to enter, and {locked} can't be changed again."
    loop {
      is_warned = @has_unsaved
      detail = if is_warned { "{unsaved_warning} {effect}" } else { copy effect }
      accept = if is_warned { "Open it without them" } else { "Open it" }
      if not await dialog.confirm("Open this rally?", detail: detail, accept: accept) { return }

      // It asks again if another tab has made a change meanwhile.
      if is_warned or not @has_unsaved { break }
    }

    await Server.roads.open(id, @decision.seen)
  }

  fn delete() {
    if await dialog.confirm("Delete this rally?", accept: "Delete it", is_destructive: true) {
      await Server.roads.delete(id, @decision.seen)
      router.replace("/")
    }
  }

  <StepCard step={:build}>
    <button class="ghost" on.click={await delete()}>"Delete"</button>
    <a class="button" class.primary={not @has_roads} href="/rallies/{id}/build">
      if are_several(design.stages) { "Edit the stages" } else { "Edit the road" }
    </a>
    if @has_roads or are_several(design.stages) {
      <button class.primary={@has_roads} on.click={await open()}>"Open the rally"</button>
    }
  </StepCard>
  if @has_unsaved {
    <p class="alert warning">"{unsaved_warning} Edit the road to save or discard them."</p>
  }
  if @has_roads and not are_several(design.stages) {
    <RoadMap pieces={design.stages[0].road.pieces} surface={design.stages[0].surface}/>
  }
}
