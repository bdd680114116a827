// What an organizer sees of a rally that hasn't opened.
import calls
import drafts
import router
import widgets/dialog
import ../../src/roads { Design }
import ./next_step { StepCard }
import ./road_map { RoadMap }

const unsaved_warning = "You've made changes that aren't saved."

pub view Opening(id: Text, design: Design) {
  live decision = calls.deciding_on(design)
  live has_road = not design.road.pieces.is_empty()
  live has_unsaved = drafts.on_other_screens().any(draft => draft.path == "/rallies/{id}/build")

  fn open() {
    effect = "Everyone will be able to enter, and the road and the terms can't be changed again."
    detail = if @has_unsaved { "{unsaved_warning} {effect}" } else { effect }
    accept = if @has_unsaved { "Open it without them" } else { "Open it" }
    if await dialog.confirm("Open this rally?", detail: detail, accept: accept) {
      await Server.roads.open(id, @decision.seen)
    }
  }

  fn delete() {
    if await dialog.confirm("Delete this rally?", accept: "Delete it", is_destructive: true) {
      await Server.roads.delete(id, @decision.seen)
      router.replace("/")
    }
  }

  <StepCard step={:build}>
    <button class="ghost" on.click={await delete()}>"Delete"</button>
    <a class="button" class.primary={not @has_road} href="/rallies/{id}/build">"Edit the road"</a>
    if @has_road {
      <button class="primary" on.click={await open()}>"Open the rally"</button>
    }
  </StepCard>
  if @has_unsaved {
    <p class="alert warning">"{unsaved_warning} Edit the road to save or discard them."</p>
  }
  if @has_road {
    <RoadMap pieces={design.road.pieces} surface={design.terms.surface}/>
  }
}
