// The stages and speeds that wait on the device until they're saved. Only those two forms keep
// drafts, and Stet itself erases any other typing at a sign-out.
import drafts
import widgets/dialog
import ../../share/terms { StageNumber }
import ../../src/rallies { Summary }
import ./stages { stage_path }

// Stet keeps a draft at "PATH#NAME", with the path as it was typed. A name that begins with a slash
// is the whole of that, so these are the same however their screen's address is written.
pub fn design_name(rally_id: Str) -> Text { name_in_use("/rallies/{rally_id}/build#design") }

// A plan's name has its stage, so one stage's speeds never show up on another.
pub fn plan_name(rally: Summary, stage: StageNumber) -> Text {
  name_in_use("{stage_path(rally, stage)}/drive#plan")
}

// A draft from an earlier release may have extra slashes.
fn name_in_use(name: Str) -> Text {
  drafts.all.first_where(it => it.place.replace("/", "") == name.replace("/", ""))?.place else name
}

pub fn has_unsaved_design(rally_id: Str) -> Bool {
  drafts.all.any(it => it.place == design_name(rally_id))
}

// A road's draft has its safe speeds, which the next driver at this device could read. Stet's
// erase_unsent_at_sign_out won't do, since it also erases them when a session ends by itself.
pub fn sign_out() {
  is_wanted = drafts.all.is_empty()
    or await dialog.confirm(
      "Sign out?",
      detail: "Your unsaved changes to stages or speeds on this device will be lost.",
      accept: "Discard and sign out",
      is_destructive: true,
    )
  if not is_wanted { return }
  erase()
  Server.sign_out("/")
}

fn erase() {
  for draft in drafts.all { drafts.discard(draft) }

  // That leaves a draft that's being sent, and can leave one whose tab has only just closed.
  for key in Storage.keys(:unsent) { _ = Storage.set(:unsent, key, none) }
}
