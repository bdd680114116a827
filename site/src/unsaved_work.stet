// The stages and speeds that wait on the device until they're saved. Only those two forms keep
// drafts, and Stet itself erases any other typing at a sign-out.
import drafts
import widgets/dialog

// A road's draft has its safe speeds, which the next driver at this device could read. Stet's
// erase_unsent_at_sign_out won't do, since it also erases them when a session ends by itself.
pub fn sign_out() {
  is_wanted = drafts.all.is_empty()
    or await dialog.confirm(
      "Sign out?",
      detail: "Your unsaved changes to stages or speeds on this device will be lost.",
      accept: "Discard and sign out",
      is_destructive: true,
    )
  if not is_wanted { return }
  erase()
  Server.sign_out("/")
}

fn erase() {
  for draft in drafts.all { drafts.discard(draft) }

  // That leaves a draft that's being sent, and can leave one whose tab has only just closed.
  for key in Storage.keys(:unsent) { _ = Storage.set(:unsent, key, none) }
}
