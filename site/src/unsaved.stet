// The warning that what's on show isn't saved. It can't be dismissed, so no later change can fail
// unnoticed.
import ./saving

pub view UnsavedWarning() {
  <p class="alert danger unsaved" role="alert">
    if saving.status is :overtaken(_) {
      "Your changes couldn't be saved, because another tab has saved. "
      "Download what you want to keep, by the folder button, and then reload."
    } else {
      "Your changes couldn't be saved on this device."
    }
  </p>
}
