// The warning that what's on show isn't saved. It can't be dismissed, so no later change can fail
// unnoticed.

pub view UnsavedWarning() {
  <p class="alert danger unsaved" role="alert">"Your changes couldn't be saved on this device."</p>
}
