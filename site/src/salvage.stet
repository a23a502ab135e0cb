// The warning that hands back a save which couldn't be read.
import browser
import widgets/dialog
import ./saving
import ./unreadable

pub view Salvage() {
  action discard() {
    skip if running

    seen = unreadable.latest()
    is_sure = await dialog.confirm(
      "Discard the unreadable copy?",
      detail: "Undo can't bring it back. The collection on show stays as it is.",
      accept: "Discard",
      is_destructive: true,
    )

    // Her answer doesn't cover a save that became unreadable while she was being asked.
    if is_sure and unreadable.latest() == seen { saving.discard_unreadable() }
  }

  <div class="alert warning salvage">
    <p role="alert">
      if saving.is_stand_in {
        "The collection that was saved in this browser couldn't be read, so this is the sample."
      } else {
        "A collection that was saved in this browser couldn't be read."
      }
    </p>
    <div class="row">
      <button class="small" on.click={download()}>"Download the unreadable copy"</button>
      <button class="small" on.click={discard()}>"Discard it"</button>
    </div>
  </div>
}

fn download() {
  text = unreadable.latest() else return
  Files.download(File([text], "unreadable-collection.json"))
}
