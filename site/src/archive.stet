// The dialog for the collection as a whole: downloading it, and replacing it with another.
import browser
import json
import uploads
import widgets/dialog
import ./address
import ./collection
import ./intake { Problem }
import ./museum { Museum }
import ./sample
import ./saving

// A browser keeps about five million letters, and each may take three bytes in a file.
const most_megabytes = 20

pub view Archive(on.close) {
  var problem: Text? = none
  live obstacle = obstacle_to_reopening(collection.current)

  action switch_to(next: Museum) {
    skip if running

    if not await may_replace() { return }
    if not collection.replace(next) {
      @problem = "Another tab has just changed the collection, so it wasn't replaced."
      return
    }

    address.center_nothing()
    await on.close()
  }

  action open_file(file: File) {
    restart if running

    @problem = none
    switch_to(await read_museum(file) catch unreadable {
      @problem = "That file wasn't opened. {unreadable.message}"
      return
    })
  }

  <dialog.Dialog class="archive" aria-labelledby="archive-title" on.close={on.close()}>
    <div class="stack">
      <h2 id="archive-title">"Your collection"</h2>
      <p>
        if not saving.is_saved {
          "Its latest changes aren't saved. Download it to keep them."
        } else {
          "It's kept in this browser only. Download it to keep a copy, or to give it to someone."
        }
      </p>
      if @obstacle is some(reason) {
        <p class="alert warning">"As it stands, a download wouldn't open again. {reason}"</p>
      }
      <div class="row">
        <button class="primary" on.click={download()}>"Download"</button>
        <button on.click={switch_to(Museum())}>"Start an empty one"</button>
        <button on.click={switch_to(sample.collection())}>"Restore the sample"</button>
      </div>
      <uploads.DropZone class="empty" on.files={if value.first() is some(file) { open_file(file) }}>
        "Drop a downloaded collection here, or"
        <uploads.FileButton
          accept=".json"
          multiple={false}
          on.files={if value.first() is some(file) { open_file(file) }}
        >
          "Open a file"
        </uploads.FileButton>
      </uploads.DropZone>
      if @problem is some(message) { <p class="alert danger" role="alert">{message}</p> }
      <div class="row"><button class="end" on.click={on.close()}>"Close"</button></div>
    </div>
  </dialog.Dialog>
}

fn file_text(museum: Museum) -> Text { json.pretty(json.encode(museum)) }

fn download() {
  Files.download(File([file_text(collection.current)], "collection.json"))
}

// What the browser has saved isn't held to a file's rules, so this tries the very file.
fn obstacle_to_reopening(museum: Museum) -> Text? {
  text = file_text(museum)
  {
    check_size(text.size)
    _ = intake.read_file(text)
  } catch problem {
    return problem.message
  }

  none
}

// It only asks if there's work of the curator's own to lose.
fn may_replace() -> Bool {
  if collection.current.items.is_empty() or collection.current == sample.collection() {
    return true
  }

  await dialog.confirm(
    "Replace your collection?",
    detail: "Undo can bring it back, until you leave or reload this page, or another tab makes a change.",
    accept: "Replace",
    is_destructive: true,
  )
}

fn check_size(bytes: Int) {
  if bytes > most_megabytes * 1_000_000 {
    fail Problem { message: "It's larger than {most_megabytes} MB." }
  }
}

fn read_museum(file: File) -> Museum {
  check_size(Files.size(file))

  text = await Files.read_text(file) else fail Problem { message: "It isn't text." }
  intake.read_file(text)
}
