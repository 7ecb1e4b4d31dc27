// Designs that were saved earlier: opening one from a file, and rescuing one that can't be read.
import browser
import json
import uploads
import widgets/dialog
import ./prompts { Incoming }
import ./replacing { offer }
import ./rules/design { Design }
import ./workspace

pub view OpenDialog() {
  var has_failed = false

  action open(file: File) {
    restart if running

    text = await Files.read_text(file)
    match json.try_decode<Design>(text else "") {
      some(design) => offer(Incoming { design, news: "The design is open." })
      none => @has_failed = true
    }
  }

  <dialog.Dialog aria-label="Open a saved design" on.close={prompts.close()}>
    <h2>"Open a saved design"</h2>
    <uploads.DropZone class="empty" on.files={for file in value { open(file) }}>
      <p>"Drop a file from “Save a copy” here."</p>
      <uploads.FileButton
        accept=".json"
        multiple={false}
        on.files={for file in value { open(file) }}
      >
        "Choose a file"
      </uploads.FileButton>
    </uploads.DropZone>
    if @has_failed {
      <p class="alert danger" role="alert">
        "That file isn't a design from this page, or it's been damaged."
      </p>
    }
    <footer><button on.click={prompts.close()}>"Cancel"</button></footer>
  </dialog.Dialog>
}

pub view UnreadableNotice() {
  text = workspace.unreadable_text else return

  <p class="alert danger unreadable" role="alert">
    "The design that was saved in this browser couldn't be read, so the sample has taken its place. "
    <button class="link" on.click={Files.download(File([text], "unreadable-menus.json"))}>
      "Download what was saved"
    </button>
  </p>
}
