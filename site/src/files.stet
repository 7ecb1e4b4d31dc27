// Ways to get a design in and out of the page. One that has someone's work in it is only replaced
// if they say so, and Undo brings it back.
import browser
import icons { Icon }
import json
import uploads
import widgets/dialog
import widgets/menus
import widgets/toasts
import ./fields { UnsavedTyping }
import ./merging { MergeDialog }
import ./rules/design { Design }
import ./rules/merge { Merge, Way }
import ./rules/outline { outline_for, outline_of, reading_of }
import ./rules/sample { inkwell }
import ./workspace

const example_outline = """
  English    | Deutsch    | Uses
  &File      | &Datei
    &Save    | &Speichern | 5200
    ---
    E&xport  | E&xportieren
      Print  | Drucken    | 40
  """

// A design that's on its way in. `outline` is the text that it was read from, if any.
data Incoming { design: Design, news: Text, outline: Text? = none, unused_marks: List<Int> = [] }

type Prompt = outline | file | replace(Incoming) | merge(Way)

var prompt: Prompt? = none

// This outlasts its dialog, so that a stray click or Escape doesn't lose what was typed.
var outline_text = ""
var loaded_outline = ""

pub fn ask_for_outline() { @prompt = :outline }

pub fn load_sample() {
  offer(Incoming { design: inkwell(), news: "The sample is loaded." })
}

fn start_from_nothing() {
  offer(Incoming { design: Design.blank(), news: "Here's a clean slate." })
}

fn offer(incoming: Incoming) {
  claim before load(_) { last would_lose_work returned false }

  if would_lose_work(incoming.design) { @prompt = :replace(incoming) } else { load(incoming) }
}

fn would_lose_work(incoming: Design) -> Bool {
  present = workspace.design
  present != incoming and present != Design.blank() and present != inkwell()
}

fn load(incoming: Incoming) {
  (is_new, news) = (incoming.design != workspace.design, incoming.news)
  workspace.select(none)
  workspace.replace_design(incoming.design)
  @prompt = none
  if incoming.outline is some(text) { @loaded_outline = text }
  toasts.show(if is_new { "{news} Undo brings back what was here." } else { news })
  warn_of_unused_marks(incoming.unused_marks)
}

fn apply_merge(merge: Merge) {
  if not workspace.make(:merge(merge)) { return }
  @prompt = none
  @loaded_outline = @outline_text
  toasts.show("The outline is merged. Undo takes it all back.")
}

pub view DesignMenu() {
  <menus.Menu class="ghost" aria-label="Design">
    view label() { "Design" <Icon name={icons.chevron_down}/> }
    <menus.MenuItem on.click={ask_for_outline()}>"Paste an outline…"</menus.MenuItem>
    <menus.MenuItem on.click={download_outline()}>"Download the outline"</menus.MenuItem>
    <menus.MenuItem on.click={@prompt = :file}>"Open a saved design…"</menus.MenuItem>
    <menus.MenuItem on.click={download()}>"Save a copy"</menus.MenuItem>
    <hr/>
    <menus.MenuItem on.click={start_from_nothing()}>"Start from nothing"</menus.MenuItem>
    <menus.MenuItem on.click={load_sample()}>"Load the sample"</menus.MenuItem>
  </menus.Menu>
}

fn download() {
  Files.download(File([json.encode(workspace.design)], "menus.json"))
}

fn download_outline() {
  Files.download(File([outline_of(workspace.draft)], "menus.txt"))
}

pub view UnreadableNotice() {
  text = workspace.unreadable_text else return

  <p class="alert danger unreadable" role="alert">
    "The design that was saved in this browser couldn't be read, so the sample has taken its place. "
    <button class="link" on.click={Files.download(File([text], "unreadable-menus.json"))}>
      "Download what was saved"
    </button>
  </p>
}

pub view FileDialogs() {
  match @prompt {
    some(:outline) => <OutlineDialog/>
    some(:file) => <OpenDialog/>
    some(:replace(incoming)) => <ReplaceDialog incoming={incoming}/>
    some(:merge(way)) => <MergeDialog
      text={@outline_text}
      way={way}
      on.apply={apply_merge(value)}
      on.back={@prompt = :outline}
      on.close={@prompt = none}
    />
    none => {}
  }
  if not @outline_text.is_blank() and @outline_text != @loaded_outline { <UnsavedTyping/> }
}

fn warn_of_unused_marks(lines: [Int]) {
  first = lines.first() else return
  count = lines.size.with_noun("marked letter", "marked letters")
  toasts.show(
    "Over all languages, {count} won't be defended, beginning on line {first}. Put an & in each menu above it too.",
    kind: :warning,
    duration: 0s,
  )
}

view OutlineDialog() {
  var problem: Text? = none

  fn read() {
    reading = reading_of(@outline_text) catch mistake {
      @problem = mistake.explain()
      return
    }

    offer(Incoming {
      design: reading.design,
      news: "The outline is loaded.",
      outline: @outline_text,
      unused_marks: reading.unused_marks,
    })
  }

  fn preview(way: Way) {
    _ = outline_for(workspace.draft, @outline_text) catch mistake {
      @problem = mistake.explain()
      return
    }

    @prompt = :merge(way)
  }

  <dialog.Dialog class="outline" aria-label="Paste an outline" on.close={@prompt = none}>
    <h2>"Paste an outline"</h2>
    <p class="muted">
      "Name the languages on the first line, and indent what's inside a menu. Separate the columns with bars, or paste them from a spreadsheet. Put an & before each letter of your previous release."
    </p>
    <textarea
      aria-label="Outline"
      placeholder={example_outline}
      spellcheck="false"
      wrap="off"
      value={edit @outline_text}
    ></textarea>
    <p class="muted">
      "Updating the menus or taking the translations keeps your pins, switches and familiar sequences, and shows a preview first. Replacing starts over from the outline."
    </p>
    if @problem is some(message) { <p class="alert danger" role="alert">{message}</p> }
    <footer>
      <button on.click={@prompt = none}>"Cancel"</button>
      <button disabled={@outline_text.is_blank()} on.click={preview(:update([]))}>
        "Update the menus"
      </button>
      <button disabled={@outline_text.is_blank()} on.click={preview(:translations)}>
        "Take its translations"
      </button>
      <button class="primary" disabled={@outline_text.is_blank()} on.click={read()}>
        "Replace the menus"
      </button>
    </footer>
  </dialog.Dialog>
}

view OpenDialog() {
  var has_failed = false

  action open(file: File) {
    restart if running

    text = await Files.read_text(file)
    match json.try_decode<Design>(text else "") {
      some(design) => offer(Incoming { design, news: "The design is open." })
      none => @has_failed = true
    }
  }

  <dialog.Dialog aria-label="Open a saved design" on.close={@prompt = none}>
    <h2>"Open a saved design"</h2>
    <uploads.DropZone class="empty" on.files={for file in value { open(file) }}>
      <p>"Drop a file from “Save a copy” here."</p>
      <uploads.FileButton
        accept=".json"
        multiple={false}
        on.files={for file in value { open(file) }}
      >
        "Choose a file"
      </uploads.FileButton>
    </uploads.DropZone>
    if @has_failed {
      <p class="alert danger" role="alert">
        "That file isn't a design from this page, or it's been damaged."
      </p>
    }
    <footer><button on.click={@prompt = none}>"Cancel"</button></footer>
  </dialog.Dialog>
}

// The focus starts on Cancel, so that a second press of Enter isn't taken for a yes.
view ReplaceDialog(incoming: Incoming) {
  live commands = workspace.draft.items.count(item => item.kind == :command)
  live pins = workspace.draft.pins.size

  <dialog.AlertDialog aria-label="Replace this design?" on.close={@prompt = none}>
    <h2>"Replace this design?"</h2>
    <p>
      "It has {@commands.with_noun("command", "commands")} and {@pins.with_noun("pin", "pins")}, over all languages. Undo can bring it back, but not after a reload."
    </p>
    <footer>
      <button autofocus on.click={@prompt = none}>"Cancel"</button>
      <button on.click={download()}>"Save a copy"</button>
      <button class="danger" on.click={load(incoming)}>"Replace"</button>
    </footer>
  </dialog.AlertDialog>
}
