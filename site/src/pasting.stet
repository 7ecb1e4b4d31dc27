// The dialog that takes an outline, to replace the design with or to merge into it.
import widgets/dialog
import ./fields { UnsavedTyping }
import ./merging { start_merge }
import ./prompts { Incoming }
import ./replacing { offer }
import ./rules/merge { Way }
import ./rules/outline { reading_of }

const example_outline = """
  English    | Deutsch    | Uses
  &File      | &Datei
    &Save    | &Speichern | 5200
    ---
    E&xport  | E&xportieren
      Print  | Drucken    | 40
  """

// This outlasts its dialog, so that a stray click or Escape doesn't lose what was typed.
var outline_text = ""

pub view UnsavedOutline() {
  if not @outline_text.is_blank() and @outline_text != prompts.used_outline { <UnsavedTyping/> }
}

pub view OutlineDialog() {
  var problem: Text? = none

  fn read() {
    reading = reading_of(@outline_text) catch mistake {
      @problem = mistake.explain()
      return
    }

    offer(Incoming {
      design: reading.design,
      news: "The outline is loaded.",
      outline: @outline_text,
      unused_marks: reading.unused_marks,
    })
  }

  fn preview(way: Way) {
    start_merge(@outline_text, way) catch mistake { @problem = mistake.explain() }
  }

  <dialog.Dialog class="outline" aria-label="Paste an outline" on.close={prompts.close()}>
    <h2>"Paste an outline"</h2>
    <p class="muted">
      "Name the languages on the first line, and indent what's inside a menu. Separate the columns with bars, or paste them from a spreadsheet. Put an & before each letter of your previous release."
    </p>
    <textarea
      aria-label="Outline"
      placeholder={example_outline}
      spellcheck="false"
      wrap="off"
      value={edit @outline_text}
    ></textarea>
    <p class="muted">
      "Updating the menus or taking the translations keeps your pins, switches and familiar sequences, and shows a preview first. Replacing starts over from the outline."
    </p>
    if @problem is some(message) { <p class="alert danger" role="alert">{message}</p> }
    <footer>
      <button on.click={prompts.close()}>"Cancel"</button>
      <button disabled={@outline_text.is_blank()} on.click={preview(:update([]))}>
        "Update the menus"
      </button>
      <button disabled={@outline_text.is_blank()} on.click={preview(:translations)}>
        "Take its translations"
      </button>
      <button class="primary" disabled={@outline_text.is_blank()} on.click={read()}>
        "Replace the menus"
      </button>
    </footer>
  </dialog.Dialog>
}
