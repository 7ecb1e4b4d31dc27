// Puts another design in this one's place. One that has someone's work in it is only replaced if
// they say so, and Undo brings it back.
import widgets/dialog
import widgets/toasts
import ./downloads { save_a_copy }
import ./prompts { Incoming }
import ./rules/design { Design }
import ./rules/sample { inkwell }
import ./workspace

pub fn load_sample() {
  offer(Incoming { design: inkwell(), news: "The sample is loaded." })
}

pub fn start_from_nothing() {
  offer(Incoming { design: Design.blank(), news: "Here's a clean slate." })
}

pub fn offer(incoming: Incoming) {
  claim before load(_) { last would_lose_work returned false }

  if would_lose_work(incoming.design) { prompts.show(:replace(incoming)) } else { load(incoming) }
}

fn would_lose_work(incoming: Design) -> Bool {
  present = workspace.design
  present != incoming and present != Design.blank() and present != inkwell()
}

fn load(incoming: Incoming) {
  (is_new, news) = (incoming.design != workspace.design, incoming.news)
  workspace.select(none)
  workspace.replace_design(incoming.design)
  prompts.close()
  if incoming.outline is some(text) { prompts.mark_as_used(text) }
  toasts.show(if is_new { "{news} Undo brings back what was here." } else { news })
  warn_of_unused_marks(incoming.unused_marks)
}

fn warn_of_unused_marks(lines: [Int]) {
  first = lines.first() else return
  count = lines.size.with_noun("marked letter", "marked letters")
  toasts.show(
    "Over all languages, {count} won't be defended, beginning on line {first}. Put an & in each menu above it too.",
    kind: :warning,
    duration: 0s,
  )
}

// The focus starts on Cancel, so that a second press of Enter isn't taken for a yes.
pub view ReplaceDialog(incoming: Incoming) {
  live commands = workspace.draft.items.count(item => item.kind == :command)
  live pins = workspace.draft.pins.size

  <dialog.AlertDialog aria-label="Replace this design?" on.close={prompts.close()}>
    <h2>"Replace this design?"</h2>
    <p>
      "It has {@commands.with_noun("command", "commands")} and {@pins.with_noun("pin", "pins")}, over all languages. Undo can bring it back, but not after a reload."
    </p>
    <footer>
      <button autofocus on.click={prompts.close()}>"Cancel"</button>
      <button on.click={save_a_copy()}>"Save a copy"</button>
      <button class="danger" on.click={load(incoming)}>"Replace"</button>
    </footer>
  </dialog.AlertDialog>
}
