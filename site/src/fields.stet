// A text field whose edit may be refused. What was typed then stays in it, with the reason below.
import router
import ./rules/edits { Edit }
import ./workspace

// `edit_for` turns what was typed into an edit. Enter or leaving the field makes it, and Escape
// goes back to what's saved.
pub view EditField(saved: Str, edit_for: fn(Text) -> Edit, ...input) {
  var typed: Text? = none
  var refusal: Text? = none

  fn commit() {
    text = @typed else return
    @refusal = workspace.attempt(edit_for(text))
    if @refusal is none { @typed = none }
  }

  // The click that leaves the field may take it off the screen, along with the reason.
  fn leave() {
    shown = copy @refusal
    commit()
    if @refusal is some(reason) and reason != shown { workspace.tell_refusal(reason) }
  }

  <input
    dir="auto"
    autocomplete="off"
    value={@typed else saved}
    aria-invalid={@refusal is not none}
    on.input={@typed = value}
    on.blur={leave()}
    on.keydown.enter={commit()}
    on.keydown.escape={(@typed, @refusal) = (none, none)}
    ...
  />
  if @refusal is some(reason) { <small class="refusal" role="alert">{reason}</small> }
  if @typed is not none { <UnsavedTyping/> }
}

// While this is drawn, the browser asks before the page is reloaded or closed.
pub view UnsavedTyping() {
  task ask {
    await router.ask_before_leaving("Leave, and lose what you've typed?")
  }
}
