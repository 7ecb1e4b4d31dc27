// The design that's being worked on, which is saved in the browser, and what's derived from it.
import storage
import extra/undo
import widgets/toasts
import ./rules/design { Design }
import ./rules/edits { Edit, apply }
import ./rules/keymap { keymaps_of }
import ./rules/rows { Id }
import ./rules/sample { inkwell }

const storage_key = "design"

// Once another tab has saved, Undo here would erase its work.
live store = storage.slot(storage_key, inkwell(), on.outside_change: @history.clear())

var history = undo.History<Design>.new(max_steps: 200)
var chosen_language: Id? = none
var chosen_item: Id? = none

// What was saved, if it couldn't be read. It's still here after an edit has been saved over it.
pub var unreadable_text: Text? = none

task keep_unreadable_text {
  run while @store.is_unreadable

  @unreadable_text = Storage.get(:local, storage_key)
}

pub live design = @store.value
pub live draft = @design.draft
pub live keymaps = keymaps_of(@design)

// The first language is shown if the chosen one has been removed.
pub live language_position = @draft.languages.find_where(it => it.id == @chosen_language) else 0
pub live language = @draft.languages[@language_position].id
pub live language_name = @draft.languages[@language_position].name
pub live keymap = @keymaps[@language_position]
pub live selected = @draft.items.first_where(item => item.id == @chosen_item)
pub live can_undo = @history.can_undo()
pub live can_redo = @history.can_redo()

pub fn choose_language(id: Id) { @chosen_language = id }

pub fn select(item: Id?) { @chosen_item = item }

// Makes an edit, or returns the reason why it can't be made.
pub fn attempt(change: Edit) -> Text? {
  edited = apply(@design, change) catch flaw { return flaw.explain(@draft) }
  replace_design(edited)
  none
}

// Makes an edit, or shows the reason why it can't be made. Returns whether it was made.
pub fn make(change: Edit) -> ignorable Bool {
  reason = attempt(change) else return true
  tell_refusal(reason)
  false
}

pub fn tell_refusal(reason: Str) { toasts.show(reason, kind: :error, duration: 8s) }

pub fn replace_design(next: Design) {
  if next == @design { return }
  @history.record(@design)
  @store.set(next)
}

pub fn undo() {
  var restored = copy @design
  if @history.undo(edit restored) { @store.set(restored) }
}

pub fn redo() {
  var restored = copy @design
  if @history.redo(edit restored) { @store.set(restored) }
}
