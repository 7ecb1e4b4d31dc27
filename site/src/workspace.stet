// The design that's being worked on, which is saved in the browser, and what's derived from it.
import storage
import ./rules/keymap { keymaps_of }
import ./rules/rows { Id }
import ./rules/sample { inkwell }

live store = storage.slot("design", inkwell())

var chosen_language: Id? = none

pub live design = @store.value
pub live draft = @design.draft
pub live keymaps = keymaps_of(@design)

// The first language is shown if the chosen one has been removed.
pub live language_position = @draft.languages.find_where(it => it.id == @chosen_language) else 0
pub live language = @draft.languages[@language_position].id
pub live language_name = @draft.languages[@language_position].name
pub live keymap = @keymaps[@language_position]

pub fn choose_language(id: Id) { @chosen_language = id }
