// The reasons why a draft can't be used, and how to tell someone about each.
import ./draft { Cell, Draft, Item }
import ./pins { BrokenPin }
import ./rows { Id }

// The planner and the page recurse once for each level, so a file can't be allowed any depth.
pub const max_depth = 12

// No amount of editing gets this far, and it leaves room to count on from a file's `next_id`.
const max_id = 1 << 53

pub type Flaw =
  | broken_pin(BrokenPin)
  | inside_itself
  | too_deep
  | outside_any_menu
  | never_shown(item: Id)
  | no_label
  | no_name
  | damaged

// Finds anything that keeps a draft from being a tree of labeled items.
pub fn flaw_in_shape(draft: Draft) -> Flaw? {
  // Two rows with one id wouldn't count as rivals, so the rules for letters depend on this.
  claim if result is none { draft.items.all_distinct(item => item.id) }
  claim if result is none { draft.languages.all_distinct(language => language.id) }

  if not has_sound_ids(draft) { return :damaged }
  if names(draft).any(name => name.is_blank()) { return :no_name }

  items = Map.of(draft.items, item => (item.id, item))
  for item in draft.items {
    if flaw_in_place(item, items) is some(flaw) { return flaw }
    if flaw_in_condition(item, draft) is some(flaw) { return flaw }
    if item.kind != :divider and draft.label(item.id, draft.first_language()).is_blank() {
      return :no_label
    }
  }

  none
}

fn has_sound_ids(draft: Draft) -> Bool {
  ids = draft.items.map(item => item.id)
    + draft.languages.map(language => language.id)
    + draft.switches.flat_map(switch => [switch.id] + switch.states.map(state => state.id))
  Set.of(ids).size == ids.size
    and ids.all(id => 0 <= id < draft.next_id)
    and draft.next_id <= max_id
}

fn names(draft: Draft) -> List<Text> {
  draft.languages.map(language => language.name)
    + draft.switches.flat_map(switch => [switch.name] + switch.states.map(state => state.name))
}

fn flaw_in_place(item: Item, items: Map<Id, Item>) -> Flaw? {
  if item.parent is none and item.kind != :menu { return :outside_any_menu }

  var above = item.parent, passed: List<Id> = [item.id]
  while above is some(id) {
    if passed.has(id) { return :inside_itself }
    if passed.size == max_depth { return :too_deep }
    menu = items.get(id) else return :damaged
    if menu.kind != :menu { return :damaged }
    passed.push(id)
    above = menu.parent
  }

  none
}

fn flaw_in_condition(item: Item, draft: Draft) -> Flaw? {
  condition = try item.condition
  switch = draft.switches.first_where(switch => switch.id == condition.switch) else return :damaged
  if condition.states.is_empty() { return :never_shown(item.id) }
  if condition.states.all(id => switch.states.any(state => state.id == id)) {
    none
  } else {
    :damaged
  }
}

// `draft` is the one from before the refused edit, so items go by the labels that people can see.
pub fn Flaw.explain(self, draft: Draft) -> Text {
  match self {
    :broken_pin(pin) => explain_pin(pin, draft)
    :inside_itself => "A menu can't go inside itself."
    :too_deep => "Menus can be nested only {max_depth} deep."
    :outside_any_menu => "Only menus can go on the menu bar."
    :never_shown(item) =>
      "{quoted(draft, Cell { item, language: draft.first_language() })} would never be shown."
    :no_label => "It needs a label in {draft.language_name(draft.first_language())}."
    :no_name => "It needs a name."
    :damaged => "That refers to something that's no longer there."
  }
}

// A refusal gives one reason, and names one rival.
fn explain_pin(pin: BrokenPin, draft: Draft) -> Text {
  item = quoted(draft, pin.cell)
  pinned = "pinned to {pin.letter} in {draft.language_name(pin.cell.language)}"
  match pin.faults[0] {
    :not_in_label => "{item} is {pinned}, so its label has to keep that letter. Unpin it first."
    :not_offered => "{item} is {pinned}, and that label wouldn't offer it. Unpin it first."
    :clash(rivals) => {
      rival = quoted(draft, Cell { ..pin.cell, item: rivals[0] })
      "{item} and {rival} would be seen together, both {pinned}. Unpin one first."
    }
  }
}

fn quoted(draft: Draft, cell: Cell) -> Text { "“{draft.label(cell.item, cell.language)}”" }
