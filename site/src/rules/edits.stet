// Every way to change a design. An edit is made on a copy, which then has to pass as a Design.
import ./borrowing { borrow_letters, is_owed, with_letter }
import ./design { Design }
import ./draft { Cell, Draft, Item, Kind, Language, State, Switch, keeps_all, tidy }
import ./flaws { Flaw }
import ./folding { fold }
import ./keymap { Keymap, keymaps_of }
import ./letters { Letter, is_offered_by }
import ./merge { Merge, keeps_conditions, keeps_places, merged }
import ./pins { can_pin, first_no_longer_offered }
import ./releases { records, ship }
import ./removal { is_removal_of, keeps_released_kind, remove }
import ./rows { Condition, Id, Uses }

part edit_rules

// The item goes into `parent`, or onto the menu bar. It comes just before `before`, or else last.
pub data Move { item: Id, parent: Id?, before: Id? = none }

pub type Edit =
  | add(parent: Id?, kind: Kind, label: Text, language: Id)
  | remove(item: Id)
  | move(Move)
  | fold(items: List<Id>)
  | relabel(cell: Cell, label: Text)
  | pin(cell: Cell, letter: Letter?)
  | set_uses(item: Id, uses: Uses)
  | set_condition(item: Id, condition: Condition?)
  | add_language(name: Text)
  | remove_language(language: Id)
  | add_switch(name: Text, states: List<Text>)
  | add_state(switch: Id, name: Text)
  // These two take the id of a switch or a state, and `rename` that of a language too.
  | remove_switch_or_state(id: Id)
  | rename(id: Id, name: Text)
  | merge(Merge)
  | borrow_letters(language: Id)
  | ship

// Returns the design with the edit made, or fails with the flaw that it would have.
pub fn apply(design: Design, change: Edit) -> Design fails Flaw {
  spec before = design.draft

  // Each of these rules is written out in edit_rules.stet.
  claim if succeeds { pinning_sets_its_pin(change, before, result.draft) }
  claim if succeeds { a_new_pin_is_offered(change, result.draft) }
  claim if succeeds { offered_pins_stay_offered(before, result.draft) }
  claim if succeeds { other_pins_stay(change, before, result.draft) }
  claim if succeeds { other_labels_stay(change, before, result.draft) }
  claim if succeeds { shipping_records_what_showed(change, design, result.draft) }
  claim if succeeds { other_edits_keep_the_release(change, before, result.draft) }
  claim if succeeds { delete_takes_only_its_item(change, before, result.draft) }
  claim if succeeds { other_edits_keep_every_item(change, before, result.draft) }
  claim if succeeds { a_merge_leaves_the_rest_alone(change, before, result.draft) }
  claim if succeeds { borrowing_only_adds_letters(change, design, result) }

  // A merge's preview is worked out from the same draft.
  claim if succeeds and change is :merge(merge) {
    merged(before, merge) succeeds and identical(result.draft, merged(before, merge).draft)
  }

  var draft = copy design.draft
  match change {
    :add(parent, kind, label, language) => add(edit draft, parent, kind, label, language)
    :remove(item) => remove(edit draft, item)
    :move(move) => move_item(edit draft.items, move)
    :fold(items) => fold(edit draft, items)
    :relabel(cell, label) => relabel(edit draft.labels, cell, label)
    :pin(cell, letter) => pin(edit draft, cell, letter)
    :set_uses(item, uses) => draft.items[position_of(draft.items, item)].uses = uses
    :set_condition(item, condition) =>
      draft.items[position_of(draft.items, item)].condition = condition
    :add_language(name) => draft.languages.push(Language { id: draft.new_id(), name: tidy(name) })
    :remove_language(language) => remove_language(edit draft, language)
    :add_switch(name, states) => add_switch(edit draft, name, states)
    :add_state(switch, name) => add_state(edit draft, switch, name)
    :remove_switch_or_state(id) => remove_switch_or_state(edit draft, id)
    :rename(id, name) => rename(edit draft, id, tidy(name))
    :merge(merge) => draft = merged(design.draft, merge).draft
    :borrow_letters(language) => draft = with_borrowed_letters(design, language).draft
    :ship => ship(edit draft, keymaps_of(design))
  }

  edited = Design(draft)
  if first_no_longer_offered(design.draft, edited.draft) is some(broken) {
    fail Flaw.broken_pin(broken)
  }

  edited
}

fn position_of(items: [Item], id: Id) -> Size {
  items.find_where(item => item.id == id) else fail Flaw.damaged
}

fn add(edit draft: Draft, parent: Id?, kind: Kind, label: Str, language: Id) {
  id = draft.new_id()
  draft.items.push(Item { id, parent, kind })
  for each in [draft.first_language(), language] {
    relabel(edit draft.labels, Cell { item: id, language: each }, label)
  }
}

fn move_item(edit items: List<Item>, move: Move) {
  claim if succeeds { keeps_all(old items, items) }

  item = items.remove(position_of(items, move.item))
  at = items.find_where(other => other.id == move.before) else items.size
  items.insert(at, Item { ..item, parent: move.parent })
}

// A blank label is one that hasn't been translated.
fn relabel(edit labels: Map<Cell, Text>, cell: Cell, typed: Str) {
  claim every other: Cell {
    other == cell or labels.get(other) == (old labels).get(other)
  }

  label = tidy(typed)
  if label.is_empty() { _ = labels.swap_remove(cell) } else { labels[cell] = label }
}

fn with_borrowed_letters(design: Design, language: Id) -> Design {
  claim if succeeds { only_borrows(design, result, language) }

  at = design.draft.languages.find_where(it => it.id == language) else fail Flaw.damaged
  borrow_letters(design, at, Keymap(design, 0), Keymap(design, at)).design
}

fn pin(edit draft: Draft, cell: Cell, letter: Letter?) {
  if not draft.has_cell(cell) { fail Flaw.damaged }
  match letter {
    some(key) if can_pin(draft, cell, key) => draft.pins[cell] = key
    some(_) => fail Flaw.damaged
    none => draft.pins.retain((pinned, _) => pinned != cell)
  }
}

// The first language stays, since the others fall back on its labels.
fn remove_language(edit draft: Draft, id: Id) {
  if id == draft.first_language() { fail Flaw.no_label }
  draft.languages = draft.languages.filter(language => language.id != id)
  draft.drop_labels_and_pins(cell => cell.language == id)
  draft.shipped.retain((cell, _) => cell.language != id)
  draft.former_items.retain((cell, _) => cell.language != id)
}

fn add_switch(edit draft: Draft, name: Str, states: [Text]) {
  id = draft.new_id()
  draft.switches.push(Switch { id, name: tidy(name), states: [] })
  for state in states { add_state(edit draft, id, state) }
}

fn add_state(edit draft: Draft, switch: Id, name: Str) {
  at = draft.switches.find_where(other => other.id == switch) else fail Flaw.damaged
  id = draft.new_id()
  draft.switches[at].states.push(State { id, name: tidy(name) })
}

// An item whose switch is removed is always shown from then on.
fn remove_switch_or_state(edit draft: Draft, id: Id) {
  draft.switches.retain(switch => switch.id != id)
  for edit switch in draft.switches { switch.states.retain(state => state.id != id) }
  for edit item in draft.items {
    if item.condition?.switch == id { item.condition = none }
    if edit item.condition is some(condition) { condition.states.retain(state => state != id) }
  }
}

fn rename(edit draft: Draft, id: Id, name: Str) {
  for edit language in draft.languages {
    if language.id == id { language.name = name }
  }

  for edit switch in draft.switches {
    if switch.id == id { switch.name = name }
    for edit state in switch.states {
      if state.id == id { state.name = name }
    }
  }
}
