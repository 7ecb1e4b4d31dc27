// Every way to change a design. An edit is made on a copy, which then has to pass as a Design.
import ./borrowing { borrow_letters, is_owed, with_letter }
import ./design { Design }
import ./draft { Cell, Draft, Item, Kind, Language, State, Switch, keeps_all, tidy }
import ./flaws { Flaw }
import ./folding { fold }
import ./keymap { Keymap, keymaps_of }
import ./letters { Letter, is_offered_by }
import ./merge { Merge, keeps_conditions, keeps_places, merged }
import ./pins { can_pin, first_no_longer_offered }
import ./releases { records, ship }
import ./removal { is_removal_of, keeps_released_kind, remove }
import ./rows { Condition, Id, Uses }

// The item goes into `parent`, or onto the menu bar. It comes just before `before`, or else last.
pub data Move { item: Id, parent: Id?, before: Id? = none }

pub type Edit =
  | add(parent: Id?, kind: Kind, label: Text, language: Id)
  | remove(item: Id)
  | move(Move)
  | fold(items: List<Id>)
  | relabel(cell: Cell, label: Text)
  | pin(cell: Cell, letter: Letter?)
  | set_uses(item: Id, uses: Uses)
  | set_condition(item: Id, condition: Condition?)
  | add_language(name: Text)
  | remove_language(language: Id)
  | add_switch(name: Text, states: List<Text>)
  | add_state(switch: Id, name: Text)
  // These two take the id of a switch or a state, and `rename` that of a language too.
  | remove_switch_or_state(id: Id)
  | rename(id: Id, name: Text)
  | merge(Merge)
  | borrow_letters(language: Id)
  | ship

// Returns the design with the edit made, or fails with the flaw that it would have.
pub fn apply(design: Design, change: Edit) -> Design fails Flaw {
  // Pinning sets just that pin, and only on a command or a menu in one of the languages.
  claim if succeeds and change is :pin(cell, letter) {
    result.draft.pins.get(cell) == letter and design.draft.has_cell(cell)
  }

  // Only a letter that's offered can be pinned. And a pin is only on another afterward if it was
  // already, as in a design that was saved earlier.
  claim if succeeds and change is :pin(cell, some(_)) { not has_unoffered_pin(result.draft, cell) }
  claim if succeeds {
    every cell: Cell {
      if has_unoffered_pin(result.draft, cell) { has_unoffered_pin(design.draft, cell) }
    }
  }

  // No other pin comes, goes or changes, unless it's deleted with its item or its language.
  claim if succeeds {
    every cell: Cell {
      result.draft.pins.get(cell) == design.draft.pins.get(cell)
        or (change is :pin(pinned, _) and pinned == cell)
        or (deletes(change, cell, result.draft) and not result.draft.pins.has(cell))
    }
  }

  // A release records just the sequences that were showing. No other edit rewrites that record,
  // even if it removes their items.
  claim if succeeds and change == :ship {
    records(result.draft.shipped, keymaps_of(design)) and result.draft.departed.is_empty()
  }

  claim if succeeds and change != :ship {
    every cell: Cell {
      if change == :remove_language(cell.language) {
        not result.draft.shipped.has(cell)
      } else {
        result.draft.shipped.get(cell) == design.draft.shipped.get(cell)
          and if change is :remove(_) | :merge(_) {
            keeps_released_kind(design.draft, result.draft, cell)
          } else {
            result.draft.departed.get(cell) == design.draft.departed.get(cell)
          }
      }
    }
  }

  claim if succeeds and change is :remove(id) { is_removal_of(id, design.draft, result.draft) }

  // No label is lost or reworded, unless it's the one that was edited, gives way to a filled cell
  // of a merged outline, borrows a letter, or goes with its item or its language. An id that hasn't
  // been given out yet is no item's.
  claim if succeeds {
    every cell: Cell {
      result.draft.labels.get(cell) == design.draft.labels.get(cell)
        or (change is :relabel(edited, _) and edited == cell)
        or (change is :merge(merge) and merge.has_label(result.draft.labels.get(cell)))
        or change == :borrow_letters(cell.language)
        or deletes(change, cell, result.draft)
        or cell.item == design.draft.next_id
    }
  }

  // No edit loses an item or changes its kind, except Delete and an update of the menus.
  claim if succeeds and not removes_items(change) {
    keeps_all(design.draft.items, result.draft.items)
  }

  // A merge leaves the switches, the release's number and each kept item's condition alone, and
  // only adds to the languages. Taking translations adds, moves and removes no item.
  claim if succeeds and change is :merge(merge) {
    result.draft.switches == design.draft.switches
      and result.draft.release == design.draft.release
      and result.draft.languages.starts_with(design.draft.languages)
      and keeps_conditions(design.draft.items, result.draft.items)
      and (if merge.way is :translations { keeps_places(design.draft.items, result.draft.items) })
  }

  claim if succeeds and change is :merge(merge) {
    merged(design.draft, merge) succeeds
      and identical(result.draft, merged(design.draft, merge).draft)
  }

  claim if succeeds and change is :borrow_letters(language) {
    only_borrows(design, result, language)
  }

  var draft = copy design.draft
  match change {
    :add(parent, kind, label, language) => add(edit draft, parent, kind, label, language)
    :remove(item) => remove(edit draft, item)
    :move(move) => move_item(edit draft.items, move)
    :fold(items) => fold(edit draft, items)
    :relabel(cell, label) => relabel(edit draft.labels, cell, label)
    :pin(cell, letter) => pin(edit draft, cell, letter)
    :set_uses(item, uses) => draft.items[position_of(draft.items, item)].uses = uses
    :set_condition(item, condition) =>
      draft.items[position_of(draft.items, item)].condition = condition
    :add_language(name) => draft.languages.push(Language { id: draft.new_id(), name: tidy(name) })
    :remove_language(language) => remove_language(edit draft, language)
    :add_switch(name, states) => add_switch(edit draft, name, states)
    :add_state(switch, name) => add_state(edit draft, switch, name)
    :remove_switch_or_state(id) => remove_switch_or_state(edit draft, id)
    :rename(id, name) => rename(edit draft, id, tidy(name))
    :merge(merge) => draft = merged(design.draft, merge).draft
    :borrow_letters(language) => draft = with_borrowed_letters(design, language).draft
    :ship => ship(edit draft, keymaps_of(design))
  }

  edited = Design(draft)
  if first_no_longer_offered(design.draft, edited.draft) is some(broken) {
    fail Flaw.broken_pin(broken)
  }

  edited
}

spec fn has_unoffered_pin(draft: Draft, cell: Cell) -> Bool {
  draft.pins.get(cell) is some(letter)
    and not is_offered_by(letter, draft.label(cell.item, cell.language))
}

spec fn removes_items(change: Edit) -> Bool {
  change is :remove(_) or (change is :merge(merge) and merge.way is :update(_))
}

spec fn deletes(change: Edit, cell: Cell, after: Draft) -> Bool {
  (removes_items(change) and after.item(cell.item) is none)
    or change == :remove_language(cell.language)
}

// Nothing changes but labels in this language. Each of those offered no letter, and gains the one
// that its item has in the first language, which the item then has here too.
spec fn only_borrows(before: Design, after: Design, language: Id) -> Bool {
  at = before.draft.languages.find_where(it => it.id == language) else return false
  identical(after.draft, Draft { ..before.draft, labels: after.draft.labels })
    and every cell: Cell {
      after.draft.labels.get(cell) == before.draft.labels.get(cell)
        or (cell.language == language
          and at > 0
          and Keymap(before, 0).letter(cell.item) is some(letter)
          and is_owed(cell.item, letter, Keymap(before, 0), Keymap(before, at))
          and after.draft.labels.get(cell)
            == with_letter(before.draft.label(cell.item, language), letter)
          and Keymap(after, at).letter(cell.item) == letter)
    }
}

fn position_of(items: [Item], id: Id) -> Size {
  items.find_where(item => item.id == id) else fail Flaw.damaged
}

fn add(edit draft: Draft, parent: Id?, kind: Kind, label: Str, language: Id) {
  id = draft.new_id()
  draft.items.push(Item { id, parent, kind })
  for each in [draft.first_language(), language] {
    relabel(edit draft.labels, Cell { item: id, language: each }, label)
  }
}

fn move_item(edit items: List<Item>, move: Move) {
  claim if succeeds { keeps_all(old items, items) }

  item = items.remove(position_of(items, move.item))
  at = items.find_where(other => other.id == move.before) else items.size
  items.insert(at, Item { ..item, parent: move.parent })
}

// A blank label is one that hasn't been translated.
fn relabel(edit labels: Map<Cell, Text>, cell: Cell, typed: Str) {
  claim every other: Cell {
    other == cell or labels.get(other) == (old labels).get(other)
  }

  label = tidy(typed)
  if label.is_empty() { _ = labels.swap_remove(cell) } else { labels[cell] = label }
}

fn with_borrowed_letters(design: Design, language: Id) -> Design {
  claim if succeeds { only_borrows(design, result, language) }

  at = design.draft.languages.find_where(it => it.id == language) else fail Flaw.damaged
  borrow_letters(design, at, Keymap(design, 0), Keymap(design, at)).design
}

fn pin(edit draft: Draft, cell: Cell, letter: Letter?) {
  if not draft.has_cell(cell) { fail Flaw.damaged }
  match letter {
    some(key) if can_pin(draft, cell, key) => draft.pins[cell] = key
    some(_) => fail Flaw.damaged
    none => draft.pins.retain((pinned, _) => pinned != cell)
  }
}

// The first language stays, since the others fall back on its labels.
fn remove_language(edit draft: Draft, id: Id) {
  if id == draft.first_language() { fail Flaw.no_label }
  draft.languages = draft.languages.filter(language => language.id != id)
  draft.drop_labels_and_pins(cell => cell.language == id)
  draft.shipped.retain((cell, _) => cell.language != id)
  draft.departed.retain((cell, _) => cell.language != id)
}

fn add_switch(edit draft: Draft, name: Str, states: [Text]) {
  id = draft.new_id()
  draft.switches.push(Switch { id, name: tidy(name), states: [] })
  for state in states { add_state(edit draft, id, state) }
}

fn add_state(edit draft: Draft, switch: Id, name: Str) {
  at = draft.switches.find_where(other => other.id == switch) else fail Flaw.damaged
  id = draft.new_id()
  draft.switches[at].states.push(State { id, name: tidy(name) })
}

// An item whose switch is removed is always shown from then on.
fn remove_switch_or_state(edit draft: Draft, id: Id) {
  draft.switches.retain(switch => switch.id != id)
  for edit switch in draft.switches { switch.states.retain(state => state.id != id) }
  for edit item in draft.items {
    if item.condition?.switch == id { item.condition = none }
    if edit item.condition is some(condition) { condition.states.retain(state => state != id) }
  }
}

fn rename(edit draft: Draft, id: Id, name: Str) {
  for edit language in draft.languages {
    if language.id == id { language.name = name }
  }

  for edit switch in draft.switches {
    if switch.id == id { switch.name = name }
    for edit state in switch.states {
      if state.id == id { state.name = name }
    }
  }
}
