// Every way to change a design. An edit is made on a copy, which then has to pass as a Design.
import unicode
import ./design { Design }
import ./draft { Cell, Draft, Item, Kind, Language, State, Switch }
import ./flaws { Flaw }
import ./letters { Letter }
import ./rows { Condition, Id, Sequence, Uses }

// The item goes into `parent`, or onto the menu bar. It comes just before `before`, or else last.
pub data Move { item: Id, parent: Id?, before: Id? = none }

pub type Edit =
  | add(parent: Id?, kind: Kind, label: Text, language: Id)
  | remove(item: Id)
  | move(Move)
  | fold(items: List<Id>)
  | relabel(cell: Cell, label: Text)
  | pin(cell: Cell, letter: Letter?)
  | set_uses(item: Id, uses: Uses)
  | set_condition(item: Id, condition: Condition?)
  | add_language(name: Text)
  | remove_language(language: Id)
  | add_switch(name: Text, states: List<Text>)
  | add_state(switch: Id, name: Text)
  // These two take the id of a switch or a state, and `rename` that of a language too.
  | remove_switch_or_state(id: Id)
  | rename(id: Id, name: Text)
  | ship

// Returns the design with the edit made, or fails with the flaw that it would have.
pub fn apply(design: Design, change: Edit) -> Design fails Flaw {
  // A pin stays until it's changed by hand, or its item or language is deleted.
  claim if succeeds {
    every cell, letter in design.draft.pins {
      result.draft.pins.get(cell) == letter
        or (change is :pin(pinned, _) and pinned == cell)
        or (change is :remove(_) and result.draft.item(cell.item) is none)
        or change == :remove_language(cell.language)
    }
  }

  var draft = copy design.draft
  match change {
    :add(parent, kind, label, language) => add(edit draft, parent, kind, label, language)
    :remove(item) => remove(edit draft, item)
    :move(move) => move_item(edit draft.items, move)
    :fold(items) => fold(edit draft, items)
    :relabel(cell, label) => relabel(edit draft.labels, cell, label)
    :pin(cell, some(letter)) => draft.pins[cell] = letter
    :pin(cell, none) => draft.pins.retain((pinned, _) => pinned != cell)
    :set_uses(item, uses) => draft.items[position_of(draft.items, item)].uses = uses
    :set_condition(item, condition) =>
      draft.items[position_of(draft.items, item)].condition = condition
    :add_language(name) => draft.languages.push(Language { id: draft.new_id(), name: tidy(name) })
    :remove_language(language) => remove_language(edit draft, language)
    :add_switch(name, states) => add_switch(edit draft, name, states)
    :add_state(switch, name) => add_state(edit draft, switch, name)
    :remove_switch_or_state(id) => remove_switch_or_state(edit draft, id)
    :rename(id, name) => rename(edit draft, id, tidy(name))
    :ship => {
      draft.shipped = all_sequences(design)
      draft.release += 1
    }
  }

  Design(draft)
}

// An accent that was typed as a separate mark is joined to its letter, so that é is never taken for
// e.
pub fn tidy(text: Str) -> Text { unicode.nfc(unicode.trim(text)) }

fn position_of(items: [Item], id: Id) -> Size {
  items.find_where(item => item.id == id) else fail Flaw.damaged
}

fn add(edit draft: Draft, parent: Id?, kind: Kind, label: Str, language: Id) {
  id = draft.new_id()
  draft.items.push(Item { id, parent, kind })
  for each in [draft.first_language(), language] {
    relabel(edit draft.labels, Cell { item: id, language: each }, label)
  }
}

fn remove(edit draft: Draft, id: Id) {
  gone = Set.of([id] + draft.items_below(id).map(item => item.id))
  draft.items.retain(item => not gone.has(item.id))
  forget(edit draft, cell => gone.has(cell.item))
}

fn forget(edit draft: Draft, is_gone: fn(Cell) -> Bool) {
  draft.labels.retain((cell, _) => not is_gone(cell))
  draft.pins.retain((cell, _) => not is_gone(cell))
  draft.shipped.retain((cell, _) => not is_gone(cell))
}

fn move_item(edit items: List<Item>, move: Move) {
  item = items.remove(position_of(items, move.item))
  at = items.find_where(other => other.id == move.before) else items.size
  items.insert(at, Item { ..item, parent: move.parent })
}

// Moves some siblings into a new submenu, which takes the place of the first.
pub fn fold(edit draft: Draft, items: [Id]) {
  at = position_of(draft.items, items.first() else fail Flaw.damaged)
  submenu = draft.new_id()
  parent = draft.items[at].parent
  for edit item in draft.items {
    if items.has(item.id) { item.parent = submenu }
  }

  draft.items.insert(at, Item { id: submenu, parent, kind: :menu })
  draft.labels[Cell { item: submenu, language: draft.first_language() }] = "More"
  for language in draft.languages {
    if word_for_more(language.name) is some(word) {
      draft.labels[Cell { item: submenu, language: language.id }] = word
    }
  }
}

table word_for_more(language: Str) -> Str? {
  "English"                   => "More"
  "Deutsch" or "German"       => "Mehr"
  "Français" or "French"      => "Plus"
  "Español" or "Spanish"      => "Más"
  "Italiano" or "Italian"     => "Altro"
  "Português" or "Portuguese" => "Mais"
  "Nederlands" or "Dutch"     => "Meer"
  "Polski" or "Polish"        => "Więcej"
  "Русский" or "Russian"      => "Ещё"
  "日本語" or "Japanese"      => "その他(M)"
  "中文" or "Chinese"         => "更多(M)"
  else                        => none
}

// A blank label is one that hasn't been translated.
fn relabel(edit labels: Map<Cell, Text>, cell: Cell, typed: Str) {
  label = tidy(typed)
  if label.is_empty() { _ = labels.swap_remove(cell) } else { labels[cell] = label }
}

// The first language stays, since the others fall back on its labels.
fn remove_language(edit draft: Draft, id: Id) {
  if id == draft.first_language() { fail Flaw.no_label }
  draft.languages = draft.languages.filter(language => language.id != id)
  forget(edit draft, cell => cell.language == id)
}

fn add_switch(edit draft: Draft, name: Str, states: [Text]) {
  id = draft.new_id()
  draft.switches.push(Switch { id, name: tidy(name), states: [] })
  for state in states { add_state(edit draft, id, state) }
}

fn add_state(edit draft: Draft, switch: Id, name: Str) {
  at = draft.switches.find_where(other => other.id == switch) else fail Flaw.damaged
  id = draft.new_id()
  draft.switches[at].states.push(State { id, name: tidy(name) })
}

// An item whose switch is removed is always shown from then on.
fn remove_switch_or_state(edit draft: Draft, id: Id) {
  draft.switches.retain(switch => switch.id != id)
  for edit switch in draft.switches { switch.states.retain(state => state.id != id) }
  for edit item in draft.items {
    if item.condition?.switch == id { item.condition = none }
    if edit item.condition is some(condition) { condition.states.retain(state => state != id) }
  }
}

fn rename(edit draft: Draft, id: Id, name: Str) {
  for edit language in draft.languages {
    if language.id == id { language.name = name }
  }

  for edit switch in draft.switches {
    if switch.id == id { switch.name = name }
    for edit state in switch.states {
      if state.id == id { state.name = name }
    }
  }
}

fn all_sequences(design: Design) -> Map<Cell, Sequence> {
  var found = Map<Cell, Sequence>()
  for at, language in design.draft.languages {
    for item, sequence in design.assign(at).lettering.sequences() {
      found[Cell { item, language: language.id }] = sequence
    }
  }

  found
}
