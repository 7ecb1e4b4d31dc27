// All that a designer has written down. Anyone can build a Draft, so it may make no sense. One that
// has been checked is a Design.
import json { Json }
import unicode
import ./letters { Letter }
import ./rows { Condition, Id, Row, Sequence, Uses }

pub type Kind = command | menu | divider

// A menu that was once a command still has its `uses`, which count for nothing until it's one
// again.
pub data Item {
  key id: Id,
  parent: Id? = none,
  kind: Kind = :command,
  uses: Uses = 0,
  condition: Condition? = none,
}

pub data Language { key id: Id, name: Text }
pub type Languages = List<Language> where it.size >= 1
pub data State { key id: Id, name: Text }
pub data Switch { key id: Id, name: Text, states: List<State> }

// One item in one language.
pub data Cell { item: Id, language: Id }

// The saved record of a released item that has since been removed or changed in kind. `kind` is
// what it was in the release, and `path` is where it stood before that edit.
pub data FormerItem { kind: Kind, path: Text }

// Siblings are in the order of `items`. Items, languages, switches and states all take their ids
// from `next_id`. `release` counts the releases so far, and `shipped` has the last one's sequences,
// even of items that have been removed since. `former_items` says what those were.
pub data Draft {
  languages: Languages,
  switches: List<Switch> = [],
  items: List<Item> = [],
  labels: Map<Cell, Text> = Map(),
  pins: Map<Cell, Letter> = Map(),
  shipped: Map<Cell, Sequence> = Map(),
  former_items: Map<Cell, FormerItem> = Map(),
  release: u32 = 0,
  next_id: Id,
}

// Designs have already been saved with the field's earlier name.
pub Draft is Json { former_items as "departed" }

// The language whose labels stand in for any that haven't been translated.
pub fn Draft.first_language(self) -> Id { @languages[0].id }

pub fn Draft.item(self, id: Id) -> read Item? { @items.first_where(item => item.id == id) }

// What an item that has a released sequence was in that release.
pub fn Draft.released_kind(self, cell: Cell) -> Kind? {
  if @former_items.get(cell) is some(former) { former.kind } else { @item(cell.item)?.kind }
}

// Whether this is a command or a menu, in one of the languages.
pub fn Draft.has_cell(self, cell: Cell) -> Bool {
  @items.any(item => item.id == cell.item and item.kind != :divider)
    and @languages.any(language => language.id == cell.language)
}

pub fn Draft.children(self, parent: Id?) -> List<Item> {
  @items.filter(item => item.parent == parent)
}

// All that's inside `parent`, at any depth, in the order of an outline.
pub fn Draft.items_below(self, parent: Id?) -> List<Item> {
  claim every item in result {
    @items.has(item) and (item.parent == parent or any menu in result { item.parent == menu.id })
  }

  @children(parent)
    .flat_map(item => if item.kind == :menu { [item] + @items_below(item.id) } else { [item] })
}

pub fn Draft.label(self, item: Id, language: Id) -> Text {
  spec original = @labels.get(Cell { item, language: @languages[0].id })
  claim match @labels.get(Cell { item, language }) {
    some(translation) => result == translation
    none => result == (original else "")
  }

  @labels.get(Cell { item, language })
    else @labels.get(Cell { item, language: @first_language() })
    else ""
}

pub fn Draft.is_translated(self, item: Id, language: Id) -> Bool {
  @labels.has(Cell { item, language })
}

// The labels on the way to an item, such as "File › Export › PNG".
pub fn Draft.path(self, item: Id, language: Id) -> Text {
  parent = @item(item)?.parent else return @label(item, language)
  "{@path(parent, language)} › {@label(item, language)}"
}

pub fn Draft.language_name(self, id: Id) -> Text {
  @languages.first_where(language => language.id == id)?.name else ""
}

// The states in which a condition holds, such as "Shape, Photo".
pub fn Draft.state_names(self, condition: Condition) -> Text {
  states =
    @switches.flat_map(switch => switch.states.filter(state => condition.states.has(state.id)))
  states.map(state => state.name).join(", ")
}

// The commands and menus, as they read in one language.
pub fn Draft.rows(self, language: Id) -> List<Row> {
  spec labeled = @items.filter(item => item.kind != :divider)
  claim result.size == labeled.size
  claim every at, item in labeled { @is_row_of(result[at], item, language) }
  claim if @items.all_distinct(item => item.id) { result.all_distinct(row => row.id) }

  @items.filter(item => item.kind != :divider).map(item => @row(item, language))
}

// The row has all that the draft says of this item in this language, and nothing else.
pub spec fn Draft.is_row_of(self, row: Row, item: Item, language: Id) -> Bool {
  cell = Cell { item: item.id, language }
  row.id == item.id
    and row.parent == item.parent
    and row.is_menu == (item.kind == :menu)
    and row.uses == item.uses
    and row.condition == item.condition
    and row.label == @label(item.id, language)
    and row.pin == @pins.get(cell)
    and row.shipped == @shipped.get(cell)
}

fn Draft.row(self, item: Item, language: Id) -> Row {
  cell = Cell { item: item.id, language }
  Row {
    id: item.id,
    parent: item.parent,
    label: @label(item.id, language),
    is_menu: item.kind == :menu,
    uses: item.uses,
    condition: item.condition,
    pin: @pins.get(cell),
    shipped: @shipped.get(cell),
  }
}

pub fn Draft.drop_labels_and_pins(edit self, is_dropped: fn(Cell) -> Bool) {
  @labels.retain((cell, _) => not is_dropped(cell))
  @pins.retain((cell, _) => not is_dropped(cell))
}

pub fn Draft.new_id(edit self) -> Id {
  @next_id += 1
  @next_id - 1
}

// A label or a name as a draft keeps it. An accent that was typed as a separate mark is joined to
// its letter, so that é is never taken for e.
pub fn tidy(text: Str) -> Text { unicode.nfc(unicode.trim(text)) }

// Each item is still there, and of the same kind.
pub spec fn keeps_all(before: [Item], after: [Item]) -> Bool {
  every item in before {
    any other in after { other.id == item.id and other.kind == item.kind }
  }
}
