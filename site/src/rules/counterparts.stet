// Which of a design's items each line of an outline stands for.
import ./draft { Draft, Item }
import ./outline { Line }
import ./rows { Id }

// A designer's word that the line with this number is this item.
pub data Pair { key line: Int, item: Id }

// `items` has the item of each line that matches one, by the line's number. `pairs` has those of
// the designer's that hold.
pub data Matches { items: Map<Int, Id> = Map(), pairs: List<Pair> = [] }

// A pair only holds if, after those before it, neither its line nor its item has a match.
pub fn match_lines(draft: Draft, lines: [Line], pairs: [Pair]) -> Matches {
  var items = match_unique_labels(draft, lines), held = List<Pair>()
  siblings = draft.items.group_by(item => (item.parent, label_of(item, draft)))
  match_within_menus(edit items, lines, siblings)
  for pair in pairs {
    if is_open(pair, draft, lines, items) {
      items[pair.line] = pair.item
      held.push(pair)
      match_within_menus(edit items, lines, siblings)
    }
  }

  Matches { items, pairs: held }
}

// Dividers have no label, so they pair in order within a menu, as any other repeats do.
fn label_of(item: Item, draft: Draft) -> Text {
  if item.kind == :divider { "" } else { draft.label(item.id, draft.first_language()) }
}

// Rule 1: a label that's on just one line and just one item matches wherever each is.
fn match_unique_labels(draft: Draft, lines: [Line]) -> Map<Int, Id> {
  mine = draft.items.group_by(item => label_of(item, draft))
  var items = Map<Int, Id>()
  for label, alike in lines.group_by(line => line.label()) {
    if not label.is_empty() and alike is [line] and mine.get(label) is some([item]) {
      items[line.number] = item.id
    }
  }

  items
}

// Rule 2: any other line matches the first free item with its label in the menu that its own menu
// matched. A menu's line comes before those in it, so one pass does every level.
fn match_within_menus(
  edit items: Map<Int, Id>,
  lines: [Line],
  siblings: Map<(Id?, Text), List<Item>>,
) {
  var taken = Set.of(items.values())
  for line in lines {
    if items.has(line.number) { continue }
    menu: Id? = if line.parent is some(above) { items.get(above) else continue } else { none }
    alike = siblings.get((menu, line.label())) else continue
    item = alike.first_where(it => not taken.has(it.id)) else continue
    items[line.number] = item.id
    taken.add(item.id)
  }
}

fn is_open(pair: Pair, draft: Draft, lines: [Line], items: Map<Int, Id>) -> Bool {
  lines.any(line => line.number == pair.line and line.kind != :divider)
    and draft.items.any(item => item.id == pair.item and item.kind != :divider)
    and not items.any((line, item) => line == pair.line or item == pair.item)
}
