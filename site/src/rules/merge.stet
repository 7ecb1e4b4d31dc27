// Takes an outline into a draft, without disturbing what an outline can't say.
import ./counterparts { Matches, Pair, match_lines }
import ./draft { Cell, Draft, Item, Language }
import ./edits { forget }
import ./flaws { Flaw }
import ./outline { Line, Outline }
import ./rows { Id, Uses }

// An update makes the menus those of the outline. Taking its translations leaves them as they are.
pub type Way = update(pairs: List<Pair>) | translations

pub data Merge { way: Way, outline: Outline }

// Returns the item that each line ends up as, including those that are added. The draft may be left
// with pins that don't fit.
pub fn merge_into(edit draft: Draft, merge: Merge) -> Matches fails Flaw {
  if merge.outline.languages.first() != draft.languages[0].name { fail Flaw.damaged }

  lines = merge.outline.lines
  var matches = match_lines(draft, lines, if merge.way is :update(pairs) { pairs } else { [] })
  if merge.way is :update(_) { update_items(edit draft, lines, edit matches.items) }

  columns = match_columns(edit draft, merge.outline.languages)
  set_labels(edit draft.labels, lines, matches.items, columns)
  set_counts(edit draft.items, lines, matches.items)
  matches
}

fn update_items(edit draft: Draft, lines: [Line], edit ids: Map<Int, Id>) {
  var items = List<Item>()
  for line in lines {
    if not ids.has(line.number) { ids[line.number] = draft.new_id() }
    items.push(placed(draft.items, ids[line.number], line, line.parent.map(above => ids[above])))
  }

  kept = Set.of(items.map(item => item.id))
  gone = Set.of(draft.items.map(item => item.id).filter(id => not kept.has(id)))
  forget(edit draft, cell => gone.has(cell.item))

  // Only the order of siblings means anything, so any other difference isn't worth an edit.
  if items.group_by(item => item.parent) != draft.items.group_by(item => item.parent) {
    draft.items = items
  }
}

// The item with this id, or else a new one, as its line leaves it.
fn placed(mine: [Item], id: Id, line: Line, parent: Id?) -> Item {
  item = mine.first_where(it => it.id == id) else return Item { id, parent, kind: line.kind }
  is_empty_menu = item.kind == :menu and not mine.any(other => other.parent == id)
  Item { ..item, parent, kind: if is_empty_menu { :menu } else { line.kind } }
}

// Returns each column's language, and adds one for any column that's left over.
fn match_columns(edit draft: Draft, names: [Text]) -> List<Id> {
  var columns = List<Id>()
  for name in names {
    match draft.languages.first_where(it => it.name == name and not columns.has(it.id))?.id {
      some(id) => columns.push(id)
      none => {
        id = draft.new_id()
        draft.languages.push(Language { id, name })
        columns.push(id)
      }
    }
  }

  columns
}

fn set_labels(edit labels: Map<Cell, Text>, lines: [Line], ids: Map<Int, Id>, columns: [Id]) {
  for line in lines {
    item = ids.get(line.number) else continue
    for at, marked in line.cells {
      if not marked.label.is_empty() { labels[Cell { item, language: columns[at] }] = marked.label }
    }
  }
}

// Only a command has a count.
fn set_counts(edit items: List<Item>, lines: [Line], ids: Map<Int, Id>) {
  var counts = Map<Id, Uses>()
  for line in lines {
    if ids.get(line.number) is some(id) and line.uses is some(uses) { counts[id] = uses }
  }

  for edit item in items {
    if item.kind == :command and counts.get(item.id) is some(uses) { item.uses = uses }
  }
}
