// Takes an outline into a draft, without disturbing what an outline can't say.
import ./counterparts { Matches, Pair, match_lines }
import ./draft { Cell, Draft, Item, Language }
import ./flaws { Flaw }
import ./outline { Line, Outline }
import ./removal { keeps_released_kind, replace_items }
import ./rows { Id, Uses }

// An update makes the menus those of the outline. Taking its translations leaves them as they are.
pub type Way = update(pairs: List<Pair>) | translations

pub data Merge { way: Way, outline: Outline }

// `matches` has the item that each line ends up as, including those that are added. The draft may
// have pins that don't fit.
pub data Merged { draft: Draft, matches: Matches }

pub fn merged(before: Draft, merge: Merge) -> Merged fails Flaw {
  proved require before.items.all_distinct(item => item.id)
  claim if succeeds {
    result.draft.switches == before.switches
      and result.draft.release == before.release
      and result.draft.languages.starts_with(before.languages)
      and keeps_conditions(before.items, result.draft.items)
      and (if merge.way is :translations { keeps_places(before.items, result.draft.items) })
  }

  claim if succeeds {
    result.draft.shipped == before.shipped
      and every cell: Cell { keeps_released_kind(before, result.draft, cell) }
  }

  // Pins only change by going with an item that an update removes.
  claim if succeeds {
    every cell: Cell {
      result.draft.pins.get(cell) == before.pins.get(cell)
        or (merge.removes(cell.item, result.draft) and not result.draft.pins.has(cell))
    }
  }

  // So do labels, or else by a filled cell on their item's own line.
  claim if succeeds {
    every cell: Cell {
      result.draft.labels.get(cell) == before.labels.get(cell)
        or merge.removes(cell.item, result.draft)
        or is_from_its_line(cell, result.draft.labels, merge.outline.lines, result.matches.items)
    }
  }

  if merge.outline.languages.first() != before.languages[0].name { fail Flaw.damaged }

  lines = merge.outline.lines
  var draft = copy before
  var matches = match_lines(draft, lines, if merge.way is :update(pairs) { pairs } else { [] })
  var items = match merge.way {
    :update(_) => updated_items(edit draft, lines, edit matches.items)
    :translations => copy draft.items
  }

  set_counts(edit items, lines, matches.items)
  replace_items(edit draft, items)

  columns = match_columns(edit draft, merge.outline.languages)
  set_labels(edit draft.labels, lines, matches.items, columns)
  Merged { draft, matches }
}

spec fn is_from_its_line(
  cell: Cell,
  labels: Map<Cell, Text>,
  lines: [Line],
  ids: Map<Int, Id>,
) -> Bool {
  any line in lines {
    ids.get(line.number) == cell.item and has_filled_cell(line, labels.get(cell))
  }
}

spec fn Merge.removes(self, item: Id, after: Draft) -> Bool {
  @way is :update(_) and after.item(item) is none
}

pub spec fn Merge.has_label(self, label: Text?) -> Bool {
  any line in @outline.lines { has_filled_cell(line, label) }
}

spec fn has_filled_cell(line: Line, label: Text?) -> Bool {
  any marked in line.cells { not marked.label.is_empty() and label == marked.label }
}

pub spec fn keeps_conditions(before: [Item], after: [Item]) -> Bool {
  every was in before {
    every now in after {
      if now.id == was.id { now.condition == was.condition }
    }
  }
}

// The same items are in the same order, and only their counts may differ.
pub spec fn keeps_places(before: [Item], after: [Item]) -> Bool {
  after.size == before.size
    and every at, was in before { after[at] == Item { ..was, uses: after[at].uses } }
}

// Returns the items that the lines stand for. A line that matches none is given a new id.
fn updated_items(edit draft: Draft, lines: [Line], edit ids: Map<Int, Id>) -> List<Item> {
  proved require draft.items.all_distinct(item => item.id)
  claim keeps_conditions(draft.items, result)
  claim identical(draft, Draft { ..old draft, next_id: draft.next_id })

  var items = List<Item>()
  for line in lines {
    if not ids.has(line.number) { ids[line.number] = draft.new_id() }
    items.push(placed(draft.items, ids[line.number], line, line.parent.map(above => ids[above])))
  }

  // Only the order of siblings means anything, so any other difference isn't worth an edit.
  is_same = items.group_by(item => item.parent) == draft.items.group_by(item => item.parent)
  if is_same { draft.items } else { items }
}

// The item with this id, or else a new one, as its line leaves it.
fn placed(mine: [Item], id: Id, line: Line, parent: Id?) -> Item {
  item = mine.first_where(it => it.id == id) else return Item { id, parent, kind: line.kind }
  is_empty_menu = item.kind == :menu and not mine.any(other => other.parent == id)
  Item { ..item, parent, kind: if is_empty_menu { :menu } else { line.kind } }
}

// Returns each column's language, and adds one for any column that's left over.
fn match_columns(edit draft: Draft, names: [Text]) -> List<Id> {
  claim identical(draft, Draft { ..old draft, languages: draft.languages, next_id: draft.next_id })
  claim draft.languages.starts_with(old draft.languages)

  var columns = List<Id>()
  for name in names {
    match draft.languages.first_where(it => it.name == name and not columns.has(it.id))?.id {
      some(id) => columns.push(id)
      none => {
        id = draft.new_id()
        draft.languages.push(Language { id, name })
        columns.push(id)
      }
    }
  }

  columns
}

fn set_labels(edit labels: Map<Cell, Text>, lines: [Line], ids: Map<Int, Id>, columns: [Id]) {
  claim every cell: Cell {
    labels.get(cell) == (old labels).get(cell) or is_from_its_line(cell, labels, lines, ids)
  }

  for line in lines {
    item = ids.get(line.number) else continue
    for at, marked in line.cells {
      if not marked.label.is_empty() { labels[Cell { item, language: columns[at] }] = marked.label }
    }
  }
}

// Only a command has a count.
fn set_counts(edit items: List<Item>, lines: [Line], ids: Map<Int, Id>) {
  claim keeps_places(old items, items)

  var counts = Map<Id, Uses>()
  for line in lines {
    if ids.get(line.number) is some(id) and line.uses is some(uses) { counts[id] = uses }
  }

  for edit item in items {
    if item.kind == :command and counts.get(item.id) is some(uses) { item.uses = uses }
  }
}
