// How items leave a draft, whether by Delete or by a merge.
import ./draft { Cell, Draft, FormerItem, Item, Kind }
import ./rows { Id }

// Deletes an item, and all that's inside it.
pub fn remove(edit draft: Draft, id: Id) {
  proved require draft.items.all_distinct(item => item.id)
  claim is_removal_of(id, old draft, draft)

  below = draft.items_below(id)
  gone = Set.of([id] + below.map(item => item.id))
  prove every item in below { item.parent is some(menu) and gone.has(menu) }
  prove every item in draft.items {
    if gone.has(item.id) { item.id == id or below.has(item) }
  }

  replace_items(edit draft, draft.items.filter(item => not gone.has(item.id)))
}

// The item goes, and any other only goes if its menu does.
pub spec fn is_removal_of(id: Id, before: Draft, after: Draft) -> Bool {
  after.item(id) is none and every item in before.items {
    after.items.has(item)
      or item.id == id
      or (item.parent is some(menu) and after.item(menu) is none)
  }
}

// Every edit that may remove an item or change its kind does so here. An item that goes takes its
// labels and pins with it, but its released sequences stay, with a record of what it was.
pub fn replace_items(edit draft: Draft, take items: List<Item>) {
  claim identical(draft, Draft {
    ..old draft,
    items,
    labels: draft.labels,
    pins: draft.pins,
    former_items: draft.former_items,
  })

  claim every cell: Cell { keeps_released_kind(old draft, draft, cell) }
  claim every cell: Cell {
    (draft.pins.get(cell) == (old draft.pins).get(cell)
        and draft.labels.get(cell) == (old draft.labels).get(cell))
      or (draft.item(cell.item) is none and not draft.pins.has(cell))
  }

  kept = Set.of(items.map(item => item.id))
  gone = Set.of(draft.items.map(item => item.id).filter(id => not kept.has(id)))
  draft.former_items = former_items_after(draft, items)
  draft.items = items
  draft.drop_labels_and_pins(cell => gone.has(cell.item))
}

// Returns what `former_items` has to be once an edit leaves the draft with these items.
fn former_items_after(before: Draft, items: [Item]) -> Map<Cell, FormerItem> {
  claim every cell, _ in before.shipped {
    if before.released_kind(cell) is some(kind) {
      match result.get(cell) {
        some(former) => former.kind == kind
        none => items.first_where(item => item.id == cell.item)?.kind == kind
      }
    }
  }

  var former_items = copy before.former_items
  (kinds_before, kinds_after) = (kinds_of(before.items), kinds_of(items))
  for cell, _ in before.shipped {
    kind = before.former_items.get(cell)?.kind else kinds_before.get(cell.item) else continue
    if kinds_after.get(cell.item) == kind {
      _ = former_items.swap_remove(cell)
    } else if not former_items.has(cell) {
      former_items[cell] = FormerItem { kind, path: before.path(cell.item, cell.language) }
    }
  }

  former_items
}

pub spec fn keeps_released_kind(before: Draft, after: Draft, cell: Cell) -> Bool {
  if before.shipped.has(cell) and before.released_kind(cell) is some(kind) {
    after.released_kind(cell) == kind
  }
}

fn kinds_of(items: [Item]) -> Map<Id, Kind> {
  claim every id: Id {
    result.get(id) == items.first_where(item => item.id == id)?.kind
  }

  var kinds = Map<Id, Kind>()
  for item in items {
    if not kinds.has(item.id) { kinds[item.id] = item.kind }
  }

  kinds
}
