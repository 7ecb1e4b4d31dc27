// The rules that `apply` is proved to keep, whichever edit it makes. Nothing here runs.
part of edits

// Only a command or a menu can be pinned, and only in one of the languages.
spec fn pinning_sets_its_pin(change: Edit, before: Draft, after: Draft) -> Bool {
  if change is :pin(cell, letter) { after.pins.get(cell) == letter and before.has_cell(cell) }
}

spec fn a_new_pin_is_offered(change: Edit, after: Draft) -> Bool {
  if change is :pin(cell, some(_)) { not has_unoffered_pin(after, cell) }
}

// A pin is only on a letter that isn't offered if it was already, as in a design that was saved
// earlier.
spec fn offered_pins_stay_offered(before: Draft, after: Draft) -> Bool {
  every cell: Cell {
    if has_unoffered_pin(after, cell) { has_unoffered_pin(before, cell) }
  }
}

spec fn has_unoffered_pin(draft: Draft, cell: Cell) -> Bool {
  draft.pins.get(cell) is some(letter)
    and not is_offered_by(letter, draft.label(cell.item, cell.language))
}

// No pin comes, goes or changes, unless it's the one that was edited, or is deleted with its item
// or its language.
spec fn other_pins_stay(change: Edit, before: Draft, after: Draft) -> Bool {
  every cell: Cell {
    after.pins.get(cell) == before.pins.get(cell)
      or (change is :pin(pinned, _) and pinned == cell)
      or (deletes(change, cell, after) and not after.pins.has(cell))
  }
}

// No label is lost or reworded, unless it's the one that was edited, gives way to a filled cell of
// a merged outline, borrows a letter, or goes with its item or its language. An id that hasn't been
// given out yet is no item's.
spec fn other_labels_stay(change: Edit, before: Draft, after: Draft) -> Bool {
  every cell: Cell {
    after.labels.get(cell) == before.labels.get(cell)
      or (change is :relabel(edited, _) and edited == cell)
      or (change is :merge(merge) and merge.has_label(after.labels.get(cell)))
      or change == :borrow_letters(cell.language)
      or deletes(change, cell, after)
      or cell.item == before.next_id
  }
}

spec fn deletes(change: Edit, cell: Cell, after: Draft) -> Bool {
  (removes_items(change) and after.item(cell.item) is none)
    or change == :remove_language(cell.language)
}

spec fn removes_items(change: Edit) -> Bool {
  change is :remove(_) or (change is :merge(merge) and merge.way is :update(_))
}

spec fn shipping_records_what_showed(change: Edit, before: Design, after: Draft) -> Bool {
  if change == :ship {
    records(after.shipped, keymaps_of(before)) and after.former_items.is_empty()
  }
}

// The record of a release outlasts its items, and only goes with its language.
spec fn other_edits_keep_the_release(change: Edit, before: Draft, after: Draft) -> Bool {
  change == :ship or every cell: Cell {
    if change == :remove_language(cell.language) {
      not after.shipped.has(cell)
    } else {
      after.shipped.get(cell) == before.shipped.get(cell)
        and if change is :remove(_) | :merge(_) {
          keeps_released_kind(before, after, cell)
        } else {
          after.former_items.get(cell) == before.former_items.get(cell)
        }
    }
  }
}

spec fn delete_takes_only_its_item(change: Edit, before: Draft, after: Draft) -> Bool {
  if change is :remove(id) { is_removal_of(id, before, after) }
}

// No edit loses an item or changes its kind, except Delete and an update of the menus.
spec fn other_edits_keep_every_item(change: Edit, before: Draft, after: Draft) -> Bool {
  removes_items(change) or keeps_all(before.items, after.items)
}

// A merge leaves the switches, the release's number and each kept item's condition alone, and only
// adds to the languages. Taking translations adds, moves and removes no item.
spec fn a_merge_leaves_the_rest_alone(change: Edit, before: Draft, after: Draft) -> Bool {
  if change is :merge(merge) {
    after.switches == before.switches
      and after.release == before.release
      and after.languages.starts_with(before.languages)
      and keeps_conditions(before.items, after.items)
      and (if merge.way is :translations { keeps_places(before.items, after.items) })
  }
}

spec fn borrowing_only_adds_letters(change: Edit, before: Design, after: Design) -> Bool {
  if change is :borrow_letters(language) { only_borrows(before, after, language) }
}

// Nothing changes but labels in this language. Each of those offered no letter, and gains the one
// that its item has in the first language, which the item then has here too.
spec fn only_borrows(before: Design, after: Design, language: Id) -> Bool {
  at = before.draft.languages.find_where(it => it.id == language) else return false
  identical(after.draft, Draft { ..before.draft, labels: after.draft.labels })
    and every cell: Cell {
      after.draft.labels.get(cell) == before.draft.labels.get(cell)
        or (cell.language == language
          and at > 0
          and Keymap(before, 0).letter(cell.item) is some(letter)
          and is_owed(cell.item, letter, Keymap(before, 0), Keymap(before, at))
          and after.draft.labels.get(cell)
            == with_letter(before.draft.label(cell.item, language), letter)
          and Keymap(after, at).letter(cell.item) == letter)
    }
}
