// Where the keys that people learned in the last release now lead.
import ./draft { Cell, Draft }
import ./keymap { Keymap }
import ./rows { Condition, Id, Row, Sequence }

// The old keys of a former command, which now reach something new. It's worked out for the page to
// list, and isn't saved. `reached` has all that the keys reach.
pub data MisleadingKeys { key item: Id, path: Text, keys: Sequence, reached: List<Row> }

// Whether typing `keys` gets the item that has this sequence. A command runs even if there are keys
// left over.
fn leads_to(keys: Str, sequence: Str, is_menu: Bool = false) -> Bool {
  if is_menu { keys == sequence } else { keys.starts_with(sequence) }
}

pub fn is_reached(row: Row, keys: Str, keymap: Keymap) -> Bool {
  keymap.sequences.get(row.id) is some(sequence) and leads_to(keys, sequence, is_menu: row.is_menu)
}

// Finds what someone will get by mistake if they type this item's old sequence out of habit. The
// item is still there, so it's known in which states they would, and a row that's never shown in
// those is left out.
pub fn hijackers(keymap: Keymap, item: Id) -> List<Row> {
  row = keymap.row(item) else return []
  habit = row.shipped else return []
  keymap.lettering.rows.filter(other => {
    is_reached(other, habit, keymap)
      and other.id != item
      and can_all_hold(conditions_on(keymap, item) + conditions_on(keymap, other.id))
  })
}

// An item's own condition, and those of the menus that it's in.
fn conditions_on(keymap: Keymap, item: Id) -> List<Condition> {
  var conditions = List<Condition>(), next: Id? = item
  while next is some(id) and keymap.row(id) is some(row) {
    if row.condition is some(condition) { conditions.push(condition) }
    next = row.parent
  }

  conditions
}

fn can_all_hold(conditions: [Condition]) -> Bool {
  conditions.all(condition => condition.states.any(state => {
    conditions.all(other => other.switch != condition.switch or other.states.has(state))
  }))
}

// Lists each released command that's been removed or made into a menu, if its old keys reach an
// item that they didn't in that release.
//
// Unlike `hijackers`, this ignores switches. A removed command's condition goes with it, so there's
// no telling in which states people typed its keys, and a guess might leave it off the list.
pub fn misleading_keys(draft: Draft, keymap: Keymap) -> List<MisleadingKeys> {
  claim every item: Id {
    (any listed in result { listed.item == item }) == is_gone_and_misleading(item, draft, keymap)
  }

  claim result.all_distinct(listed => listed.item)
  claim every listed in result {
    draft.shipped.get(Cell { item: listed.item, language: keymap.language }) == listed.keys
      and listed.reached
        == keymap.lettering.rows.filter(row => is_reached(row, listed.keys, keymap))
  }

  var found = List<MisleadingKeys>()
  for cell, former in draft.former_items {
    invariant found.all_distinct(listed => listed.item)
    invariant every item: Id {
      (any listed in found { listed.item == item })
        == (not _rest.has(Cell { item, language: keymap.language })
          and is_gone_and_misleading(item, draft, keymap))
    }

    if cell.language != keymap.language or former.kind != :command { continue }
    keys = draft.shipped.get(cell) else continue
    reached = keymap.lettering.rows.filter(row => is_reached(row, keys, keymap))
    if reached.any(row => not was_reached(row, keys, draft, keymap.language)) {
      found.push(MisleadingKeys { item: cell.item, path: former.path, keys, reached })
    }
  }

  found
}

pub spec fn is_gone_and_misleading(item: Id, draft: Draft, keymap: Keymap) -> Bool {
  cell = Cell { item, language: keymap.language }
  draft.former_items.get(cell)?.kind == :command
    and draft.shipped.get(cell) is some(keys)
    and any row in keymap.lettering.rows {
      is_reached(row, keys, keymap) and not was_reached(row, keys, draft, keymap.language)
    }
}

// With sharing, the keys may have reached other items in the release too.
pub fn was_reached(row: Row, keys: Str, draft: Draft, language: Id) -> Bool {
  is_menu = draft.released_kind(Cell { item: row.id, language }) == :menu
  row.shipped is some(sequence) and leads_to(keys, sequence, is_menu: is_menu)
}
