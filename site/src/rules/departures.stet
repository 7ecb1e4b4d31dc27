// Released commands that are gone, and where people's habits for them now lead.
import ./changes { is_reached, leads_to }
import ./draft { Cell, Draft }
import ./keymap { Keymap }
import ./rows { Id, Row, Sequence }

// `reached` has all that its old keys now reach.
pub data Gone { key item: Id, path: Text, keys: Sequence, reached: List<Row> }

// Lists each released command that's been removed or made into a menu, if its old keys reach an
// item that they didn't in that release.
pub fn gone_commands(draft: Draft, keymap: Keymap) -> List<Gone> {
  claim every item: Id {
    (any gone in result { gone.item == item }) == is_gone_and_misleading(item, draft, keymap)
  }

  claim result.all_distinct(gone => gone.item)
  claim every gone in result {
    draft.shipped.get(Cell { item: gone.item, language: keymap.language }) == gone.keys
      and gone.reached == keymap.lettering.rows.filter(row => is_reached(row, gone.keys, keymap))
  }

  var found = List<Gone>()
  for cell, departure in draft.departed {
    invariant found.all_distinct(gone => gone.item)
    invariant every item: Id {
      (any gone in found { gone.item == item })
        == (not _rest.has(Cell { item, language: keymap.language })
          and is_gone_and_misleading(item, draft, keymap))
    }

    if cell.language != keymap.language or departure.kind != :command { continue }
    keys = draft.shipped.get(cell) else continue
    reached = keymap.lettering.rows.filter(row => is_reached(row, keys, keymap))
    if reached.any(row => not was_reached(row, keys, draft, keymap.language)) {
      found.push(Gone { item: cell.item, path: departure.path, keys, reached })
    }
  }

  found
}

pub spec fn is_gone_and_misleading(item: Id, draft: Draft, keymap: Keymap) -> Bool {
  cell = Cell { item, language: keymap.language }
  draft.departed.get(cell)?.kind == :command
    and draft.shipped.get(cell) is some(keys)
    and any row in keymap.lettering.rows {
      is_reached(row, keys, keymap) and not was_reached(row, keys, draft, keymap.language)
    }
}

// With sharing, the keys may have reached other items in the release too.
pub fn was_reached(row: Row, keys: Str, draft: Draft, language: Id) -> Bool {
  is_menu = draft.released_kind(Cell { item: row.id, language }) == :menu
  row.shipped is some(sequence) and leads_to(keys, sequence, is_menu: is_menu)
}
