// Shipping a release, which makes today's sequences the familiar ones.
import ./draft { Cell, Draft }
import ./keymap { Keymap }
import ./rows { Id, Sequence }

// `keymaps` are those of the draft's design.
pub fn ship(edit draft: Draft, keymaps: [Keymap]) {
  draft.shipped = all_sequences(keymaps)
  draft.former_items.clear()
  draft.release += 1
}

fn all_sequences(keymaps: [Keymap]) -> Map<Cell, Sequence> {
  claim if keymaps.all_distinct(keymap => keymap.language) { records(result, keymaps) }

  var found = Map<Cell, Sequence>()
  for at, keymap in keymaps {
    invariant every cell, _ in found {
      any done in keymaps[..at] { done.language == cell.language }
    }

    invariant if keymaps.all_distinct(each => each.language) { records(found, keymaps[..at]) }

    for item, sequence in keymap.sequences {
      invariant every cell, _ in found {
        any done in keymaps[..at + 1] { done.language == cell.language }
      }

      invariant if keymaps.all_distinct(each => each.language) {
        records(found, keymaps[..at]) and every id: Id {
          found.get(Cell { item: id, language: keymap.language })
            == if _rest.has(id) { none } else { keymap.sequences.get(id) }
        }
      }

      found[Cell { item, language: keymap.language }] = sequence
    }
  }

  found
}

pub spec fn records(shipped: Map<Cell, Sequence>, keymaps: [Keymap]) -> Bool {
  every keymap in keymaps {
    every item: Id {
      shipped.get(Cell { item, language: keymap.language }) == keymap.sequences.get(item)
    }
  }
}
