// How a language's key sequences differ from the previous release's, and how it's doing overall.
import ./keymap { Keymap }
import ./rows { Id, Row, Sequence }

pub data Change { key item: Id, before: Sequence?, after: Sequence? }

pub data Tally { count: Size, out_of: Size }

// `reachable` and `kept` count commands, and `at_word_start` counts the letters of menus too.
pub data Summary { reachable: Tally, kept: Tally, at_word_start: Tally }

// Lists the commands that have lost the sequence they were released with, the most used first.
pub fn disturbed(keymap: Keymap) -> List<Change> {
  spec lost = keymap.lettering.rows.filter(row => has_lost_its_keys(row, keymap))
  claim is_permutation(result, lost.map(row => Change {
    item: row.id,
    before: row.shipped,
    after: keymap.sequences.get(row.id),
  }))

  disturbed_rows(keymap)
    .map(row => Change { item: row.id, before: row.shipped, after: keymap.sequences.get(row.id) })
}

fn disturbed_rows(keymap: Keymap) -> List<Row> {
  claim is_permutation(result, keymap.lettering.rows.filter(row => has_lost_its_keys(row, keymap)))
  claim every at in 1..result.size { result[at - 1].uses >= result[at].uses }

  keymap.lettering.rows.filter(row => is_disturbed(row, keymap)).sorted_by(row => -row.uses)
}

spec fn has_lost_its_keys(row: Row, keymap: Keymap) -> Bool {
  not row.is_menu and row.shipped is some(was) and keymap.sequences.get(row.id) != was
}

pub fn is_disturbed(row: Row, keymap: Keymap) -> Bool {
  claim result == has_lost_its_keys(row, keymap)

  row.is_familiar() and row.shipped != keymap.sequences.get(row.id)
}

pub fn summarize(keymap: Keymap) -> Summary {
  // The figure for familiar sequences agrees with the list of those that were lost.
  claim result.kept.out_of
    == keymap.lettering.rows.count(row => not row.is_menu and row.shipped is not none)
  claim result.kept.out_of - result.kept.count == disturbed(keymap).size
  claim result.reachable.out_of == keymap.lettering.rows.count(row => not row.is_menu)
  claim result.reachable.count
    == keymap.lettering.rows.count(row => not row.is_menu and keymap.sequences.has(row.id))

  rows = keymap.lettering.rows
  familiar = rows.filter(row => row.is_familiar())
  prove familiar.count(row => is_disturbed(row, keymap))
    == rows.count(row => has_lost_its_keys(row, keymap))
  prove disturbed(keymap).size == rows.count(row => has_lost_its_keys(row, keymap))
  prove familiar.count(row => is_disturbed(row, keymap))
      + familiar.count(row => not is_disturbed(row, keymap))
    == familiar.size
  lettered = rows.filter(row => keymap.letter(row.id) is not none)
  Summary {
    reachable: Tally {
      count: keymap.commands_with_keys(),
      out_of: rows.count(row => not row.is_menu),
    },
    kept: tally(familiar, row => not is_disturbed(row, keymap)),
    at_word_start: tally(lettered, row => keymap.underlined(row.id).begins_word()),
  }
}

fn tally(rows: [Row], counts: fn(Row) -> Bool) -> Tally {
  Tally { count: rows.count(counts), out_of: rows.size }
}
