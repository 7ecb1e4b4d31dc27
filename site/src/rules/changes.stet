// How a language's key sequences differ from the previous release's, and how it's doing overall.
import ./keymap { Keymap }
import ./rows { Id, Row, Sequence, can_appear_together }

pub data Change { key item: Id, before: Sequence?, after: Sequence? }

pub data Tally { count: Size, out_of: Size }

// `reachable` and `kept` count commands, and `at_word_start` counts the letters of menus too.
pub data Summary { reachable: Tally, kept: Tally, at_word_start: Tally }

// Lists the commands that have lost the sequence they were released with, the most used first.
pub fn disturbed(keymap: Keymap) -> List<Change> {
  disturbed_rows(keymap)
    .map(row => Change { item: row.id, before: row.shipped, after: keymap.sequences.get(row.id) })
}

fn disturbed_rows(keymap: Keymap) -> List<Row> {
  claim every row in keymap.lettering.rows {
    result.has(row)
      == (not row.is_menu and row.shipped is some(was) and keymap.sequences.get(row.id) != was)
  }

  keymap.lettering.rows.filter(row => is_disturbed(row, keymap)).sorted_by(row => -row.uses)
}

pub fn is_disturbed(row: Row, keymap: Keymap) -> Bool {
  row.is_familiar() and row.shipped != keymap.sequences.get(row.id)
}

// Finds what someone will get by mistake if they type this item's old sequence out of habit. That
// includes a command that runs before they've finished typing.
pub fn hijackers(keymap: Keymap, item: Id) -> List<Row> {
  row = keymap.row(item) else return []
  habit = row.shipped else return []
  keymap.lettering.rows.filter(other => {
    sequence = keymap.sequences.get(other.id) else return false
    is_reached = if other.is_menu { habit == sequence } else { habit.starts_with(sequence) }
    is_reached and other.id != item and can_appear_together(row.condition, other.condition)
  })
}

pub fn summarize(keymap: Keymap) -> Summary {
  rows = keymap.lettering.rows
  commands = rows.filter(row => not row.is_menu)
  familiar = rows.filter(row => row.is_familiar())
  lettered = rows.filter(row => keymap.letter(row.id) is not none)
  Summary {
    reachable: tally(commands, row => keymap.sequences.has(row.id)),
    kept: tally(familiar, row => not is_disturbed(row, keymap)),
    at_word_start: tally(lettered, row => keymap.underlined(row.id).begins_word()),
  }
}

fn tally(rows: [Row], counts: fn(Row) -> Bool) -> Tally {
  Tally { count: rows.count(counts), out_of: rows.size }
}
