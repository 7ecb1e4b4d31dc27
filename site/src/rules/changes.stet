// How a language's key sequences differ from the previous release's, and how it's doing overall.
import ./keymap { Keymap }
import ./rows { Condition, Id, Row, Sequence }

pub data Change { key item: Id, before: Sequence?, after: Sequence? }

pub data Tally { count: Size, out_of: Size }

// `reachable` and `kept` count commands, and `at_word_start` counts the letters of menus too.
pub data Summary { reachable: Tally, kept: Tally, at_word_start: Tally }

// Lists the commands that have lost the sequence they were released with, the most used first.
pub fn disturbed(keymap: Keymap) -> List<Change> {
  spec lost = keymap.lettering.rows.filter(row => has_lost_its_keys(row, keymap))
  claim is_permutation(result, lost.map(row => Change {
    item: row.id,
    before: row.shipped,
    after: keymap.sequences.get(row.id),
  }))

  disturbed_rows(keymap)
    .map(row => Change { item: row.id, before: row.shipped, after: keymap.sequences.get(row.id) })
}

fn disturbed_rows(keymap: Keymap) -> List<Row> {
  claim is_permutation(result, keymap.lettering.rows.filter(row => has_lost_its_keys(row, keymap)))
  claim every at in 1..result.size { result[at - 1].uses >= result[at].uses }

  keymap.lettering.rows.filter(row => is_disturbed(row, keymap)).sorted_by(row => -row.uses)
}

spec fn has_lost_its_keys(row: Row, keymap: Keymap) -> Bool {
  not row.is_menu and row.shipped is some(was) and keymap.sequences.get(row.id) != was
}

pub fn is_disturbed(row: Row, keymap: Keymap) -> Bool {
  claim result == has_lost_its_keys(row, keymap)

  row.is_familiar() and row.shipped != keymap.sequences.get(row.id)
}

// Whether typing `keys` gets the item that has this sequence. A command runs even if there are keys
// left over.
pub fn leads_to(keys: Str, sequence: Str, is_menu: Bool = false) -> Bool {
  if is_menu { keys == sequence } else { keys.starts_with(sequence) }
}

pub fn is_reached(row: Row, keys: Str, keymap: Keymap) -> Bool {
  keymap.sequences.get(row.id) is some(sequence) and leads_to(keys, sequence, is_menu: row.is_menu)
}

// Finds what someone will get by mistake if they type this item's old sequence out of habit.
pub fn hijackers(keymap: Keymap, item: Id) -> List<Row> {
  row = keymap.row(item) else return []
  habit = row.shipped else return []
  keymap.lettering.rows.filter(other => {
    is_reached(other, habit, keymap)
      and other.id != item
      and can_all_hold(conditions_on(keymap, item) + conditions_on(keymap, other.id))
  })
}

// An item's own condition, and those of the menus that it's in.
fn conditions_on(keymap: Keymap, item: Id) -> List<Condition> {
  var conditions = List<Condition>(), next: Id? = item
  while next is some(id) and keymap.row(id) is some(row) {
    if row.condition is some(condition) { conditions.push(condition) }
    next = row.parent
  }

  conditions
}

fn can_all_hold(conditions: [Condition]) -> Bool {
  conditions.all(condition => condition.states.any(state => {
    conditions.all(other => other.switch != condition.switch or other.states.has(state))
  }))
}

pub fn summarize(keymap: Keymap) -> Summary {
  // The figure for familiar sequences agrees with the list of those that were lost.
  claim result.kept.out_of
    == keymap.lettering.rows.count(row => not row.is_menu and row.shipped is not none)
  claim result.kept.out_of - result.kept.count == disturbed(keymap).size
  claim result.reachable.out_of == keymap.lettering.rows.count(row => not row.is_menu)
  claim result.reachable.count
    == keymap.lettering.rows.count(row => not row.is_menu and keymap.sequences.has(row.id))

  rows = keymap.lettering.rows
  familiar = rows.filter(row => row.is_familiar())
  prove familiar.count(row => is_disturbed(row, keymap))
    == rows.count(row => has_lost_its_keys(row, keymap))
  prove disturbed(keymap).size == rows.count(row => has_lost_its_keys(row, keymap))
  prove familiar.count(row => is_disturbed(row, keymap))
      + familiar.count(row => not is_disturbed(row, keymap))
    == familiar.size
  lettered = rows.filter(row => keymap.letter(row.id) is not none)
  Summary {
    reachable: Tally {
      count: keymap.commands_with_keys(),
      out_of: rows.count(row => not row.is_menu),
    },
    kept: tally(familiar, row => not is_disturbed(row, keymap)),
    at_word_start: tally(lettered, row => keymap.underlined(row.id).begins_word()),
  }
}

fn tally(rows: [Row], counts: fn(Row) -> Bool) -> Tally {
  Tally { count: rows.count(counts), out_of: rows.size }
}
