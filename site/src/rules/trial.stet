// What an edit would do to the key sequences, worked out without making it.
import ./changes { Change }
import ./design { Design }
import ./edits { Edit, apply }
import ./flaws { Flaw }
import ./keymap { Keymap, keymaps_of }
import ./rows { Row }

pub type Trial = allowed(Outcome) | refused(Flaw)

// `keymaps` and `changes` each have an entry for every language.
pub data Outcome { design: Design, keymaps: List<Keymap>, changes: List<List<Change>> }

// `now` has the keymaps of the design as it stands. The edit mustn't add or remove a language.
pub fn try_out(design: Design, now: [Keymap], change: Edit) -> Trial {
  edited = apply(design, change) catch flaw { return :refused(flaw) }
  keymaps = keymaps_of(edited)
  changes = List.filled_by(keymaps.size, at => differences(now[at], keymaps[at]))
  :allowed(Outcome { design: edited, keymaps, changes })
}

fn differences(before: Keymap, after: Keymap) -> List<Change> {
  changed_rows(before, after).map(row => Change {
    item: row.id,
    before: before.sequences.get(row.id),
    after: after.sequences.get(row.id),
  })
}

fn changed_rows(before: Keymap, after: Keymap) -> List<Row> {
  claim every row in before.lettering.rows {
    result.has(row) == (before.sequences.get(row.id) != after.sequences.get(row.id))
  }

  before.lettering.rows
    .filter(row => before.sequences.get(row.id) != after.sequences.get(row.id))
    .sorted_by(row => -row.uses)
}
