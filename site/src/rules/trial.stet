// What an edit would do to the key sequences, worked out without making it.
import ./changes { Change }
import ./design { Design }
import ./edits { Edit, apply }
import ./flaws { Flaw }
import ./keymap { Keymap, keymaps_of }
import ./rows { Row }

pub type Trial = allowed(Outcome) | refused(Flaw)

// `keymaps` and `changes` each have an entry for every language.
pub data Outcome { design: Design, keymaps: List<Keymap>, changes: List<List<Change>> }

// `now` has the keymaps of the design as it stands. The edit mustn't remove a language, and one
// that it adds has no sequences to change.
pub fn try_out(design: Design, now: [Keymap], change: Edit) -> Trial {
  require now.size == design.draft.languages.size

  // What's previewed is what the edit will do.
  claim (result is :allowed(_)) == (apply(design, change) succeeds)
  claim if result is :allowed(outcome) {
    outcome.design == apply(design, change)
      and outcome.keymaps == keymaps_of(outcome.design)
      and outcome.changes.size == outcome.keymaps.size
      and every at, changes in outcome.changes {
        if at < now.size {
          are_the_changes(changes, now[at], outcome.keymaps[at])
        } else {
          changes.is_empty()
        }
      }
  }

  edited = apply(design, change) catch flaw { return :refused(flaw) }
  keymaps = keymaps_of(edited)
  changes = List.filled_by(keymaps.size, at => if at < now.size {
    differences(now[at], keymaps[at])
  } else {
    []
  })

  :allowed(Outcome { design: edited, keymaps, changes })
}

// There's one for each row whose sequence differs, and for no other.
pub spec fn are_the_changes(changes: [Change], before: Keymap, after: Keymap) -> Bool {
  changed =
    before.lettering.rows.filter(row => before.sequences.get(row.id) != after.sequences.get(row.id))
  is_permutation(changes.map(change => change.item), changed.map(row => row.id))
    and every change in changes {
      change.before == before.sequences.get(change.item)
        and change.after == after.sequences.get(change.item)
    }
}

fn differences(before: Keymap, after: Keymap) -> List<Change> {
  claim are_the_changes(result, before, after)

  changed_rows(before, after).map(row => Change {
    item: row.id,
    before: before.sequences.get(row.id),
    after: after.sequences.get(row.id),
  })
}

fn changed_rows(before: Keymap, after: Keymap) -> List<Row> {
  claim is_permutation(
    result,
    before.lettering.rows.filter(
      row => before.sequences.get(row.id) != after.sequences.get(row.id)
    ),
  )
  claim every at in 1..result.size { result[at - 1].uses >= result[at].uses }

  before.lettering.rows
    .filter(row => before.sequences.get(row.id) != after.sequences.get(row.id))
    .sorted_by(row => -row.uses)
}
