// All that a merge would do, worked out without making it.
import ./changes { Change, summarize }
import ./comparison { Comparison, compare }
import ./counterparts { Pair }
import ./design { Design }
import ./draft { Cell, Draft }
import ./flaws { Flaw }
import ./keymap { Keymap }
import ./letters { Letter }
import ./merge { Merge, merge_into }
import ./outline { Line }
import ./rows { Id, Row, pins_clash }
import ./trial { try_out }

// `rivals` are the siblings that would be seen with it, and are pinned to the same letter.
pub data BrokenPin { key cell: Cell, letter: Letter, is_in_label: Bool, rivals: List<Id> }

// One language's letters after the merge. `keyless` counts the commands that have no sequence.
pub data NewKeys { keymap: Keymap, changes: List<Change>, keyless: Int }

pub type Verdict = allowed(List<NewKeys>) | barred(List<BrokenPin>) | refused(Flaw)

// `lines` has the number of each item's line, and `pairs` has those of the merge's that hold.
pub data Forecast {
  merge: Merge,
  after: Draft,
  lines: Map<Id, Int>,
  pairs: List<Pair>,
  skipped: List<Line>,
  comparison: Comparison,
  verdict: Verdict,
  changes_nothing: Bool,
}

// `now` has the keymaps of the design as it stands.
pub fn forecast(design: Design, now: [Keymap], merge: Merge) -> Forecast fails Flaw {
  require now.size == design.draft.languages.size

  var after = copy design.draft
  matches = merge_into(edit after, merge)
  Forecast {
    merge,
    after,
    lines: Map.of_pairs(matches.items.map((line, item) => (item, line))),
    pairs: matches.pairs,
    skipped: merge.outline.lines.filter(
      line => line.kind != :divider and not matches.items.has(line.number)
    ),
    comparison: compare(design.draft, after),
    verdict: verdict_on(design, now, merge, after),
    changes_nothing: after == design.draft,
  }
}

fn verdict_on(design: Design, now: [Keymap], merge: Merge, after: Draft) -> Verdict {
  require now.size == design.draft.languages.size

  broken = after.languages.flat_map(language => broken_pins(after.rows(language.id), language.id))
  if not broken.is_empty() { return :barred(broken) }
  match try_out(design, now, :merge(merge)) {
    :refused(flaw) => :refused(flaw)
    :allowed(outcome) => :allowed(
      List.filled_by(outcome.keymaps.size, at => new_keys(outcome.keymaps[at], outcome.changes[at]))
    )
  }
}

fn broken_pins(rows: [Row], language: Id) -> List<BrokenPin> {
  rows.filter_map(row => broken_pin(row, rows, language))
}

fn broken_pin(row: Row, rows: [Row], language: Id) -> BrokenPin? {
  pin = BrokenPin {
    cell: Cell { item: row.id, language },
    letter: try row.pin,
    is_in_label: row.is_pin_in_label(),
    rivals: rows.filter(other => pins_clash(row, other)).map(other => other.id),
  }

  if pin.is_in_label and pin.rivals.is_empty() { none } else { pin }
}

// An item that's removed is listed as that, and not as losing its keys.
fn new_keys(keymap: Keymap, changes: [Change]) -> NewKeys {
  reachable = summarize(keymap).reachable
  NewKeys {
    keymap,
    changes: changes.filter(change => keymap.row(change.item) is not none),
    keyless: Int(reachable.out_of) - reachable.count,
  }
}
