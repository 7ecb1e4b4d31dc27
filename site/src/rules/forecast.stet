// All that a merge would do, worked out without making it.
import ./changes { Change }
import ./comparison { Comparison, compare }
import ./counterparts { Pair }
import ./design { Design }
import ./draft { Draft }
import ./edits { apply }
import ./flaws { Flaw }
import ./keymap { Keymap, keymaps_of }
import ./merge { Merge, Merged, merged }
import ./outline { Line }
import ./pins { BrokenPin, are_the_broken_pins, broken_pins, first_no_longer_offered, pins_fit }
import ./rows { Id }
import ./trial { are_the_changes, try_out }

// One language's letters after the merge. `without_keys` counts commands.
pub data NewKeys { keymap: Keymap, changes: List<Change>, without_keys: Int }

pub type Verdict = allowed(List<NewKeys>) | barred(List<BrokenPin>) | refused(Flaw)

// `lines` has the number of each item's line, and `pairs` has those of the merge's that hold.
pub data Forecast {
  merge: Merge,
  after: Draft,
  lines: Map<Id, Int>,
  pairs: List<Pair>,
  skipped: List<Line>,
  comparison: Comparison,
  verdict: Verdict,
  changes_nothing: Bool,
}

// `now` has the keymaps of the design as it stands.
pub fn forecast(design: Design, now: [Keymap], merge: Merge) -> Forecast fails Flaw {
  require now.size == design.draft.languages.size
  claim if succeeds {
    result.merge == merge
      and result.comparison == compare(design.draft, result.after)
      and result.changes_nothing == (result.after == design.draft)
      and is_true_of(result.verdict, now, design.draft, result.after)
  }

  // What's previewed is what Apply will do, and it's allowed just if Apply would go through.
  claim if apply(design, :merge(merge)) returns _ { succeeds and result.verdict is :allowed(_) }
  claim if succeeds and result.verdict is :allowed(languages) {
    apply(design, :merge(merge)) succeeds
      and identical(result.after, apply(design, :merge(merge)).draft)
      and languages.map(keys => keys.keymap) == keymaps_of(apply(design, :merge(merge)))
  }

  Merged { draft: after, matches } = merged(design.draft, merge)
  Forecast {
    merge,
    after,
    lines: Map.of_pairs(matches.items.map((line, item) => (item, line))),
    pairs: matches.pairs,
    skipped: merge.outline.lines.filter(
      line => line.kind != :divider and not matches.items.has(line.number)
    ),
    comparison: compare(design.draft, after),
    verdict: verdict_on(design, now, merge, after),
    changes_nothing: after == design.draft,
  }
}

spec fn is_true_of(verdict: Verdict, now: [Keymap], before: Draft, after: Draft) -> Bool {
  match verdict {
    :allowed(languages) => every at, keys in languages {
      keys.counts_those_without_keys()
        and if at < now.size {
          keys.has_the_changes_since(now[at])
        } else {
          keys.changes.is_empty()
        }
    }
    :barred(pins) => not pins.is_empty() and are_the_broken_pins(pins, before, after)
    :refused(_) => are_the_broken_pins([], before, after)
  }
}

spec fn NewKeys.counts_those_without_keys(self) -> Bool {
  @without_keys
    == @keymap.lettering.rows.count(row => not row.is_menu and not @keymap.sequences.has(row.id))
}

// It has each kept item whose sequence differs, with its old and new keys, and nothing else.
spec fn NewKeys.has_the_changes_since(self, before: Keymap) -> Bool {
  every change: Change {
    @changes.has(change)
      == (before.row(change.item) is not none
        and @keymap.row(change.item) is not none
        and change.before == before.sequences.get(change.item)
        and change.after == @keymap.sequences.get(change.item)
        and change.before != change.after)
  }
}

fn verdict_on(design: Design, now: [Keymap], merge: Merge, after: Draft) -> Verdict {
  require now.size == design.draft.languages.size
  claim is_true_of(result, now, design.draft, after)
  claim if result is :allowed(languages) {
    apply(design, :merge(merge)) succeeds
      and languages.map(keys => keys.keymap) == keymaps_of(apply(design, :merge(merge)))
  }

  claim if result is :barred(_) {
    first_no_longer_offered(design.draft, after) is not none
      or any language in after.languages { not pins_fit(after.rows(language.id)) }
  }

  claim if result is :refused(_) { apply(design, :merge(merge)) fails }

  broken = broken_pins(design.draft, after)
  if not broken.is_empty() { return :barred(broken) }
  match try_out(design, now, :merge(merge)) {
    :refused(flaw) => :refused(flaw)
    :allowed(outcome) => :allowed(
      List.filled_by(outcome.keymaps.size, at => new_keys(outcome.keymaps[at], outcome.changes[at]))
    )
  }
}

// An item that's removed is listed as that, and not as losing its keys.
fn new_keys(keymap: Keymap, changes: [Change]) -> NewKeys {
  claim identical(result.keymap, keymap) and result.counts_those_without_keys()
  claim if changes.is_empty() { result.changes.is_empty() }
  claim every before: Keymap {
    if are_the_changes(changes, before, keymap) { result.has_the_changes_since(before) }
  }

  prove every before: Keymap {
    if are_the_changes(changes, before, keymap) {
      every change in changes {
        any row in before.lettering.rows {
          row.id == change.item and before.sequences.get(row.id) != keymap.sequences.get(row.id)
        }
      }
    }
  }

  NewKeys {
    keymap,
    changes: changes.filter(change => keymap.row(change.item) is not none),
    without_keys: keymap.commands_without_keys(),
  }
}
