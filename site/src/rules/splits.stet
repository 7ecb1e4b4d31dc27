// Where to split a menu that has run out of letters.
//
// A split folds a run of neighboring items into a new submenu, where they have the whole alphabet
// to themselves. The runs that are tried are the groups between dividers, and the ends of the menu.
import ./changes { is_disturbed }
import ./cost { Cost }
import ./design { Design }
import ./draft { Draft, Item }
import ./folding { fold }
import ./keymap { Keymap }
import ./letters { letters_in }
import ./planner { plan }
import ./rows { Id, Row }
import ./trial { Outcome, try_out }

const max_suggestions = 3

// Each run that's tried is planned in every language, so a very long menu has only some ends tried
// at first.
const max_ends = 16

// Before giving up, an estimate may try this many ways of sharing letters. That's enough to settle
// a short menu, and adds little to a long one.
const last_patience = 16

// `menu` is none for the menu bar. `languages` has those in which it's short of letters.
pub data Crowding { menu: Id?, languages: List<Id> }

// Over all languages, `relieved` is how many fewer rows would lack a letter, `taken_away` how many
// commands would lose a released sequence that they have now, and `won_back` how many would get
// theirs back. `more_without_keys` counts commands in each language, and may be negative.
pub data Split {
  items: List<Id>,
  outcome: Outcome,
  relieved: Int,
  taken_away: Int,
  won_back: Int,
  more_without_keys: List<Int>,
}

// A quick guess at what folding a run would do. `is_hopeful` is whether it seems to help.
data Estimate { items: List<Id>, is_hopeful: Bool, cost: Cost }

// A row whose label has no letters is no fault of its menu's, so it doesn't count.
pub fn crowded_menus(keymaps: [Keymap]) -> List<Crowding> {
  claim every menu: Id? {
    every language: Id {
      (any crowding in result { crowding.menu == menu and crowding.languages.has(language) })
        == any keymap in keymaps {
          keymap.language == language and is_crowded(keymap.unlettered(), menu)
        }
    }
  }

  var found = Map<Id?, List<Id>>()
  for done, keymap in keymaps {
    invariant every menu: Id? {
      every language: Id {
        is_listed(found, menu, language) == any other in keymaps[..done] {
          other.language == language and is_crowded(other.unlettered(), menu)
        }
      }
    }

    rows = keymap.unlettered()
    spec earlier = found
    for at, row in rows {
      invariant every menu: Id? {
        every language: Id {
          is_listed(found, menu, language)
            == (is_listed(earlier, menu, language)
              or (keymap.language == language and is_crowded(rows[..at], menu)))
        }
      }

      if letters_in(row.label).is_empty() { continue }
      edit languages = found.get_or_insert(row.parent, [])
      if not languages.has(keymap.language) { languages.push(keymap.language) }
    }
  }

  found.map((menu, languages) => Crowding { menu, languages })
}

spec fn is_crowded(unlettered: [Row], menu: Id?) -> Bool {
  any row in unlettered { row.parent == menu and not letters_in(row.label).is_empty() }
}

spec fn is_listed(found: Map<Id?, List<Id>>, menu: Id?, language: Id) -> Bool {
  found.get(menu) is some(languages) and languages.has(language)
}

// Returns the best splits of a menu, best first. Each has been tried out in full.
pub fn suggest(design: Design, keymaps: [Keymap], menu: Id?) -> List<Split> {
  claim result.size <= max_suggestions
  claim every split in result { split.is_honest(design, keymaps) }

  // There's a suggestion whenever any run both seems to help and does.
  claim if result.is_empty() {
    every run in all_runs(design.draft.children(menu)) {
      not estimate(design.draft, keymaps, menu, run, last_patience).is_hopeful
        or try_split(design, keymaps, run) is none
    }
  }

  siblings = design.draft.children(menu)
  usual = ranked(design.draft, keymaps, menu, usual_runs(siblings), 0)
  splits = usual[..min(usual.size, max_suggestions)].filter_map(
    guess => try_split(design, keymaps, guess.items)
  )
  if not splits.is_empty() { return splits }

  for guess in ranked(design.draft, keymaps, menu, all_runs(siblings), last_patience) {
    if guess.is_hopeful and try_split(design, keymaps, guess.items) is some(split) {
      return [split]
    }
  }

  []
}

fn ranked(
  draft: Draft,
  keymaps: [Keymap],
  menu: Id?,
  runs: [List<Id>],
  patience: Int,
) -> List<Estimate> {
  runs
    .map(run => estimate(draft, keymaps, menu, run, patience))
    .sorted_by(guess => (not guess.is_hopeful, guess.cost))
}

// It shows what folding its items will do, its counts are right, and it helps.
spec fn Split.is_honest(self, design: Design, now: [Keymap]) -> Bool {
  try_out(design, now, :fold(@items)) == :allowed(@outcome)
    and @relieved == count_unlettered(now) - count_unlettered(@outcome.keymaps)
    and @taken_away
      == range_list(0, now.size).sum(at => familiar_only_in(now[at], @outcome.keymaps[at]))
    and @won_back
      == range_list(0, now.size).sum(at => familiar_only_in(@outcome.keymaps[at], now[at]))
    and helps(design, now, @outcome.keymaps)
    and @more_without_keys.size == now.size
    and every at, more in @more_without_keys {
      more == without_keys(@outcome.keymaps[at]) - without_keys(now[at])
    }
}

// The commands that have their released sequence in one keymap, and not in the other.
spec fn familiar_only_in(one: Keymap, other: Keymap) -> Int {
  one.lettering.rows.count(row => {
    not row.is_menu
      and row.shipped is some(keys)
      and one.sequences.get(row.id) == keys
      and other.sequences.get(row.id) != keys
  })
}

spec fn with_keys(keymap: Keymap) -> Int {
  keymap.lettering.rows.count(row => not row.is_menu and keymap.sequences.has(row.id))
}

spec fn without_keys(keymap: Keymap) -> Int {
  keymap.lettering.rows.count(row => not row.is_menu and not keymap.sequences.has(row.id))
}

// Fewer rows lack a letter afterward. Nor is that because they've been hidden in a submenu that has
// none itself, or that has taken the letter of another.
spec fn helps(design: Design, now: [Keymap], after: [Keymap]) -> Bool {
  count_unlettered(after) < count_unlettered(now)
    and after.sum(with_keys) >= now.sum(with_keys)
    and every keymap in after { keymap.letter(design.draft.next_id) is not none }
}

fn try_split(design: Design, now: [Keymap], items: List<Id>) -> Split? {
  claim if result is some(split) { split.items == items and split.is_honest(design, now) }
  claim if try_out(design, now, :fold(items)) is :allowed(outcome) {
    (result is not none) == helps(design, now, outcome.keymaps)
  }

  :allowed(outcome) = try_out(design, now, :fold(items)) else return none
  relieved = count_unlettered(now) - count_unlettered(outcome.keymaps)
  if relieved <= 0 or count_with_keys(outcome.keymaps) < count_with_keys(now) { return none }
  submenu = design.draft.next_id
  if outcome.keymaps.any(keymap => keymap.letter(submenu) is none) { return none }

  taken_away = count_taken_away(now, outcome.keymaps)
  won_back = count_taken_away(outcome.keymaps, now)
  more_without_keys = List.filled_by(now.size, at => {
    Int(outcome.keymaps[at].commands_without_keys()) - now[at].commands_without_keys()
  })

  Split { items, outcome, relieved, taken_away, won_back, more_without_keys }
}

// A submenu of one item is only worth offering if there's no other way.
fn usual_runs(siblings: [Item]) -> List<List<Id>> {
  runs(siblings, 2, max(1, siblings.size.ceil_div(max_ends)))
}

fn all_runs(siblings: [Item]) -> List<List<Id>> { runs(siblings, 1, 1) }

// The groups come first, so that a split at a divider wins a tie.
fn runs(siblings: [Item], fewest_rows: Int, step: Int) -> List<List<Id>> {
  count = row_count(siblings)
  var found = List<List<Id>>()
  for run in groups(siblings) + ends(siblings, step) {
    ids = run.map(item => item.id)
    if fewest_rows <= row_count(run) < count and not found.has(ids) { found.push(ids) }
  }

  found
}

fn groups(siblings: [Item]) -> List<List<Item>> {
  var found: List<List<Item>> = [[]]
  for item in siblings {
    if item.kind == :divider { found.push([]) } else { found[found.size - 1].push(item) }
  }

  found
}

// Returns the runs that go on to the end of the menu, shortest first.
fn ends(siblings: [Item], step: Int) -> List<List<Item>> {
  var found = List<List<Item>>()
  for start in reverse 0..siblings.size {
    is_due = (siblings.size - start) % step == 0
    if is_due and siblings[start].kind != :divider { found.push(siblings[start..].list()) }
  }

  found
}

fn row_count(items: [Item]) -> Int { items.count(item => item.kind != :divider) }

// Plans just this menu as it would be after the split, and with no patience takes the first way of
// sharing that works. That's much quicker than trying the split out.
fn estimate(draft: Draft, keymaps: [Keymap], menu: Id?, run: List<Id>, patience: Int) -> Estimate {
  claim result.items == run

  var folded = copy draft
  fold(edit folded, run) catch _ { panic("a run is made of the menu's own items") }
  var cost = Cost {}, relieved = 0, is_submenu_lettered = true
  for keymap in keymaps {
    rows = folded.rows(keymap.language)
    prefix = if menu is some(id) { keymap.sequences.get(id) } else { some("") }
    planned = plan(rows, menu, prefix, patience: patience)
    cost = cost.plus(counting_menus_as_commands(planned.cost))
    for (at, letter) in planned.picks {
      if rows[at].id == draft.next_id {
        if letter is none { is_submenu_lettered = false }
      } else {
        if keymap.letter(rows[at].id) is none { relieved += 1 }
        if letter is none { relieved -= 1 }
      }
    }
  }

  Estimate { items: run, is_hopeful: relieved > 0 and is_submenu_lettered, cost }
}

// A split is meant to fill missing letters, so in ranking them a menu's counts as much as a
// command's.
fn counting_menus_as_commands(cost: Cost) -> Cost {
  Cost { ..cost, out_of_reach: cost.out_of_reach + cost.menus_out_of_reach, menus_out_of_reach: 0 }
}

fn count_unlettered(keymaps: [Keymap]) -> Int { keymaps.sum(keymap => keymap.unlettered().size) }

fn count_with_keys(keymaps: [Keymap]) -> Int {
  claim result == keymaps.sum(with_keys)

  keymaps.sum(keymap => keymap.commands_with_keys())
}

fn count_taken_away(before: [Keymap], after: [Keymap]) -> Int {
  require before.size == after.size
  claim result == range_list(0, before.size).sum(at => familiar_only_in(before[at], after[at]))

  var count = 0
  for at, keymap in before {
    count += keymap.lettering.rows.count(
      row => not is_disturbed(row, keymap) and is_disturbed(row, after[at])
    )
  }

  count
}
