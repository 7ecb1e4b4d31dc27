// Compares merges of generated designs and outlines with a slow model of the README's rules.
import json
import ./comparison { Comparison }
import ./counterparts { Pair }
import ./design { Design }
import ./draft { Cell, Draft, Item, Kind }
import ./edits { Edit, Move, apply }
import ./forecast { Forecast, forecast }
import ./helpers { english, german, translations, update }
import ./keymap { keymaps_of }
import ./merge { Merge }
import ./outline { outline_of, read_outline }
import ./rows { Condition, Id }

// With so few words, labels often repeat and pins often clash.
type Word = on | no | one | pen | open | up
type Small = Int where 0 <= it <= 2
type Spot = Int where 0 <= it <= 9

// One with no word is a divider.
data Sketch { depth: Small, word: Word?, translation: Word?, uses: Small? }
type Sketches = List<Sketch> where it.size <= 12

// `parent` is the position of another Entry. The first is on line 2.
data Entry { depth: Int, parent: Int?, label: Text?, translation: Text?, uses: Int? }

fn entries_of(sketches: [Sketch]) -> List<Entry> {
  var entries =
    [Entry { depth: 0, parent: none, label: "file", translation: none, uses: none }].list()
  for sketch in sketches {
    previous = copy entries[entries.size - 1]
    depth = min(sketch.depth, previous.depth + (if previous.label is none { 0 } else { 1 }))
    if depth == 0 and sketch.word is none { continue }
    entries.push(Entry {
      depth,
      parent: entries.find_last_where(entry => entry.depth < depth),
      label: sketch.word.map(word => "{word.name}"),
      translation: sketch.translation.map(word => "{word.name}"),
      uses: sketch.uses.map(uses => Int(uses)),
    })
  }

  entries
}

fn text_of(entries: [Entry], mark: Str = "") -> Text {
  lines = entries.map(entry => {
    label = entry.label.map(it => "{mark}{it}") else "---"
    "{"  ".repeat(entry.depth)}{label} | {entry.translation else ""} | {entry.uses.map(it => "{it}") else ""}"
  })

  "English | Deutsch | Uses\n{lines.join("\n")}"
}

type Touch = pin(Spot, Bool, Bool) | hide(Spot, Bool) | move(Spot, Spot) | add_menu(Spot, Word)

fn edit_for(touch: Touch, draft: Draft) -> Edit? {
  items = draft.items
  match touch {
    :pin(at, is_german, is_o) => {
      cell = Cell {
        item: items[at % items.size].id,
        language: if is_german { german } else { english },
      }

      :pin(cell, if is_o { 'O' } else { 'N' })
    }
    :hide(at, is_on) => {
      switch = draft.switches[0]
      condition = Condition {
        switch: switch.id,
        states: [switch.states[if is_on { 0 } else { 1 }].id],
      }

      :set_condition(items[at % items.size].id, condition)
    }
    :move(at, to) => :move(Move { item: items[at % items.size].id, parent: items.get(to)?.id })
    :add_menu(at, word) => :add(items.get(at)?.id, :menu, word.name, english)
  }
}

fn design_from(sketches: [Sketch], touches: [Touch]) -> Design {
  released = read_outline(text_of(entries_of(sketches), mark: "&"))
  var design = apply(released, :add_switch("Grid", ["On", "Off"]))
  for touch in touches {
    design = apply(design, edit_for(touch, design.draft) else continue) catch _ { continue }
  }

  design
}

fn label_of(draft: Draft, id: Id) -> Text? {
  draft.labels.get(Cell { item: id, language: english })
}

// The item that each entry matches. Dividers match nothing here.
fn model_matches(draft: Draft, entries: [Entry], pairs: [Pair]) -> List<Item?> {
  var found = List<Item?>()
  for at, entry in entries {
    alike = draft.items.filter(item => label_of(draft, item.id) == entry.label)
    menu = if entry.parent is some(above) { found[above]?.id } else { none }
    repeats_before = List.filled_by(at, other => other).count(other => {
      entries[other].label == entry.label
        and entries[other].parent == entry.parent
        and not pairs.any(pair => pair.line == other + 2)
    })

    found.push(
      if entry.label is none {
        none
      } else if pairs.first_where(pair => pair.line == at + 2) is some(pair) {
        draft.item(pair.item)
      } else if alike.size == 1 and entries.count(other => other.label == entry.label) == 1 {
        alike[0]
      } else if entry.parent is not none and menu is none {
        none
      } else {
        alike
          .filter(item => item.parent == menu and not pairs.any(pair => pair.item == item.id))
          .get(repeats_before)
      }
    )
  }

  found
}

// All that matters of an item. One that's new, or is a divider, has no `id`.
data Facts { id: Id?, depth: Int, kind: Kind, label: Text?, translation: Text?, uses: Int }

fn facts_in(draft: Draft, original: Draft) -> List<Facts> {
  draft.items_below(none).map(item => Facts {
    id: if item.kind != :divider and item.id < original.next_id { item.id } else { none },
    depth: draft.path(item.id, english).count("›"),
    kind: item.kind,
    label: label_of(draft, item.id),
    translation: draft.labels.get(Cell { item: item.id, language: german }),
    uses: item.uses,
  })
}

fn filled_in(facts: Facts, entry: Entry) -> Facts {
  if facts.kind == :divider { return facts }
  Facts {
    ..facts,
    label: entry.label,
    translation: if entry.translation is none { facts.translation } else { entry.translation },
    uses: if facts.kind == :command { entry.uses else facts.uses } else { facts.uses },
  }
}

fn model_update(draft: Draft, entries: [Entry], pairs: [Pair]) -> List<Facts> {
  (mine, matches) = (facts_in(draft, draft), model_matches(draft, entries, pairs))
  List.filled_by(entries.size, at => {
    entry = entries[at]
    is_menu = entry.depth == 0
      or entries.any(other => other.parent == at)
      or (matches[at] is some(item) and item.kind == :menu and draft.children(item.id).is_empty())
    kind: Kind = if entry.label is none { :divider } else if is_menu { :menu } else { :command }
    blank = Facts { id: none, depth: 0, kind, label: none, translation: none, uses: 0 }
    facts = mine.first_where(it => it.id is some(id) and id == matches[at]?.id) else blank
    filled_in(Facts { ..facts, depth: entry.depth, kind }, entry)
  })
}

fn model_translations(draft: Draft, entries: [Entry]) -> List<Facts> {
  matches = model_matches(draft, entries, [])
  facts_in(draft, draft).map(facts => {
    at = matches.find_where(item => item is some(it) and it.id == facts.id) else return facts
    filled_in(facts, entries[at])
  })
}

// The pins of `before` that `after` has no room for. These labels are lowercase ASCII.
fn model_broken_pins(before: Draft, after: Draft) -> Set<Cell> {
  broken = before.pins.filter((cell, letter) => {
    item = after.item(cell.item) else return false
    not after.label(item.id, cell.language).upper_ascii().contains("{letter}")
      or after.children(item.parent).any(other => {
        other != item
          and before.pins.get(Cell { ..cell, item: other.id }) == letter
          and (item.condition is none
            or other.condition is none
            or item.condition == other.condition)
      })
  })

  Set.of(broken.keys())
}

fn lists_nothing(found: Comparison) -> Bool {
  (found.added + found.removed).is_empty()
    and (found.moved + found.reworded + found.converted + found.recounted).is_empty()
    and (found.retranslated + found.filled).is_empty()
    and found.new_languages.is_empty()
    and found.rearranged.is_empty()
}

fn expect_own_outline_to_change_nothing(design: Design) {
  text = outline_of(design.draft)
  for merge in [update(design, text), translations(design, text)] {
    expect json.encode(apply(design, :merge(merge))) == json.encode(design)
  }
}

fn expect_forecast_to_hold(design: Design, seen: Forecast) {
  expect lists_nothing(seen.comparison) == seen.changes_nothing
  broken = model_broken_pins(design.draft, seen.after)
  if not broken.is_empty() {
    expect seen.verdict is :barred(pins) and Set.of(pins.map(pin => pin.cell)) == broken
    expect broken.keys().all(cell => seen.lines.has(cell.item))
    expect apply(design, :merge(seen.merge)) fails _
    return
  }

  merged = apply(design, :merge(seen.merge))
  expect seen.verdict is :allowed(_) and merged.draft == seen.after
  expect_own_outline_to_change_nothing(merged)
}

fn expect_to_match_the_model(design: Design, entries: [Entry], picks: [(Spot, Spot)]) {
  (draft, now, text) = (design.draft, keymaps_of(design), text_of(entries))
  translated = forecast(design, now, translations(design, text))
  expect facts_in(translated.after, draft) == model_translations(draft, entries)
  expect_forecast_to_hold(design, translated)

  // Each pick pairs one of the lines that are added so far with one of the items that are removed.
  var updated = forecast(design, now, update(design, text)), pairs = List<Pair>()
  for (line, item) in picks {
    (added, removed) = (copy updated.comparison.added, copy updated.comparison.removed)
    if added.is_empty() or removed.is_empty() { break }
    pairs.push(Pair {
      line: updated.lines[added[line % added.size].id],
      item: removed[item % removed.size].id,
    })

    updated = forecast(design, now, Merge { ..updated.merge, way: :update(pairs) })
  }

  expect updated.pairs == pairs
  expect facts_in(updated.after, draft) == model_update(draft, entries, pairs)
  expect_forecast_to_hold(design, updated)
}

test "any outline is merged into any design as the rules say" (
  mine: Sketches,
  touches: List<Touch>,
  theirs: Sketches,
  picks: List<(Spot, Spot)>,
) {
  expect_to_match_the_model(design_from(mine, touches), entries_of(theirs), picks.first_items(3))
}

// The smallest changes are the ones that a preview could most easily leave out.
test "so is one that differs by a line or two from the one that was loaded" (
  mine: Sketches,
  touches: List<Touch>,
  spots: (Spot, Spot),
  replacement: Sketch?,
) {
  var theirs = mine.list()
  if spots.0 < theirs.size and replacement is some(sketch) {
    theirs[spots.0] = sketch
  } else if max(spots.0, spots.1) < theirs.size {
    theirs.swap(spots.0, spots.1)
  }

  design = design_from(mine, touches.filter(touch => touch is :pin(_, _, _) | :hide(_, _)))
  expect_to_match_the_model(design, entries_of(theirs), [])
}

test "however a design came about, merging its own outline changes nothing" (
  mine: Sketches,
  touches: List<Touch>,
) {
  expect_own_outline_to_change_nothing(design_from(mine, touches))
}
