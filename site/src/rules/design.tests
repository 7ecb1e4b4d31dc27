import ./draft { Item, State, Switch }
import ./flaws { max_depth }
import ./helpers { english, german }
import ./pins { BrokenPin }
import ./rows { Condition }

// Edit (2) has Cut (3) and Copy (4). Only Cut has been translated.
fn small_draft() -> Draft {
  var draft = Draft {
    languages: [
      Language { id: english, name: "English" },
      Language { id: german, name: "Deutsch" },
    ],
    items: [Item { id: 2, kind: :menu }, Item { id: 3, parent: 2 }, Item { id: 4, parent: 2 }],
    switches: [
      Switch {
        id: 5,
        name: "Tool",
        states: [State { id: 6, name: "Pen" }, State { id: 7, name: "Text" }],
      },
    ],
    next_id: 100,
  }

  for (item, label) in [(2, "Edit"), (3, "Cut"), (4, "Copy")] {
    draft.labels[Cell { item, language: english }] = label
  }

  draft.labels[Cell { item: 3, language: german }] = "Ausschneiden"
  draft
}

fn flaw_after(change: fn(edit Draft)) -> Flaw? {
  var draft = small_draft()
  change(edit draft)
  _ = Design(draft) catch flaw { return flaw }
  none
}

test "a label that isn't translated falls back on the first language" {
  design = Design(small_draft())
  expect design.draft.path(4, german) == "Edit › Copy"
  expect design.assign(0).lettering.letters == ['E', 'C', 'O']
  expect design.assign(1).lettering.letters == ['E', 'A', 'C']
}

test "a pin has to be in its label, and rivals can't have the same one" {
  cut = Cell { item: 3, language: german }
  expect flaw_after(draft => draft.pins[cut] = 'T')
    == :broken_pin(BrokenPin { cell: cut, letter: 'T', faults: [:not_in_label] })

  var draft = small_draft()
  for item in [3, 4] { draft.pins[Cell { item, language: german }] = 'C' }
  expect Design(draft) fails Flaw.broken_pin(BrokenPin { letter: 'C', faults: [:clash([4])], .. })
  draft.items[1].condition = Condition { switch: 5, states: [6] }
  draft.items[2].condition = Condition { switch: 5, states: [7] }
  expect Design(draft).assign(1).lettering.letters == ['E', 'C', 'C']
}

test "the items have to make a tree" {
  expect flaw_after(draft => draft.items[0].parent = 2) == :inside_itself
  expect flaw_after(draft => draft.items[1].parent = none) == :outside_any_menu
  expect flaw_after(draft => draft.items[1].parent = 4) == :damaged
  expect flaw_after(draft => draft.items[1].parent = 99) == :damaged
  expect flaw_after(draft => draft.items[1].id = 4) == :damaged
  expect flaw_after(draft => draft.next_id = 7) == :damaged
}

test "menus can be nested as deep as the limit, and no deeper" {
  var draft = small_draft(), parent = 2
  for depth in 2..=max_depth + 1 {
    id = draft.new_id()
    draft.items.push(Item { id, parent, kind: :menu })
    draft.labels[Cell { item: id, language: english }] = "More"
    expect flaw_in_shape(draft) == if depth > max_depth { some(Flaw.too_deep) } else { none }
    parent = id
  }
}

test "a condition needs a state of its own switch, and an item needs a label" {
  expect flaw_after(draft => draft.items[1].condition = Condition { switch: 5, states: [] })
    == :never_shown(3)
  expect flaw_after(draft => draft.items[1].condition = Condition { switch: 5, states: [2] })
    == :damaged
  expect flaw_after(draft => draft.labels.clear()) == :no_label
}

test "a design reads back from JSON, unless its pin has been spoiled by hand" {
  var draft = small_draft()
  draft.pins[Cell { item: 3, language: english }] = 'T'
  design = Design(draft)
  expect json.try_decode<Design>(json.encode(design)) == design
  expect json.try_decode<Design>(json.encode(design).replace(`"T"`, `"Z"`)) is none
}
