import ./design { Design }
import ./helpers { cell_of, change, crowded_outline, id_of }
import ./outline { read_outline }
import ./rows { is_shown }
import ./sample { inkwell }

test "an old sequence is traced to the command that now has it" {
  design = read_outline(crowded_outline)
  keymap = Keymap(design, 0)
  expect hijackers(keymap, id_of(design, "Open")).map(row => row.label) == ["On"]
  expect hijackers(keymap, id_of(design, "Save")).is_empty()
}

test "an old sequence is also traced to a command that runs before it has all been typed" {
  var design = read_outline("English\n&File\n  &Export\n    &Picture\n  Erase")
  change(edit design, :pin(cell_of(design, "Erase"), 'E'))
  expect hijackers(Keymap(design, 0), id_of(design, "Picture")).map(row => row.label) == ["Erase"]
}

test "an old sequence is traced to a submenu that it now opens" {
  var design = read_outline("English\n&File\n  &Erase\n  Export\n    Picture")
  change(edit design, :pin(cell_of(design, "Export"), 'E'))
  expect hijackers(Keymap(design, 0), id_of(design, "Erase")).map(row => row.label) == ["Export"]
}

test "a command that only shared its old keys with another isn't blamed for taking them" {
  var design = inkwell()
  change(edit design, :pin(cell_of(design, "Hide Grid"), 'H'))
  expect hijackers(Keymap(design, 0), id_of(design, "Hide Grid")).is_empty()
}

// Table and Text share a T, and both have a command on TS until Sort is pinned to R.
fn twin_menus(conditions: [(Str, List<Size>)]) -> Design {
  var design = read_outline("English\n&Table\n  &Sort\n&Text\n  &Style")
  change(edit design, :add_switch("Selection", ["A", "B", "C"]))
  switch = copy design.draft.switches[0]
  for (label, states) in conditions {
    condition = Condition { switch: switch.id, states: states.map(at => switch.states[at].id) }
    change(edit design, :set_condition(id_of(design, label), condition))
  }

  change(edit design, :pin(cell_of(design, "Sort"), 'R'))
  design
}

test "nor is one that had the same keys in a menu that's never seen at the same time" {
  design = twin_menus([("Table", [0]), ("Text", [1])])
  keymap = Keymap(design, 0)
  expect keymap.sequences.get(id_of(design, "Style")) == "TS"
  expect hijackers(keymap, id_of(design, "Sort")).is_empty()
}

type State = Size where it <= 2
type States = List<State> where 1 <= it.size <= 3

test "old keys are said to reach a command just if, in some state, they do and both are shown" (
  table_states: States,
  sort_states: States,
  text_states: States,
  style_states: States,
) {
  design = twin_menus([
    ("Table", table_states.map(at => Size(at))),
    ("Sort", sort_states.map(at => Size(at))),
    ("Text", text_states.map(at => Size(at))),
    ("Style", style_states.map(at => Size(at))),
  ])

  keymap = Keymap(design, 0)
  switch = design.draft.switches[0]
  are_shown_at_once = switch.states.any(state => {
    situation = Map.of_pairs([(switch.id, state.id)])
    design.draft.items.all(item => is_shown(item.condition, situation))
  })

  is_reached = keymap.sequences.get(id_of(design, "Style")) == "TS" and are_shown_at_once
  expect hijackers(keymap, id_of(design, "Sort")).map(row => row.label).has("Style") == is_reached
}
