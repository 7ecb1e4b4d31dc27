// The menus of an imaginary drawing app, part of the way to its next release. They have a little of
// everything: new commands, pins, shared letters, and a Tools menu that has run out of letters.
import ./design { Design }
import ./draft { Cell, Draft }
import ./edits { Edit, apply }
import ./outline { read_outline }
import ./rows { Condition, Id }

const outline_text: Str = embed "inkwell.txt"

pub fn inkwell() -> Design {
  build() catch _ { panic("the sample is sound") }
}

fn build() -> Design {
  var design = read_outline(outline_text)
  design = with_switch(design, "Selection", [
    ("Shape", "Smooth"), ("Text", "Spelling…"), ("Photo", "Sharpen"),
  ])
  design = with_switch(design, "Grid", [("Hidden", "Show Grid"), ("Showing", "Hide Grid")])
  for (label, letter) in [("Save", Char('S')), ("Undo", Char('U')), ("Pen", Char('P'))] {
    cell = Cell { item: labeled(design.draft, label), language: design.draft.first_language() }
    design = apply(design, :pin(cell, letter))
  }

  design
}

// Each state is paired with the label of the command that's shown in it.
fn with_switch(design: Design, name: Str, states: [(Str, Str)]) -> Design {
  var result = apply(design, :add_switch(name, states.map(((state, _)) => "{state}")))
  switch = copy result.draft.switches[design.draft.switches.size]
  for at, (_, label) in states {
    condition = Condition { switch: switch.id, states: [switch.states[at].id] }
    result = apply(result, :set_condition(labeled(design.draft, label), condition))
  }

  result
}

fn labeled(draft: Draft, label: Str) -> Id {
  draft.items.first_where(item => draft.label(item.id, draft.first_language()) == label)?.id
    else panic("the sample has no {label}")
}
