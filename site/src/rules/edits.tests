import json
import ./drawn_edits { Step, after_steps }
import ./helpers { cell_of, change, design_of, english, id_of, is_accepted, listing }
import ./pins { BrokenPin }

fn two_menus() -> Design {
  design_of([["File", "Save", "Close"], ["Edit", "Cut", "Select"]])
}

fn move_into(design: Design, label: Str, menu: Str) -> Edit {
  :move(Move { item: id_of(design, label), parent: id_of(design, menu) })
}

test "a command moves to just before the item that's named" {
  var design = two_menus()
  change(edit design, :move(Move {
    item: id_of(design, "Cut"),
    parent: id_of(design, "File"),
    before: id_of(design, "Close"),
  }))

  expect listing(design) == "File=F Save=FS Cut=FU Close=FC Edit=E Select=ES"
}

test "after a release, a busier newcomer leaves the old letters alone" {
  var design = two_menus()
  change(edit design, :ship)
  change(edit design, :add(id_of(design, "File"), :command, " Share ", english))
  change(edit design, :set_uses(id_of(design, "Share"), 1000))
  expect design.draft.release == 1
  expect listing(design) == "File=F Save=FS Close=FC Share=FH Edit=E Cut=EC Select=ES"
}

test "an edit that a pin couldn't survive is refused" {
  var design = two_menus()
  for label in ["Save", "Select"] { change(edit design, :pin(cell_of(design, label), 'E')) }
  expect apply(design, :relabel(cell_of(design, "Save"), "Sync")) fails Flaw.broken_pin(BrokenPin {
    letter: 'E',
    faults: [:not_in_label],
    ..,
  })

  expect apply(design, move_into(design, "Select", "File")) fails Flaw.broken_pin(BrokenPin {
    letter: 'E',
    faults: [:clash(_)],
    ..,
  })

  change(edit design, :pin(cell_of(design, "Select"), none))
  change(edit design, move_into(design, "Select", "File"))
  expect listing(design) == "File=F Save=FE Close=FC Select=FS Edit=E Cut=EC"
}

test "only a command or a menu can be pinned, and only in one of the languages" {
  design = design_of([["File", "-", "Save"]])
  save = cell_of(design, "Save")
  unused = design.draft.next_id
  for cell in [
    Cell { ..save, item: save.item - 1 },
    Cell { ..save, item: unused },
    Cell { ..save, language: unused },
  ] {
    expect apply(design, :pin(cell, 'S')) fails Flaw.damaged
  }
}

test "a menu can't go inside itself, and takes its contents when it's removed" {
  var design = two_menus()
  change(edit design, :pin(cell_of(design, "Cut"), 'T'))
  change(edit design, move_into(design, "Edit", "File"))
  expect apply(design, move_into(design, "File", "Edit")) fails Flaw.inside_itself
  change(edit design, :ship)
  shipped = copy design.draft.shipped
  change(edit design, :remove(id_of(design, "File")))
  expect design.draft.shipped == shipped
  expect design.draft.items.is_empty()
    and design.draft.labels.is_empty()
    and design.draft.pins.is_empty()
}

test "a language has its own labels, and a blank one falls back on the first" {
  var design = two_menus()
  cell = Cell { item: id_of(design, "Edit"), language: design.draft.next_id }
  change(edit design, :add_language("Français"))
  change(edit design, :relabel(cell, "E\u{301}dition"))
  expect listing(design, language: 1) == "File=F Save=FS Close=FC Édition=D Cut=DC Select=DS"
  change(edit design, :relabel(cell, " "))
  expect listing(design, language: 1) == listing(design)
  expect apply(design, :relabel(cell_of(design, "Edit"), "")) fails Flaw.no_label
  expect apply(design, :remove_language(english)) fails Flaw.no_label
}

test "a language takes its labels, pins and release with it, but the first can't go" {
  var design = design_of([["File"]])
  change(edit design, :ship)
  before = copy design.draft
  cell = Cell { item: id_of(design, "File"), language: design.draft.next_id }
  change(edit design, :add_language("Deutsch"))
  change(edit design, :relabel(cell, "Datei"))
  change(edit design, :pin(cell, 'T'))
  change(edit design, :ship)
  expect apply(design, :remove_language(english)) fails Flaw.no_label
  expect apply(design, :rename(cell.language, " ")) fails Flaw.no_name
  change(edit design, :remove_language(cell.language))
  expect design.draft == Draft { ..before, release: 2, next_id: before.next_id + 1 }
}

test "what's recorded of a removed command goes with its language" {
  var design = apply(design_of([["File", "Save"]]), :add_language("Deutsch"))
  save = cell_of(design, "Save")
  for made in [Edit.ship, :remove(save.item), :remove_language(design.draft.languages[1].id)] {
    change(edit design, made)
  }

  expect design.draft.former_items.keys() == [save]
}

test "items share a letter for as long as a switch keeps them apart" {
  var design = design_of([["Music", "Play", "Pause"]])
  change(edit design, :add_switch("Player", ["Stopped", "Playing"]))
  switch = copy design.draft.switches[0]
  for at, label in ["Play", "Pause"] {
    condition = Condition { switch: switch.id, states: [switch.states[at].id] }
    change(edit design, :set_condition(id_of(design, label), condition))
  }

  expect listing(design) == "Music=M Play=MP Pause=MP"
  expect apply(design, :remove_switch_or_state(switch.states[0].id)) fails Flaw.never_shown(_)
  change(edit design, :remove_switch_or_state(switch.id))
  expect listing(design) == "Music=M Play=MP Pause=MA"
}

fn design_after(steps: [Step]) -> Design {
  after_steps(design_of([["Open", "On", "No"], ["One", "Pen"]]), steps)
}

// The claims would all hold if every edit were refused. These labels are plain ASCII, and every
// item is always shown.
test "a pin is only refused if its label lacks the letter, or a sibling has pinned it" (
  steps: List<Step>,
) {
  design = design_after(steps)
  draft = design.draft
  for item in draft.items.filter(item => item.kind != :divider) {
    cell = Cell { item: item.id, language: english }
    expect apply(design, :pin(cell, none)) succeeds
    for letter in "ONEP".char_list() {
      is_taken = draft.children(item.parent)
        .any(other => other != item and draft.pins.get(Cell { ..cell, item: other.id }) == letter)
      is_in_label = draft.labels[cell].upper_ascii().contains("{letter}")
      expect is_accepted(design, :pin(cell, letter)) == (is_in_label and not is_taken)
    }
  }
}

test "a command can go in any menu that hasn't its pin, and nothing else about it changes" (
  steps: List<Step>,
) {
  design = design_after(steps)
  draft = design.draft
  for item in draft.items.filter(item => item.kind == :command) {
    pinned = draft.pins.get(Cell { item: item.id, language: english })
    for menu in draft.items.filter(other => other.kind == :menu and other.id != item.parent) {
      is_taken = pinned is not none
        and draft.children(menu.id)
          .any(other => draft.pins.get(Cell { item: other.id, language: english }) == pinned)
      move = Edit.move(Move { item: item.id, parent: menu.id })
      expect is_accepted(design, move) == not is_taken
      if is_taken { continue }

      items = draft.items.filter(other => other != item) + [Item { ..item, parent: menu.id }]
      expect apply(design, move).draft == Draft { ..draft, items }
    }
  }
}

test "however a design came about, it reads back from JSON" (steps: List<Step>) {
  design = design_after(steps)
  expect json.try_decode<Design>(json.encode(design)) == design
}

test "however a design came about, releasing it changes none of its commands' sequences" (
  steps: List<Step>,
) {
  design = design_after(steps)
  before = design.assign(0).lettering.sequences()
  after = apply(design, :ship).assign(0).lettering.sequences()
  for item in design.draft.items {
    if item.kind == :command and before.has(item.id) {
      expect after.get(item.id) == before.get(item.id)
    }
  }
}
