// Pins that only an earlier version of the page could have made.
import json
import ./design { Design }
import ./drawn_edits { Step, after_steps }
import ./helpers { cell_of, change, design_of, is_accepted }
import ./keymap { Keymap }

// No edit makes such a pin, so it's put straight into the draft.
fn with_full_width_pin(label: Str, letter: Letter) -> Design {
  design = design_of([["Open", label, "No"], ["One", "Pen"]])
  var draft = copy design.draft
  draft.pins[cell_of(design, label)] = letter
  json.decode<Design>("\{\"draft\":{json.encode(draft)}}")
}

test "a saved pin on any full-width letter is honored and underlined, and can't be made again" {
  at = each(0..26)
  capital = Char.of(0xFF21 + at) else panic("it's a full-width capital")
  written = Char.of(each(0xFF21, 0xFF41) + at) else panic("it's a full-width letter")
  label = "Go {written}"
  var design = with_full_width_pin(label, capital)
  cell = cell_of(design, label)
  expect Keymap(design, 0).underlined(cell.item).marked == "{written}"

  change(edit design, :pin(cell, none))
  expect Keymap(design, 0).letter(cell.item) == 'G'
  expect not is_accepted(design, :pin(cell, capital))
}

test "after any edits, an item has a full-width letter just if it's still pinned to it" (
  steps: List<Step>,
) {
  design = after_steps(with_full_width_pin("ＯＮ", 'Ｎ'), steps)
  expect json.try_decode<Design>(json.encode(design)) == design
  keymap = Keymap(design, 0)
  for row in keymap.lettering.rows {
    is_full_width = keymap.letter(row.id) is some('Ｏ' | 'Ｎ')
    expect is_full_width == (row.pin == 'Ｎ')
  }
}
