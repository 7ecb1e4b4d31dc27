import ./edits { apply }
import ./helpers { cell_of, change, design_of, english, id_of, listing }
import ./keymap { keymaps_of }
import ./outline { read_outline }

// Each suggestion for the first menu, as the labels that it would fold away.
fn suggested(design: Design) -> List<Text> {
  splits = suggest(design, keymaps_of(design), design.draft.items[0].id)
  splits.map(split => split.items.map(item => design.draft.label(item, 0)).join(" "))
}

test "a menu is crowded only if rivals leave a row with no letter" {
  design = design_of([["File", "On", "No", "Noon"], ["Edit", "Cut", "…"]])
  expect crowded_menus(keymaps_of(design))
    == [Crowding { menu: id_of(design, "File"), languages: [0] }]
}

test "a split that wouldn't help isn't suggested" {
  design = design_of([["File", "On", "No", "-", "Noon", "Zip", "-", "Cut", "Paste"]])
  expect suggested(design).sorted() == ["Noon Zip", "Noon Zip - Cut Paste", "On No"]
}

test "the split that disturbs the fewest familiar sequences comes first" {
  var design = apply(design_of([["File", "On", "No", "Zip", "-", "Cut"]]), :ship)
  design = apply(design, :add(id_of(design, "File"), :command, "Noon", 0))
  keymaps = keymaps_of(design)
  best = suggest(design, keymaps, id_of(design, "File"))[0]
  expect (best.relieved, best.disturbed) == (1, 1)
  expect listing(best.outcome.design) == "File=F On=FO No=FN Zip=FZ More=FM Cut=FMC Noon=FMN"
}

test "the menu bar can be split, and so can a menu of two" {
  bar = design_of([["On"], ["No"], ["Noon"]])
  expect listing(suggest(bar, keymaps_of(bar), none)[0].outcome.design)
    == "On=O More=M No=MN Noon=MO"
  expect suggested(design_of([["File", "A", "A"]])) == ["A"]
}

test "a menu that one split can't cure is still helped" {
  design = design_of([["File"] + List.filled(40, "Abc")])
  expect suggest(design, keymaps_of(design), id_of(design, "File"))[0].relieved == 3
}

// In Japanese the submenu is その他(M), which has just one letter to offer.
test "a split isn't suggested if its submenu would have no letter, and so strand what's in it" {
  var design = design_of([["File", "M", "X", "Y", "X", "Y"]])
  change(edit design, :pin(cell_of(design, "M"), 'M'))
  expect suggested(design)[0] == "X Y"
  change(edit design, :rename(english, "日本語"))
  expect suggested(design).is_empty()
}

// If the second group were folded, its submenu would take the M that three commands depend on.
test "a split isn't suggested if it would leave more commands without keys" {
  design =
    read_outline("日本語\nFile\n  M\n    A\n    B\n    C\n  X\n  Y\n  ---\n  X\n  Y\n  Q\n  Z")
  expect suggested(design) == ["M X Y"]
}
