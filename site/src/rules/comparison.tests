import ./design { Design }
import ./edits { apply }
import ./helpers { english, id_of, starting_design, starting_outline, translations, update }
import ./merge { Merge }
import ./outline { read_outline }

// Each entry of each list, with its items by the labels that they had, or else have.
fn entries(design: Design, merge: Merge) -> List<Text> {
  (before, after) = (design.draft, apply(design, :merge(merge)).draft)
  found = compare(before, after)
  found.new_languages.map(it => "speak {it.name}")
    + found.added.map(it => "add {after.label(it.id, english)}")
    + found.removed.map(it => "remove {before.label(it.id, english)}")
    + found.moved.map(it => "move {before.label(it.id, english)}")
    + found.reworded.map(it => "reword {before.label(it.id, english)}")
    + found.converted.map(it => "convert {before.label(it.id, english)}")
    + found.recounted.map(it => "count {it.before.uses} {it.after.uses}")
    + found.retranslated.map(cell => "{before.labels[cell]} to {after.labels[cell]}")
    + found.filled.map(cell => "fill {after.labels[cell]}")
    + found.rearranged.flat_map(it => {
      name = it.menu.map(id => before.label(id, english)) else "bar"
      (if it.has_new_order { ["order {name}"] } else { [] })
        + (if it.has_new_dividers { ["divide {name}"] } else { [] })
    })
}

test "an item that comes or goes doesn't change its menu's order" {
  design = starting_design()
  outline = "English | Uses\nFile\n  New | 950\n  Close\n  ---\n  Pr&int\nView\n  Show Grid\n  Hide Grid\nTools\n  Options"
  expect entries(design, update(design, outline))
    == ["add Close", "add Tools", "remove Zoom", "move Options", "count 900 950", "divide File"]
}

test "translations are told apart by whether there was one before" {
  design = starting_design()
  outline = "English | Français | Deutsch\nView | Affichage | Ansicht\n  Options | | Extras\n  Scan | Numériser"
  expect entries(design, translations(design, outline))
    == ["speak Français", "Optionen to Extras", "fill Affichage"]
  expect not entries(design, update(design, outline)).has("fill Numériser")
}

test "pairing turns an addition and a removal into a rewording, and brings back what's inside" {
  design = read_outline(
    "English | Deutsch\nFont | Schrift\n  Other | Andere\nColor | Farbe\n  Other | Weitere"
  )
  expect entries(design, update(design, "English\nColor\n  Other\nFont\n  Other")) == ["order bar"]

  outline = "English\nType\n  Other\nColor\n  Other"
  expect entries(design, update(design, outline))
    == ["add Type", "add Other", "remove Font", "remove Other"]
  expect entries(design, update(design, outline, pairs: [(2, "Font")])) == ["reword Font"]
}

test "a command that becomes a menu is listed, and so is the way back" {
  design = starting_design()
  merge = update(design, starting_outline.replace("120", "120\n    All"))
  expect entries(design, merge) == ["add All", "convert Print"]
  menu = apply(design, :merge(merge))
  expect entries(menu, update(menu, starting_outline)) == ["remove All", "convert Print"]
}

// File has A, a divider, B and C, and the new File has an item or a divider for each character.
fn rearranging(items: Str) -> List<Text> {
  design = read_outline("English\nFile\n  A\n  -\n  B\n  C")
  outline = "English\nFile{items.char_list().map(item => "\n  {item}").join("")}"
  entries(design, update(design, outline)).filter(entry => entry.ends_with("File"))
}

test rearranging {
  "A-BC"  => []
  "XA-YC" => []
  "A-CB"  => ["order File"]
  "AB-C"  => ["divide File"]
  "ABC"   => ["divide File"]
  "A--BC" => ["divide File"]
  "CB-A"  => ["order File", "divide File"]
}
