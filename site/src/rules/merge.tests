import json
import ./design { Design }
import ./edits { apply }
import ./helpers {
  awkward_sample, change, english, german, id_of, large_design, listing, starting_design,
  starting_outline, translations, update,
}
import ./outline { outline_of, read_outline }
import ./pins { BrokenPin }

fn updated(design: Design, text: Str, pairs: [(Int, Str)] = []) -> Design {
  apply(design, :merge(update(design, text, pairs: pairs)))
}

fn translated(design: Design, text: Str) -> Design {
  apply(design, :merge(translations(design, text)))
}

fn item_of(design: Design, label: Str) -> Item {
  design.draft.item(id_of(design, label)) else panic("it has an id")
}

test "an update adds, moves and removes, and leaves what the outline doesn't say" {
  before = starting_design()
  after = updated(
    before,
    "English | Uses\nFile\n  New | 950\n  Close\n  ---\n  Pr&int\nView\n  Show Grid\n  Hide Grid\nTools\n  Options",
  )
  expect listing(after)
    == "File=F New=FN Close=FC Print=FP View=V Show Grid=VG Hide Grid=VG Tools=T Options=TO"
  expect after.draft.children(id_of(after, "File")).map(item => (item.kind, Int(item.uses)))
    == [(:command, 950), (:command, 0), (:divider, 0), (:command, 120)]
  expect after.draft.label(id_of(after, "Print"), german) == "Drucken"

  zoom = id_of(before, "Zoom")
  expect after.draft.pins == before.draft.pins.filter((cell, _) => cell.item != zoom)
  expect after.draft.shipped == before.draft.shipped
  expect not after.draft.labels.any((cell, _) => cell.item == zoom)
}

test "translations reach an item wherever its line is, and so do counts" {
  before = starting_design()
  after = translated(before, "English | Deutsch | Uses\nOptions | Extras | 7\n  Scan\n  View | | 9")
  expect listing(after) == listing(before)
  expect after.draft.path(id_of(after, "Options"), german) == "Datei › Extras"
  expect item_of(after, "Options").uses == 7 and item_of(after, "View").uses == 0
}

test "columns match languages by exact name, with repeats in order" {
  before = read_outline("English | Deutsch | Polski | Deutsch\nFile | a | b | c")
  after = translated(
    before,
    "English | deutsch | Deutsch | Deutsch | Deutsch | English\nFile | d | | e | f | g",
  )
  expect after.draft.languages.map(it => "{it.name}={after.draft.label(4, it.id)}")
    == ["English=File", "Deutsch=a", "Polski=b", "Deutsch=e", "deutsch=d", "Deutsch=f", "English=g"]
}

test "an outline that was read for another first language isn't merged" {
  design = starting_design()
  merge = update(design, starting_outline)
  expect apply(apply(design, :rename(english, "US")), :merge(merge)) fails Flaw.damaged
}

test "a command becomes a menu and a command again, with its pin and its count" {
  before = starting_design()
  menu = updated(before, starting_outline.replace("120", "120\n    All\n    Page"))
  expect listing(menu).contains("Print=FP All=FPA Page=FPP")
  expect listing(menu, language: 1).contains("Drucken=DD All=DDA Page=DDP")
  expect menu.draft.pins == before.draft.pins

  for outline in [starting_outline, starting_outline.replace("| 120", "")] {
    expect updated(menu, outline).draft == Draft { ..before.draft, next_id: menu.draft.next_id }
  }
}

test "the count that a menu had as a command doesn't win it a letter" {
  outline = "English | Uses\nFile\n  Print | 900\n    All | 1\n  Paste | 5"
  design = updated(read_outline("English | Uses\nFile\n  Print | 900"), outline)
  expect listing(design) == "File=F Print=FR All=FRA Paste=FP"
}

test "a line with nothing under it is a menu only on the bar, or if it matches an empty one" {
  var design = read_outline("English\nFile\n  Full\n    Save\n  Ruled\n    ---\n  Print\nEdit")
  change(edit design, :add(id_of(design, "File"), :menu, "Recent", english))
  after = updated(design, "English\nFile\n  Full\n  Ruled\n  Latest\n  Edit\nPrint", pairs: [
    (5, "Recent"),
  ])
  expect after.draft.items.map(item => item.kind)
    == [:menu, :command, :command, :menu, :menu, :menu]
}

test "a menu and its submenu can change places" {
  design = read_outline("English\nFile\n  Export\n    PDF")
  after = updated(design, "English\nExport\n  File\n    PDF")
  expect after.draft.path(id_of(design, "PDF"), english) == "Export › File › PDF"
}

test "a merge that a pin couldn't survive is refused" {
  design = starting_design()
  expect translated(design, "English | Deutsch\nZoom | Lupe") fails Flaw.broken_pin(BrokenPin {
    letter: 'Z',
    faults: [:not_in_label],
    ..,
  })

  expect updated(design, "English\nFile\n  Create", pairs: [(3, "New")]) fails Flaw.broken_pin(
    BrokenPin { letter: 'N', faults: [:not_in_label], .. }
  )
}

test "merging a design's own outline changes nothing" {
  for design in [awkward_sample(), Design.blank(), starting_design(), large_design()] {
    text = outline_of(design.draft)
    for after in [updated(design, text), translated(design, text)] {
      expect json.encode(after) == json.encode(design)
    }
  }
}
