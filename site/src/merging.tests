import test_tabs { BrowserTab, css, open_tab, wait }
import ./rules/design { Design }
import ./rules/helpers {
  awkward_sample, cell_of, change, german, id_of, listing, starting_design, starting_outline,
}
import ./rules/draft { Cell }
import ./rules/outline { read_outline }
import ./steps {
  choose, enter, menu, open_with, preview, saved, store, take_translations, type_outline,
}

with test_tabs

// The heading of each list, and each fact that has no list.
fn headings(tab: BrowserTab) -> List<Text> { tab.texts(css(".forecast summary, .forecast .fact")) }

// The parts of a list's rows, run together.
fn rows(tab: BrowserTab, list: Str) -> Text {
  parts = [".what > bdi", ".what small", ".tag", ".old-and-new", ".shift", ".remark"]
  tab.texts(css(parts.map(part => ".forecast .{list} {part}").join(", "))).join("; ")
}

const next_release = """
  English | Uses
  File
    New | 950
    Close
    ---
    Pr&int
  View
    Show Grid
    Hide Grid
  Tools
    Options
  """

test "an update is previewed, applied as one edit, and undone as one" {
  tab = open_with(starting_design())
  preview(tab, next_release)
  expect headings(tab) == [
    "2 items added",
    "1 item removed, 1 with a pin",
    "1 item moved to another menu",
    "1 menu rearranged",
    "1 count changes",
    "English: 1 sequence changes, 0 commands without keys",
    "Deutsch: 1 sequence changes, 0 commands without keys",
  ]

  expect rows(tab, "added") == "Close; In File, line 4; Tools; A menu on the bar, line 10"
  expect rows(tab, "removed") == "Zoom; In View; has a pin"
  expect rows(tab, "moved") == "Options; File → Tools"
  expect rows(tab, "rearranged") == "File; its dividers change"
  expect rows(tab, "recounted") == "File › New; 900 → 950"
  expect rows(tab, "sequences").replace(" ", "")
    == "Options;wasfamiliar;FO→TO;Optionen;wasfamiliar;DO→TO"
  expect saved(tab) == starting_design()

  tab.click("Apply")
  expect tab.count(css("dialog")) == 0 and tab.is_visible("Ship release 2")
  expect menu(tab, "File") == "New=FN Close=FC Print=FP"
  expect menu(tab, "View") == "Show Grid=VG Hide Grid=VG"
  (draft, print) = (saved(tab).draft, id_of(starting_design(), "Print"))
  expect draft.item(print)?.uses == 120 and draft.label(print, german) == "Drucken"
  expect draft.pins.get(Cell { item: print, language: german }) == 'D'
  for language in ["English", "Deutsch"] {
    tab.click(language)
    expect tab.texts(css(".figures dd"))[1] == "4 of 5"
  }

  tab.click("Undo edit")
  expect saved(tab) == starting_design() and tab.is_disabled("Undo edit")
  tab.reload()
  expect tab.browser_messages().is_empty()
}

test "translations add a language and skip a line, but move nothing" {
  tab = open_with(starting_design())
  preview(
    tab,
    outline: """
      English | Français | Deutsch
      View | Affichage
        Options | Réglages | Einstellungen
        Scan | Numériser
      File | Fichier
        Print | Im&primer
      """,
    way: take_translations,
  )
  expect headings(tab) == [
    "1 new language",
    "1 line skipped, as it matches nothing",
    "1 translation changes",
    "4 blank translations get filled",
    "English: 0 sequences change, 0 commands without keys",
    "Deutsch: 1 sequence changes, 0 commands without keys",
    "Français: 0 sequences change, 0 commands without keys",
  ]

  expect rows(tab, "new-languages") == "Français" and rows(tab, "skipped") == "Scan; line 4"
  expect rows(tab, "retranslated") == "File › Options; Deutsch; Optionen → Einstellungen"
  expect rows(tab, "sequences").replace(" ", "") == "Einstellungen;wasfamiliar;DO→DE"

  tab.click("Apply")
  (before, after) = (starting_design(), saved(tab))
  expect tab.texts(css(".languages button")) == ["English", "Deutsch", "Français"]
  expect listing(after) == listing(before) and after.draft.items == before.draft.items
  expect listing(after, language: 1).starts_with("Datei=D Neu=DN Drucken=DD Einstellungen=DE")
  expect listing(after, language: 2).starts_with("Fichier=F New=FN Imprimer=FI Réglages=FR")
  expect after.draft.pins == before.draft.pins and after.draft.shipped == before.draft.shipped
}

test "every pin that a merge would break is named, and nothing is applied" {
  tab = open_with(starting_design())
  preview(
    tab,
    "English | Deutsch\nFile | Ablage\n  Print | Ausgabe\nView\n  Zoom | Lupe",
    way: take_translations,
  )
  expect tab.is_disabled("Apply") and saved(tab) == starting_design()
  expect tab.is_visible("This can't be applied, since 2 pins couldn't survive it.")
  expect tab.texts(css(".barred li")) == [
    "Line 3: “Print” is pinned to D in Deutsch, but “Ausgabe” has no D.",
    "Line 5: “Zoom” is pinned to Z in Deutsch, but “Lupe” has no Z.",
  ]

  tab.click("Edit the outline")
  tab.type("Outline", tab.value("Outline").replace("Ausgabe", "Druck").replace("Lupe", ""))
  tab.click(take_translations)
  expect not tab.is_disabled("Apply") and tab.count(css(".barred")) == 0
}

test "two pins that would meet are both named" {
  var design = starting_design()
  for label in ["Options", "Zoom"] { change(edit design, :pin(cell_of(design, label), 'O')) }
  tab = open_with(design)
  options = "\n  &Options  | &Optionen   | 30"
  preview(tab, starting_outline.replace(options, "") + options)
  expect tab.is_disabled("Apply")
  expect tab.texts(css(".barred li")) == [
    "Line 8: “Zoom” is pinned to O in English, but it would be seen with “Options”, also pinned to O.",
    "Line 9: “Options” is pinned to O in English, but it would be seen with “Zoom”, also pinned to O.",
  ]
}

test "broken pins are named by language and then by line, each for what's wrong with it" {
  var design = read_outline("""
    English | Deutsch
    File | Datei
      Save | Speichern
      Print | Drucken
      Open | Öffnen
    View | Ansicht
      Zoom | Zoom
    """)
  for label in ["Open", "Zoom"] { change(edit design, :pin(cell_of(design, label), 'O')) }
  change(edit design, :pin(Cell { item: id_of(design, "Save"), language: german }, 'S'))
  change(edit design, :pin(Cell { item: id_of(design, "Print"), language: german }, 'D'))
  tab = open_with(design)
  preview(tab, """
    English | Deutsch
    File
      Save | Ablage %s
      Print | Ausgabe
    View
      Zoom
      Open
    """)
  expect tab.is_disabled("Apply")
  expect tab.is_visible("This can't be applied, since 4 pins couldn't survive it.")
  expect tab.texts(css(".barred li")) == [
    "Line 6: “Zoom” is pinned to O in English, but it would be seen with “Open”, also pinned to O.",
    "Line 7: “Open” is pinned to O in English, but it would be seen with “Zoom”, also pinned to O.",
    "Line 3: “Save” is pinned to S in Deutsch, but “Ablage %s” doesn't offer S.",
    "Line 4: “Print” is pinned to D in Deutsch, but “Ausgabe” has no D.",
  ]
}

test "a pin that its label and its rivals would both break is named once, with both reasons" {
  var design = read_outline("English | Deutsch\nFile\n  Save\nEdit\n  Select\nView\n  Size")
  for label in ["Save", "Select", "Size"] {
    change(edit design, :pin(Cell { item: id_of(design, label), language: german }, 'S'))
  }

  tab = open_with(design)
  preview(tab, "English | Deutsch\nFile\n  Save | Ablage\n  Select | Alle %s\n  Size")
  expect tab.texts(css(".barred li")) == [
    "Line 3: “Save” is pinned to S in Deutsch, but “Ablage” has no S, and it would be seen with “Select” and “Size”, also pinned to S.",
    "Line 4: “Select” is pinned to S in Deutsch, but “Alle %s” doesn't offer S, and it would be seen with “Save” and “Size”, also pinned to S.",
    "Line 5: “Size” is pinned to S in Deutsch, but it would be seen with “Save” and “Select”, also pinned to S.",
  ]
}

test "a command becomes a menu, and then a command again" {
  tab = open_with(starting_design())
  preview(tab, starting_outline.replace("120", "120\n    All\n    Page"))
  expect rows(tab, "converted") == "File › Print; command → menu"
  tab.click("Apply")
  expect menu(tab, "File › Print") == "All=FPA Page=FPP" and saved(tab).draft.pins.size == 3
  tab.click("Deutsch")
  expect menu(tab, "Datei › Drucken") == "All=DDA Page=DDP"

  preview(tab, starting_outline)
  expect rows(tab, "removed") == "All; In File › Print; Page; In File › Print"
  expect rows(tab, "converted") == "File › Print; menu → command"
  tab.click("Apply")
  expect saved(tab).draft.items == starting_design().draft.items
  expect listing(saved(tab)) == listing(starting_design())
}

test "the preview counts the commands that would have no keys" {
  tab = open_with(starting_design())
  preview(tab, "English | 中文\nFile | 文件\n  New\n  N\nView\n  Zoom")
  expect tab.texts(css(".forecast .sequences summary, .forecast .fact.sequences")) == [
    "English: 0 sequences change, 1 command without keys",
    "Deutsch: 1 sequence changes, 0 commands without keys",
    "中文: 0 sequences change, 2 commands without keys",
  ]
}

test "a downloaded outline changes nothing, either way" {
  set_time_limit(120s)

  tab = open_with(awkward_sample())
  choose(tab, "Download the outline")
  choose(tab, "Paste an outline…")
  tab.paste("Outline", tab.downloads()[0].text())
  for way in ["Update the menus", take_translations] {
    tab.click(way)
    expect tab.texts(css("dialog .alert")) == ["Nothing would change."]
    expect headings(tab).is_empty() and tab.is_disabled("Apply")
    tab.click("Edit the outline")
  }
}

test "a wrong first column or a bad line is refused by both merges" {
  tab = open_with(starting_design())
  way = each("Update the menus", take_translations)
  preview(tab, "Deutsch | English\nDatei | File", way: way)
  expect tab.texts(css("dialog .alert"))
    == ["Line 1: The first column has to be English, which is your first language."]
  tab.type("Outline", "English | Uses\nFile\n  New | lots")
  tab.click(way)
  expect tab.texts(css("dialog .alert"))
    == ["Line 3: “lots” isn't a count from 0 to 1,000,000,000."]
}

test "the preview follows another tab, and Escape keeps that tab's work and the outline" {
  tab = open_with(starting_design())
  preview(tab, next_release)
  other = open_tab("/")
  enter(other, "Add to File", "Save")
  wait(1s)
  expect rows(tab, "removed") == "Zoom; In View; has a pin; Save; In File"

  tab.press("escape")
  expect menu(tab, "File") == "New=FN Print=FP Options=FO Save=FS" and tab.is_disabled("Undo edit")
  choose(tab, "Paste an outline…")
  expect tab.value("Outline") == next_release
}

test "what another tab saves during the preview is kept by Apply, or bars it" {
  tab = open_with(starting_design())
  preview(tab, next_release)
  var design = starting_design()
  change(edit design, :pin(cell_of(design, "Print"), 'T'))
  var renamed = copy design
  change(edit renamed, :rename(0, "US"))
  store(tab, renamed)
  expect tab.is_disabled("Apply") and tab.has_text(css("dialog .alert"), "has to be US")

  store(tab, design)
  tab.click("Apply")
  expect menu(tab, "File") == "New=FN Close=FC Print=FT"
}

test "a second press of Enter doesn't apply a merge" {
  tab = open_with(starting_design())
  type_outline(tab, next_release)
  tab.press_in("Update the menus", "enter")
  tab.press("enter")
  expect tab.is_visible("Apply") and saved(tab) == starting_design()
}

fn pair(tab: BrowserTab, added: Str, removed: Str) {
  tab.click("Pair {added}")
  tab.click(css("[role=option]", text: removed))
}

const reworded_release = """
  English
  File
    New
    Print
    Settings
  Display
    Show Grid
    Hide Grid
    Zoom
  """

test "paired items are reworded, and keep their translations, counts and familiar sequences" {
  tab = open_with(starting_design())
  preview(tab, reworded_release)
  expect rows(tab, "added") == "Settings; In File, line 5; Display; A menu on the bar, line 6"
  expect rows(tab, "removed") == "Options; In File; View; A menu on the bar"
  expect headings(tab)[2] == "3 items moved to another menu"

  pair(tab, "File › Settings", "File › Options")
  pair(tab, "Display", "View")
  expect headings(tab) == [
    "2 items reworded",
    "English: 5 sequences change, 0 commands without keys",
    "Deutsch: 0 sequences change, 0 commands without keys",
  ]

  expect rows(tab, "reworded")
    == "Options → Settings; In File, line 5; View → Display; A menu on the bar, line 6"

  tab.click("Apply")
  expect menu(tab, "Display").ends_with("Zoom=DZ")
  expect tab.texts(css(".side .changes li")).has("File › Settings 30 uses F O → F S")
  expect listing(saved(tab), language: 1) == listing(starting_design(), language: 1)
}

test "a pair that would break a pin bars Apply until it's unpaired" {
  tab = open_with(starting_design())
  preview(tab, reworded_release.replace("New", "Create"))
  pair(tab, "Display", "View")
  pair(tab, "File › Create", "File › New")
  expect tab.texts(css(".barred li"))
    == ["Line 3: “New” is pinned to N in English, but “Create” has no N."]
  expect tab.is_disabled("Apply")

  tab.click("Unpair File › Create")
  expect not tab.is_disabled("Apply")
    and rows(tab, "removed").starts_with("New; In File; has a pin")
  expect rows(tab, "reworded") == "View → Display; A menu on the bar, line 6"
}

fn fonts() -> Design {
  read_outline(
    "English | Deutsch\nFont | Schrift\n  Other | Andere\nColor | Farbe\n  Other | Weitere"
  )
}

test "a repeated label stays with its menu, even one that's paired" {
  tab = open_with(fonts())
  preview(tab, "English\nColor\n  Other\nFont\n  Other")
  expect headings(tab)[0] == "1 menu rearranged" and headings(tab).size == 3
  expect rows(tab, "rearranged") == "The menu bar; its order changes"
  tab.click("Apply")
  expect listing(saved(tab), language: 1) == "Farbe=F Weitere=FW Schrift=S Andere=SA"

  tab.click("Undo edit")
  preview(tab, "English\nType\n  Other\nColor\n  Other")
  expect rows(tab, "added") == "Type; A menu on the bar, line 2; Other; In Type, line 3"
  expect rows(tab, "removed") == "Font; A menu on the bar; Other; In Font"
  pair(tab, "Type", "Font")
  expect rows(tab, "added") == "" and rows(tab, "removed") == ""
  tab.click("Apply")
  expect menu(tab, "Type") == "Other=TO"
  expect listing(saved(tab), language: 1) == "Schrift=S Andere=SA Farbe=F Weitere=FW"
}

test "a pair of the same label is a move, and can be unpaired too" {
  tab = open_with(fonts())
  preview(tab, "English\nFont\nColor\n  Other\nSize\n  Other")
  pair(tab, "Size › Other", "Font › Other")
  expect rows(tab, "moved") == "Other; Font → Size" and rows(tab, "reworded") == ""
  tab.click("Unpair Size › Other")
  expect rows(tab, "moved") == "" and rows(tab, "removed") == "Other; In Font"
}

test "the keys find a removed item, and Escape first closes just the list of those" {
  tab = open_with(starting_design())
  preview(tab, reworded_release)
  tab.press_in("Pair Display", "enter")
  expect tab.texts(css("[role=option]")) == ["View", "File › Options"]
  tab.press("escape")
  expect tab.count(css("[role=option]")) == 0 and tab.is_focused("Pair Display")

  tab.press("enter")
  enter(tab, "Which removed item is it?", "opt")
  expect rows(tab, "reworded") == "Options → Display; A menu on the bar, line 6"
  tab.press("escape")
  expect tab.count(css("dialog")) == 0 and saved(tab) == starting_design()
}

test "a pair lapses if another tab deletes its item" {
  var design = starting_design()
  tab = open_with(design)
  preview(tab, reworded_release)
  pair(tab, "File › Settings", "File › Options")
  pair(tab, "Display", "View")
  change(edit design, :remove(id_of(design, "Options")))
  store(tab, design)
  expect headings(tab)[..2] == ["1 item added", "1 item reworded"]
  tab.click("Apply")
  expect listing(saved(tab), language: 1)
    .starts_with("Datei=D Neu=DN Drucken=DD Settings=DS Ansicht=A")
}

test "a long list starts out folded, and the preview fits a phone with Apply in view" {
  set_time_limit(120s)

  var design = starting_design()
  change(edit design, :relabel(cell_of(design, "Zoom"), "Zoom".repeat(20)))
  tab = open_with(design)
  tab.resize(390, 700)
  extras = List.filled_by(30, at => "\n  {"Wide".repeat(20)} {at}").join("")
  choose(tab, "Paste an outline…")
  tab.paste("Outline", next_release + extras)
  tab.click("Update the menus")
  expect tab.is_visible("32 items added") and tab.is_visible("has a pin")
  expect not tab.is_visible("Pair Tools")

  tab.click(css(".added summary"))
  tab.click("Pair Tools")
  for part in [".forecast", "[role=listbox]"] { expect not tab.overflows_horizontally(css(part)) }
  for part in [css("dialog"), "Apply"] {
    box = tab.bounding_box(part)
    expect box.x >= 0.0 and box.x + box.width <= 390.0 and box.y + box.height <= 700.0
  }
}
