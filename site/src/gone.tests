// What the page says of a released command that's gone, when its keys lead somewhere new.
import test_tabs { BrowserTab, css, open_tab }
import ./rules/design { Design }
import ./rules/drawn_edits { Step, after_step }
import ./rules/edits { apply }
import ./rules/helpers { change, id_of }
import ./rules/keymap { Keymap }
import ./rules/outline { read_outline }
import ./rules/rows { Condition, Id }
import ./steps { choose, enter, label, menu, open_with, start_with, update_menus }

with test_tabs

const released = "English\n&File\n  &Save\n  &Open"
const save_is_listed: List<Text> = ["File › Save", "Gone · the old keys now reach Shred", "F S"]

fn listed(tab: BrowserTab) -> List<Text> {
  tab.texts(css(".changes bdi, .changes small, .changes .keys:first-child"))
}

fn delete(tab: BrowserTab, name: Str) {
  tab.click(label(name))
  tab.click("Delete")
}

test "a deleted command is listed while its keys run another, until the next release" {
  tab = open_with(read_outline(released))
  nothing_changed = "No familiar sequence has changed in English."
  delete(tab, "Save")
  expect listed(tab).is_empty() and tab.is_visible(nothing_changed)

  enter(tab, "Add to File", "Shred")
  expect menu(tab, "File") == "Open=FO Shred=FS"
  expect listed(tab) == save_is_listed and not tab.is_visible(nothing_changed)
  expect tab.texts(css(".figures dd"))[1] == "1 of 1"
  tab.reload()
  expect listed(tab) == save_is_listed

  tab.click(label("Shred"))
  tab.click("Pin H")
  tab.click("Close")
  expect listed(tab).is_empty()
  tab.click("Undo edit")

  tab.click("Ship release 2")
  expect tab.has_text(css("dialog"), "this release changes 1 familiar sequence and")
  tab.click("Ship it")
  expect listed(tab).is_empty() and tab.is_visible(nothing_changed)
}

test "so is one that a merge removes" {
  tab = open_with(read_outline(released))
  update_menus(tab, "English\nFile\n  Shred\n  Open")
  expect listed(tab) == save_is_listed
}

test "one that's made into a menu is only listed once its keys lead to something else" {
  tab = open_with(read_outline(released))
  update_menus(tab, "English\nFile\n  Save\n    All\n  Open\n  Shred")
  expect menu(tab, "File") == "Save=FS Open=FO Shred=FH" and listed(tab).is_empty()
  tab.click(label("Shred"))
  tab.click("Pin S")
  tab.click("Close")
  expect listed(tab) == save_is_listed
}

test "it's listed and counted in just the languages where that happens, by its label there" {
  tab = open_with(read_outline("""
    English | Deutsch | Français
    &File | &Datei | &Fichier
      &Save | &Sichern | &Enregistrer
    """))
  delete(tab, "Save")
  enter(tab, "Add to File", "Shred")
  tab.click("Deutsch")
  expect listed(tab) == ["Datei › Sichern", "Gone · the old keys now reach Shred", "D S"]
  tab.click("Français")
  expect listed(tab).is_empty()
  tab.click("Ship release 2")
  expect tab.has_text(css("dialog"), "this release changes 2 familiar sequences and")
}

test "keys that end a submenu's sequence early are listed once it has become a command" {
  tab = open_with(read_outline("English\n&File\n  &Export\n    &Picture"))
  update_menus(tab, "English\nFile\n  Export")
  expect listed(tab) == ["File › Export › Picture", "Gone · the old keys now reach Export", "F E P"]
}

const with_export = "English\n&File\n  &Save\n  &Open\n  &Export\n    &Picture"

const picture_is_listed: List<Text> = [
  "File › Export › Picture",
  "Gone · the old keys now reach Exit",
  "F E P",
]

fn replace_export_with_exit() -> BrowserTab {
  tab = open_with(read_outline(with_export))
  tab.click(label("Export"))
  tab.click("Delete, with the 1 item inside")
  enter(tab, "Add to File", "Exit")
  tab
}

test "a deleted submenu's command is listed, and the submenu itself isn't" {
  tab = replace_export_with_exit()
  expect tab.is_visible("Changed since release 1") and listed(tab) == picture_is_listed
  expect tab.texts(css(".figures dd"))[1] == "2 of 2"
  tab.click("Ship release 2")
  expect tab.has_text(css("dialog"), "this release changes 1 familiar sequence and")
}

test "the list follows Undo and Redo, and comes back with a saved copy" {
  tab = replace_export_with_exit()
  for _ in 0..2 { tab.click("Undo edit") }
  expect menu(tab, "File › Export") == "Picture=FEP" and listed(tab).is_empty()
  for _ in 0..2 { tab.click("Redo edit") }
  expect listed(tab) == picture_is_listed

  choose(tab, "Save a copy")
  tab.add_file("menus.json", "application/json", tab.downloads()[0].text().bytes)
  choose(tab, "Start from nothing")
  tab.click("Replace")
  expect listed(tab).is_empty()
  choose(tab, "Open a saved design…")
  tab.type(css("[type=file]"), "menus.json")
  expect listed(tab) == picture_is_listed
}

// The page saved this once Save had been deleted. Designs like it are in people's browsers.
const without_save = `{"draft":{"languages":[{"id":0,"name":"English"}],"switches":[],"items":[{"id":1,"kind":"menu","uses":0},{"id":3,"parent":1,"kind":"command","uses":0}],"labels":[[{"item":1,"language":0},"File"],[{"item":3,"language":0},"Open"]],"pins":[],"shipped":[[{"item":1,"language":0},"F"],[{"item":2,"language":0},"FS"],[{"item":3,"language":0},"FO"]],"departed":[[{"item":2,"language":0},{"kind":"command","path":"File › Save"}]],"release":1,"next_id":4}}`

test "the record of a deleted command is saved as it always has been, and read back" {
  tab = open_with(read_outline(released))
  delete(tab, "Save")
  expect tab.stored(:local, "design") == without_save
  tab.reload()
  enter(tab, "Add to File", "Shred")
  expect listed(tab) == save_is_listed
}

// In the sample, Show Grid and Hide Grid were released with the same keys, and so were Smooth and
// Spelling. Sharpen has joined those two since.
test "keys that were shared are only listed if they reach an item that's new to them" {
  tab = open_tab("/")
  before = listed(tab)
  delete(tab, "Hide Grid")
  expect listed(tab) == before
  delete(tab, "Smooth")
  expect listed(tab)
    == ["Edit › Smooth", "Gone · the old keys now reach Spelling… or Sharpen", "E S"] + before
}

// The rest compares the list with a model, which keeps the whole design as it was released.

// The command Eon shares its keys with the submenu Echo, so it runs on the way to Echo's commands.
fn shared_menus() -> Design {
  var design = read_outline("English\nFile\n  On\n  No\n  Eon\n  Echo\n    One\n    Neo")
  change(edit design, :add_switch("Sky", ["Day", "Night"]))
  switch = copy design.draft.switches[0]
  for at, name in ["Eon", "Echo"] {
    condition = Condition { switch: switch.id, states: [switch.states[at].id] }
    change(edit design, :set_condition(id_of(design, name), condition))
  }

  apply(design, :ship)
}

// Types the keys one at a time. A command runs at once, and a menu counts if the keys end in it.
fn reached(design: Design, keymap: Keymap, menu: Id?, keys: [Char]) -> List<Id> {
  design.draft.children(menu).filter(item => keymap.letter(item.id) == keys[0]).flat_map(item => {
    if item.kind == :command or keys.size == 1 { return [item.id] }
    reached(design, keymap, item.id, keys[1..])
  })
}

// The old keys of all that should be listed.
fn model_changes(then: Design, now: Design) -> List<Text> {
  (before, after) = (Keymap(then, 0), Keymap(now, 0))
  then.draft.items.filter_map(item => {
    keys = try before.sequences.get(item.id)
    is_listed = if now.draft.item(item.id)?.kind == :command {
      after.sequences.get(item.id) != keys
    } else {
      as_released = reached(then, before, none, keys.char_list())
      item.kind == :command
        and reached(now, after, none, keys.char_list()).any(id => not as_released.has(id))
    }

    if is_listed { keys } else { none }
  })
}

test "after any edits, the list has just the lost sequences and those that lead somewhere new" (
  steps: List<Step>,
) {
  set_time_limit(120s)

  var design = shared_menus(), as_released = shared_menus()
  for step in steps {
    // These would empty the design, and leave the later steps nothing to list.
    if step is :remove(0) | :change_kind(0, _) { continue }
    if step == :ship { as_released = design }
    design = after_step(design, step)
  }

  shown = start_with(design).texts(css(".changes .keys:first-child"))
  expect shown.map(keys => keys.replace(" ", "")).sorted()
    == model_changes(as_released, design).sorted()
}
