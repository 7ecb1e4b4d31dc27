// What the page says of a released command that's gone, when its keys lead somewhere new.
import test_tabs { BrowserTab, css }
import ./rules/outline { read_outline }
import ./steps { choose, enter, label, menu, open_with }

with test_tabs

const released = "English\n&File\n  &Save\n  &Open"
const save_is_listed: List<Text> = ["File › Save", "Gone · the old keys now reach Shred", "F S"]

fn listed(tab: BrowserTab) -> List<Text> {
  tab.texts(css(".changes bdi, .changes small, .changes .keys:first-child"))
}

fn delete(tab: BrowserTab, name: Str) {
  tab.click(label(name))
  tab.click("Delete")
}

fn update_menus(tab: BrowserTab, outline: Str) {
  choose(tab, "Paste an outline…")
  tab.type("Outline", outline)
  tab.click("Update the menus")
  tab.click("Apply")
}

test "a deleted command is listed while its keys run another, until the next release" {
  tab = open_with(read_outline(released))
  nothing_changed = "No familiar sequence has changed in English."
  delete(tab, "Save")
  expect listed(tab).is_empty() and tab.is_visible(nothing_changed)

  enter(tab, "Add to File", "Shred")
  expect menu(tab, "File") == "Open=FO Shred=FS"
  expect listed(tab) == save_is_listed and not tab.is_visible(nothing_changed)
  expect tab.texts(css(".figures dd"))[1] == "1 of 1"
  tab.reload()
  expect listed(tab) == save_is_listed

  tab.click(label("Shred"))
  tab.click("Pin H")
  tab.click("Close")
  expect listed(tab).is_empty()
  tab.click("Undo edit")

  tab.click("Ship release 2")
  expect tab.has_text(css("dialog"), "this release changes 1 familiar sequence and")
  tab.click("Ship it")
  expect listed(tab).is_empty() and tab.is_visible(nothing_changed)
}

test "so is one that a merge removes" {
  tab = open_with(read_outline(released))
  update_menus(tab, "English\nFile\n  Shred\n  Open")
  expect listed(tab) == save_is_listed
}

test "one that's made into a menu is only listed once its keys lead to something else" {
  tab = open_with(read_outline(released))
  update_menus(tab, "English\nFile\n  Save\n    All\n  Open\n  Shred")
  expect menu(tab, "File") == "Save=FS Open=FO Shred=FH" and listed(tab).is_empty()
  tab.click(label("Shred"))
  tab.click("Pin S")
  tab.click("Close")
  expect listed(tab) == save_is_listed
}

test "it's listed and counted in just the languages where that happens, by its label there" {
  tab = open_with(read_outline("""
    English | Deutsch | Français
    &File | &Datei | &Fichier
      &Save | &Sichern | &Enregistrer
    """))
  delete(tab, "Save")
  enter(tab, "Add to File", "Shred")
  tab.click("Deutsch")
  expect listed(tab) == ["Datei › Sichern", "Gone · the old keys now reach Shred", "D S"]
  tab.click("Français")
  expect listed(tab).is_empty()
  tab.click("Ship release 2")
  expect tab.has_text(css("dialog"), "this release changes 2 familiar sequences and")
}
