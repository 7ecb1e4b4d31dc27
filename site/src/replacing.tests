// A design that has someone's work in it is only replaced if they say so.
import json
import test_tabs { BrowserTab, css, open_tab }
import ./rules/sample { inkwell }
import ./steps { choose, label, menu, paste }

with test_tabs

// The untouched sample gives way to it with no question.
fn open_game() -> BrowserTab {
  tab = open_tab("/")
  paste(tab, "English\n&Game\n  &New\n  &Quit")
  expect tab.count(css("dialog")) == 0
  tab.click(label("New"))
  tab.click("Pin N")
  tab
}

fn shows_game(tab: BrowserTab) -> Bool {
  menu(tab, "Game") == "New=GN Quit=GQ" and tab.count(css(".board .pin")) == 1
}

fn is_asking(tab: BrowserTab) -> Bool { tab.is_visible("Replace this design?") }

test "loading the sample asks first, and neither Save a copy nor Escape loses the design" {
  tab = open_game()
  saved = tab.stored(:local, "design")
  choose(tab, "Load the sample")
  expect is_asking(tab)
  expect tab.has_text(css("dialog"), "It has 2 commands and 1 pin, over all languages.")
  tab.click("Save a copy")
  expect is_asking(tab) and tab.downloads().map(file => file.text()) == [saved else ""]
  tab.press("escape")
  tab.reload()
  expect shows_game(tab)
}

test "Replace can be undone, and the blank design gives way with no question" {
  tab = open_game()
  choose(tab, "Start from nothing")
  tab.click("Replace")
  expect tab.is_visible("No menus yet")
  tab.click("Undo edit")
  expect shows_game(tab)
  tab.click("Redo edit")
  choose(tab, "Load the sample")
  expect not is_asking(tab) and tab.texts(css(".bar-title .label")).size == 4
}

test "a bad outline is refused before any question, and a good one's text outlasts Cancel" {
  tab = open_game()
  paste(tab, "English | Uses\n&Play\n  Ne&w | lots")
  expect tab.has_text(css("dialog .alert"), "Line 3") and not is_asking(tab)
  mended = tab.value("Outline").replace("lots", "5")
  tab.type("Outline", mended)
  tab.click("Replace the menus")
  expect is_asking(tab)
  tab.click("Cancel")
  expect shows_game(tab)
  choose(tab, "Paste an outline…")
  expect tab.value("Outline") == mended
}

test "a damaged file is refused before any question, and a good one asks" {
  tab = open_game()
  tab.add_file("bad.json", "application/json", "null".bytes)
  tab.add_file("good.json", "application/json", json.encode(inkwell()).bytes)
  choose(tab, "Open a saved design…")
  tab.type(css("[type=file]"), "bad.json")
  expect tab.has_text(css("dialog"), "it's been damaged") and not is_asking(tab)
  tab.type(css("[type=file]"), "good.json")
  expect is_asking(tab) and shows_game(tab)
}
