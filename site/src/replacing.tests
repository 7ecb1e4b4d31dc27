// A design that has someone's work in it is only replaced if they say so.
import json
import test_tabs { BrowserTab, css, open_tab, wait }
import ./rules/design { Design }
import ./rules/edits { apply }
import ./rules/helpers { id_of }
import ./rules/outline { read_outline }
import ./rules/sample { inkwell }
import ./steps { choose, enter, label, menu, open_with, paste, saved, type_outline }

with test_tabs

// The untouched sample gives way to it with no question.
fn open_game() -> BrowserTab {
  tab = open_tab("/")
  paste(tab, "English\n&Game\n  &New\n  &Quit")
  expect tab.count(css("dialog")) == 0
  tab.click(label("New"))
  tab.click("Pin N")
  tab
}

fn shows_game(tab: BrowserTab) -> Bool {
  menu(tab, "Game") == "New=GN Quit=GQ" and tab.count(css(".board .pin")) == 1
}

fn is_asking(tab: BrowserTab) -> Bool { tab.is_visible("Replace this design?") }

test "loading the sample asks first, and neither Save a copy nor Escape loses the design" {
  tab = open_game()
  stored = tab.stored(:local, "design")
  choose(tab, "Load the sample")
  expect is_asking(tab)
  expect tab.has_text(css("dialog"), "It has 2 commands and 1 pin, over all languages.")
  tab.click("Save a copy")
  expect is_asking(tab) and tab.downloads().map(file => file.text()) == [stored else ""]
  tab.press("escape")
  tab.reload()
  expect shows_game(tab)
}

test "Replace can be undone, and the blank design gives way with no question" {
  tab = open_game()
  choose(tab, "Start from nothing")
  tab.click("Replace")
  expect tab.is_visible("No menus yet")
  tab.click("Undo edit")
  expect shows_game(tab)
  tab.click("Redo edit")
  choose(tab, "Load the sample")
  expect not is_asking(tab) and tab.texts(css(".bar-title .label")).size == 4
}

test "a design can be built from nothing" {
  tab = open_tab("/")
  choose(tab, "Start from nothing")
  expect tab.is_visible("No menus yet") and tab.is_disabled("Ship release 1")
  expect tab.texts(css(".figures dd")) == ["0 of 0", "0 of 0"]
  enter(tab, "New menu", "Game")
  enter(tab, "Add to Game", "Quit")
  expect menu(tab, "Game") == "Quit=GQ" and not tab.is_visible("No menus yet")
}

test "a bad outline is refused before any question, and a good one's text outlasts Cancel" {
  tab = open_game()
  paste(tab, "English | Uses\n&Play\n  Ne&w | lots")
  expect tab.has_text(css("dialog .alert"), "Line 3") and not is_asking(tab)
  mended = tab.value("Outline").replace("lots", "5")
  tab.type("Outline", mended)
  tab.click("Replace the menus")
  expect is_asking(tab)
  tab.click("Cancel")
  expect shows_game(tab)
  choose(tab, "Paste an outline…")
  expect tab.value("Outline") == mended
}

test "a damaged file is refused before any question, and a good one asks" {
  tab = open_game()
  tab.add_file("bad.json", "application/json", "null".bytes)
  tab.add_file("good.json", "application/json", json.encode(inkwell()).bytes)
  choose(tab, "Open a saved design…")
  tab.type(css("[type=file]"), "bad.json")
  expect tab.has_text(css("dialog"), "it's been damaged") and not is_asking(tab)
  tab.type(css("[type=file]"), "good.json")
  expect is_asking(tab) and shows_game(tab)
}

type Way = from_nothing | sample | outline | file
type Present = sample | blank | incoming | own | sample_with_a_count | blank_with_a_language

const other_outline = "English\nPlay\n  Pause"

fn design_from(way: Way) -> Design {
  match way {
    :from_nothing => Design.blank()
    :sample => inkwell()
    :outline | :file => read_outline(other_outline)
  }
}

fn design_for(present: Present) -> Design {
  match present {
    :sample => inkwell()
    :blank => Design.blank()
    :incoming => read_outline(other_outline)
    :own => read_outline("English\nGame")
    :sample_with_a_count => apply(inkwell(), :set_uses(id_of(inkwell(), "Quit"), 481))
    :blank_with_a_language => apply(Design.blank(), :add_language("Deutsch"))
  }
}

fn bring_in(tab: BrowserTab, way: Way) {
  match way {
    :from_nothing => choose(tab, "Start from nothing")
    :sample => if tab.is_visible("See the sample") {
      tab.click("See the sample")
    } else {
      choose(tab, "Load the sample")
    }
    :outline => paste(tab, other_outline)
    :file => {
      choose(tab, "Open a saved design…")
      tab.type(css("[type=file]"), "other.json")
    }
  }
}

test "however another design comes in, work is asked about, and only Replace replaces it" {
  set_time_limit(120s)

  (present, way) = (Present.all[each(0..Present.all.size)], Way.all[each(0..Way.all.size)])
  (before, incoming) = (design_for(present), design_from(way))
  tab = open_with(before)
  tab.add_file("other.json", "application/json", json.encode(incoming).bytes)
  bring_in(tab, way)
  expect is_asking(tab) == (present is not :sample | :blank and before != incoming)

  if is_asking(tab) {
    tab.click("Save a copy")
    expect json.decode<Design>(tab.downloads()[0].text()) == before
    tab.click("Cancel")
    bring_in(tab, way)
    tab.press("escape")
    expect saved(tab) == before and tab.is_disabled("Undo edit")
    bring_in(tab, way)
    tab.click("Replace")
  }

  expect saved(tab) == incoming and tab.count(css("dialog")) == 0
}

// The sample has 35 commands in 5 menus, and 3 pins in English.
test "the question counts every language's pins, and follows what another tab saves" {
  tab = open_with(apply(inkwell(), :add_language("Polski")))
  choose(tab, "Start from nothing")
  expect tab.has_text(css("dialog"), "It has 35 commands and 3 pins,")

  other = open_tab("/")
  enter(other, "Add to View", "Mirror")
  other.click(label("Mirror"))
  other.click("Deutsch")
  other.click("Pin M")
  wait(1s)
  expect tab.has_text(css("dialog"), "It has 36 commands and 4 pins,")
  tab.click("Save a copy")
  expect json.decode<Design>(tab.downloads()[0].text()) == saved(other)
}

test "an outline that's been turned down isn't treated as loaded" {
  tab = open_game()
  paste(tab, "English\nFile\n  Sen&d")
  tab.click("Cancel")
  expect tab.count(css(".toast[data-kind=warning]")) == 0 and tab.is_visible("Game › New")
  tab.reload()
  expect tab.browser_messages() == ["Leave site?"]

  paste(tab, "English\nFile\n  Sen&d")
  tab.click("Replace")
  expect tab.count(css(".toast[data-kind=warning]")) == 1
  tab.reload()
  expect tab.browser_messages().size == 1
}

test "a second press of Enter isn't taken for a yes" {
  tab = open_game()
  type_outline(tab, other_outline)
  tab.press_in("Replace the menus", "enter")
  tab.press("enter")
  expect shows_game(tab)
}
