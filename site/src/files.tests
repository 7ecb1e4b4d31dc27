import test_tabs { css, open_tab }
import ./steps { choose, enter, menu, paste, saved, type_outline }
import ./rules/outline { read_outline }

with test_tabs

test "a pasted outline replaces the menus, once its mistake is mended, and Undo brings them back" {
  tab = open_tab("/")
  paste(tab, "English | Uses\n&Game\n  Ne&w | lots")
  expect tab.texts(css("dialog .alert"))
    == ["Line 3: “lots” isn't a count from 0 to 1,000,000,000."]
  tab.press("escape")
  choose(tab, "Paste an outline…")
  tab.type("Outline", tab.value("Outline").replace("lots", "5\n  Next"))
  tab.click("Replace the menus")
  expect menu(tab, "Game") == "New=GW Next=GN" and tab.count(css(".languages button")) == 1
  tab.click("Undo edit")
  expect tab.texts(css(".bar-title .label")) == ["File", "Edit", "View", "Tools"]
}

test "the page says so when it can't use a letter that an outline marks" {
  tab = open_tab("/")
  paste(tab, "English\nFile\n  Sen&d")
  expect tab.texts(css(".toast[data-kind=warning]")).any(text => text.contains("on line 3"))
}

test "each mark in an outline is either a familiar sequence or in the warning" {
  (file, export, pdf, datei) = (each("", "&"), each("", "&"), each("", "&"), each("", "&"))
  tab = open_tab("/")
  paste(tab, "English | Deutsch\n{file}File | {datei}Datei\n  {export}Export\n    {pdf}PDF")

  // The two lower lines have their marks in both languages.
  marks = file.size + datei.size + 2 * (export.size + pdf.size)
  lost = marks - saved(tab).draft.shipped.size
  warnings = tab.texts(css(".toast[data-kind=warning]"))
  expect warnings.size == min(lost, 1)
  expect warnings.all(text => text.contains(lost.with_noun("marked letter", "marked letters")))
}

test "the browser asks before a reload takes an outline that hasn't been loaded" {
  tab = open_tab("/")
  type_outline(tab, "English\nGame")
  tab.reload()
  expect tab.browser_messages() == ["Leave site?"]

  paste(tab, "English\nGame")
  tab.reload()
  expect tab.browser_messages().size == 1
}

test "the downloaded outline has the menus as they are now" {
  tab = open_tab("/")
  paste(tab, "English | Deutsch | Uses\n&Game | &Spiel\n  &New | | 5")
  enter(tab, "Add to Game", "A | B")
  choose(tab, "Download the outline")
  expect tab.downloads()[0].text().lines() == [
    "English      | Deutsch | Uses",
    "Game         | Spiel",
    "  New        |         | 5",
    "  A &#124; B |         | 0",
  ]
}

test "the example in the outline's field is one that can be read" {
  expect read_outline(example_outline).draft.items.size == 5
}

test "a design can be built from nothing" {
  tab = open_tab("/")
  choose(tab, "Start from nothing")
  expect tab.is_visible("No menus yet") and tab.is_disabled("Ship release 1")
  expect tab.texts(css(".figures dd")) == ["0 of 0", "0 of 0"]
  enter(tab, "New menu", "Game")
  enter(tab, "Add to Game", "Quit")
  expect menu(tab, "Game") == "Quit=GQ" and not tab.is_visible("No menus yet")
}

test "a saved copy opens again, and one with a pin that can't be honored is turned away" {
  tab = open_tab("/")
  enter(tab, "Add to View", "Mirror")
  choose(tab, "Save a copy")
  stored = tab.downloads()[0].text()
  tab.add_file("good.json", "application/json", stored.bytes)
  tab.add_file("bad.json", "application/json", stored.replace(`"Undo"`, `"Revert"`).bytes)
  choose(tab, "Start from nothing")
  tab.click("Replace")

  choose(tab, "Open a saved design…")
  tab.type(css("[type=file]"), "bad.json")
  expect tab.has_text(css("dialog"), "it's been damaged")
  tab.drop_files(css(".drop-zone"), ["good.json"])
  expect menu(tab, "View").ends_with("Mirror=VM") and tab.count(css(".board .pin")) == 3
}

test "saved text that can't be read gives the sample" {
  tab = open_tab("/")
  tab.store(:local, "design", `{"draft": {"languages": [], "next_id": 0}}`)
  tab.reload()
  expect tab.texts(css(".bar-title .label")) == ["File", "Edit", "View", "Tools"]
}

test "the sample doesn't take a saved design's place without a word" {
  tab = open_tab("/")
  tab.store(:local, "design", `{"draft": {"languages": [], "next_id": 0}}`)
  tab.reload()
  expect tab.texts(css("main [role=alert]")).any(text => text.contains("couldn't be read"))
}

test "whatever is in storage is either shown or can be downloaded as it is, even after an edit" {
  sound = json.encode(read_outline("English\nFile\n  Mine"))
  stored = each(
    sound,
    sound.first_bytes(sound.size / 2),
    sound.replace(`"menu"`, `"ribbon"`),
    sound.replace(`"Mine"`, `""`),
    "null",
  )
  tab = open_tab("/")
  tab.store(:local, "design", stored)
  if each(true, false) { tab.reload() }
  enter(tab, "Add to File", "Zip")

  is_shown = menu(tab, "File") == "Mine=FM Zip=FZ"
  expect tab.is_visible("Download what was saved") == not is_shown
  if is_shown { return }
  tab.click("Download what was saved")
  expect tab.downloads()[0].text() == stored
}

test "a file with the highest release number leaves the page its buttons" {
  tab = open_tab("/")
  stored = json.encode(inkwell()).replace(`"release":1`, `"release":4294967295`)
  tab.store(:local, "design", stored)
  expect tab.is_visible("Ship release 4294967296") and tab.is_visible("Design")
}

test "whichever number in a saved design is made extreme, the page still draws" {
  stored = json.encode(read_outline("English | Uses\n&File\n  &Save | 5\n  S\n  S"))
  tab = open_tab("/")
  for at in 1..stored.size {
    if stored[at - 1] != ':' or not stored[at].is_digit() { continue }
    for number in ["-1", "1000000000", "4294967295", "{Int.max_value()}"] {
      tab.store(:local, "design", "{stored[..at]}{number}{stored[at + 1..]}")
      expect tab.is_visible("Design") and tab.count(css(".figures")) == 1
    }
  }
}
