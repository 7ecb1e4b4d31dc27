import test_tabs { css, open_tab }
import ./rules/outline { read_outline }
import ./steps { choose, menu, paste, saved, type_outline }

with test_tabs

test "a pasted outline replaces the menus, once its mistake is mended, and Undo brings them back" {
  tab = open_tab("/")
  paste(tab, "English | Uses\n&Game\n  Ne&w | lots")
  expect tab.texts(css("dialog .alert"))
    == ["Line 3: “lots” isn't a count from 0 to 1,000,000,000."]
  tab.press("escape")
  choose(tab, "Paste an outline…")
  tab.type("Outline", tab.value("Outline").replace("lots", "5\n  Next"))
  tab.click("Replace the menus")
  expect menu(tab, "Game") == "New=GW Next=GN" and tab.count(css(".languages button")) == 1
  tab.click("Undo edit")
  expect tab.texts(css(".bar-title .label")) == ["File", "Edit", "View", "Tools"]
}

test "the page says so when it can't use a letter that an outline marks" {
  tab = open_tab("/")
  paste(tab, "English\nFile\n  Sen&d")
  expect tab.texts(css(".toast[data-kind=warning]")).any(text => text.contains("on line 3"))
}

test "each mark in an outline is either a familiar sequence or in the warning" {
  (file, export, pdf, datei) = (each("", "&"), each("", "&"), each("", "&"), each("", "&"))
  tab = open_tab("/")
  paste(tab, "English | Deutsch\n{file}File | {datei}Datei\n  {export}Export\n    {pdf}PDF")

  // The two lower lines have their marks in both languages.
  marks = file.size + datei.size + 2 * (export.size + pdf.size)
  lost = marks - saved(tab).draft.shipped.size
  warnings = tab.texts(css(".toast[data-kind=warning]"))
  expect warnings.size == min(lost, 1)
  expect warnings.all(text => text.contains(lost.with_noun("marked letter", "marked letters")))
}

test "the browser asks before a reload takes an outline that hasn't been loaded" {
  tab = open_tab("/")
  type_outline(tab, "English\nGame")
  tab.reload()
  expect tab.browser_messages() == ["Leave site?"]

  paste(tab, "English\nGame")
  tab.reload()
  expect tab.browser_messages().size == 1
}

test "the example in the outline's field is one that can be read" {
  expect read_outline(example_outline).draft.items.size == 5
}
