import test_tabs { css, open_tab }
import ./steps { enter, inspect, label, menu }

with test_tabs

test "two tools that a new switch keeps apart share a letter" {
  tab = inspect("Lens")
  tab.click("Edit switches")
  enter(tab, "New switch", "Mode")
  enter(tab, "Name of On", "Drawing")
  enter(tab, "Name of Off", "Viewing")
  tab.click("Done")
  tab.type("Shown", "Depending on Mode")
  tab.click("Drawing")
  expect menu(tab, "Tools").ends_with("Lens=—")

  tab.click(label("Line"))
  tab.type("Shown", "Depending on Mode")
  tab.click("Viewing")
  expect menu(tab, "Tools").contains("Line=TL") and menu(tab, "Tools").ends_with("Lens=TL")
  expect tab.texts(css(`[aria-label="Tools"] .when`)) == ["Drawing", "Viewing"]
}

test "items stop sharing once they have a state in common" {
  tab = inspect("Sharpen")
  tab.click("Shape")
  expect menu(tab, "Edit").ends_with("Smooth=ES Spelling…=ES Sharpen=EH")
}

test "an item can't be left with no state to be shown in" {
  tab = inspect("Sharpen")
  tab.click("Photo")
  expect tab.has_text(css(".toast"), "“Sharpen” would never be shown.") and tab.is_checked("Photo")
  tab.click("Edit switches")
  tab.click("Remove Photo")
  expect tab.value("Name of Photo") == "Photo" and tab.is_disabled("Undo edit")
}

test "removing a switch ends the sharing that it allowed, and the busier command keeps its keys" {
  tab = inspect("Sharpen")
  tab.click("Edit switches")
  tab.click("Remove Grid")
  tab.click("Done")
  expect menu(tab, "View").contains("Show Grid=VG Hide Grid=VH")
}

test "a language can be added, renamed and removed while it's showing" {
  tab = open_tab("/")
  tab.click("Edit languages")
  enter(tab, "New language", "Spanish")
  enter(tab, "Name of Spanish", "Español")
  enter(tab, "Name of Deutsch", " ")
  expect tab.texts(css(".refusal")) == ["It needs a name."]
  tab.click("Done")
  tab.click("Español")
  expect tab.count(css(".untranslated .label")) == 40

  tab.click("Edit languages")
  tab.click("Remove Español")
  tab.click("Done")
  expect tab.attribute("English", "aria-pressed") == "true"
  expect tab.count(css(".languages button")) == 4 and tab.is_visible("Deutsch")
}
