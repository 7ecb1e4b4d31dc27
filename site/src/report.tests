import json
import test_tabs { css, open_tab }
import ./steps { inspect }
import ./rules/helpers { large_design }

with test_tabs

// The sample has 35 commands and 5 menus. Five of the commands are new, and Lens has no letter. Of
// the 39 letters, those of Share, Document, Cut, Pencil, Spline, Lasso, Clone and Pan are mid-word.
test "the figures count the sample's commands" {
  tab = open_tab("/")
  expect tab.texts(css(".figures dd")) == ["34 of 35", "29 of 30", "31 of 39"]
}

test "a command with no letter is listed with the rival that holds each of its letters" {
  tab = open_tab("/")
  expect tab.texts(css(".shut-out h3")) == ["Tools › Lens"]
  expect tab.texts(css(".rivals kbd")) == ["L", "E", "N", "S"]
  expect tab.texts(css(".rival")) == ["Line", "Ellipse", "Clone", "Slice"]
  tab.click("Deutsch")
  expect tab.count(css(".shut-out")) == 0
    and tab.is_visible("Nothing is missing a letter in Deutsch.")
}

test "a familiar sequence that changed is listed with where its old keys now lead" {
  tab = open_tab("/")
  expect tab.texts(css(".changes bdi")) == ["Tools › Spline"]
  expect tab.texts(css(".changes small")) == ["240 uses · the old keys now reach Clone"]
  expect tab.texts(css(".changes .keys")) == ["T N", "T I"]
  expect tab.texts(css(".disturbed .label")) == ["Spline"]
  tab.click("Français")
  expect tab.is_visible("No familiar sequence has changed in Français.")
}

// In language D, the menu of 41 rows has more ways to share letters than the search will try.
test "a large design is lettered, and the page admits it when a search was cut short" {
  set_time_limit(120s)

  tab = open_tab("/")
  tab.store(:local, "design", json.encode(large_design()))
  expect tab.texts(css(".figures dd"))[0] == "319 of 330" and tab.count(css(".shut-out")) == 11
  expect tab.count(css(".suggestion")) == 3 and tab.count(css(".side .alert")) == 0
  tab.click("D")
  expect tab.has_text(css(".side .alert"), "there may be better ones")
}

test "a rival that's pinned is marked, since it will never give way" {
  tab = inspect("Ellipse")
  tab.click("Pin E")
  tab.click("Close")
  expect tab.texts(css(".rival")) == ["Line", "Ellipse pinned", "Clone", "Slice"]
  tab.click("Tools › Lens")
  expect tab.value("Label in English") == "Lens"
}
