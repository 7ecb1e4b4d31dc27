import test_tabs { css, open_tab }
import ./steps { menu }

with test_tabs

test "shipping says what the release changes, and makes its sequences the familiar ones" {
  tab = open_tab("/")
  before = menu(tab, "Tools")
  tab.click("Ship release 2")

  // They're Spline in English, Drucken in German and Лассо in Russian.
  expect tab.has_text(css("dialog"), "changes 3 familiar sequences and is missing 1 letter.")
  tab.click("Cancel")
  expect tab.is_disabled("Undo edit")

  tab.click("Ship release 2")
  tab.click("Ship it")
  expect menu(tab, "Tools") == before and tab.texts(css(".figures dd"))[1] == "34 of 34"
  expect tab.is_visible("Changed since release 2") and tab.count(css(".disturbed")) == 0
}
