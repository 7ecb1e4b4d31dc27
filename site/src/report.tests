import test_tabs { css, open_tab }

with test_tabs

// The sample has 35 commands and 5 menus. Five of the commands are new, and Lens has no letter. Of
// the 39 letters, those of Share, Document, Cut, Pencil, Spline, Lasso, Clone and Pan are mid-word.
test "the figures count the sample's commands" {
  tab = open_tab("/")
  expect tab.texts(css(".figures dd")) == ["34 of 35", "29 of 30", "31 of 39"]
}

test "a command with no letter is listed with the rival that holds each of its letters" {
  tab = open_tab("/")
  expect tab.texts(css(".shut-out h3")) == ["Tools › Lens"]
  expect tab.texts(css(".rivals kbd")) == ["L", "E", "N", "S"]
  expect tab.texts(css(".rival")) == ["Line", "Ellipse", "Clone", "Slice"]
  tab.click("Deutsch")
  expect tab.count(css(".shut-out")) == 0
    and tab.is_visible("Nothing is missing a letter in Deutsch.")
}

test "a familiar sequence that changed is listed with where its old keys now lead" {
  tab = open_tab("/")
  expect tab.texts(css(".changes bdi")) == ["Tools › Spline"]
  expect tab.texts(css(".changes small")) == ["240 uses · the old keys now reach Clone"]
  expect tab.texts(css(".changes .keys")) == ["T N", "T I"]
  expect tab.texts(css(".disturbed .label")) == ["Spline"]
  tab.click("Français")
  expect tab.is_visible("No familiar sequence has changed in Français.")
}
