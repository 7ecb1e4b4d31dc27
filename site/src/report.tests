import test_tabs { css, open_tab }
import ./steps { enter, inspect, menu, open_with }
import ./rules/helpers { cell_of, change, english, id_of, large_design, long_menu }
import ./rules/outline { read_outline }
import ./rules/rows { Condition }

with test_tabs

// The sample has 35 commands and 5 menus. Five of the commands are new, and Lens has no letter. Of
// the 39 letters, those of Share, Document, Cut, Pencil, Spline, Lasso, Clone and Pan are mid-word.
test "the figures count the sample's commands" {
  tab = open_tab("/")
  expect tab.texts(css(".figures dd")) == ["34 of 35", "29 of 30", "31 of 39"]
}

test "a command with no letter is listed with the rival that holds each of its letters" {
  tab = open_tab("/")
  expect tab.texts(css(".shut-out h3")) == ["Tools › Lens"]
  expect tab.texts(css(".rivals kbd")) == ["L", "E", "N", "S"]
  expect tab.texts(css(".rival")) == ["Line", "Ellipse", "Clone", "Slice"]
  tab.click("Deutsch")
  expect tab.count(css(".shut-out")) == 0
    and tab.is_visible("Nothing is missing a letter in Deutsch.")
}

test "a familiar sequence that changed is listed with where its old keys now lead" {
  tab = open_tab("/")
  expect tab.texts(css(".changes bdi")) == ["Tools › Spline"]
  expect tab.texts(css(".changes small")) == ["240 uses · the old keys now reach Clone"]
  expect tab.texts(css(".changes .keys")) == ["T N", "T I"]
  expect tab.texts(css(".disturbed .label")) == ["Spline"]
  tab.click("Français")
  expect tab.is_visible("No familiar sequence has changed in Français.")
}

// In language D, the menu of 41 rows has more ways to share letters than the search will try.
test "a large design is lettered, and the page admits it when a search was cut short" {
  set_time_limit(120s)

  tab = open_with(large_design())
  expect tab.texts(css(".figures dd"))[0] == "319 of 330" and tab.count(css(".shut-out")) == 11
  expect tab.count(css(".suggestion")) == 3 and tab.count(css(".side .alert")) == 0
  tab.click("D")
  expect tab.has_text(css(".side .alert"), "there may be better ones")
}

test "a rival that's pinned is marked, since it will never give way" {
  tab = inspect("Ellipse")
  tab.click("Pin E")
  tab.click("Close")
  expect tab.texts(css(".rival")) == ["Line", "Ellipse pinned", "Clone", "Slice"]
  tab.click("Tools › Lens")
  expect tab.value("Label in English") == "Lens"
}

// Sun and Sum share the S that the empty submenu wants, and the second O has lost out in Edit.
test "everything with no letter is listed, with all who share its choices and each crowded menu" {
  var design = read_outline("English | Uses\nFile\n  Sun\n  Sum\nEdit\n  O | 2\n  O!\n  Cut")
  change(edit design, :add_switch("Sky", ["Day", "Night"]))
  switch = copy design.draft.switches[0]
  for at, name in ["Sun", "Sum"] {
    condition = Condition { switch: switch.id, states: [switch.states[at].id] }
    change(edit design, :set_condition(id_of(design, name), condition))
    change(edit design, :pin(cell_of(design, name), 'S'))
  }

  change(edit design, :add(id_of(design, "File"), :menu, "S", english))
  tab = open_with(design)
  expect tab.texts(css(".shut-out h3")) == ["Edit › O!", "File › S"]
  expect tab.texts(css(".rival")) == ["O", "Sun pinned", "Sum pinned"]
  expect tab.texts(css(".crowded p strong")) == ["Edit", "File"]
}

test "every familiar sequence that changed is listed, the most used first" {
  tab = open_with(read_outline("English | Uses\n&File\n  &Open | 5\n  &New | 9\n  On\n  No"))
  expect tab.texts(css(".changes bdi")) == ["File › New", "File › Open"]
  expect tab.texts(css(".changes .keys")) == ["F N", "F W", "F O", "F E"]
}

test "shipping a menu whose search was cut short leaves every key as it was" {
  set_time_limit(120s)

  tab = open_with(long_menu(0, 40))
  expect tab.has_text(css(".side .alert"), "there may be better ones")
  before = menu(tab, "File")
  tab.click("Ship release 1")
  tab.click("Ship it")
  expect menu(tab, "File") == before
  expect tab.is_visible("No familiar sequence has changed in English.")
}

const view_with_pup = "English | Uses\n&View\n  &Up | 900\n  &Pan | 40\n  Pup\n    ---"

test "a submenu only moves a familiar command once it has a command of its own" {
  tab = open_with(read_outline(view_with_pup))
  expect menu(tab, "View") == "Up=VU Pan=VP Pup=—" and tab.texts(css(".figures dd"))[1] == "2 of 2"
  expect tab.texts(css(".shut-out h3")) == ["View › Pup"]
  expect tab.texts(css(".rival")) == ["Pan", "Up"]

  enter(tab, "Add to View › Pup", "Left")
  expect menu(tab, "View") == "Up=VU Pan=VA Pup=VP" and menu(tab, "View › Pup") == "Left=VPL"
  expect tab.texts(css(".changes bdi")) == ["View › Pan"]
}

test "an empty submenu has a letter if that disturbs nobody" {
  tab = open_with(read_outline(view_with_pup.replace("&", "")))
  expect menu(tab, "View") == "Up=VU Pan=VA Pup=VP"
}

test "a submenu only takes a familiar command's one letter if more commands then have keys" {
  tab = open_with(
    read_outline("Japanese | Uses\n表示(&V)\n  ズーム(&Z) | 900\n  サイズ(Z)\n    大(L) | 5")
  )
  expect menu(tab, "表示(V)") == "ズーム(Z)=VZ サイズ(Z)=—"
  expect tab.texts(css(".shut-out h3")) == ["表示(V) › サイズ(Z)"]
  expect tab.texts(css(".rival")) == ["ズーム(Z)"] and tab.texts(css(".figures dd"))[0] == "1 of 2"

  enter(tab, "Add to 表示(V) › サイズ(Z)", "小(S)")
  expect menu(tab, "表示(V) › サイズ(Z)") == "大(L)=VZL 小(S)=VZS"
  expect tab.texts(css(".shut-out h3")) == ["表示(V) › ズーム(Z)"]
  expect tab.texts(css(".figures dd"))[0] == "2 of 3"
}
