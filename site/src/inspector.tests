import test_tabs { css, open_tab }
import ./steps { enter, inspect, label, menu }

with test_tabs

test "each letter of the label says who holds it, and each language has its keys" {
  tab = inspect("Share…")
  expect tab.texts(css(".picker strong")) == ["S", "H", "A", "R", "E"]
  expect tab.texts(css(".picker small")) == ["Save", "in use", "Save As…", "free", "Export"]
  expect tab.value("Label in Français") == "Envoyer…" and tab.value("Uses") == "750"
  expect tab.texts(css(".translation .keys")) == ["F H", "D D", "F V", "Ф Т"]
  tab.click("Close")
  expect tab.is_visible("Without a letter")
}

test "a new label brings new letters" {
  tab = inspect("Lens")
  enter(tab, "Label in English", " Magnifier ")
  expect menu(tab, "Tools").ends_with("Magnifier=TM")
    and tab.value("Label in English") == "Magnifier"
  tab.click("Undo edit")
  expect tab.value("Label in English") == "Lens"
}

test "a label that's left half typed goes to its own item, and not to the next one selected" {
  tab = inspect("Rulers")
  tab.type("Label in English", "Ruler")
  tab.click(label("Quit"))
  expect menu(tab, "View").contains("Ruler=VR") and tab.value("Label in English") == "Quit"
}

test "a label that's refused as another item is selected doesn't go without a word" {
  tab = inspect("Save")
  tab.type("Label in English", "Keep")
  tab.click(label("Quit"))
  expect tab.texts(css(".toast")).any(text => text.contains("“Save” is pinned to S in English"))
}

test "a blank translation falls back on the first language, which can't be blank itself" {
  tab = inspect("Quit")
  enter(tab, "Label in Deutsch", "")
  enter(tab, "Label in English", "")
  expect tab.texts(css(".refusal")) == ["It needs a label in English."]
  tab.click("Deutsch")
  expect tab.texts(css(".untranslated .label")) == ["Quit"]
}

test "usage decides who goes without, and a count that makes no sense is ignored" {
  tab = inspect("Lens")
  enter(tab, "Uses", "-5")
  enter(tab, "Uses", "many")
  expect tab.is_disabled("Undo edit")
  enter(tab, "Uses", "600")
  expect menu(tab, "Tools").ends_with("Clone=— Pan=TA Lens=TN")
}

test "a submenu can be moved onto the menu bar, along it, and deleted with all that it holds" {
  tab = inspect("Export")
  tab.type("Inside", "The menu bar")
  expect tab.is_disabled("Move right")
  tab.click("Move left")
  tab.click("Move left")
  tab.click("Move right")
  expect tab.texts(css(".bar-title .label")) == ["File", "Edit", "View", "Export", "Tools"]
  expect menu(tab, "Export") == "Picture…=XP Drawing…=XD Document…=XO"
  tab.click("Delete, with the 3 items inside")
  expect tab.texts(css(".figures dd"))[0] == "31 of 32"
}

test "someone at the keyboard is taken to the inspector, and back to the item" {
  tab = open_tab("/")
  row = css(`[aria-label="Tools"] li:last-child .line`)
  tab.press_in(row, "enter")
  expect tab.is_focused(css(".inspector"))
  tab.press_in("Close", "enter")
  expect tab.is_focused(row)
}
