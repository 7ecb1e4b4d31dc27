import test_tabs { css, open_tab }
import ./steps { choose, enter, inspect, label, menu, open_with }
import ./rules/outline { read_outline }

with test_tabs

test "each letter of the label says who holds it, and each language has its keys" {
  tab = inspect("Share…")
  expect tab.texts(css(".picker strong")) == ["S", "H", "A", "R", "E"]
  expect tab.texts(css(".picker small")) == ["Save", "in use", "Save As…", "free", "Export"]
  expect tab.value("Label in Français") == "Envoyer…" and tab.value("Uses") == "750"
  expect tab.texts(css(".translation .keys")) == ["F H", "D D", "F V", "Ф Т"]
  tab.click("Close")
  expect tab.is_visible("Without a letter")
}

test "pinning a letter makes its holder give way, until it's unpinned" {
  tab = inspect("Share…")
  before = menu(tab, "File")
  tab.click("Pin A")
  expect menu(tab, "File").contains("Save As…=FV Share…=FA")
  tab.click("Pin A")
  expect menu(tab, "File") == before
}

test "a pin goes to the language that's showing, and to no other" {
  tab = inspect("Share…")
  tab.click("Deutsch")
  tab.click("Pin N")
  expect menu(tab, "Datei").contains("Senden…=DN")
  tab.click("English")
  expect menu(tab, "File").contains("Share…=FH") and tab.count(css(".board .pin")) == 3
}

test "a letter that a rival has pinned can't be taken" {
  tab = inspect("Share…")
  tab.click("Pin S")
  expect tab.has_text(
    css(".toast"),
    "“Save” and “Share…” would be seen together, both pinned to S in English.",
  )
  expect menu(tab, "File").contains("Save=FS") and tab.is_disabled("Undo edit")
}

test "a new label brings new letters" {
  tab = inspect("Lens")
  enter(tab, "Label in English", " Magnifier ")
  expect menu(tab, "Tools").ends_with("Magnifier=TM")
    and tab.value("Label in English") == "Magnifier"
  tab.click("Undo edit")
  expect tab.value("Label in English") == "Lens"
}

test "a label that drops its pinned letter is refused, and stays in the field until Escape" {
  tab = inspect("Save")
  enter(tab, "Label in English", "Keep")
  expect tab.has_text(css(".refusal"), "“Save” is pinned to S in English")
  expect tab.value("Label in English") == "Keep" and menu(tab, "File").contains("Save=FS")
  tab.press("escape")
  expect tab.value("Label in English") == "Save" and tab.count(css(".refusal")) == 0
}

test "a label that's left half typed goes to its own item, and not to the next one selected" {
  tab = inspect("Rulers")
  tab.type("Label in English", "Ruler")
  tab.click(label("Quit"))
  expect menu(tab, "View").contains("Ruler=VR") and tab.value("Label in English") == "Quit"
}

test "a label that's refused as another item is selected doesn't go without a word" {
  tab = inspect("Save")
  tab.type("Label in English", "Keep")
  tab.click(label("Quit"))
  expect tab.texts(css(".toast")).any(text => text.contains("“Save” is pinned to S in English"))
}

test "a blank translation falls back on the first language, which can't be blank itself" {
  tab = inspect("Quit")
  enter(tab, "Label in Deutsch", "")
  enter(tab, "Label in English", "")
  expect tab.texts(css(".refusal")) == ["It needs a label in English."]
  tab.click("Deutsch")
  expect tab.texts(css(".untranslated .label")) == ["Quit"]
}

test "usage decides who goes without, and a count that makes no sense is ignored" {
  tab = inspect("Lens")
  enter(tab, "Uses", "-5")
  enter(tab, "Uses", "many")
  expect tab.is_disabled("Undo edit")
  enter(tab, "Uses", "600")
  expect menu(tab, "Tools").ends_with("Clone=— Pan=TA Lens=TN")
}

test "a submenu can be moved onto the menu bar, along it, and deleted with all that it holds" {
  tab = inspect("Export")
  tab.type("Inside", "The menu bar")
  expect tab.is_disabled("Move right")
  tab.click("Move left")
  tab.click("Move left")
  tab.click("Move right")
  expect tab.texts(css(".bar-title .label")) == ["File", "Edit", "View", "Export", "Tools"]
  expect menu(tab, "Export") == "Picture…=XP Drawing…=XD Document…=XO"
  tab.click("Delete, with the 3 items inside")
  expect tab.texts(css(".figures dd"))[0] == "31 of 32"
}

test "a move that would put two pins on one letter is refused" {
  tab = inspect("Paste")
  tab.click("Pin P")
  before = tab.value("Inside")
  tab.type("Inside", "Tools")
  expect tab.has_text(css(".toast"), "both pinned to P") and tab.value("Inside") == before
}

test "someone at the keyboard is taken to the inspector, and back to the item" {
  tab = open_tab("/")
  row = css(`[aria-label="Tools"] li:last-child .line`)
  tab.press_in(row, "enter")
  expect tab.is_focused(css(".inspector"))
  tab.press_in("Close", "enter")
  expect tab.is_focused(row)
}

test "a full-width letter isn't given out, so its label needs a plain one" {
  tab = open_with(read_outline("Japanese\nファイル(F)\n  印刷(P)\n  ＰＤＦ出力"))
  expect menu(tab, "ファイル(F)") == "印刷(P)=FP ＰＤＦ出力=—"
  expect tab.texts(css(".shut-out h3")) == ["ファイル(F) › ＰＤＦ出力"]
  expect tab.has_text(css(".shut-out"), "Its label has no letter that one key can type.")
  expect tab.texts(css(".figures dd"))[0] == "1 of 2" and tab.count(css(".crowded")) == 0

  tab.click(label("ＰＤＦ出力"))
  enter(tab, "Label in Japanese", "ＰＤＦ出力(E)")
  expect menu(tab, "ファイル(F)") == "印刷(P)=FP ＰＤＦ出力(E)=FE"
  expect tab.texts(css(".picker strong")) == ["E"]
}

// The page saved this when it still offered full-width letters.
const pinned_to_full_width = `{"draft":{"languages":[{"id":0,"name":"Japanese"}],"switches":[],"items":[{"id":1,"kind":"menu","uses":0},{"id":2,"parent":1,"kind":"command","uses":0},{"id":3,"parent":1,"kind":"command","uses":0}],"labels":[[{"item":1,"language":0},"ファイル(F)"],[{"item":2,"language":0},"印刷(P)"],[{"item":3,"language":0},"ＰＤＦ出力"]],"pins":[[{"item":3,"language":0},"Ｐ"]],"shipped":[],"release":0,"next_id":4}}`

test "a saved pin on a full-width letter stays, with a warning, until it's unpinned for good" {
  tab = open_tab("/")
  if each("storage", "file") == "storage" {
    tab.store(:local, "design", pinned_to_full_width)
  } else {
    tab.add_file("menus.json", "application/json", pinned_to_full_width.bytes)
    choose(tab, "Open a saved design…")
    tab.type(css("[type=file]"), "menus.json")
  }

  enter(tab, "Add to ファイル(F)", "終了(X)")
  tab.reload()
  expect menu(tab, "ファイル(F)") == "印刷(P)=FP ＰＤＦ出力=FＰ 終了(X)=FX"
  tab.click(label("ＰＤＦ出力"))
  expect tab.has_text(css(".inspector"), "no one key types Ｐ")
  expect tab.texts(css(".picker strong")) == ["Ｐ"]
    and tab.texts(css(".picker small")) == ["pinned"]

  tab.click("Pin Ｐ")
  expect menu(tab, "ファイル(F)") == "印刷(P)=FP ＰＤＦ出力=— 終了(X)=FX"
  expect tab.count(css(".picker button")) == 0 and tab.count(css(".board .pin")) == 0
  expect tab.is_visible("Its label has no letter that one key can type.")
}

test "a double click that unpins a full-width letter doesn't pin another" {
  tab = open_tab("/")
  tab.store(:local, "design", pinned_to_full_width.replace("出力", "出力(E)"))
  tab.click(label("ＰＤＦ出力(E)"))
  expect tab.texts(css(".picker strong")) == ["E", "Ｐ"]
  tab.double_click("Pin Ｐ")
  expect tab.texts(css(".picker small")) == ["in use"]
}
