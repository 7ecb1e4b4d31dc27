// Pinning a letter, the edits that a pin refuses, and pins that earlier versions of the page saved.
import test_tabs { BrowserTab, css, open_tab }
import ./rules/outline { read_outline }
import ./steps {
  choose, column_for_app, download_for_app, enter, inspect, label, menu, open_with, preview,
  take_translations,
}

with test_tabs

test "pinning a letter makes its holder give way, until it's unpinned" {
  tab = inspect("Share…")
  before = menu(tab, "File")
  tab.click("Pin A")
  expect menu(tab, "File").contains("Save As…=FV Share…=FA")
  tab.click("Pin A")
  expect menu(tab, "File") == before
}

test "a pin goes to the language that's showing, and to no other" {
  tab = inspect("Share…")
  tab.click("Deutsch")
  tab.click("Pin N")
  expect menu(tab, "Datei").contains("Senden…=DN")
  tab.click("English")
  expect menu(tab, "File").contains("Share…=FH") and tab.count(css(".board .pin")) == 3
}

test "a letter that a rival has pinned can't be taken" {
  tab = inspect("Share…")
  tab.click("Pin S")
  expect tab.has_text(
    css(".toast"),
    "“Save” and “Share…” would be seen together, both pinned to S in English.",
  )
  expect menu(tab, "File").contains("Save=FS") and tab.is_disabled("Undo edit")
}

test "a label that drops its pinned letter is refused, and stays in the field until Escape" {
  tab = inspect("Save")
  enter(tab, "Label in English", "Keep")
  expect tab.has_text(css(".refusal"), "“Save” is pinned to S in English")
  expect tab.value("Label in English") == "Keep" and menu(tab, "File").contains("Save=FS")
  tab.press("escape")
  expect tab.value("Label in English") == "Save" and tab.count(css(".refusal")) == 0
}

test "a pinned item's new label is accepted only if it has the letter and offers it" {
  tab = open_with(read_outline("English\n&File\n  &Save\n  &Open\n  &Export\n    &Picture"))
  tab.click(label("Save"))
  tab.click("Pin S")
  enter(tab, "Label in English", "Keep")
  expect tab.texts(css(".refusal"))
    == ["“Save” is pinned to S in English, so its label has to keep that letter. Unpin it first."]
  enter(tab, "Label in English", "Keep %s")
  expect tab.texts(css(".refusal"))
    == ["“Save” is pinned to S in English, and that label wouldn't offer it. Unpin it first."]
  enter(tab, "Label in English", "Keep %s (S)")
  expect tab.count(css(".refusal")) == 0
  expect download_for_app(tab)[2] == ["File › Keep %s (S)", "Keep %s (&S)", "FS"]
}

// Both languages read the English label, and the pin in Deutsch is the older.
test "a refusal names a pin that the label loses, or else the oldest that it wouldn't offer" {
  tab = open_with(read_outline("English | Deutsch\nFile\n  Save"))
  tab.click(label("Save"))
  for step in ["Deutsch", "Pin S", "English", "Pin V"] { tab.click(step) }
  for (typed, named) in [
    ("Keep", "V in English, so its label"),
    ("Keep %s", "V in English, so its label"),
    ("Keep %v", "S in Deutsch, so its label"),
    ("Keep %v %s", "S in Deutsch, and that label"),
  ] {
    enter(tab, "Label in English", typed)
    expect tab.has_text(css(".refusal"), named)
  }
}

test "a label or a merge that would stop offering a pinned letter is refused" {
  tab = open_with(read_outline("English | 日本語\nFile\n  Send"))
  tab.click("日本語")
  tab.click(label("Send"))
  tab.click("Pin D")
  enter(tab, "Label in 日本語", "PDFで送信(S)")
  expect tab.texts(css(".refusal"))
    == ["“Send” is pinned to D in 日本語, and that label wouldn't offer it. Unpin it first."]
  tab.press("escape")

  preview(tab, "English | 日本語\nFile\n  Send | PDFで送信(S)", way: take_translations)
  expect tab.texts(css(".barred li"))
    == ["Line 3: “Send” is pinned to D in 日本語, but “PDFで送信(S)” doesn't offer D."]
  expect tab.is_disabled("Apply")
}

test "a move that would put two pins on one letter is refused" {
  tab = inspect("Paste")
  tab.click("Pin P")
  before = tab.value("Inside")
  tab.type("Inside", "Tools")
  expect tab.has_text(css(".toast"), "both pinned to P") and tab.value("Inside") == before
}

// The page saved this when it still offered full-width letters.
const pinned_to_full_width = `{"draft":{"languages":[{"id":0,"name":"Japanese"}],"switches":[],"items":[{"id":1,"kind":"menu","uses":0},{"id":2,"parent":1,"kind":"command","uses":0},{"id":3,"parent":1,"kind":"command","uses":0}],"labels":[[{"item":1,"language":0},"ファイル(F)"],[{"item":2,"language":0},"印刷(P)"],[{"item":3,"language":0},"ＰＤＦ出力"]],"pins":[[{"item":3,"language":0},"Ｐ"]],"shipped":[],"release":0,"next_id":4}}`

test "a saved pin on a full-width letter stays, with a warning, until it's unpinned for good" {
  tab = open_tab("/")
  if each("storage", "file") == "storage" {
    tab.store(:local, "design", pinned_to_full_width)
  } else {
    tab.add_file("menus.json", "application/json", pinned_to_full_width.bytes)
    choose(tab, "Open a saved design…")
    tab.type(css("[type=file]"), "menus.json")
  }

  enter(tab, "Add to ファイル(F)", "終了(X)")
  tab.reload()
  expect menu(tab, "ファイル(F)") == "印刷(P)=FP ＰＤＦ出力=FＰ 終了(X)=FX"
  tab.click(label("ＰＤＦ出力"))
  expect tab.has_text(css(".inspector"), "no one key types Ｐ")
  expect tab.texts(css(".picker strong")) == ["Ｐ"]
    and tab.texts(css(".picker small")) == ["pinned"]

  tab.click("Pin Ｐ")
  expect menu(tab, "ファイル(F)") == "印刷(P)=FP ＰＤＦ出力=— 終了(X)=FX"
  expect tab.count(css(".picker button")) == 0 and tab.count(css(".board .pin")) == 0
  expect tab.is_visible("Its label has no letter that one key can type.")
}

test "a double click that unpins a full-width letter doesn't pin another" {
  tab = open_tab("/")
  tab.store(:local, "design", pinned_to_full_width.replace("出力", "出力(E)"))
  tab.click(label("ＰＤＦ出力(E)"))
  expect tab.texts(css(".picker strong")) == ["E", "Ｐ"]
  tab.double_click("Pin Ｐ")
  expect tab.texts(css(".picker small")) == ["in use"]
}

// The page saved this when it still offered every letter of a label.
const pinned_earlier = `{"draft":{"languages":[{"id":0,"name":"English"}],"switches":[],"items":[{"id":1,"kind":"menu","uses":0},{"id":2,"parent":1,"kind":"command","uses":0},{"id":3,"parent":1,"kind":"command","uses":0}],"labels":[[{"item":1,"language":0},"File"],[{"item":2,"language":0},"PDFで送信(S)"],[{"item":3,"language":0},"Undo %d {name}"]],"pins":[[{"item":2,"language":0},"P"],[{"item":3,"language":0},"A"]],"shipped":[[{"item":1,"language":0},"F"],[{"item":2,"language":0},"FP"],[{"item":3,"language":0},"FA"]],"release":1,"next_id":4}}`

fn open_pinned_earlier() -> BrowserTab {
  tab = open_tab("/")
  tab.store(:local, "design", pinned_earlier)
  enter(tab, "Add to File", "Quit")
  tab.reload()
  tab
}

test "a saved pin outside the brackets stays, with a warning, until it's unpinned for good" {
  tab = open_pinned_earlier()
  expect menu(tab, "File") == "PDFで送信(S)=FP Undo %d \{name}=FA Quit=FQ"
  expect tab.texts(css(".figures dd"))[..2] == ["3 of 3", "2 of 2"]
  tab.click(label("PDFで送信(S)"))
  enter(tab, "Label in English", "PDFを送信(S)")
  expect tab.has_text(css(".inspector"), "It's pinned to P, but its label doesn't offer P.")
  expect tab.texts(css(".picker strong")) == ["S", "P"]

  tab.click("Pin P")
  expect menu(tab, "File").starts_with("PDFを送信(S)=FS")
  expect tab.texts(css(".picker strong")) == ["S"]
  tab.click("Close")
  expect tab.texts(css(".changes .keys")) == ["F P", "F S"]
}

test "a saved pin in a placeholder stays until it's unpinned for good" {
  tab = open_pinned_earlier()
  expect column_for_app(tab, "English")[2] == `Undo %d {n&ame}`
  tab.click(label(`Undo %d {name}`))
  expect tab.texts(css(".picker strong")) == ["U", "N", "D", "O", "A"]
  tab.click("Pin A")
  expect menu(tab, "File").contains(`Undo %d {name}=FU`)
  expect tab.texts(css(".picker strong")) == ["U", "N", "D", "O"]
}
