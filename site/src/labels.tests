// Which parts of a label can have its underline, as the page and the app's CSV show it.
import csv
import test_tabs { BrowserTab, css }
import ./rules/outline { read_outline }
import ./steps { menu, open_with }

with test_tabs

// One language's column of the CSV for the app.
fn labels_for_app(tab: BrowserTab, language: Str) -> List<Text> {
  for step in ["All languages", "Download the labels", "For your app", "Menus"] { tab.click(step) }
  rows = csv.rows(tab.downloads().last()?.text() else "", ',')
  column = rows[0].find_where(heading => heading == language) else panic("no {language} column")
  rows[1..].map(row => row[column])
}

test "the letter in a label's brackets is its key, and isn't lent to a rival" {
  tab = open_with(read_outline("""
    English | 日本語
    File | ファイル(F)
      Save | 保存
      Send as PDF | PDFで送信(S)
    """))
  tab.click("日本語")
  expect menu(tab, "ファイル(F)") == "保存=— PDFで送信(S)=FS"
  expect tab.count(css(".borrow")) == 0 and tab.has_text(css(".shut-out"), "A rival needs S")
  expect labels_for_app(tab, "日本語") == ["ファイル(&F)", "保存", "PDFで送信(&S)"]
}

test "a bracketed capital is a label's one choice in any language, and a small letter isn't" {
  tab = open_with(read_outline("""
    English | 日本語 | हिन्दी | Uses
    &File | ファイル(&F) | फ़ाइल (&F)
      &Print | PDFに印刷(&P) | छापें (P) | 100
      &Export | PDFを出力（E） | निर्यात (E) | 500
      Delete File(s) | PDFを削除(E) | हटाएं (D) | 20
    """))
  expect menu(tab, "File") == "Print=FP Export=FE Delete File(s)=FD"
  tab.click("हिन्दी")
  expect tab.texts(css(".board .menu .keys")) == ["F P", "F E", "F D"]
  tab.click("日本語")
  expect tab.texts(css(".shut-out h3")) == ["ファイル(F) › PDFを削除(E)"]
  expect tab.texts(css(".rivals kbd")) == ["E"] and tab.texts(css(".rival")) == ["PDFを出力（E）"]

  expect labels_for_app(tab, "English")[3] == "&Delete File(s)"
  expect labels_for_app(tab, "日本語")[1..] == ["PDFに印刷(&P)", "PDFを出力（&E）", "PDFを削除(E)"]
  expect labels_for_app(tab, "हिन्दी")[1..] == ["छापें (&P)", "निर्यात (&E)", "हटाएं (&D)"]
}

test "a released sequence that passed over the bracketed letter is listed as changed" {
  tab = open_with(read_outline("日本語\nファイル(&F)\n  &PDFで送信(S)"))
  expect tab.texts(css(".changes bdi")) == ["ファイル(F) › PDFで送信(S)"]
  expect tab.texts(css(".changes .keys")) == ["F P", "F S"]
}
