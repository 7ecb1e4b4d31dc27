import test_tabs { BrowserTab, css, wait }
import ./rules/outline { read_outline }
import ./steps {
  download_for_app, enter, label, menu, open_with, preview, saved, take_translations,
}

with test_tabs

const button = "Add the letters from English"

const file_menu = """
  English       | 日本語        | Deutsch
  &File         | ファイル      | &Datei
    &New        | 新規作成      | &Neu
    &Open…      | 開く…         | Ö&ffnen…
    Save &As... | 別名で保存... | Speichern &unter...
    Print       |               | Drucken
    E&xit       | 終了(Q)       | &Beenden
  """

const without_letters = "新規作成=— 開く…=— 別名で保存...=— Print=— 終了(Q)=—"
const with_letters = "新規作成(N)=FN 開く(O)…=FO 別名で保存(A)...=FA Print=FP 終了(Q)=FQ"

fn open_in(language: Str, outline: Str = file_menu) -> BrowserTab {
  tab = open_with(read_outline(outline))
  tab.click(language)
  tab
}

fn keys_figure(tab: BrowserTab) -> Text { tab.texts(css(".figures dd"))[0] }

// What's said under each item, after the reason why it has no letter.
fn advice(tab: BrowserTab) -> List<Text> {
  tab.texts(css(".shut-out p"))
    .map(text => text.replace("Its label has no letter that one key can type. ", ""))
}

// A toast ends with the button that dismisses it.
fn says(tab: BrowserTab, message: Str) -> Bool { tab.texts(css(".toast")) == ["{message} ×"] }

test "one press gives each label that offers no letter its English one, as its advice showed" {
  tab = open_in("日本語")
  expect keys_figure(tab) == "0 of 5"
  expect advice(tab) == [
    "Add one, as in “ファイル(F)”. That leaves 5 commands inside it without keys.",
    "Add one, as in “新規作成(N)”.",
    "Add one, as in “開く(O)…”.",
    "Add one, as in “別名で保存(A)...”.",
  ]

  tab.click(button)
  expect says(tab, "4 labels changed. No item is still without a letter in 日本語.")
  expect menu(tab, "ファイル(F)") == with_letters and keys_figure(tab) == "5 of 5"
  expect tab.texts(css(".untranslated .label")) == ["Print"]
  expect saved(tab).draft.pins.is_empty()
  expect not tab.is_visible(button) and tab.is_focused(css(".side section[tabindex]"))

  expect download_for_app(tab)[3].join(",") == "File › Open…,&Open…,FO,開く(&O)…,FO,Ö&ffnen…,DF"
}

fn expect_others_as_they_were(tab: BrowserTab) {
  tab.click("English")
  expect menu(tab, "File") == "New=FN Open…=FO Save As...=FA Print=FP Exit=FX"
  expect tab.count(css(".borrow")) == 0
  tab.click("Deutsch")
  expect menu(tab, "Datei") == "Neu=DN Öffnen…=DF Speichern unter...=DU Drucken=DD Beenden=DB"
  expect tab.count(css(".borrow")) == 0
  tab.click("日本語")
}

test "other languages have no button and don't change, and a press is one edit" {
  tab = open_in("日本語")
  expect_others_as_they_were(tab)
  tab.click(button)
  expect_others_as_they_were(tab)

  tab.click("Undo edit")
  expect menu(tab, "ファイル") == without_letters and saved(tab) == read_outline(file_menu)
  expect tab.texts(css(".borrow")) == [button] and tab.is_disabled("Undo edit")
  tab.click("Redo edit")
  expect menu(tab, "ファイル(F)") == with_letters
  tab.reload()
  tab.click("日本語")
  expect menu(tab, "ファイル(F)") == with_letters
}

fn toggle_english_pin(tab: BrowserTab) {
  tab.click("English")
  tab.click(label("Open…"))
  tab.click("Pin E")
  tab.click("Close")
}

test "a label gains the English letter as it is just then, and doesn't follow it afterward" {
  tab = open_in("English")
  toggle_english_pin(tab)
  tab.click("日本語")
  tab.click(button)
  expect menu(tab, "ファイル(F)") == with_letters.replace("O", "E")

  toggle_english_pin(tab)
  expect menu(tab, "File").contains("Open…=FO")
  tab.click("日本語")
  expect menu(tab, "ファイル(F)") == with_letters.replace("O", "E")
}

const in_chinese = """
  English | 中文
  File | 文件
    New | 新建
    Open… | 打开…
    Save As... | 另存为...
    Print | 打印
    Exit | 退出
  """

test "a column that's merged in gets the English sequences, and another is left without" {
  tab = open_in("English")
  preview(tab, in_chinese, way: take_translations)
  tab.click("Apply")
  wait(10s)
  tab.click("中文")
  tab.click(button)
  expect says(tab, "6 labels changed. No item is still without a letter in 中文.")
  expect menu(tab, "文件(F)") == "新建(N)=FN 打开(O)…=FO 另存为(A)...=FA 打印(P)=FP 退出(X)=FX"
  tab.click("日本語")
  expect keys_figure(tab) == "0 of 5" and menu(tab, "ファイル") == without_letters
}

test "an item with no English letter, and a label that offers its own, are left as they are" {
  tab = open_in(
    "日本語",
    outline: "English | 日本語\nHelp | ヘルプ\n  About | 情報\n  ★ | お気に入り\n  Web Site | Webサイト",
  )
  tab.click(button)
  expect says(tab, "2 labels changed. 1 item still has no letter in 日本語.")
  expect menu(tab, "ヘルプ(H)") == "情報(A)=HA お気に入り=— Webサイト=HW"
  expect tab.texts(css(".shut-out h3")) == ["ヘルプ(H) › お気に入り"]
  expect advice(tab) == ["Add one, as in “お気に入り (A)”."] and not tab.is_visible(button)

  tab.click("English")
  expect advice(tab) == ["Add one, as in “★ (A)”."] and not tab.is_visible(button)
}

test "the button is named for the first language, whichever that is" {
  tab = open_in("한국어", outline: "Deutsch | 한국어\n&Datei | 파일\n  Ö&ffnen… | 열기…")
  tab.click("Add the letters from Deutsch")
  expect menu(tab, "파일(D)") == "열기(F)…=DF"
}

test "an item whose letter a rival needs is told so, and has the button again once it's free" {
  tab = open_in(
    "日本語",
    outline: "English | 日本語\nFile | ファイル\n  Open | 開く\n  Exit | 終了(O)\n  ★ | 星",
  )
  tab.click(button)
  expect says(tab, "1 label changed. 2 items still have no letter in 日本語.")
  expect menu(tab, "ファイル(F)") == "開く=— 終了(O)=FO 星=—" and not tab.is_visible(button)
  expect advice(tab)[0]
    == "Add one, as in “開く (A)”. A rival needs O, its letter in English, so choose another."

  tab.click(label("終了(O)"))
  enter(tab, "Label in 日本語", "終了")
  tab.click("Close")
  tab.click(button)
  expect menu(tab, "ファイル(F)") == "開く(O)=FO 終了(E)=FE 星=—"
}
