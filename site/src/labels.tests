// Which parts of a label can have its underline, as the page and the app's CSV show it.
import test_tabs { css, open_tab }
import ./rules/outline { read_outline }
import ./steps { choose, column_for_app, download_for_app, enter, label, menu, open_with, paste }

with test_tabs

test "the letter in a label's brackets is its key, and isn't lent to a rival" {
  tab = open_with(read_outline("""
    English | 日本語
    File | ファイル(F)
      Save | 保存
      Send as PDF | PDFで送信(S)
    """))
  tab.click("日本語")
  expect menu(tab, "ファイル(F)") == "保存=— PDFで送信(S)=FS"
  expect tab.count(css(".borrow")) == 0 and tab.has_text(css(".shut-out"), "A rival needs S")
  expect column_for_app(tab, "日本語") == ["ファイル(&F)", "保存", "PDFで送信(&S)"]
}

test "a bracketed capital is a label's one choice in any language, and a small letter isn't" {
  tab = open_with(read_outline("""
    English | 日本語 | हिन्दी | Uses
    &File | ファイル(&F) | फ़ाइल (&F)
      &Print | PDFに印刷(&P) | छापें (P) | 100
      &Export | PDFを出力（E） | निर्यात (E) | 500
      Delete File(s) | PDFを削除(E) | हटाएं (D) | 20
    """))
  expect menu(tab, "File") == "Print=FP Export=FE Delete File(s)=FD"
  tab.click("हिन्दी")
  expect tab.texts(css(".board .menu .keys")) == ["F P", "F E", "F D"]
  tab.click("日本語")
  expect tab.texts(css(".shut-out h3")) == ["ファイル(F) › PDFを削除(E)"]
  expect tab.texts(css(".rivals kbd")) == ["E"] and tab.texts(css(".rival")) == ["PDFを出力（E）"]

  expect column_for_app(tab, "English")[3] == "&Delete File(s)"
  expect column_for_app(tab, "日本語")[1..] == ["PDFに印刷(&P)", "PDFを出力（&E）", "PDFを削除(E)"]
  expect column_for_app(tab, "हिन्दी")[1..] == ["छापें (&P)", "निर्यात (&E)", "हटाएं (&D)"]
}

test "a released sequence that passed over the bracketed letter is listed as changed" {
  tab = open_with(read_outline("日本語\nファイル(&F)\n  &PDFで送信(S)"))
  expect tab.texts(css(".changes bdi")) == ["ファイル(F) › PDFで送信(S)"]
  expect tab.texts(css(".changes .keys")) == ["F P", "F S"]
}

test "a full-width letter isn't given out, so its label needs a plain one" {
  tab = open_with(read_outline("Japanese\nファイル(F)\n  印刷(P)\n  ＰＤＦ出力"))
  expect menu(tab, "ファイル(F)") == "印刷(P)=FP ＰＤＦ出力=—"
  expect tab.texts(css(".shut-out h3")) == ["ファイル(F) › ＰＤＦ出力"]
  expect tab.has_text(css(".shut-out"), "Its label has no letter that one key can type.")
  expect tab.texts(css(".figures dd"))[0] == "1 of 2" and tab.count(css(".crowded")) == 0

  tab.click(label("ＰＤＦ出力"))
  enter(tab, "Label in Japanese", "ＰＤＦ出力(E)")
  expect menu(tab, "ファイル(F)") == "印刷(P)=FP ＰＤＦ出力(E)=FE"
  expect tab.texts(css(".picker strong")) == ["E"]
}

test "a placeholder or a shortcut offers no letter, and reaches the app whole" {
  tab = open_with(read_outline("""
    English
    &Edit
      &Undo
      &Redo
      Clo&se %s
      S&hare\\tCtrl+H
      Undo %1$s
      Redo \{name}
      %d
    """))
  expect column_for_app(tab, "English")[3..]
    == ["Clo&se %s", `S&hare\tCtrl+H`, "U&ndo %1$s", `R&edo {name}`, "%d"]
  expect tab.texts(css(".figures dd"))[1] == "4 of 4"
  expect tab.texts(css(".shut-out h3")) == ["Edit › %d"] and tab.count(css(".crowded")) == 0
  expect tab.has_text(css(".shut-out"), "Its label has no letter that one key can type.")
}

test "a label with only a placeholder or a shortcut gains its English letter, before the shortcut" {
  tab = open_with(read_outline("""
    English | 日本語
    &Edit | 編集(&E)
      &Undo %s | 元に戻す: %s
      &Save…\\tCtrl+S | 保存…\\tCtrl+S
    """))
  tab.click("日本語")
  tab.click("Add the letters from English")
  expect tab.has_text(css(".toast"), "2 labels changed.")
  expect tab.texts(css(".board .menu .keys")) == ["E U", "E S"]
  expect column_for_app(tab, "日本語")[1..] == ["元に戻す: %s(&U)", `保存(&S)…\tCtrl+S`]
}

test "the advice for a label with a shortcut puts the letter where it would count" {
  tab = open_with(read_outline("日本語\nファイル(F)\n  保存\\tCtrl+S"))
  expect tab.has_text(css(".shut-out"), `Add one, as in “保存 (A)\tCtrl+S”.`)
}

test "a real tab begins a shortcut, and comes back in both downloads" {
  tab = open_tab("/")
  paste(tab, "English\nFile\n  Save&#9;Ctrl+K\n  Send \{to} 100% (s)")
  tab.click(css(`[aria-label="File"] li:first-child .line`))
  expect tab.texts(css(".picker strong")) == ["S", "A", "V", "E"]
  choose(tab, "Download the outline")
  expect tab.downloads()[0].text().lines()[2].starts_with("  Save&#9;Ctrl+K ")
  expect download_for_app(tab)[2..].map(row => row[1..].join(" at "))
    == ["&Save\tCtrl+K at FS", `Send {to} &100% (s) at F1`]
}
