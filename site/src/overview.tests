import csv
import test_tabs { BrowserTab, css, open_tab, wait }

with test_tabs

fn open_overview() -> BrowserTab {
  tab = open_tab("/")
  tab.click("All languages")
  tab
}

test "a command is found by its label in any language, and shows its keys in all of them" {
  tab = open_overview()
  tab.type("Search the labels", "loupe")
  expect tab.texts(css("tbody .label")) == ["Lens", "Lupe", "Loupe", "Лупа"]
  expect tab.texts(css("tbody .keys")) == ["—", "W U", "O U", "И А"]
  expect tab.texts(css("tbody td:first-child")) == ["Tools"]
    and tab.texts(css("tbody td:last-child")) == ["160"]
}

test "the table sorts by use, and a cell opens its command in its own language" {
  tab = open_overview()
  tab.click("Uses")
  expect tab.texts(css("tbody td:last-child"))[..3] == ["70", "90", "120"]
  tab.click(css("tbody .label", text: "Lineale"))
  expect tab.is_visible("Ansicht › Lineale") and tab.is_visible("Its letter in Deutsch")
}

test "the download marks each letter with an ampersand" {
  tab = open_overview()
  tab.click("Download the labels")
  tab.click(each("For your app", "For a spreadsheet"))
  lines = csv.rows(tab.downloads()[0].text(), ',').map(cells => cells.join(","))
  expect lines.size == 41
  expect lines[0]
    == "Item,English,English keys,Deutsch,Deutsch keys,Français,Français keys,Русский,Русский keys"
  expect lines[1] == "File,&File,F,&Datei,D,&Fichier,F,&Файл,Ф"
  expect lines[40] == "Tools › Lens,Lens,,L&upe,WU,Lo&upe,OU,Луп&а,ИА"
}

test "just the spreadsheet's download has the mark that Excel needs to read other alphabets" {
  tab = open_overview()
  for audience in ["For a spreadsheet", "For your app"] {
    tab.click("Download the labels")
    tab.click(audience)
  }

  wait(2s)
  expect tab.downloads().map(file => file.body.starts_with("\u{feff}")) == [true, false]
}

test "a changed sequence is marked only in the language where it changed" {
  tab = open_overview()
  tab.type("Search the labels", "print")
  expect tab.texts(css("tbody .disturbed .label")) == ["Drucken…"]
}
