import test_tabs { css, open_tab }
import ./steps { download_for_app, label, menu, paste }

with test_tabs

test "each menu shows its labels, their underlined letters and their sequences" {
  tab = open_tab("/")
  expect tab.texts(css(".bar-title u")) == ["F", "E", "V", "T"]
  expect tab.texts(css(`[aria-label="File › Export"] .label`))
    == ["Picture…", "Drawing…", "Document…"]
  expect tab.texts(css(`[aria-label="File › Export"] u`)) == ["P", "D", "o"]
  expect tab.texts(css(`[aria-label="File › Export"] kbd`)).join("") == "FEPFEDFEO"
  expect tab.texts(css(".unlettered .label")) == ["Lens"]
  expect tab.count(css(".board .pin")) == 3
}

test "commands that are never seen together share a letter" {
  tab = open_tab("/")
  expect tab.texts(css(`[aria-label="Edit"] .when`)) == ["Shape", "Text", "Photo"]
  expect tab.texts(css(`[aria-label="Edit"] u`)) == ["U", "R", "t", "C", "P", "S", "S", "S"]
}

test "each language has its own letters" {
  tab = open_tab("/")
  expect tab.texts(css(".languages .count")) == ["1"]
  tab.click("Русский")
  expect tab.texts(css(".bar-title u")) == ["Ф", "П", "В", "И"]
  expect tab.count(css(".unlettered")) == 0
}

test "README.md's example runs as it's shown" {
  tab = open_tab("/")
  paste(tab, """
    English  | Deutsch
    &File    | &Datei
      &Save  | &Speichern
      &Print | &Drucken
      Share  | Senden
    """)
  expect menu(tab, "File") == "Save=FS Print=FP Share=FH"
  expect tab.texts(css(".figures dd"))[1] == "2 of 2"
  tab.click(label("Share"))
  tab.click("Pin A")
  expect download_for_app(tab).map(row => row.join(",")) == [
    "Item,English,English keys,Deutsch,Deutsch keys",
    "File,&File,F,&Datei,D",
    "File › Save,&Save,FS,&Speichern,DS",
    "File › Print,&Print,FP,&Drucken,DD",
    "File › Share,Sh&are,FA,S&enden,DE",
  ]

  expect tab.is_visible("Ship release 2")
}

test "every screen fits a phone, and the inspector comes up within it" {
  tab = open_tab("/")
  tab.resize(390, 800)
  for screen in ["Try it", "All languages", "Menus"] {
    tab.click(screen)
    expect not tab.overflows_horizontally(css("html"))
  }

  tab.click(label("Open…"))
  sheet = tab.bounding_box(css(".side"))
  expect sheet.y >= 399.0 and sheet.y + sheet.height <= 801.0
}

test "nothing that someone does at random makes the page panic or hang" {
  set_time_limit(240s)

  open_tab("/").run_random_steps(120)
}
