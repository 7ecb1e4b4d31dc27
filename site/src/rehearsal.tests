import test_tabs { BrowserTab, css, open_tab }

with test_tabs

fn open_rehearsal() -> BrowserTab {
  tab = open_tab("/")
  tab.click("Try it")
  tab.click(css(".window-body"))
  tab
}

fn run(tab: BrowserTab, letters: Str) -> List<Text> {
  for letter in letters.char_list() { tab.press("{letter}") }
  tab.texts(css(".ran"))
}

test "typing a sequence runs its command, through any submenu, and another can follow" {
  tab = open_rehearsal()
  expect run(tab, "feo") == ["File › Export › Document…"]
  expect tab.texts(css(".window-body kbd")) == ["F", "E", "O"]
  expect run(tab, "ti") == ["Tools › Spline"]
  expect run(tab, "tl") == ["Tools › Line"]
}

test "a shared letter runs whichever command is showing" {
  tab = open_rehearsal()
  expect run(tab, "es") == ["Edit › Smooth"]
  tab.click("Photo")
  expect run(tab, "es") == ["Edit › Sharpen"]
}

test "a letter that isn't in the open menu runs nothing, and opens no other menu" {
  tab = open_rehearsal()
  expect run(tab, "zvt").is_empty()
  expect run(tab, "r") == ["View › Rulers"]
}

test "the sequences of another alphabet work too" {
  tab = open_rehearsal()
  tab.click("Русский")
  tab.click(css(".window-body"))
  expect run(tab, "фэч") == ["Файл › Экспорт › Чертёж…"]
}

test "a letter that's typed with Ctrl is left to the browser" {
  tab = open_rehearsal()
  tab.press("ctrl+e")
  expect run(tab, "tl") == ["Tools › Line"]
}
