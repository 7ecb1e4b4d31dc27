import test_tabs { BrowserTab, css, open_tab }
import ./rules/outline { read_outline }
import ./steps { start_with }

with test_tabs

fn open_rehearsal() -> BrowserTab { go_to_window(open_tab("/")) }

fn rehearse(outline: Str) -> BrowserTab { go_to_window(start_with(read_outline(outline))) }

fn go_to_window(take tab: BrowserTab) -> BrowserTab {
  tab.click("Try it")
  tab.click(css(".window-body"))
  tab
}

fn run(tab: BrowserTab, letters: Str) -> List<Text> {
  for letter in letters.char_list() { tab.press("{letter}") }
  tab.texts(css(".ran"))
}

test "typing a sequence runs its command, through any submenu, and another can follow" {
  tab = open_rehearsal()
  expect run(tab, "feo") == ["File › Export › Document…"]
  expect tab.texts(css(".window-body kbd")) == ["F", "E", "O"]
  expect run(tab, "ti") == ["Tools › Spline"]
  expect run(tab, "tl") == ["Tools › Line"]
}

test "a shared letter runs whichever command is showing" {
  tab = open_rehearsal()
  expect run(tab, "es") == ["Edit › Smooth"]
  tab.click("Photo")
  expect run(tab, "es") == ["Edit › Sharpen"]
}

test "a letter that isn't in the open menu runs nothing, and opens no other menu" {
  tab = open_rehearsal()
  expect run(tab, "zvt").is_empty()
  expect run(tab, "r") == ["View › Rulers"]
}

test "the sequences of another alphabet work too" {
  tab = open_rehearsal()
  tab.click("Русский")
  tab.click(css(".window-body"))
  expect run(tab, "фэч") == ["Файл › Экспорт › Чертёж…"]
}

test "a letter that's typed with Ctrl is left to the browser" {
  tab = open_rehearsal()
  tab.press("ctrl+e")
  expect run(tab, "tl") == ["Tools › Line"]
}

test "a letter goes to a submenu that was opened with the mouse, and not to its parent" {
  tab = open_rehearsal()
  for name in ["File", "Export"] { tab.click(css(".label", text: name)) }
  expect run(tab, "p") == ["File › Export › Picture…"]
}

test "a Turkish keyboard's I works" {
  expect run(rehearse("Türkçe\n&Dosya\n  Yazd&ır"), "dı") == ["Dosya › Yazdır"]
}

test "a stray key doesn't keep the next letter from working" {
  expect run(open_rehearsal(), "v.r") == ["View › Rulers"]
}

test "the last letter runs its command, however its menus were opened and whatever slips came" {
  set_time_limit(120s)

  tab = rehearse("English\n&File\n  &Print\n  &Export\n    &Picture\n    &More\n      &Pdf")
  (path, command) = each(("File", "Print"), ("File Export", "Picture"), ("File Export More", "Pdf"))
  slip = each("", "z", ".", "f")
  for name in path.split(' ') {
    if each(true, false) {
      tab.click(css(".label", text: name))
    } else {
      tab.press(name[..1].lower_ascii())
    }
  }

  expect run(tab, "{slip}p") == ["{path.replace(" ", " › ")} › {command}"]
}

test "whichever character is underlined, typing it runs its command" {
  letters = "ıİißςΣёაש1é".char_list()
  letter = letters[each(0..letters.size)]
  expect run(rehearse("English\n&File\n  &{letter}"), "f{letter}") == ["File › {letter}"]
}
