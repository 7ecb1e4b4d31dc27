import test_tabs { css, open_tab }
import ./rules/outline { read_outline }
import ./rules/sample { inkwell }
import ./steps { choose, enter, menu }

with test_tabs

test "a saved copy opens again, and one with a pin that can't be honored is turned away" {
  tab = open_tab("/")
  enter(tab, "Add to View", "Mirror")
  choose(tab, "Save a copy")
  stored = tab.downloads()[0].text()
  tab.add_file("good.json", "application/json", stored.bytes)
  tab.add_file("bad.json", "application/json", stored.replace(`"Undo"`, `"Revert"`).bytes)
  choose(tab, "Start from nothing")
  tab.click("Replace")

  choose(tab, "Open a saved design…")
  tab.type(css("[type=file]"), "bad.json")
  expect tab.has_text(css("dialog"), "it's been damaged")
  tab.drop_files(css(".drop-zone"), ["good.json"])
  expect menu(tab, "View").ends_with("Mirror=VM") and tab.count(css(".board .pin")) == 3
}

test "saved text that can't be read gives the sample" {
  tab = open_tab("/")
  tab.store(:local, "design", `{"draft": {"languages": [], "next_id": 0}}`)
  tab.reload()
  expect tab.texts(css(".bar-title .label")) == ["File", "Edit", "View", "Tools"]
}

test "the sample doesn't take a saved design's place without a word" {
  tab = open_tab("/")
  tab.store(:local, "design", `{"draft": {"languages": [], "next_id": 0}}`)
  tab.reload()
  expect tab.texts(css("main [role=alert]")).any(text => text.contains("couldn't be read"))
}

test "whatever is in storage is either shown or can be downloaded as it is, even after an edit" {
  sound = json.encode(read_outline("English\nFile\n  Mine"))
  stored = each(
    sound,
    sound.first_bytes(sound.size / 2),
    sound.replace(`"menu"`, `"ribbon"`),
    sound.replace(`"Mine"`, `""`),
    "null",
  )
  tab = open_tab("/")
  tab.store(:local, "design", stored)
  if each(true, false) { tab.reload() }
  enter(tab, "Add to File", "Zip")

  is_shown = menu(tab, "File") == "Mine=FM Zip=FZ"
  expect tab.is_visible("Download what was saved") == not is_shown
  if is_shown { return }
  tab.click("Download what was saved")
  expect tab.downloads()[0].text() == stored
}

test "a file with the highest release number leaves the page its buttons" {
  tab = open_tab("/")
  stored = json.encode(inkwell()).replace(`"release":1`, `"release":4294967295`)
  tab.store(:local, "design", stored)
  expect tab.is_visible("Ship release 4294967296") and tab.is_visible("Design")
}

test "whichever number in a saved design is made extreme, the page still draws" {
  stored = json.encode(read_outline("English | Uses\n&File\n  &Save | 5\n  S\n  S"))
  tab = open_tab("/")
  for at in 1..stored.size {
    if stored[at - 1] != ':' or not stored[at].is_digit() { continue }
    for number in ["-1", "1000000000", "4294967295", "{Int.max_value()}"] {
      tab.store(:local, "design", "{stored[..at]}{number}{stored[at + 1..]}")
      expect tab.is_visible("Design") and tab.count(css(".figures")) == 1
    }
  }
}
