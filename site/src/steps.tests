// Steps and questions that the page's tests share.
import json
import test_tabs { BrowserTab, css, open_blank_tab, open_tab, wait }
import ./rules/design { Design }

pub fn label(text: Str) -> Text { css(".board .label", text: text) }

// Opens the page with this item selected.
pub fn inspect(name: Str) -> BrowserTab {
  tab = open_tab("/")
  tab.click(label(name))
  tab
}

pub fn open_with(design: Design) -> BrowserTab {
  tab = open_tab("/")
  tab.store(:local, "design", json.encode(design))
  tab
}

pub fn open_with_touch() -> BrowserTab {
  tab = open_blank_tab()
  tab.add_touch_screen()
  tab.visit("/")
  tab.resize(1440, 900)
  tab
}

pub fn enter(tab: BrowserTab, field: Str, text: Str) {
  tab.type(field, text)
  tab.press("enter")
}

// Chooses from the Design menu.
pub fn choose(tab: BrowserTab, item: Str) {
  tab.click("Design")
  tab.click(item)
}

pub fn paste(tab: BrowserTab, outline: Str) {
  choose(tab, "Paste an outline…")
  tab.type("Outline", outline)
  tab.click("Replace the menus")
}

// Each row of a menu as its label and its keys, such as "Save=FS".
pub fn menu(tab: BrowserTab, path: Str) -> Text {
  labels = tab.texts(css(".board [aria-label=\"{path}\"] .label"))
  keys = tab.texts(css(".board [aria-label=\"{path}\"] .keys"))
  List.filled_by(labels.size, at => "{labels[at]}={keys[at].replace(" ", "")}").join(" ")
}

// Picks a row up with the mouse, and holds it just above another.
pub fn hold_above(tab: BrowserTab, held: Str, target: Str) {
  tab.point_at(label(held), 4.0, 4.0)
  tab.pointer_down()
  tab.point_at(label(held), 14.0, 4.0)
  tab.point_at(label(target), 4.0, 1.0)
  wait(500ms)
}
