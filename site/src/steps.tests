// Steps and questions that the page's tests share.
import csv
import json
import test_tabs { BrowserTab, css, open_blank_tab, open_tab, wait }
import ./rules/design { Design }

pub fn label(text: Str) -> Text { css(".board .label", text: text) }

// Opens the page with this item selected.
pub fn inspect(name: Str) -> BrowserTab {
  tab = open_tab("/")
  tab.click(label(name))
  tab
}

// Saves a design as another tab would.
pub fn store(tab: BrowserTab, design: Design) { tab.store(:local, "design", json.encode(design)) }

pub fn saved(tab: BrowserTab) -> Design {
  json.decode<Design>(tab.stored(:local, "design") else "")
}

pub fn open_with(design: Design) -> BrowserTab {
  tab = open_tab("/")
  store(tab, design)
  tab
}

// The design is there before the page starts, so the sample is never drawn.
pub fn start_with(design: Design) -> BrowserTab {
  tab = open_blank_tab()
  store(tab, design)
  tab.visit("/")
  tab
}

pub fn open_with_touch() -> BrowserTab {
  tab = open_blank_tab()
  tab.add_touch_screen()
  tab.visit("/")
  tab.resize(1440, 900)
  tab
}

pub fn enter(tab: BrowserTab, field: Str, text: Str) {
  tab.type(field, text)
  tab.press("enter")
}

// Chooses from the Design menu.
pub fn choose(tab: BrowserTab, item: Str) {
  tab.click("Design")
  tab.click(item)
}

pub fn type_outline(tab: BrowserTab, outline: Str) {
  choose(tab, "Paste an outline…")
  tab.type("Outline", outline)
}

pub fn paste(tab: BrowserTab, outline: Str) {
  type_outline(tab, outline)
  tab.click("Replace the menus")
}

pub const take_translations = "Take its translations"

pub fn preview(tab: BrowserTab, outline: Str, way: Str = "Update the menus") {
  type_outline(tab, outline)
  tab.click(way)
}

pub fn update_menus(tab: BrowserTab, outline: Str) {
  preview(tab, outline)
  tab.click("Apply")
}

// The rows of the CSV for the app.
pub fn download_for_app(tab: BrowserTab) -> List<List<Text>> {
  for step in ["All languages", "Download the labels", "For your app", "Menus"] { tab.click(step) }
  csv.rows(tab.downloads().last()?.text() else "", ',')
}

// The cells that are under one heading of that CSV.
pub fn column_for_app(tab: BrowserTab, heading: Str) -> List<Text> {
  rows = download_for_app(tab)
  column = rows[0].find_where(it => it == heading) else panic("no {heading} column")
  rows[1..].map(row => row[column])
}

// Each row of a menu as its label and its keys, such as "Save=FS".
pub fn menu(tab: BrowserTab, path: Str) -> Text {
  labels = tab.texts(css(".board [aria-label=\"{path}\"] .label"))
  keys = tab.texts(css(".board [aria-label=\"{path}\"] .keys"))
  List.filled_by(labels.size, at => "{labels[at]}={keys[at].replace(" ", "")}").join(" ")
}

// Picks a row up with the mouse, and holds it just above another.
pub fn hold_above(tab: BrowserTab, held: Str, target: Str) {
  tab.point_at(label(held), 4.0, 4.0)
  tab.pointer_down()
  tab.point_at(label(held), 14.0, 4.0)
  tab.point_at(label(target), 4.0, 1.0)
  wait(500ms)
}
