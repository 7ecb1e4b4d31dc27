import test_tabs { BrowserTab, css, open_tab, wait }
import ./steps { enter, hold_above, label, menu, open_with_touch }

with test_tabs

const tools =
  "Pen=TP Pencil=TC Line=TL Spline=TI Ellipse=TE Lasso=TO Slice=TS Clone=TN Pan=TA Lens=—"

fn open_wide() -> BrowserTab {
  tab = open_tab("/")
  tab.resize(1440, 900)
  tab
}

// In Russian, Лупа had taken the А from Лассо, which now gets it back.
test "dragging a command shows every sequence that would change, before the drop" {
  tab = open_wide()
  hold_above(tab, "Lens", "Rulers")
  expect tab.texts(css(".verdict")) == ["5 key sequences change, in 4 languages."]
  expect tab.texts(css(".preview h3")) == ["English", "Deutsch", "Français", "Русский"]
  expect tab.texts(css(".preview bdi")) == ["Lens", "Lupe", "Loupe", "Лассо", "Лупа"]
  expect tab.texts(css(".preview .keys"))[..4] == ["—", "V L", "W U", "A U"]
  expect tab.texts(css(".preview .tag")) == ["gets keys", "as released"]
  expect tab.is_disabled("Undo edit")

  tab.pointer_up()
  expect menu(tab, "View").ends_with("Hide Grid=VG Lens=VL Rulers=VR Full Screen=VF")
  expect tab.count(css(".preview")) == 0
    and tab.is_visible("Nothing is missing a letter in English.")
}

// With Slice gone there's an S for Lens. Clone still needs Spline's old N.
test "the preview has the rows that are left behind too, and Escape puts everything back" {
  tab = open_wide()
  hold_above(tab, "Slice", "Rulers")
  expect tab.texts(css(".preview bdi"))[..2] == ["Slice", "Lens"]
  expect tab.texts(css(".preview .keys"))[..4] == ["T S", "V S", "—", "T S"]
  expect tab.texts(css(".preview .tag"))[..2] == ["was familiar", "gets keys"]
  expect menu(tab, "Tools").ends_with("Lens=TS")
  expect tab.texts(css(`[aria-label="Tools"] u`)).last() == "s"

  tab.press("escape")
  tab.pointer_up()
  expect menu(tab, "Tools") == tools
  expect tab.count(css(".preview")) == 0 and tab.is_disabled("Undo edit")
}

test "a new order within a menu changes no keys" {
  tab = open_wide()
  hold_above(tab, "Lens", "Pen")
  expect tab.is_visible("No key sequence changes, in any language.")
  tab.pointer_up()
  expect menu(tab, "Tools") == "Lens=— {tools.trim_suffix(" Lens=—")}"
}

test "a submenu can't be dropped inside itself" {
  tab = open_wide()
  before = menu(tab, "File")
  hold_above(tab, "Export", "Drawing…")
  expect tab.texts(css(".preview .alert")) == ["A menu can't go inside itself."]
  tab.pointer_up()
  expect tab.has_text(css(".toast"), "A menu can't go inside itself.")
  expect menu(tab, "File") == before and tab.is_disabled("Undo edit")
}

test "a move by the keys can be undone and redone, and outlasts a reload" {
  tab = open_wide()
  tab.press_in("Move Lens", "space")
  tab.press("left")
  tab.press("space")
  moved = menu(tab, "View")
  expect moved.contains("Lens=VL")

  tab.press("ctrl+z")
  expect menu(tab, "Tools") == tools
  tab.click("Redo edit")
  tab.reload()
  expect menu(tab, "View") == moved
}

test "a change in another tab shows here, and can't be erased by Undo" {
  set_time_limit(120s)

  (tab, other) = (open_wide(), open_wide())
  hold_above(tab, "Lens", "Rulers")
  tab.pointer_up()
  hold_above(other, "Pan", "Rulers")
  other.pointer_up()
  wait(1s)
  expect menu(tab, "View").contains("Lens=VL Pan=VP") and tab.is_disabled("Undo edit")
}

test "a label that's half typed when a drag begins isn't lost" {
  tab = open_wide()
  tab.click(label("Lens"))
  tab.type("Label in English", "Magnifier")
  hold_above(tab, "Pan", "Rulers")
  tab.pointer_up()
  expect menu(tab, "Tools").contains("Magnifier=TM") and menu(tab, "View").contains("Pan=VP")
}

test "a drag outlasts an Undo that takes away the menu it's over" {
  tab = open_wide()
  enter(tab, "New menu", "Help")
  tab.press_in("Move Lens", "space")
  tab.press("right")
  expect tab.texts(css(".preview .keys"))[..2] == ["—", "H L"]
  tab.press("ctrl+z")
  tab.press("space")
  expect tab.count(css(".preview")) == 0 and tab.count(label("Lens")) == 1
  expect tab.texts(css(".bar-title .label")).size == 4
}

test "a finger that rests on a row can drag it" {
  tab = open_with_touch()
  tab.finger_down(label("Lens"), 4.0, 4.0)
  wait(1s)
  tab.finger_move(label("Rulers"), 4.0, 1.0)
  wait(500ms)
  expect tab.is_visible("If you drop it here")
  tab.finger_up()
  expect menu(tab, "View").contains("Lens=VL") and tab.count(css(".inspector")) == 0
}

test "a label that's half typed when a finger begins a drag isn't lost" {
  tab = open_with_touch()
  tab.tap(label("Quit"))
  tab.type("Label in English", "Quit Now")
  tab.finger_down(label("Lens"), 4.0, 4.0)
  wait(1s)
  tab.finger_move(label("Rulers"), 4.0, 1.0)
  wait(500ms)
  tab.finger_up()
  expect menu(tab, "File").contains("Quit Now=FQ") and menu(tab, "View").contains("Lens=VL")
}

test "holding a row at the board's edge scrolls to the menus that don't fit" {
  tab = open_tab("/")
  tab.resize(950, 700)
  hold_above(tab, "Quit", "Copy")
  tab.point_at(css(".board"), 575.0, 150.0)
  wait(3s)
  tab.pointer_up()
  expect menu(tab, "Tools").contains("Quit=TQ")
}

test "the preview begins with the language that's showing, and the board stays in it" {
  tab = open_wide()
  tab.click("Français")
  hold_above(tab, "Loupe", "Règles")
  expect tab.texts(css(".preview h3")) == ["Français", "English", "Deutsch", "Русский"]
  expect tab.texts(css(".proposed .label")) == ["Loupe"]
    and menu(tab, "Outils").contains("Loupe=AO")
}
