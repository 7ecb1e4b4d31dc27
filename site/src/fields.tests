// However a field is left, what was typed in it is saved, or else the person is told.
import test_tabs { BrowserTab, css, wait }
import ./steps { hold_above, label, open_with_touch }

with test_tabs

type Exit = click | tap | close | mouse_drag | finger_drag | handle_drag | reload

fn leave(tab: BrowserTab, exit: Exit) {
  match exit {
    :click => tab.click(label("Copy"))
    :tap => tab.tap(label("Copy"))
    :close => tab.tap("Close")
    :mouse_drag => {
      hold_above(tab, "Lens", "Rulers")
      tab.pointer_up()
    }
    :finger_drag => drag_by_finger(tab, label("Lens"))
    :handle_drag => drag_by_finger(tab, "Move Lens")
    :reload => tab.reload()
  }
}

fn drag_by_finger(tab: BrowserTab, held: Str) {
  tab.finger_down(held, 4.0, 4.0)
  wait(1s)
  tab.finger_move(label("Rulers"), 4.0, 1.0)
  wait(500ms)
  tab.finger_up()
}

fn type_for_save(field: Str, text: Str) -> BrowserTab {
  tab = open_with_touch()
  tab.tap(label("Save"))
  tab.type(field, text)
  tab
}

test "what's typed about an item is saved, unless the browser asks before leaving" {
  set_time_limit(120s)

  (field, text) = each(("Label in English", "Stash"), ("Uses", "98765"))
  exit = Exit.all[each(0..Exit.all.size)]
  tab = type_for_save(field, text)
  leave(tab, exit)
  is_saved = (tab.stored(:local, "design") else "").contains(text)
  expect is_saved or tab.browser_messages() == ["Leave site?"]
}

test "a label that's refused is explained, however its field is left" {
  set_time_limit(120s)

  exit = Exit.all[each(0..Exit.all.size)]
  tab = type_for_save("Label in English", "Keep")
  leave(tab, exit)
  is_explained = tab.texts(css(".toast, .refusal")).any(text => text.contains("is pinned to S"))
  expect is_explained or tab.browser_messages() == ["Leave site?"]
}

test "nothing is asked once what was typed has been saved" {
  (field, text) = each(("Label in English", "Stash"), ("Uses", "98765"))
  tab = type_for_save(field, text)
  tab.press("enter")
  tab.reload()
  expect tab.browser_messages().is_empty()
}
