const selection = 1
const grid = 2

fn shown_in(switch: Id, states: List<Id>) -> Condition? { Condition { switch, states } }

test "rows are apart only if they need different states of one switch" {
  expect not can_appear_together(shown_in(selection, [10]), shown_in(selection, [11, 12]))
  expect can_appear_together(shown_in(selection, [10, 11]), shown_in(selection, [11, 12]))
  expect can_appear_together(shown_in(selection, [10]), shown_in(grid, [20]))
  expect can_appear_together(shown_in(selection, [10]), none)
}

test "a row's rivals are its siblings, and not itself or the rows of other menus" {
  cut = Row { id: 2, parent: 1, label: "Cut" }
  expect are_rivals(cut, Row { id: 3, parent: 1, label: "Copy" })
  expect not are_rivals(cut, Row { id: 5, parent: 4, label: "Close" })
  expect not are_rivals(cut, cut)
}

test "a row's released letter only counts in the menu that it was released in" {
  save = Row { id: 1, label: "Save", shipped: "FS" }
  expect save.released_letter("F") == 'S'
  for prefix in [some("E"), some(""), some("FS"), none] {
    expect save.released_letter(prefix.map(it => "{it}")) is none
  }
}
