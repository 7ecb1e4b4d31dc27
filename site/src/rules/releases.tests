// What a release promises, on menus so long that the search can't be finished.
import ./changes { disturbed }
import ./edits { apply }
import ./helpers { change, english, id_of, long_menu }
import ./keymap { Keymap }

test "most of these menus do run the search out of patience" {
  expect List
      .filled_by(8, seed => Keymap(long_menu(u64(seed), 40), 0))
      .count(keymap => not keymap.is_cheapest)
    >= 6
}

test "releasing a long menu changes none of its sequences" {
  design = long_menu(u64(each(0..24)), each(30, 40))
  after = Keymap(apply(design, :ship), 0)
  expect after.sequences == Keymap(design, 0).sequences
  expect disturbed(after).is_empty()
}

test "a familiar sequence is only given up for a newcomer if that brings more within reach" {
  var design = apply(long_menu(u64(each(0..24)), 40), :ship)
  before = Keymap(design, 0)
  change(edit design, :add(id_of(design, "File"), :command, each("Rotate", "Quick Fix"), english))
  after = Keymap(design, 0)
  expect after.sequences.size >= before.sequences.size
  expect disturbed(after).is_empty() or after.sequences.size > before.sequences.size
}

// With these seeds, the search gets one more command in if it ignores the familiar sequences.
test "a menu doesn't change its own letter just because a search inside it was luckier" {
  var design = apply(long_menu(each(19, 23, 37, 43, 54), 40), :ship)
  change(edit design, :add(id_of(design, "File"), :command, "Rotate", english))
  expect Keymap(design, 0).letter(id_of(design, "File")) == 'F'
}
