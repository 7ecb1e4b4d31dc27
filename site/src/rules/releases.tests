// What a release promises, on menus so long that the search can't be finished.
import ./changes { disturbed }
import ./edits { apply }
import ./helpers { change, english, id_of, long_menu }
import ./keymap { Keymap }

test "most of these menus do run the search out of patience" {
  expect List
      .filled_by(8, seed => Keymap(long_menu(u64(seed), 40), 0))
      .count(keymap => not keymap.is_cheapest)
    >= 6
}

test "releasing a long menu changes none of its sequences" {
  design = long_menu(u64(each(0..24)), each(30, 40))
  after = Keymap(apply(design, :ship), 0)
  expect after.sequences == Keymap(design, 0).sequences
  expect disturbed(after).is_empty()
}

test "a familiar sequence is only given up for a newcomer if that brings more within reach" {
  var design = apply(long_menu(u64(each(0..24)), 40), :ship)
  before = Keymap(design, 0)
  change(edit design, :add(id_of(design, "File"), :command, each("Rotate", "Quick Fix"), english))
  after = Keymap(design, 0)
  expect after.sequences.size >= before.sequences.size
  expect disturbed(after).is_empty() or after.sequences.size > before.sequences.size
}
