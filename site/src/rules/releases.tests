// What a release promises, on menus so long that the search can't be finished.
import ./changes { disturbed }
import ./edits { apply }
import ./helpers { long_menu }
import ./keymap { Keymap }

test "after a release, a familiar sequence is only given up to bring more within reach" {
  design = long_menu(u64(each(0..24)), 40)
  before = Keymap(design, 0)
  after = Keymap(apply(design, :ship), 0)
  expect after.sequences.size >= before.sequences.size
  expect disturbed(after).is_empty() or after.sequences.size > before.sequences.size
}
