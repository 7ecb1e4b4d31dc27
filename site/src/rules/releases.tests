// What a release promises, on menus so long that the search can't be finished.
import ./changes { disturbed, summarize }
import ./design { Design }
import ./draft { Cell, Draft, Item }
import ./edits { Edit, Move, apply }
import ./helpers { change, english, id_of, large_design, long_menu }
import ./keymap { Keymap, keymaps_of }
import ./letters { letters_in }
import ./planner { plan }

test "most of these menus do run the search out of patience" {
  expect List
      .filled_by(8, seed => Keymap(long_menu(u64(seed), 40), 0))
      .count(keymap => not keymap.is_cheapest)
    >= 6
}

test "releasing a long menu changes none of its sequences" {
  design = long_menu(u64(each(0..24)), each(30, 40))
  after = Keymap(apply(design, :ship), 0)
  expect after.sequences == Keymap(design, 0).sequences
  expect disturbed(after).is_empty()
}

test "a familiar sequence is only given up for a newcomer if that brings more within reach" {
  var design = apply(long_menu(u64(each(0..24)), 40), :ship)
  before = Keymap(design, 0)
  change(edit design, :add(id_of(design, "File"), :command, each("Rotate", "Quick Fix"), english))
  after = Keymap(design, 0)
  expect after.sequences.size >= before.sequences.size
  expect disturbed(after).is_empty() or after.sequences.size > before.sequences.size
}

test "an empty submenu only disturbs a long menu if its search then reaches more commands" {
  var design = apply(long_menu(u64(each(0..24)), 40), :ship)
  before = summarize(Keymap(design, 0))
  change(edit design, :add(id_of(design, "File"), :menu, "Rotate", english))
  after = summarize(Keymap(design, 0))
  expect after.kept == before.kept or after.reachable.count > before.reachable.count
}

// With these seeds, the search gets one more command in if it ignores the familiar sequences.
test "a menu doesn't change its own letter just because a search inside it was luckier" {
  var design = apply(long_menu(each(19, 23, 37, 43, 54), 40), :ship)
  change(edit design, :add(id_of(design, "File"), :command, "Rotate", english))
  expect Keymap(design, 0).letter(id_of(design, "File")) == 'F'
}

// A menu of 44 items, of which the first `count` are empty submenus.
fn with_empty_submenus(seed: u64, count: Size) -> Design {
  var draft = copy long_menu(seed, 44).draft
  for edit item in draft.items[1..1 + count] { item = Item { ..item, kind: :menu, uses: 0 } }
  Design(draft)
}

test "a release doesn't hand one row's letter to another that's used more" {
  design = with_empty_submenus(each(47, 49, 54, 62), 6)
  expect Keymap(apply(design, :ship), 0).sequences == Keymap(design, 0).sequences
}

// With these seeds, a second search reaches the same commands and more of the submenus.
test "a release doesn't find a letter for a submenu that had none" {
  design = with_empty_submenus(each(10, 14, 23, 34), 14)
  expect Keymap(apply(design, :ship), 0).sequences == Keymap(design, 0).sequences
}

test "a release changes no sequence in a long menu that has no commands yet" {
  design = with_empty_submenus(each(5, 10, 14), 44)
  expect Keymap(apply(design, :ship), 0).sequences == Keymap(design, 0).sequences
}

test "a release changes no sequence, however much of a long menu is empty submenus" {
  set_time_limit(120s)

  design = with_empty_submenus(u64(each(0..12)), each(22, 36, 43, 44))
  expect Keymap(apply(design, :ship), 0).sequences == Keymap(design, 0).sequences
}

test "releasing the large design changes no sequence in any language" {
  design = large_design()
  after = keymaps_of(apply(design, :ship))
  for at, before in keymaps_of(design) { expect after[at].sequences == before.sequences }
}

type Spot = Int where 0 <= it <= 29
type Step = duplicate(Spot) | remove(Spot) | pin(Spot) | always_show(Spot) | fold(Spot) | ship
type Steps = List<Step> where it.size <= 4

fn edit_for(step: Step, draft: Draft) -> Edit {
  commands = draft.items.filter(item => item.kind == :command)
  match step {
    :duplicate(at) =>
      :add(commands[at].parent, :command, draft.label(commands[at].id, english), english)
    :remove(at) => :remove(commands[at].id)
    :pin(at) => {
      cell = Cell { item: commands[at].id, language: english }
      :pin(cell, letters_in(draft.label(cell.item, english)).last())
    }
    :always_show(at) => :set_condition(commands[at].id, none)
    :fold(at) => :fold([commands[at].id])
    :ship => :ship
  }
}

fn edited_menu(seed: u64, steps: [Step]) -> Design {
  var design = long_menu(seed, 40)
  for step in steps {
    design = apply(design, edit_for(step, design.draft)) catch _ { continue }
  }

  design
}

test "however a long menu came about, neither a release nor work elsewhere disturbs it" (
  seed: u64,
  steps: Steps,
) {
  set_time_limit(120s)

  var design = edited_menu(seed, steps)
  before = Keymap(design, 0).sequences
  change(edit design, :ship)
  expect Keymap(design, 0).sequences == before

  change(edit design, :add(none, :menu, "Format", english))
  change(edit design, :add(id_of(design, "Format"), :command, "Bold", english))
  expect disturbed(Keymap(design, 0)).is_empty()
}

// The preview of a drag counts on this, since it leaves out the place within a menu.
test "a new order within a long menu changes no sequence" (seed: u64, steps: Steps, at: Spot) {
  set_time_limit(120s)

  design = edited_menu(seed, steps)
  item = design.draft.children(id_of(design, "File"))[at]
  moved = apply(design, :move(Move { item: item.id, parent: item.parent }))
  expect Keymap(moved, 0).sequences == Keymap(design, 0).sequences
}

// With these seeds, the search would finish if the menu's letter let no familiar sequence be kept.
test "it's admitted when the search for the fewest disturbances is the one that's cut short" {
  var design = apply(long_menu(each(37, 225), 36), :ship)
  change(edit design, :add(id_of(design, "File"), :command, "Rotate", english))
  expect not Keymap(design, 0).is_cheapest
}

// With these seeds, the search stops while a letter that unlettered rivals both want is still free.
test "a letter that's left over goes to the same command, whichever comes first in the menu" {
  design = long_menu(each(10, 160), 50)
  reversed = Design(Draft { ..design.draft, items: design.draft.items.reversed() })
  expect Keymap(reversed, 0).sequences == Keymap(design, 0).sequences
}

// A search with no limit finds that 7 and 5 commands have to make way, and no fewer.
test "a newcomer in a long menu disturbs no more commands than it has to" {
  (seed, size, fewest) = each((9, 36, 7), (21, 40, 5))
  var design = apply(long_menu(u64(seed), size), :ship)
  change(edit design, :add(id_of(design, "File"), :command, "Rotate", english))
  after = Keymap(design, 0)
  expect after.unlettered().is_empty() and disturbed(after).size == fewest
}

// The search has a limit, so there are other menus in which it still falls short.
test "in these long menus, a newcomer does no more harm than a far longer search finds it must" {
  set_time_limit(120s)

  var design = apply(long_menu(u64(each(0..48)), each(32, 36)), :ship)
  change(edit design, :add(id_of(design, "File"), :command, "Rotate", english))
  after = Keymap(design, 0)
  if after.is_cheapest { return }

  least = plan(design.draft.rows(english), none, "", patience: 20_000).cost
  expect (Int(after.unlettered().size), Int(disturbed(after).size))
    == (least.out_of_reach, least.disturbed)
}
