import ./draft { Cell }
import ./edits { Edit, apply }
import ./helpers { cell_of, change, design_of, english, id_of, listing, long_menu }
import ./keymap { keymaps_of }
import ./outline { read_outline }
import ./rows { Condition }

// Each suggestion for the first menu, as the labels that it would fold away.
fn suggested(design: Design) -> List<Text> {
  splits = suggest(design, keymaps_of(design), design.draft.items[0].id)
  splits.map(split => split.items.map(item => design.draft.label(item, 0)).join(" "))
}

test "a menu is crowded only if rivals leave a row with no letter" {
  design = design_of([["File", "On", "No", "Noon"], ["Edit", "Cut", "…"]])
  expect crowded_menus(keymaps_of(design))
    == [Crowding { menu: id_of(design, "File"), languages: [0] }]
}

test "a split that wouldn't help isn't suggested" {
  design = design_of([["File", "On", "No", "-", "Noon", "Zip", "-", "Cut", "Paste"]])
  expect suggested(design).sorted() == ["Noon Zip", "Noon Zip - Cut Paste", "On No"]
}

test "the split that disturbs the fewest familiar sequences comes first" {
  var design = apply(design_of([["File", "On", "No", "Zip", "-", "Cut"]]), :ship)
  design = apply(design, :add(id_of(design, "File"), :command, "Noon", 0))
  keymaps = keymaps_of(design)
  best = suggest(design, keymaps, id_of(design, "File"))[0]
  expect (best.relieved, best.taken_away) == (1, 1)
  expect listing(best.outcome.design) == "File=F On=FO No=FN Zip=FZ More=FM Cut=FMC Noon=FMN"
}

// The second A and B are empty submenus. Folding the last two items would disturb nobody, but fill
// only one of their letters.
test "a split that fills more letters comes first, even if they're only those of empty submenus" {
  design = read_outline("English\n&File\n  &A\n  &B\n  ---\n  A\n    ---\n  &C\n  B\n    ---\n  D")
  expect suggested(design) == ["A C B D", "A B", "B D"]
}

test "the menu bar can be split, and so can a menu of two" {
  bar = design_of([["On"], ["No"], ["Noon"]])
  expect listing(suggest(bar, keymaps_of(bar), none)[0].outcome.design)
    == "On=O More=M No=MN Noon=MO"
  expect suggested(design_of([["File", "A", "A"]])) == ["A"]
}

test "a menu that one split can't cure is still helped" {
  design = design_of([["File"] + List.filled(40, "Abc")])
  expect suggest(design, keymaps_of(design), id_of(design, "File"))[0].relieved == 3
}

// In Japanese the submenu is その他(M), which has just one letter to offer.
test "a split isn't suggested if its submenu would have no letter, and so strand what's in it" {
  var design = design_of([["File", "M", "X", "Y", "X", "Y"]])
  change(edit design, :pin(cell_of(design, "M"), 'M'))
  expect suggested(design)[0] == "X Y"
  change(edit design, :rename(english, "日本語"))
  expect suggested(design).is_empty()
}

// If the second group were folded, its submenu would take the M that three commands depend on.
test "a split isn't suggested if it would leave more commands without keys" {
  design =
    read_outline("日本語\nFile\n  M\n    A\n    B\n    C\n  X\n  Y\n  ---\n  X\n  Y\n  Q\n  Z")
  expect suggested(design) == ["M X Y"]
}

test "one item is folded away by itself if nothing else helps" {
  expect suggested(design_of([["File", "Cut", "A", "A"]])) == ["A"]
}

test "two neighbors that clash are parted, wherever they are in a long menu" {
  var labels = "ABCDFGHIJKLNPQSTUVW".char_list().map(letter => "{letter}")
  at = each(0..labels.size)
  labels.insert(at, copy labels[at])
  expect not suggested(design_of([["File"] + labels])).is_empty()
}

test "a long menu whose search is cut short is still offered a split that helps" {
  design = long_menu(u64(each(0..8)), 44)
  file = id_of(design, "File")
  keymaps = keymaps_of(design)
  expect crowded_menus(keymaps) == [Crowding { menu: file, languages: [english] }]
  best = suggest(design, keymaps, file)[0]
  expect best.outcome.keymaps[0].unlettered().size < keymaps[0].unlettered().size
}

// Generated menus are compared with folding each of their groups and ends in turn. M is the one
// letter that the submenu can have in Japanese.
table Word | text: Str {
  a        | "a"
  b        | "b"
  m        | "m"
  ab       | "ab"
  am       | "am"
  divider  | "-"
}

type Shape = plain | pinned | submenu | when_on | when_off
data Entry { english: Word, japanese: Word, shape: Shape }
type Entries = List<Entry> where it.size <= 8

fn menu_of(entries: [Entry]) -> Design {
  var design = design_of([["File"] + entries.map(entry => "{entry.english.text}")])
  var draft = copy design.draft
  for at, entry in entries {
    if entry.shape == :submenu and entry.english != :divider { draft.items[at + 1].kind = :menu }
  }

  design = Design(draft)
  japanese = design.draft.next_id
  change(edit design, :add_language("日本語"))
  change(edit design, :add_switch("Mode", ["On", "Off"]))
  switch = copy design.draft.switches[0]
  for at, entry in entries {
    if entry.english == :divider { continue }
    item = design.draft.items[at + 1].id
    cell = Cell { item, language: japanese }
    change(edit design, :relabel(cell, entry.japanese.text))
    state = switch.states[if entry.shape == :when_on { 0 } else { 1 }].id
    made: Edit = match entry.shape {
      :plain => continue
      :pinned => :pin(cell, letters_in(entry.japanese.text).last())
      :submenu => :add(item, :command, "Zip", english)
      :when_on | :when_off => :set_condition(item, Condition { switch: switch.id, states: [state] })
    }

    design = apply(design, made) catch _ { continue }
  }

  design
}

// The rows with no letter and the commands with no keys, over all languages.
fn shortages(design: Design) -> (Int, Int) {
  var unlettered = 0, stranded = 0
  for keymap in keymaps_of(design) {
    for item in design.draft.items {
      if item.kind != :divider and keymap.letter(item.id) is none { unlettered += 1 }
      if item.kind == :command and not keymap.sequences.has(item.id) { stranded += 1 }
    }
  }

  (unlettered, stranded)
}

fn is_worth_folding(design: Design, run: [Item]) -> Bool {
  folded = apply(design, :fold(run.map(item => item.id)))
  (before, after) = (shortages(design), shortages(folded))
  after.0 < before.0
    and after.1 <= before.1
    and keymaps_of(folded).all(keymap => keymap.letter(design.draft.next_id) is not none)
}

// The ends and the groups that leave something behind.
fn places_to_split(items: [Item]) -> List<List<Item>> {
  var found = List<List<Item>>()
  for start in 0..items.size {
    for end in start + 1..=items.size {
      run = items[start..end]
      is_group = (start == 0 or items[start - 1].kind == :divider)
        and (end == items.size or items[end].kind == :divider)
        and run.all(item => item.kind != :divider)
      is_end = end == items.size and run[0].kind != :divider
      leaves_some = items.any(item => item.kind != :divider and not run.has(item))
      if (is_group or is_end) and leaves_some { found.push(run.list()) }
    }
  }

  found
}

fn expect_a_split_if_any_helps(entries: [Entry]) {
  design = menu_of(entries)
  file = design.draft.items[0].id
  keymaps = keymaps_of(design)
  if not crowded_menus(keymaps).any(crowding => crowding.menu == file) { return }

  helpful = places_to_split(design.draft.children(file))
    .filter(run => is_worth_folding(design, run))
    .map(run => run.map(item => item.id))
  splits = suggest(design, keymaps, file)
  expect splits.is_empty() == helpful.is_empty()
  for split in splits { expect helpful.has(split.items) }
}

test "a crowded menu is offered a split exactly when some group or end would help" (
  entries: Entries,
) {
  expect_a_split_if_any_helps(entries)
}

test "so is one whose items all want the same two letters, however they're pinned and shared" {
  var entries = List<Entry>()
  for _ in 0..4 {
    entries.push(Entry { english: :am, japanese: :am, shape: Shape.all[each(0..Shape.all.size)] })
  }

  entries.insert(each(1, 2, 3), Entry { english: :divider, japanese: :divider, shape: :plain })
  expect_a_split_if_any_helps(entries)
}

// In Japanese, the first way of sharing gives A to the submenu, and not to the two that can share
// it.
test "a split that only helps if letters are shared in the best way is still offered" {
  entry = Entry { english: :am, japanese: :am, shape: :pinned }
  others = [Shape.when_off, :when_on, :submenu].map(shape => Entry { ..entry, shape })
  expect suggested(menu_of([entry, Entry { ..entry, english: :divider }] + others)) == ["am"]
}

// The commands that have the sequence they were released with, in each language.
fn still_familiar(design: Design) -> List<Cell> {
  keymaps_of(design).flat_map(keymap => design.draft.items.filter_map(item => {
    cell = Cell { item: item.id, language: keymap.language }
    is_kept = keymap.sequences.get(item.id) == try design.draft.shipped.get(cell)
    if item.kind == :command and is_kept { cell } else { none }
  }))
}

type Newcomers = List<Word> where it.size <= 3

test "a split's cost is just the familiar sequences that making it takes away" (
  entries: Entries,
  newcomers: Newcomers,
) {
  var design = apply(menu_of(entries), :ship)
  file = design.draft.items[0].id
  for word in newcomers {
    change(edit design, :add(file, :command, word.text, english))
  }

  before = still_familiar(design)
  for split in suggest(design, keymaps_of(design), file) {
    after = still_familiar(apply(design, :fold(split.items)))
    expect split.taken_away == before.count(cell => not after.has(cell))
    expect split.won_back == after.count(cell => not before.has(cell))
  }
}
