import ./helpers { english, long_menu }
import ./letters { letters_in }
import ./rows { Condition }

fn keys(rows: List<Row>) -> List<Text> {
  if not pins_fit(rows) { panic("the test's pins don't fit") }
  sequences = assign(rows).lettering.sequences()
  rows.map(row => sequences.get(row.id) else "-")
}

fn bar(labels: [Str]) -> List<Row> {
  List.filled_by(labels.size, at => Row { id: at, label: labels[at] })
}

test "word beginnings are favored, and the busier command gets the one that both want" {
  var rows = bar(["Save", "Save As", "Send"])
  rows[2].uses = 50
  expect keys(rows) == ["V", "A", "S"]
  rows[0].uses = 90
  expect keys(rows) == ["S", "A", "E"]
}

test "a menu is as busy as the commands inside it" {
  rows = [
    Row { id: 1, label: "Sa", is_menu: true },
    Row { id: 2, label: "Se", is_menu: true },
    Row { id: 3, parent: 1, label: "A", uses: each(1, 9) },
    Row { id: 4, parent: 2, label: "A", uses: 5 },
  ]
  expect keys(rows)[..2] == if rows[2].uses > 5 { ["S", "E"] } else { ["A", "S"] }
}

test "a label's first word is favored over its others" {
  expect keys(bar(["Save All", "All Send"])) == ["S", "A"]
  var rows = bar(["Save All", "Send"])
  rows[0].uses = 6
  expect keys(rows) == ["S", "E"]
}

test "a familiar letter is kept against a busier newcomer" {
  var rows = bar(["Print", "Publish"])
  rows[0].shipped = "P"
  rows[1].uses = 1_000_000_000
  expect keys(rows) == ["P", "U"]
}

test "a familiar letter is given up if a newcomer has no other, by the less used of its rivals" {
  var rows = bar(["Open", "New", "On"])
  rows[0] = Row { ..rows[0], shipped: "O", uses: 9 }
  rows[1] = Row { ..rows[1], shipped: "N", uses: 8 }
  expect keys(rows) == ["O", "E", "N"]
}

test "of two menus, the one with fewer familiar commands gives way, however much it's used" {
  rows = [
    Row { id: 1, label: "Open", is_menu: true },
    Row { id: 2, label: "New", is_menu: true },
    Row { id: 3, label: "On", is_menu: true },
    Row { id: 4, parent: 1, label: "A", shipped: "OA", uses: 900 },
    Row { id: 5, parent: 2, label: "A", shipped: "NA" },
    Row { id: 6, parent: 2, label: "B", shipped: "NB" },
    Row { id: 7, parent: 3, label: "A" },
  ]
  expect keys(rows) == ["E", "N", "O", "EA", "NA", "NB", "OA"]
}

test "a new menu takes the letter that keeps the sequences of the commands moved into it" {
  rows = [
    Row { id: 1, label: "Format", is_menu: true },
    Row { id: 2, parent: 1, label: "Bold", shipped: "TB" },
  ]
  expect keys(rows) == ["T", "TB"]
}

test "a command that moves to another menu takes its old letter along" {
  rows = [
    Row { id: 1, label: "Layout", is_menu: true },
    Row { id: 2, parent: 1, label: "Crop", shipped: "ER" },
  ]
  expect keys(rows) == ["L", "LR"]
}

test "the least used command goes without, and nothing in a menu with no letter has a sequence" {
  var rows = bar(["On", "No", "Noon"])
  rows[0].uses = 2
  rows[2].uses = 1
  expect keys(rows) == ["O", "-", "N"]
  expect keys([Row { id: 1, label: "…", is_menu: true }, Row { id: 2, parent: 1, label: "A" }])
    == ["-", "-"]
  expect keys([]).is_empty()
}

// Generated trees are compared with a search that tries every letter for every row.
table Word | text: Str {
  a        | "a"
  b        | "b"
  ab       | "ab"
  ba       | "ba"
  bc       | "bc"
  abc      | "abc"
}

table Keys | text: Str {
  a        | "A"
  b        | "B"
  aa       | "AA"
  ab       | "AB"
  ba       | "BA"
  cb       | "CB"
  aab      | "AAB"
}

type Small = Int where 0 <= it <= 3

data Sketch {
  word: Word,
  parent: Small,
  is_menu: Bool,
  uses: Small,
  state: Bool?,
  is_pinned: Bool,
  shipped: Keys?,
}

type Sketches = List<Sketch> where it.size <= 6

fn rows_of(sketches: [Sketch]) -> List<Row> {
  var rows = List<Row>()
  for id, sketch in sketches {
    rows.push(Row {
      id,
      parent: if sketch.parent < min(id, 3) { sketch.parent } else { none },
      label: sketch.word.text,
      is_menu: sketch.is_menu,
      uses: if sketch.is_menu { 0 } else { sketch.uses },
      condition: sketch.state.map(is_on => Condition {
        switch: 0,
        states: [if is_on { 1 } else { 2 }],
      }),
      pin: if sketch.is_pinned { letters_in(sketch.word.text).last() } else { none },
      shipped: sketch.shipped.map(shipped => "{shipped.text}"),
    })

    if not pins_fit(rows) { rows[id].pin = none }
    if rows[id].parent is some(parent) {
      rows[parent] = Row { ..rows[parent], is_menu: true, uses: 0 }
    }
  }

  rows
}

// The commands out of reach, the familiar ones disturbed, the uses of both, and the menus out of
// reach.
fn harm(rows: [Row], letters: [Letter?]) -> (Int, Int, Int, Int) {
  var sequences = List<Text?>(), lost = 0, disturbed = 0, uses = 0, lost_menus = 0
  for at, row in rows {
    start: Text? = if row.parent is some(parent) { sequences[parent] } else { "" }
    sequence: Text? = if (start, letters[at]) is (some(s), some(l)) { "{s}{l}" } else { none }
    is_disturbed = not row.is_menu and row.shipped is not none and row.shipped != sequence
    if sequence is none and not row.is_menu { lost += 1 }
    if sequence is none and row.is_menu { lost_menus += 1 }
    if is_disturbed { disturbed += 1 }
    if sequence is none or is_disturbed { uses += row.uses }
    sequences.push(sequence)
  }

  (lost, disturbed, uses, lost_menus)
}

// Every choice of letters that begins with these, keeps the pins and has no clash.
fn all_letterings(rows: [Row], chosen: List<Letter?>) -> List<List<Letter?>> {
  row = rows.get(chosen.size) else return [chosen]
  var options: List<Letter?> = [row.pin]
  if row.pin is none {
    options.extend(letters_in(row.label).map(letter => some(letter)))
  }

  for at, taken in chosen {
    if taken is not none and are_rivals(row, rows[at]) { options.retain(option => option != taken) }
  }

  options.flat_map(option => all_letterings(rows, chosen + [option]))
}

test "no other letters do less harm, by the first four points of README.md" (sketches: Sketches) {
  rows = rows_of(sketches)
  if not pins_fit(rows) { panic("rows_of drops the pins that don't fit") }
  assignment = assign(rows)
  expect assignment.is_cheapest
  expect harm(rows, assignment.lettering.letters)
    == all_letterings(rows, []).map(letters => harm(rows, letters)).min()
}

// The rows that `is_old` picks are released with the sequences that they get among themselves.
fn released(rows: List<Row>, is_old: fn(Row) -> Bool) -> List<Row> {
  old_rows = rows.filter(is_old)
  if not pins_fit(old_rows) { panic("the test's pins don't fit") }
  sequences = assign(old_rows).lettering.sequences()
  rows.map(row => Row { ..row, shipped: sequences.get(row.id) })
}

// The two figures that the page shows for these letters.
fn figures(rows: [Row], letters: [Letter?]) -> (Int, Int) {
  (lost, disturbed, _, _) = harm(rows, letters)
  (rows.count(row => not row.is_menu) - lost, rows.count(row => row.is_familiar()) - disturbed)
}

test "whatever is added after a release, no familiar sequence is given up for no gain" (
  sketches: Sketches,
) {
  old_count = each(1..6)
  rows = released(rows_of(sketches), row => row.id < old_count)
  if not pins_fit(rows) { panic("rows_of drops the pins that don't fit") }
  (with_keys, kept) = figures(rows, assign(rows).lettering.letters)
  for letters in all_letterings(rows, []) {
    other = figures(rows, letters)
    expect other.0 < with_keys or other.1 <= kept
  }
}

test "a release changes no command's sequence, nor any menu's" (sketches: Sketches) {
  rows = rows_of(sketches)
  before = keys(rows)
  shipped = before.map(sequence => if sequence == "-" { none } else { some(sequence) })
  expect keys(rows.map(row => Row { ..row, shipped: shipped[row.id] })) == before
}

test "a plan that's cut short at any depth admits it, and its cost is that of its letters" (
  sketches: Sketches,
) {
  rows = rows_of(sketches)
  hasty = plan(rows, none, "", patience: 0)
  cost = hasty.cost
  expect harm(rows, hasty.letters(rows.size))
    == (cost.out_of_reach, cost.disturbed, cost.uses_affected, cost.menus_out_of_reach)
  expect cost == plan(rows, none, "").cost or not hasty.is_cheapest
}

type Length = Int where 20 <= it <= 50

// A Lettering would give out a letter that was left over by position, and without weighing it.
test "however soon a plan is cut short, its letters are the ones that the page shows" (
  seed: u64,
  length: Length,
) {
  rows = long_menu(seed, length).draft.rows(english)
  if not pins_fit(rows) { panic("a long menu has no pins") }
  letters = plan(rows, none, "", patience: 0).letters(rows.size)
  expect Lettering(rows, letters).letters == letters
}

table Phrase | text: Str | initials: Str {
  ab         | "ab"      | "A"
  ba         | "ba"      | "B"
  a_b        | "a b"     | "AB"
  ca_b       | "ca b"    | "CB"
  dc_ba      | "dc ba"   | "DB"
  abcd       | "abcd"    | "A"
}

data Newcomer { phrase: Phrase, uses: Small, state: Bool? }
type Newcomers = List<Newcomer> where it.size <= 6

test "nothing has a letter from inside a word while one that begins a word is free" (
  newcomers: Newcomers,
) {
  var rows = List<Row>()
  for id, newcomer in newcomers {
    condition =
      newcomer.state.map(is_on => Condition { switch: 0, states: [if is_on { 1 } else { 2 }] })
    rows.push(Row { id, label: newcomer.phrase.text, uses: newcomer.uses, condition })
  }

  letters = keys(rows)
  for at, newcomer in newcomers {
    if newcomer.phrase.initials.contains(letters[at]) { continue }
    for initial in newcomer.phrase.initials.char_list() {
      expect rows.any(rival => are_rivals(rows[at], rival) and letters[rival.id] == "{initial}")
    }
  }
}

test "the order of the rows makes no difference" (sketches: Sketches) {
  rows = rows_of(sketches)
  expect keys(rows) == keys(rows.reversed()).reversed()
}
