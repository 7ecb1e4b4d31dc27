import ./outline { outline_for, read_outline }

// Both outlines are in English, and leave out the line that says so. An item goes by the number of
// the line that it was loaded from. Returns that number for each new line, or 0 if it has no match.
fn matched(mine: Str, theirs: Str, pairs: [(Int, Int)] = []) -> List<Int> {
  draft = read_outline("English\n{mine}").draft
  lines = outline_for(draft, "English\n{theirs}").lines
  made = pairs.map(((line, item)) => Pair { line: line + 1, item })
  matches = match_lines(draft, lines, made)
  lines.map(line => matches.items.get(line.number) else 0)
}

test "a label that's only used once on each side matches wherever it is, but only exactly" {
  mine = "File\n  Save\n  Print\n  Zoom\nView"
  expect matched(mine, "Zoom\n  S&ave\n  print\n  File\n  View…") == [4, 2, 0, 1, 0]
}

test "a repeated label matches within its own menu, in order" {
  mine = "Font\n  Other\n  Other\nColor\n  Other"
  expect matched(mine, "Color\n  Other\n  Other\nFont\n  Other") == [4, 5, 0, 1, 2]
  expect matched(mine, "Size\n  Other\nOther") == [0, 0, 0]
  expect matched("File\n  Save", "Edit\n  Save\nFile\n  Save") == [0, 0, 1, 2]
}

test "repeated menus match on the bar, and their items within them" {
  twins = "Go\n  Go\n    Go\nGo\n  Go"
  expect matched(twins, twins) == [1, 2, 3, 4, 5]
}

test "dividers only match within a menu" {
  expect matched("File\n  ---\nEdit", "File\nEdit\n  ---") == [1, 3, 0]
  expect matched("File\n  ---\n  &#45;--", "File\n  &#45;--\n  -") == [1, 3, 2]
}

const fonts = "Font\n  Other\n  Bold\nColor\n  Other\n  ---"
const types = "Type\n  Other\n  Heavy\nColor\n  Other\n  ---\n  ---"

test "a pair matches its line and its item, and what repeats inside them" {
  expect matched(fonts, types) == [0, 0, 0, 4, 5, 6, 0]
  expect matched(fonts, types, pairs: [(1, 1)]) == [1, 2, 0, 4, 5, 6, 0]
  expect matched(fonts, types, pairs: [(3, 2), (1, 1)]) == [1, 0, 2, 4, 5, 6, 0]
}

test "a pair lapses unless it's of an added line and a removed item" {
  for pair in [(4, 3), (3, 4), (3, 2), (2, 3), (7, 3), (3, 99), (99, 3)] {
    expect matched(fonts, types, pairs: [(1, 1), pair]) == [1, 2, 0, 4, 5, 6, 0]
  }

  expect matched("File\n  ---", "File\n  Save", pairs: [(2, 2)]) == [1, 0]
}
