import ./draft { tidy }
import ./helpers { design_of }
import ./keymap { keymaps_of }
import ./letters { letter_of }

table Piece  | text: Str {
  word       | "ab"
  capital    | "B"
  accented   | "é"
  ampersand  | "&"
  comma      | ","
  quote      | "\""
  space      | " "
  equals     | "="
  at         | "@"
  plus       | "+"
  minus      | "-"
  apostrophe | "'"
}

type Labels = List<List<Piece>> where it.size <= 4

// Reads a label as Windows does, giving what's drawn and the key that's underlined.
fn as_drawn(marked: Str) -> (Text, Text) {
  var drawn = "", keys = "", follows_ampersand = false
  for character in marked.char_list() {
    if character == '&' and not follows_ampersand {
      follows_ampersand = true
      continue
    }

    if follows_ampersand and letter_of(character) is some(key) { keys.push_char(key) }
    drawn.push_char(character)
    follows_ampersand = false
  }

  (drawn, keys)
}

test "a label that begins with a sign reaches the app as it was written" {
  design = design_of([["File", "+ Layer", "@Mention"]])
  lines = csv.rows(labels_as_csv(design.draft, keymaps_of(design), :app), ',')
  expect (lines[2][1], lines[3][1]) == ("+ &Layer", "@&Mention")
}

// The parenthesis keeps a label from being blank, or a divider.
test "an app that's given the downloaded labels draws them as written, with the page's letters" (
  labels: Labels,
) {
  written = labels.map(pieces => tidy("{pieces.map(piece => piece.text).join("")})"))
  design = design_of([["File"] + written])
  keymaps = keymaps_of(design)
  lines = csv.rows(labels_as_csv(design.draft, keymaps, :app), ',')
  expect lines.size == written.size + 2
  for at, label in written {
    key = keymaps[0].letter(design.draft.items[at + 1].id).map(letter => "{letter}")
    expect as_drawn(lines[at + 2][1]) == (label, key else "")
    expect lines[at + 2][2] == (key.map(last => "F{last}") else "")
  }
}

test "a spreadsheet is given no label that it would run as a formula" {
  design = design_of([["File", each("=A1", "+A1", "-A1", "@A1")]])
  lines = csv.rows(labels_as_csv(design.draft, keymaps_of(design), :spreadsheet), ',')
  expect lines[2][1].starts_with("'")
}
