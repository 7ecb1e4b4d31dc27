// Builds labels from pieces, for each of which it's known where an underline may go.
import ./design { Design }
import ./draft { Cell, tidy }
import ./edits { Edit, apply }
import ./helpers { english, translations }
import ./keymap { keymaps_of }
import ./letters { Letter, letter_of, letters_in, underline }
import ./outline { read_outline }

// `marks` has a character for each of the text's: w for a letter of its words, b for one that's
// bracketed, t for the start of a shortcut, and a dash for anything else.
table Piece     | text: Str  | marks: Str {
  word          | "Save"     | "wwww"
  initials      | "PDF"      | "www"
  kanji         | "保存"     | "--"
  hindi         | "कल"       | "ww"
  ellipsis      | "…"        | "-"
  capital       | "(S)"      | "-b-"
  wide_brackets | "（E）"    | "-b-"
  odd_brackets  | "（P)"     | "-b-"
  digit         | "(1)"      | "-b-"
  cyrillic      | "(Ф)"      | "-b-"
  wide_capital  | "(Ｓ)"     | "-b-"
  small         | "(s)"      | "-w-"
  pair          | "(AD)"     | "-ww-"
  spaced        | "( D)"     | "--w-"
  square        | "[E]"      | "-w-"
  unclosed      | "(A."      | "-w-"
  format        | "%s "      | "---"
  numbered      | "%1$.2fs:" | "--------"
  percent       | "%é"       | "-w"
  named         | `{a pad}`  | "-------"
  nested        | `{{s}e}`   | "----w-"
  keyed         | `{(D)}`    | "-----"
  tab           | "…\tS"     | "-tw"
  escaped_tab   | `\tAlt`    | "twwww"
  backslash     | `\d`       | "-w"
}

type Pieces = List<Piece> where 1 <= it.size <= 5

fn label_of(pieces: [Piece]) -> Text { pieces.map(piece => "{piece.text}").join("") }

// The positions at which the label may be underlined.
fn open_positions(pieces: [Piece]) -> List<Int> {
  all = pieces.flat_map(piece => piece.marks.char_list())
  marks = all[..all.find('t') else all.size]
  if marks.find_last_where(mark => mark == 'b') is some(last) { return [last] }
  List.filled_by(marks.size, at => at).filter(at => marks[at] == 'w')
}

fn offered(pieces: [Piece]) -> Set<Letter> {
  characters = label_of(pieces).char_list()
  letters = open_positions(pieces).filter_map(at => letter_of(characters[at]))
  Set.of(letters.filter(letter => letter != 'Ｓ'))
}

test "a label offers just the letters that may be underlined, and they're underlined there" (
  pieces: Pieces,
) {
  label = label_of(pieces)
  expect Set.of(letters_in(label)) == offered(pieces)
  for letter in letters_in(label) {
    expect open_positions(pieces).has(underline(label, letter).before.char_count())
  }
}

type Key = s | a | e | p | d
type Small = Int where 0 <= it <= 1

type Step =
  | relabel(item: Small, language: Small, pieces: Pieces)
  | untranslate(item: Small)
  | merge(pieces: Pieces)
  | pin(item: Small, language: Small, key: Key?)
  | ship

fn edit_for(step: Step, design: Design) -> Edit {
  items = design.draft.items[1..].map(item => item.id)
  match step {
    :relabel(at, language, pieces) => :relabel(Cell { item: items[at], language }, label_of(pieces))
    :untranslate(at) => :relabel(Cell { item: items[at], language: 1 }, "")
    :merge(pieces) => {
      line = "{design.draft.label(items[0], english)} | {label_of(pieces)}"
      :merge(translations(design, "English | 日本語\nFile\n  {line}"))
    }
    :pin(at, language, key) =>
      :pin(Cell { item: items[at], language }, key?.name.upper_ascii().char_list().first())
    :ship => Edit.ship
  }
}

test "whatever is reworded, merged, pinned or shipped, no underline goes where it mustn't" (
  steps: List<Step>,
) {
  var design = read_outline("English | 日本語\nFile\n  Save\n  PDF")
  var written = Map<Text, Pieces>()
  for piece in [Piece.word, Piece.initials] { written[piece.text] = [piece] }
  for step in steps {
    if step is :relabel(_, _, pieces) | :merge(pieces) { written[tidy(label_of(pieces))] = pieces }
    design = apply(design, edit_for(step, design)) catch _ { continue }
    for keymap in keymaps_of(design) {
      for row in keymap.lettering.rows[1..] {
        if keymap.letter(row.id) is none { continue }
        expect open_positions(written[row.label]).has(keymap.underlined(row.id).before.char_count())
      }
    }
  }
}
