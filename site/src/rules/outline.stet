// Reads and writes menus as an indented outline, with a column for each language:
//
//     English | Deutsch | Uses
//     &File   | &Datei
//       &Save | &Speichern | 5200
//       ---
//
// An & marks the letter of the previous release, as it does in Windows and Qt, and && is a plain &.
// Any character can be given by its number, as in HTML, so &#124; is a bar that ends no column.
// Tabs may stand for the bars, so that the columns can be pasted from a spreadsheet.
import unicode
import ./design { Design }
import ./draft { Cell, Draft, Item, Kind, Language, tidy }
import ./flaws { max_depth }
import ./letters { Letter, letter_of }
import ./rows { Id, Uses }

pub data Mistake { line: Int, message: Text }

pub fn Mistake.explain(self) -> Text { "Line {@line}: {@message}" }

// A marked letter makes no sequence if a menu above it has no mark. `unused_marks` has the line of
// each such letter, in each language.
pub data Reading { design: Design, unused_marks: List<Int> }

// The label is empty if its cell was blank.
pub data Marked { label: Text, letter: Letter? }

// `parent` is the number of the line that it's under. There's a cell for each language, except that
// a divider has none.
pub data Line { key number: Int, parent: Int?, kind: Kind, cells: List<Marked>, uses: Uses? }

// The label in the first language, which is only empty for a divider.
pub fn Line.label(self) -> Text { @cells.first()?.label else "" }

// What an outline says, before it's made into a design or merged into one.
pub data Outline { languages: List<Text>, lines: List<Line> = [] }

data OpenLine { position: Size, indent: Text }

// `above` has the lines that the next one could go inside, outermost first.
type Reader {
  separator: Ascii,
  outline: Outline,
  column_count: Size,
  uses_column: Size?,
  above: List<OpenLine> = [],
  line: Int,
}

pub fn read_outline(text: Str) -> Design fails Mistake { reading_of(text).design }

pub fn reading_of(text: Str) -> Reading fails Mistake {
  lines = text.lines()
  var reader = Reader(lines)
  reader.read_items(lines)
  reader.require_menus()

  (draft, unused_marks) = draft_of(reader.outline)
  design = Design(draft) catch flaw { fail reader.mistake(flaw.explain(draft)) }
  Reading { design, unused_marks }
}

// Reads an outline that's to be merged into this draft.
pub fn outline_for(draft: Draft, text: Str) -> Outline fails Mistake {
  lines = text.lines()
  var reader = Reader(lines)
  first = draft.languages[0].name
  if reader.outline.languages[0] != first {
    fail reader.mistake("The first column has to be {first}, which is your first language.")
  }

  reader.read_items(lines)
  if not draft.items.is_empty() { reader.require_menus() }
  reader.outline
}

// Reads as far as the line that names the languages.
fn Reader.new(lines: [Str]) -> Reader {
  first = lines.find_where(line => not tidy(line).is_empty())
    else fail Mistake { line: 1, message: "Begin with a line that names the languages." }

  (header, line) = (lines[first], first + 1)
  separator: Ascii = if header.trim().has('\t') and not header.has('|') { '\t' } else { '|' }
  names = header.trim().split(separator).map(tidy)
  uses_column = if names.last()?.lower_ascii() == "uses" { some(names.size - 1) } else { none }
  languages = names[..uses_column else names.size].map(name => read_name(name) else "")
  if languages.is_empty() or languages.any(name => name.is_blank()) {
    fail Mistake { line, message: "Name the languages first, as in “English | Deutsch | Uses”." }
  }

  Reader { separator, outline: Outline { languages }, column_count: names.size, uses_column, line }
}

// A mark suggests that the line is a menu's, so the only & in a name is one that begins a number.
fn read_name(typed: Str) -> Text? {
  var name = "", rest = typed
  while rest.next_char() is some(character) {
    name.push_char(if character == '&' { try read_numbered(edit rest) } else { character })
  }

  name
}

// Takes the rest of a character such as &#124; from just after its &, if it's there.
fn read_numbered(edit rest: Str) -> Char? {
  (digits, some(after)) = (try rest.strip_prefix("#")).cut(';') else return none
  character = try Char.of(try u32.of(try digits.parse_digits(10)))
  rest = after
  character
}

fn Reader.mistake(self, message: Str) -> Mistake { Mistake { line: @line, message } }

fn Reader.require_menus(self) {
  if @outline.lines.is_empty() { fail @mistake("Put the menus below the languages.") }
}

fn Reader.read_items(edit self, lines: [Str]) {
  for line in lines[@line..] {
    @line += 1
    if not tidy(line).is_empty() { @read_item(line) }
  }
}

fn Reader.read_item(edit self, text: Str) {
  var cells = text.split(@separator).map(tidy)
  while cells.size > 1 and cells.last() == "" { _ = cells.pop() }
  if cells.size > @column_count { fail @mistake("It has more columns than the first line.") }
  if cells[0].is_empty() {
    fail @mistake("It needs a label in {@outline.languages[0]}.")
  }

  indent = indent_of(text)
  parent = @open_parent(indent)
  var line = Line { number: @line, parent, kind: :command, cells: [], uses: none }
  if cells[0].bytes.all(byte => byte == '-') {
    if parent is none { fail @mistake("A divider has to be indented under a menu.") }
    line.kind = :divider
  } else {
    if parent is none { line.kind = :menu }
    line.uses = @read_uses(cells, is_on_bar: parent is none)
    line.cells = List.filled_by(@outline.languages.size, at => read_marked(cells.get(at) else ""))
  }

  @above.push(OpenLine { position: @outline.lines.size, indent })
  @outline.lines.push(line)
}

// A web page indents with no-break spaces, which are as wide as plain ones.
fn indent_of(line: Str) -> Text {
  (indent, _) = unicode.split_prefix_where(line, character => tidy("{character}").is_empty())
  indent.replace("\u{a0}", " ")
}

// Finds the nearest line above that's indented less, which is thereby a menu.
fn Reader.open_parent(edit self, indent: Str) -> Int? {
  // There's no telling how many spaces a tab stands for.
  if @above.any(
    open => not indent.starts_with(open.indent) and not open.indent.starts_with(indent)
  ) {
    fail @mistake("Indent it as the lines above are, without mixing tabs and kinds of space.")
  }

  @above.retain(open => open.indent.size < indent.size)
  position = try @above.last()?.position
  if @above.size == max_depth { fail @mistake("Menus can be nested only {max_depth} deep.") }
  if @outline.lines[position].kind == :divider { fail @mistake("It's indented under a divider.") }

  @outline.lines[position].kind = :menu
  @outline.lines[position].number
}

// A menu on the bar needs no count, so a bad one there is no mistake.
fn Reader.read_uses(self, cells: [Text], is_on_bar: Bool = false) -> Uses? {
  typed = try cells.get(try @uses_column)
  uses = Uses.of(typed.replace(",", "").to_int() else -1)
  if uses is none and not is_on_bar {
    fail @mistake("“{typed}” isn't a count from 0 to 1,000,000,000.")
  }

  uses
}

fn read_marked(typed: Str) -> Marked {
  var marked = Marked { label: "", letter: none }, rest = typed
  while rest.next_char() is some(character) {
    if character == '&' {
      if rest.strip_prefix("&") is some(after) {
        rest = after
      } else if read_numbered(edit rest) is some(numbered) {
        marked.label.push_char(numbered)
        continue
      } else if marked.letter is none and first_letter(rest) is some(letter) {
        marked.letter = letter
        continue
      }
    }

    marked.label.push_char(character)
  }

  marked
}

fn first_letter(text: Str) -> Letter? { letter_of(try text.char_list().first()) }

// Also returns the lines of the unused marks.
fn draft_of(outline: Outline) -> (Draft, List<Int>) {
  languages =
    List.filled_by(outline.languages.size, at => Language { id: at, name: outline.languages[at] })
  var draft = Draft { languages, next_id: languages.size }
  var ids = Map<Int, Id>(), unused_marks = List<Int>()
  for line in outline.lines {
    // A menu's use is that of its commands, so any count of its own is dropped.
    uses: Uses = if line.kind == :command { line.uses else 0 } else { 0 }
    item = Item {
      id: draft.new_id(),
      parent: line.parent.map(it => ids[it]),
      kind: line.kind,
      uses,
    }

    ids[line.number] = item.id
    draft.items.push(item)
    add_labels(edit draft, item, line, edit unused_marks)
  }

  if not draft.shipped.is_empty() { draft.release = 1 }
  (draft, unused_marks)
}

fn add_labels(edit draft: Draft, item: Item, line: Line, edit unused_marks: List<Int>) {
  for at, marked in line.cells {
    cell = Cell { item: item.id, language: draft.languages[at].id }
    is_blank = marked.label.is_empty()
    if not is_blank { draft.labels[cell] = marked.label }

    letter = (if is_blank { line.cells[0].letter } else { marked.letter }) else continue
    start = if item.parent is some(menu) {
      draft.shipped.get(Cell { ..cell, item: menu }) else {
        unused_marks.push(line.number)
        continue
      }
    } else {
      ""
    }

    draft.shipped[cell] = "{start}{letter}"
  }
}

// Every language, item, divider and count, in columns that line up. No letters are marked.
pub fn outline_of(draft: Draft) -> Text {
  header = draft.languages.map(language => written(language.name, "&#38;")) + ["Uses"]
  rows = [header] + rows_below(draft, none, "")
  widths = List.filled_by(header.size, at => width_of_column(rows, at))
  var text = ""
  for row in rows {
    cells = List.filled_by(row.size, at => row[at] + " ".repeat(widths[at] - row[at].char_count()))
    text.add("{cells.join(" | ").trim_end()}\n")
  }

  text
}

fn width_of_column(rows: [List<Text>], at: Int) -> Int {
  rows.filter_map(row => row.get(at)?.char_count()).max() else panic("the header has every column")
}

fn rows_below(draft: Draft, menu: Id?, indent: Str) -> List<List<Text>> {
  draft.children(menu).flat_map(item => {
    if item.kind == :divider { return [["{indent}---"]] }
    var row = draft.languages.map(language => {
      written(draft.labels.get(Cell { item: item.id, language: language.id }) else "", "&&")
    })

    row[0] = "{indent}{row[0]}"
    if item.kind == :command { return [row + ["{item.uses}"]] }
    [row] + rows_below(draft, item.id, "{indent}  ")
  })
}

// Writes a label or a name so that it reads back just as it is. Only a file that was edited by hand
// can have one that isn't tidy.
fn written(text: Str, ampersand: Str) -> Text {
  is_tidy = tidy(text) == text
  is_dashes = text.bytes.all(byte => byte == '-')
  var cell = ""
  for character in text.chars {
    is_misread = character == '|'
      or character < ' '
      or (is_dashes and cell.is_empty())
      or (not is_tidy and character is not '!'..='~')
    if is_misread {
      cell.add("&#{u32(character)};")
    } else if character == '&' {
      cell.add(ampersand)
    } else {
      cell.push_char(character)
    }
  }

  cell
}
