// Reads menus from an indented outline, with a column for each language:
//
//     English | Deutsch | Uses
//     &File   | &Datei
//       &Save | &Speichern | 5200
//       ---
//
// An & marks the letter of the previous release, as it does in Windows and Qt, and && is a plain &.
// Tabs may stand for the bars, so that the columns can be pasted from a spreadsheet.
import unicode
import ./design { Design }
import ./draft { Cell, Draft, Item, Language }
import ./edits { tidy }
import ./flaws { max_depth }
import ./letters { Letter, letter_of }
import ./rows { Id, Uses }

pub data Mistake { line: Int, message: Text }

// A marked letter makes no sequence if a menu above it has no mark. `unused_marks` has the line of
// each such letter, in each language.
pub data Reading { design: Design, unused_marks: List<Int> }

data Marked { label: Text, letter: Letter? }
data OpenItem { position: Size, indent: Text }

// `above` has the items that the next line could go inside, outermost first.
type Reader {
  separator: Ascii,
  draft: Draft,
  column_count: Size,
  uses_column: Size?,
  above: List<OpenItem> = [],
  unused_marks: List<Int> = [],
  line: Int,
}

pub fn read_outline(text: Str) -> Design fails Mistake { reading_of(text).design }

pub fn reading_of(text: Str) -> Reading fails Mistake {
  lines = text.lines()
  first = lines.find_where(line => not tidy(line).is_empty())
    else fail Mistake { line: 1, message: "Begin with a line that names the languages." }

  var reader = Reader(lines[first], first + 1)
  for at in first + 1..lines.size {
    reader.line = at + 1
    if not tidy(lines[at]).is_empty() { reader.read_item(lines[at]) }
  }

  if reader.draft.items.is_empty() { fail reader.mistake("Put the menus below the languages.") }
  if not reader.draft.shipped.is_empty() { reader.draft.release = 1 }
  design = Design(reader.draft) catch flaw { fail reader.mistake(flaw.explain(reader.draft)) }
  Reading { design, unused_marks: reader.unused_marks }
}

fn Reader.new(header: Str, line: Int) -> Reader {
  separator: Ascii = if header.trim().has('\t') and not header.has('|') { '\t' } else { '|' }
  names = header.trim().split(separator).map(tidy)
  uses_column = if names.last()?.lower_ascii() == "uses" { some(names.size - 1) } else { none }
  languages =
    List.filled_by(uses_column else names.size, at => Language { id: at, name: names[at] })
  if languages.is_empty() or names.has("") or header.has('&') {
    fail Mistake { line, message: "Name the languages first, as in “English | Deutsch | Uses”." }
  }

  draft = Draft { languages, next_id: languages.size }
  Reader { separator, draft, column_count: names.size, uses_column, line }
}

fn Reader.mistake(self, message: Str) -> Mistake { Mistake { line: @line, message } }

fn Reader.read_item(edit self, line: Str) {
  var cells = line.split(@separator).map(tidy)
  while cells.size > 1 and cells.last() == "" { _ = cells.pop() }
  if cells.size > @column_count { fail @mistake("It has more columns than the first line.") }
  if cells[0].is_empty() {
    fail @mistake("It needs a label in {@draft.languages[0].name}.")
  }

  indent = indent_of(line)
  parent = @open_parent(indent)
  var item = Item { id: @draft.new_id(), parent }
  if cells[0].bytes.all(byte => byte == '-') {
    if parent is none { fail @mistake("A divider has to be indented under a menu.") }
    item.kind = :divider
  } else {
    if parent is none { item.kind = :menu }
    if parent is not none { item.uses = @read_uses(cells) }
    @read_labels(item, cells)
  }

  @above.push(OpenItem { position: @draft.items.size, indent })
  @draft.items.push(item)
}

// A web page indents with no-break spaces, which are as wide as plain ones.
fn indent_of(line: Str) -> Text {
  (indent, _) = unicode.split_prefix_where(line, character => tidy("{character}").is_empty())
  indent.replace("\u{a0}", " ")
}

// Finds the nearest line above that's indented less, which is thereby a menu. A menu's use is that
// of its commands, so any count of its own is dropped.
fn Reader.open_parent(edit self, indent: Str) -> Id? {
  // There's no telling how many spaces a tab stands for.
  if @above.any(
    open => not indent.starts_with(open.indent) and not open.indent.starts_with(indent)
  ) {
    fail @mistake("Indent it as the lines above are, without mixing tabs and kinds of space.")
  }

  @above.retain(open => open.indent.size < indent.size)
  position = try @above.last()?.position
  if @above.size == max_depth { fail @mistake("Menus can be nested only {max_depth} deep.") }
  if @draft.items[position].kind == :divider { fail @mistake("It's indented under a divider.") }

  edit menu = @draft.items[position]
  menu = Item { ..menu, kind: :menu, uses: 0 }
  menu.id
}

fn Reader.read_uses(self, cells: [Text]) -> Uses {
  typed = cells.get(@uses_column else return 0) else return 0
  count = typed.replace(",", "").to_int() else -1
  Uses.of(count) else fail @mistake("“{typed}” isn't a count from 0 to 1,000,000,000.")
}

fn Reader.read_labels(edit self, item: Item, cells: [Text]) {
  for at in 0..@draft.languages.size {
    cell = Cell { item: item.id, language: @draft.languages[at].id }
    typed = cells.get(at) else ""
    marked = read_marked(if typed.is_empty() { cells[0] } else { typed })
    if not typed.is_empty() { @draft.labels[cell] = marked.label }

    letter = marked.letter else continue
    start = if item.parent is some(menu) {
      @draft.shipped.get(Cell { ..cell, item: menu }) else {
        @unused_marks.push(@line)
        continue
      }
    } else {
      ""
    }

    @draft.shipped[cell] = "{start}{letter}"
  }
}

fn read_marked(typed: Str) -> Marked {
  var marked = Marked { label: "", letter: none }, rest = typed
  while rest.next_char() is some(character) {
    if character == '&' {
      if rest.strip_prefix("&") is some(after) {
        rest = after
      } else if marked.letter is none and first_letter(rest) is some(letter) {
        marked.letter = letter
        continue
      }
    }

    marked.label.push_char(character)
  }

  marked
}

fn first_letter(text: Str) -> Letter? { letter_of(try text.char_list().first()) }
