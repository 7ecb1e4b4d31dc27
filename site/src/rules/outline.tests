import ./helpers { Awkward, listing, joined }

test "indents make submenus, and an & marks the previous release's letter" {
  design = read_outline("""
    English     | Deutsch     | Uses

    &File       | Da&tei
      S&ave     | &Speichern  | 1,200
      ---
      E&xport   |             | 99
        P&DF    |             | 7
      Print     | Drucken
    Edit
    """)
  expect listing(design) == "File=F Save=FA Export=FX PDF=FXD Print=FP Edit=E"
  expect listing(design, language: 1) == "Datei=T Speichern=TS Export=TX PDF=TXD Drucken=TD Edit=E"
  expect design.draft.items.map(item => item.kind)
    == [:menu, :command, :divider, :menu, :command, :command, :menu]
  expect design.draft.items.map(item => item.uses) == [0, 1200, 0, 0, 7, 0, 0]
  expect design.draft.release == 1
}

test "tabs can be the columns or the indents, and with no & there's no release" {
  columns = read_outline("English\tFrançais\tUses\r\nFile\tFichier\t\r\n  Quit\tQuitter\t3\r\n")
  expect listing(columns, language: 1) == "Fichier=F Quitter=FQ" and columns.draft.release == 0
  expect listing(read_outline("English\nFile\n\tQuit")) == "File=F Quit=FQ"
}

test "an outline from a web page or a Japanese keyboard keeps its indents" {
  space = each("\u{a0}\u{a0}", "\u{3000}")
  expect listing(read_outline("English\nFile\n{space}Open\n{space}\n{space}Save"))
    == "File=F Open=FO Save=FS"
}

test "a line that only looks level with the one above isn't put inside it" {
  expect read_outline("English\nFile\n\tOpen\n    Save") fails Mistake { line: 4, .. }
}

test "an ampersand that's doubled, or isn't before a letter, is part of the label" {
  expect read_marked("R&&D &Notes") == Marked { label: "R&D Notes", letter: 'N' }
  expect read_marked("Find & Replace&") == Marked { label: "Find & Replace&", letter: none }
}

test "a mark on a full-width letter stays out of the label, but doesn't win it that letter" {
  design = read_outline("Japanese\nファイル(&F)\n  &ＰＤＦ出力")
  expect design.draft.shipped.values() == ["F", "FＰ"]
  expect listing(design) == "ファイル(F)=F ＰＤＦ出力=?"
}

test "only a label's first mark counts, and only if the menus above it are marked too" {
  expect read_marked("&Save &As").letter == 'S'
  design = read_outline("English\nFile\n  &Save\n&Edit\n  Cu&t")
  expect design.draft.shipped.values() == ["E", "ET"]
}

test "a mistake is reported with its line" {
  expect read_outline(" \n") fails Mistake { line: 1, .. }
  expect read_outline("English") fails Mistake {
    line: 1,
    message: "Put the menus below the languages.",
  }

  expect read_outline("\n&File\n  &Save") fails Mistake { line: 2, .. }
  expect read_outline("Uses\nFile") fails Mistake { line: 1, .. }
  expect read_outline("English\n---") fails Mistake { line: 2, .. }
  expect read_outline("English\nFile\n  ---\n    Save") fails Mistake { line: 4, .. }
  expect read_outline("English\nFile | Datei") fails Mistake { line: 2, .. }
  expect read_outline("English | Deutsch\nFile\n  | Neu") fails Mistake { line: 3, .. }
  expect read_outline("English | Uses\nFile\n\n  Save | lots") fails Mistake { line: 4, .. }
  steps = List.filled_by(20, depth => "{" ".repeat(depth)}More")
  expect read_outline("English\n{steps.join("\n")}") fails Mistake { line: 14, .. }
}

test "for a merge, the first column is checked first, and then each line as usual" {
  draft = read_outline("English | Deutsch\nFile").draft
  for rest in ["", "\nDatei | File", "\n | File"] {
    expect outline_for(draft, "\nDeutsch | English{rest}") fails Mistake {
      line: 2,
      message: "The first column has to be English, which is your first language.",
    }
  }

  expect outline_for(draft, "english\nFile") fails Mistake { line: 1, .. }
  expect outline_for(draft, "English | Uses\nFile\n  Save | lots") fails Mistake { line: 3, .. }
  expect outline_for(draft, "English") fails Mistake { line: 1, .. }
  expect outline_for(Design.blank().draft, "English").lines.is_empty()
}

table Piece | text: Str {
  word      | "ab"
  mark      | "&"
  bar       | "|"
  indent    | "  "
  line      | "\n"
  dash      | "-"
  digit     | "7"
  tab       | "\t"
}

test "any text is either read or explained" (pieces: List<Piece>) {
  design = read_outline(
    "English | Uses\n{pieces.map(piece => piece.text).join("")}"
  ) catch mistake {
    expect mistake.line >= 1 and not mistake.message.is_empty()
    return
  }

  expect not listing(design).is_empty()
}

table Indent | text: Str {
  spaces     | "  "
  no_break   | "\u{a0}\u{a0}"
  both       | "\u{a0} "
  tab        | "\t"
  wide       | "\u{3000}"
}

type Depth = Int where 0 <= it <= 3
data Indented { depth: Depth, indent: Indent }

// Returns the outline, and the path that someone would read for each of its items.
fn drawn(lines: [Indented]) -> (Text, List<Text>) {
  var outline = "English\nFile", paths: List<Text> = ["File"], above: List<Text> = ["File"]
  for at, line in lines {
    above.truncate(min(line.depth, above.size))
    outline.add("\n{line.indent.text.repeat(above.size)}Item {at}")
    above.push("Item {at}")
    paths.push(above.join(" › "))
  }

  (outline, paths)
}

fn paths_in(design: Design) -> List<Text> {
  design.draft.items.map(item => design.draft.path(item.id, 0))
}

test "an outline is read as the tree that it shows, whatever it's indented with" (
  depths: List<Depth>,
  indent: Indent,
) {
  (outline, paths) = drawn(depths.map(depth => Indented { depth, indent }))
  expect paths_in(read_outline(outline)) == paths
}

test "an outline that mixes its indents is read as the tree that it shows, or refused" (
  lines: List<Indented>,
) {
  (outline, paths) = drawn(lines)
  design = read_outline(outline) catch _ {
    expect lines.any(line => line.indent is :tab | :wide)
    return
  }

  expect paths_in(design) == paths
}

test "an outline is written with every language, item, divider and count, and no marks" {
  design = read_outline("""
    English | Français | Polski | Uses
    &File | É&dition
      &Save | | Zapisz | 1,200
      ---
      R&&D
        A &#124; B
        &#45;- | | | 7
    """)
  expect outline_of(design.draft).lines() == [
    "English        | Français | Polski | Uses",
    "File           | Édition  |",
    "  Save         |          | Zapisz | 1200",
    "  ---",
    "  R&&D         |          |",
    "    A &#124; B |          |        | 0",
    "    &#45;-     |          |        | 7",
  ]

  expect paths_in(design)[4..] == ["File › R&D › A | B", "File › R&D › --"]
}

test "only a whole number of a real character is read as one" {
  for typed in ["&#", "&#;", "&#12", "&#x7c;", "&#+9;", "&#55296;", "&#99999999999999999999;"] {
    expect read_marked(typed).label == typed
    expect read_outline("English{typed}\nFile") fails Mistake { line: 1, .. }
  }

  expect read_marked("&&#124;").label == "&#124;"
  expect read_outline("English\nFile\n  &#32;") fails Mistake { line: 3, .. }
  expect read_outline("&#32;\nFile") fails Mistake { line: 1, .. }
}

fn expect_to_read_back(text: Str) {
  var draft = copy read_outline("A | B | Uses\nFile | Datei\n  Save | Sichern | 5").draft
  for edit language in draft.languages { language.name = text }
  for _, edit label in draft.labels { label = text }
  expect read_outline(outline_of(draft)).draft == draft
}

test "a label or a language's name survives the trip, however awkward" (pieces: List<Awkward>) {
  if not joined(pieces).is_blank() { expect_to_read_back(joined(pieces)) }
}

test "so does any other text" (text: Text) {
  if not text.is_blank() { expect_to_read_back(text) }
}

test "so does every pair of awkward pieces" {
  for first in Awkward.all {
    for text in [joined([first])] + Awkward.all.map(second => joined([first, second])) {
      if not text.is_blank() { expect_to_read_back(text) }
    }
  }
}
