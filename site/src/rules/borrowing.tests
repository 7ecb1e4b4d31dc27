import json
import ./edits { apply }
import ./flaws { Flaw }
import ./helpers { cell_of, change, english, id_of, large_design, listing, long_menu }
import ./outline { read_outline }
import ./rows { Condition, are_rivals }

const japanese = 1

fn in_japanese(design: Design, label: Str) -> Cell {
  Cell { item: id_of(design, label), language: japanese }
}

fn file_menu(lines: [Str]) -> Design {
  read_outline("English | 日本語\nFile | ファイル\n  {lines.join("\n  ")}")
}

fn after_borrowing(design: Design) -> Text {
  listing(apply(design, :borrow_letters(japanese)), language: 1)
}

test "the letter goes at the end or before a closing ellipsis, with no space before it" {
  expect with_letter("保存", 'S') == "保存(S)"
  expect with_letter("開く…", 'O') == "開く(O)…"
  expect with_letter("別名で保存...", 'A') == "別名で保存(A)..."
  expect with_letter("打开……", 'O') == "打开(O)……"
  expect with_letter("새 창 열기 ...", 'O') == "새 창 열기(O)..."
  expect with_letter("開く\u{3000}…", 'O') == "開く(O)…"
  expect with_letter("…を開く", 'O') == "…を開く(O)"
  expect with_letter("以上.", 'E') == "以上.(E)"
  expect with_letter("…", 'M') == "(M)…"
}

test "the letter goes where it would without a shortcut, which follows it" {
  tab = each("\t", `\t`)
  expect with_letter("保存{tab}Ctrl+S", 'S') == "保存(S){tab}Ctrl+S"
  expect with_letter("保存 … {tab}Ctrl+S", 'S') == "保存(S)…{tab}Ctrl+S"
  expect with_letter("保存{tab}Ctrl+…\t...", 'S') == "保存(S){tab}Ctrl+…\t..."
  expect with_letter("開く %s...{tab}F3", 'O') == "開く %s(O)...{tab}F3"
}

// The braces reach into the shortcut, so the brackets would be inside them.
test "a label doesn't want a letter that it still wouldn't offer" {
  design = file_menu([`Save | {保存\t}`])
  expect wanted_letters(Keymap(design, 0), Keymap(design, 1)).values() == ['F']
}

test "the letter is written as on its key, whatever its case or alphabet" {
  design = read_outline("Русский | 日本語\nфайл | ファイル\n  zoom | 拡大\n  3 | 三\n  é | 絵")
  expect after_borrowing(design) == "ファイル(Ф)=Ф 拡大(Z)=ФZ 三(3)=Ф3 絵(É)=ФÉ"
}

test "an item borrows its own letter even if its menu has none" {
  design = read_outline("English | 日本語\n★ | 星\n  Open | 開く")
  expect after_borrowing(design) == "星=? 開く(O)=?"
}

test "a label that offers a letter is left alone, even if a rival holds that letter" {
  design = file_menu(["Exit | 終了(Q)", "Close | 閉じる(Q)", "Print", "Export | ＰＤＦ"])
  expect after_borrowing(design) == "ファイル(F)=F 終了(Q)=FQ 閉じる(Q)=? Print=FP ＰＤＦ(X)=FX"
}

test "the first language has nothing to borrow, and a language has to exist" {
  design = file_menu(["★ | 星", "保存 | Save"])
  expect apply(design, :borrow_letters(design.draft.first_language())) == design
  expect apply(design, :borrow_letters(design.draft.next_id)) fails Flaw.damaged
}

test "a label doesn't gain a letter that a rival is pinned to" {
  var design = file_menu(["Window | ウィンドウ", "Site | Webサイト", "Open | 開く"])
  change(edit design, :pin(in_japanese(design, "Site"), 'W'))
  expect after_borrowing(design) == "ファイル(F)=F ウィンドウ=? Webサイト=FW 開く(O)=FO"
}

test "a rival keeps its only letter, whichever comes first or is used more" {
  open = "Open | 開く | {each(0, 900)}"
  exit = "Exit | 終了(O) | 5"
  for lines in ["{open}\n  {exit}", "{exit}\n  {open}"] {
    design = read_outline("English | 日本語 | Uses\nFile | ファイル(F)\n  {lines}")
    expect apply(design, :borrow_letters(japanese)) == design
  }
}

test "rivals move to other letters to make room, but only if the last of them has one to go to" {
  lines: List<Str> = ["Window | ウィンドウ", "Site | WEサイト", "Open | 開く"]
  expect after_borrowing(file_menu(lines + ["Book | ED本"]))
    == "ファイル(F)=F ウィンドウ(W)=FW WEサイト=FE 開く(O)=FO ED本=FD"
  expect after_borrowing(file_menu(lines + ["Book | E本"]))
    == "ファイル(F)=F ウィンドウ=? WEサイト=FW 開く(O)=FO E本=FE"
}

test "where there's room for a command or a menu, the menu has it" {
  design = file_menu(["Window | 窓", "Site | WEサイト", "Export | 出力\n    Text | 文"])
  expect after_borrowing(design) == "ファイル(F)=F 窓=? WEサイト=FW 出力(E)=FE 文(T)=FET"
}

test "a submenu whose commands gain letters can win a letter that it had lost" {
  design = file_menu(["Zoom | ズーム(Z)", "Size | サイズ(Z)\n    Large | 大\n    Small | 小"])
  expect after_borrowing(design) == "ファイル(F)=F ズーム(Z)=? サイズ(Z)=FZ 大(L)=FZL 小(S)=FZS"
}

test "an empty menu doesn't gain a letter that a familiar command would keep" {
  var design = file_menu(["Window | ウィンドウ\n    ---", "Site | Webサイト"])
  expect after_borrowing(design) == "ファイル(F)=F ウィンドウ(W)=FW Webサイト=FE"
  change(edit design, :relabel(in_japanese(design, "File"), "ファイル(F)"))
  change(edit design, :ship)
  expect after_borrowing(design) == "ファイル(F)=F ウィンドウ=? Webサイト=FW"
}

// Only a design that was saved earlier can have such pins.
test "a full-width pin isn't borrowed, and its own item needs no other letter" {
  design = file_menu(["ＰＤＦ | 書類", "Zip | ＺＩＰ", "ＣＳＶ"])
  var draft = copy design.draft
  draft.pins[cell_of(design, "ＰＤＦ")] = 'Ｐ'
  draft.pins[cell_of(design, "ＣＳＶ")] = 'Ｃ'
  draft.pins[in_japanese(design, "Zip")] = 'Ｚ'
  saved = json.decode<Design>("\{\"draft\":{json.encode(draft)}}")
  expect after_borrowing(saved) == "ファイル(F)=F 書類=? ＺＩＰ=FＺ ＣＳＶ=?"
}

// With four letters and up to six commands, there's nearly always a clash.
table Word | text: Str {
  a        | "A"
  b        | "B"
  c        | "C"
  ab       | "AB"
  bc       | "BC"
  cd       | "CD"
  dab      | "DAB"
  star     | "★"
}

type Translation = blank | kanji | mixed(Word) | pinned(Word)
type Showing = always | by_day | by_night
data Command { word: Word, translation: Translation?, showing: Showing, uses: u8, is_new: Bool }
type Commands = List<Command> where it.size <= 6

// A command with no `translation` is in kanji too, so that many are. All but the new are released.
fn design_with(commands: [Command]) -> Design {
  var design = read_outline("English | 日本語 | 中文\nFile | ファイル(F) | 文件")
  change(edit design, :add_switch("Sky", ["Day", "Night"]))
  for command in commands.filter(it => not it.is_new) { add(edit design, command) }
  change(edit design, :ship)
  for command in commands.filter(it => it.is_new) { add(edit design, command) }
  design
}

fn add(edit design: Design, command: Command) {
  cell = Cell { item: design.draft.next_id, language: japanese }
  change(edit design, :add(id_of(design, "File"), :command, command.word.text, english))
  change(edit design, :set_uses(cell.item, command.uses))
  change(edit design, :relabel(Cell { ..cell, language: 2 }, "中"))
  if command.showing != :always {
    switch = copy design.draft.switches[0]
    state = switch.states[if command.showing == :by_day { 0 } else { 1 }].id
    change(edit design, :set_condition(cell.item, Condition { switch: switch.id, states: [state] }))
  }

  match command.translation else :kanji {
    :blank => {}
    :kanji => change(edit design, :relabel(cell, "語…"))
    :mixed(word) => change(edit design, :relabel(cell, "語{word.text}"))
    :pinned(word) => {
      change(edit design, :relabel(cell, "語{word.text}"))
      design = apply(design, :pin(cell, word.text.char_list()[0])) catch _ { return }
    }
  }
}

// Tries every way of lettering the rest of the rows, given the letters of those before them.
// Returns the most of `wanted` that can be had while every row that has a letter now still has one.
fn most_that_fit(now: Keymap, wanted: Map<Id, Letter>, given: List<Letter?>) -> Int? {
  rows = now.lettering.rows
  row = rows.get(given.size) else return 0
  var options: List<Letter?> = [none]
  if wanted.get(row.id) is some(letter) {
    options.push(letter)
  } else if now.letter(row.id) is not none {
    options = row.label.char_list()
      .filter(letter => letter is 'A'..='Z' and (row.pin is none or row.pin == letter))
      .map(letter => some(letter))
  }

  options
    .filter_map(option => {
      for at, other in given {
        if option is not none and other == option and are_rivals(rows[at], row) { return none }
      }

      gain = if wanted.has(row.id) and option is not none { 1 } else { 0 }
      most_that_fit(now, wanted, given + [option]).map(rest => rest + gain)
    })
    .max()
}

test "as many labels gain their letters as can, nobody loses one, and nothing else changes" (
  commands: Commands,
) {
  design = design_with(commands)
  edited = apply(design, :borrow_letters(japanese))
  (first, before, after) = (Keymap(design, 0), Keymap(design, 1), Keymap(edited, 1))
  var wanted = Map<Id, Letter>(), expected = copy design.draft, gained = 0
  for row in before.lettering.rows {
    if before.letter(row.id) is not none { expect after.letter(row.id) is not none }
    if row.label is not "語…" | "語★" { continue }
    letter = first.letter(row.id) else continue
    wanted[row.id] = letter
    if after.letter(row.id) is none { continue }
    expect after.letter(row.id) == letter
    expected.labels[Cell { item: row.id, language: japanese }] = if row.label == "語…" {
      "語({letter})…"
    } else {
      "語★({letter})"
    }

    gained += 1
  }

  expect edited.draft == expected
  expect most_that_fit(before, wanted, []) == gained
  expect borrow_letters(design, 1, first, before).letters.size == gained
  expect apply(edited, :borrow_letters(japanese)) == edited
}

// Adds a language in which every item is in kanji, except that every `nth` is untranslated.
fn with_kanji(design: Design, nth: Int? = none) -> Design {
  var draft = copy apply(design, :add_language("日本語")).draft
  for at, item in design.draft.items {
    if nth is some(step) and at % step == 0 { continue }
    draft.labels[Cell { item: item.id, language: design.draft.next_id }] = "語"
  }

  Design(draft)
}

test "a whole column of 330 commands gets the first language's sequences" {
  set_time_limit(120s)

  design = with_kanji(large_design())
  edited = apply(design, :borrow_letters(design.draft.languages[6].id))
  expect Keymap(edited, 6).sequences == Keymap(design, 0).sequences
}

test "in a long, partly translated menu with sharing, labels gain letters and nobody loses one" {
  set_time_limit(120s)

  design = with_kanji(long_menu(u64(each(0..40)), each(30, 40)), nth: each(2, 5))
  before = Keymap(design, 1)
  borrowed = borrow_letters(design, 1, Keymap(design, 0), before)
  after = Keymap(borrowed.design, 1)
  expect not borrowed.letters.is_empty()
  for item, letter in borrowed.letters { expect after.letter(item) == letter }
  for row in after.unlettered() { expect before.letter(row.id) is none }
  expect borrow_letters(borrowed.design, 1, Keymap(design, 0), after).letters.is_empty()
}
