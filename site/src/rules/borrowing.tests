import json
import ./edits { apply }
import ./flaws { Flaw }
import ./helpers { cell_of, change, id_of, listing }
import ./outline { read_outline }

const japanese = 1

fn in_japanese(design: Design, label: Str) -> Cell {
  Cell { item: id_of(design, label), language: japanese }
}

fn file_menu(lines: [Str]) -> Design {
  read_outline("English | 日本語\nFile | ファイル\n  {lines.join("\n  ")}")
}

fn after_borrowing(design: Design) -> Text {
  listing(apply(design, :borrow_letters(japanese)), language: 1)
}

test "the letter goes at the end or before a closing ellipsis, with no space before it" {
  expect with_letter("保存", 'S') == "保存(S)"
  expect with_letter("開く…", 'O') == "開く(O)…"
  expect with_letter("別名で保存...", 'A') == "別名で保存(A)..."
  expect with_letter("打开……", 'O') == "打开(O)……"
  expect with_letter("새 창 열기 ...", 'O') == "새 창 열기(O)..."
  expect with_letter("開く\u{3000}…", 'O') == "開く(O)…"
  expect with_letter("…を開く", 'O') == "…を開く(O)"
  expect with_letter("以上.", 'E') == "以上.(E)"
  expect with_letter("…", 'M') == "(M)…"
}

test "the letter is written as on its key, whatever its case or alphabet" {
  design = read_outline("Русский | 日本語\nфайл | ファイル\n  zoom | 拡大\n  3 | 三\n  é | 絵")
  expect after_borrowing(design) == "ファイル(Ф)=Ф 拡大(Z)=ФZ 三(3)=Ф3 絵(É)=ФÉ"
}

test "an item borrows its own letter even if its menu has none" {
  design = read_outline("English | 日本語\n★ | 星\n  Open | 開く")
  expect after_borrowing(design) == "星=? 開く(O)=?"
}

test "a label that offers a letter is left alone, even if a rival holds that letter" {
  design = file_menu(["Exit | 終了(Q)", "Close | 閉じる(Q)", "Print", "Export | ＰＤＦ"])
  expect after_borrowing(design) == "ファイル(F)=F 終了(Q)=FQ 閉じる(Q)=? Print=FP ＰＤＦ(X)=FX"
}

test "the first language has nothing to borrow, and a language has to exist" {
  design = file_menu(["★ | 星", "保存 | Save"])
  expect apply(design, :borrow_letters(design.draft.first_language())) == design
  expect apply(design, :borrow_letters(design.draft.next_id)) fails Flaw.damaged
}

test "a label doesn't gain a letter that a rival is pinned to" {
  var design = file_menu(["Window | ウィンドウ", "Site | Webサイト", "Open | 開く"])
  change(edit design, :pin(in_japanese(design, "Site"), 'W'))
  expect after_borrowing(design) == "ファイル(F)=F ウィンドウ=? Webサイト=FW 開く(O)=FO"
}

test "an empty menu doesn't gain a letter that a familiar command would keep" {
  var design = file_menu(["Window | ウィンドウ\n    ---", "Site | Webサイト"])
  expect after_borrowing(design) == "ファイル(F)=F ウィンドウ(W)=FW Webサイト=FE"
  change(edit design, :relabel(in_japanese(design, "File"), "ファイル(F)"))
  change(edit design, :ship)
  expect after_borrowing(design) == "ファイル(F)=F ウィンドウ=? Webサイト=FW"
}

// Only a design that was saved earlier can have such pins.
test "a full-width pin isn't borrowed, and its own item needs no other letter" {
  design = file_menu(["ＰＤＦ | 書類", "Zip | ＺＩＰ", "ＣＳＶ"])
  var draft = copy design.draft
  draft.pins[cell_of(design, "ＰＤＦ")] = 'Ｐ'
  draft.pins[cell_of(design, "ＣＳＶ")] = 'Ｃ'
  draft.pins[in_japanese(design, "Zip")] = 'Ｚ'
  saved = json.decode<Design>("\{\"draft\":{json.encode(draft)}}")
  expect after_borrowing(saved) == "ファイル(F)=F 書類=? ＺＩＰ=FＺ ＣＳＶ=?"
}
