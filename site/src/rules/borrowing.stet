// Gives a label that offers no letter the one that its item has in the first language.
import unicode
import ./cost { Cost }
import ./design { Design }
import ./draft { Cell, Draft }
import ./keymap { Keymap }
import ./letters { Letter, is_offered_by, letters_in }
import ./matching { Bid }
import ./rows { Id, Row }
import ./sharing { best_answer }
import ./zones { cut_shortcut }

// `letters` has the letter that each changed label gained, and `design` has those labels.
pub data Borrowing { letters: Map<Id, Letter>, design: Design }

// Works on the language at this position. `first` and `now` are the design's keymaps for the first
// language and for that one.
pub fn borrow_letters(design: Design, at: Size, first: Keymap, now: Keymap) -> Borrowing {
  require at < design.draft.languages.size
  claim has_gained(design.draft, result.design.draft, now.language, result.letters)
  claim every item, letter in result.letters {
    is_owed(item, letter, first, now) and Keymap(result.design, at).letter(item) == letter
  }

  var wanted = wanted_letters(first, now)

  // Only the planner can say who gets a letter, so the labels are tried out, and then tried again
  // without any whose items didn't get theirs.
  while not wanted.is_empty() {
    letters = with_room(wanted, now)
    tried = with_letters(design, now.language, letters)
    after = Keymap(tried, at)
    missed = letters.filter((item, letter) => after.letter(item) != letter)
    if missed.is_empty() { return Borrowing { letters, design: tried } }
    wanted.retain((item, _) => not missed.has(item))
  }

  Borrowing { letters: Map(), design: copy design }
}

// The labels of these items have gained these letters in this language, and all else is as it was.
spec fn has_gained(before: Draft, after: Draft, language: Id, letters: Map<Id, Letter>) -> Bool {
  identical(after, Draft { ..before, labels: after.labels }) and every cell: Cell {
    if cell.language == language and letters.get(cell.item) is some(letter) {
      after.labels.get(cell) == with_letter(before.label(cell.item, language), letter)
    } else {
      after.labels.get(cell) == before.labels.get(cell)
    }
  }
}

// The item has this letter in the first language, and has none here because its label offers none.
pub spec fn is_owed(item: Id, letter: Letter, first: Keymap, now: Keymap) -> Bool {
  first.letter(item) == letter
    and now.letter(item) is none
    and now.row(item) is some(row)
    and letters_in(row.label).is_empty()
}

fn wanted_letters(first: Keymap, now: Keymap) -> Map<Id, Letter> {
  claim every item, letter in result { is_owed(item, letter, first, now) }

  var wanted = Map<Id, Letter>()
  for row in now.unlettered() {
    if wanted_by(row, first) is some(letter) { wanted[row.id] = letter }
  }

  wanted
}

// The letter that a row with none would borrow, if its rivals allowed.
pub fn wanted_by(row: Row, first: Keymap) -> Letter? {
  letter = try first.letter(row.id)
  if not letters_in(row.label).is_empty() { return none }
  if is_offered_by(letter, with_letter(row.label, letter)) { letter } else { none }
}

// As many of the wanted letters as fit while each row that has a letter keeps one. Left to itself,
// the planner might take the only letter of 終了(O) for 開く(O).
fn with_room(wanted: Map<Id, Letter>, now: Keymap) -> Map<Id, Letter> {
  claim every item, letter in result { wanted.get(item) == letter }

  bidders = now.lettering.rows.filter(row => wanted.has(row.id) or now.letter(row.id) is not none)
  var left_out = Set<Id>()
  for _, siblings in bidders.group_by(row => row.parent) {
    if not siblings.any(row => wanted.has(row.id)) { continue }
    bids = siblings.map(row => bids_for_room(row, wanted.get(row.id)))
    held = siblings.map(row => now.letter(row.id))
    for at, bid in best_answer(siblings, bids).or_known(held, siblings, bids).won {
      if bid.letter is none { left_out.add(siblings[at].id) }
    }
  }

  wanted.filter((item, _) => not left_out.has(item))
}

// Taking a row's letter away outweighs leaving out any number of newcomers, of which menus go last.
const losing_a_letter = Cost.ranked(first: 1)
const leaving_out_a_command = Cost.ranked(second: 1)
const leaving_out_a_menu = Cost.ranked(second: 1, third: 1)

// Any letter will do, so only going without one costs anything.
fn bids_for_room(row: Row, wanted: Letter?) -> List<Bid> {
  letters = if (wanted else row.pin) is some(only) { [only] } else { letters_in(row.label) }
  leaving_out = if row.is_menu { leaving_out_a_menu } else { leaving_out_a_command }
  going_without = if wanted is none { losing_a_letter } else { leaving_out }
  letters.map(letter => Bid { letter, cost: Cost {} }) + [Bid { letter: none, cost: going_without }]
}

fn with_letters(design: Design, language: Id, letters: Map<Id, Letter>) -> Design {
  claim has_gained(design.draft, result.draft, language, letters)

  var draft = copy design.draft
  for item, letter in letters {
    invariant every cell: Cell {
      if cell.language == language
          and not _rest.has(cell.item)
          and letters.get(cell.item) is some(gain) {
        draft.labels.get(cell) == with_letter(design.draft.label(cell.item, language), gain)
      } else {
        draft.labels.get(cell) == design.draft.labels.get(cell)
      }
    }

    draft.labels[Cell { item, language }] = with_letter(design.draft.label(item, language), letter)
  }

  Design(draft) catch _ {
    panic("an item with no letter has no pin for its label to break")
  }
}

// Chinese writes an ellipsis as ……, which is kept whole.
pub fn with_letter(label: Str, letter: Letter) -> Text {
  (text, shortcut) = cut_shortcut(label)
  sentence = without_last_spaces(text)
  var words = sentence
  while (words.strip_suffix("…") else words.strip_suffix("...")) is some(rest) { words = rest }

  "{without_last_spaces(words)}({letter}){sentence[words.size..]}{shortcut}"
}

fn without_last_spaces(text: Str) -> Str {
  unicode.split_suffix_where(text, character => character.is_space()).0
}
