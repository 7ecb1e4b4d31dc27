// The rules as a designer would state them: about the items that they wrote down, and the letters
// and sequences that the page looks up for them. Nothing here runs.
import ./changes { disturbed }
import ./design { Design }
import ./draft { Cell, Item }
import ./edits { Edit, apply }
import ./habits { is_gone_and_misleading, is_reached, misleading_keys, was_reached }
import ./keymap { Keymap }
import ./lettering { is_spelled }
import ./letters { Letter, is_full_width_capital, is_offered_by, letter_of, occurs_in }
import ./removal { keeps_released_kind }
import ./rows { Id, Row, are_rivals, can_appear_together, is_shown }
import ./zones { is_bracketed_letter, is_code }

// `item` is one of the design's commands or menus, and `keymap` is for one of its languages.
spec fn is_lettered_by(keymap: Keymap, design: Design, item: Item) -> Bool {
  keymap.lettering.rows == design.draft.rows(keymap.language)
    and design.draft.items.has(item)
    and item.kind != :divider
}

pub proof fn a_letter_is_underlined_in_its_label(keymap: Keymap, design: Design, item: Item) {
  require is_lettered_by(keymap, design, item)

  spec label = design.draft.label(item.id, keymap.language)
  claim if keymap.letter(item.id) is some(letter) { occurs_in(letter, label) }
  claim keymap.underlined(item.id).reads_as(label)
  claim keymap.underlined(item.id).marks(keymap.letter(item.id))
}

pub proof fn a_pin_is_honored(keymap: Keymap, design: Design, item: Item) {
  require is_lettered_by(keymap, design, item)
  claim if design.draft.pins.get(Cell { item: item.id, language: keymap.language }) is some(pin) {
    keymap.letter(item.id) == pin
  }
}

pub proof fn only_a_pin_gives_a_full_width_letter(keymap: Keymap, design: Design, item: Item) {
  require is_lettered_by(keymap, design, item)
  claim if keymap.letter(item.id) is some(letter) and is_full_width_capital(letter) {
    design.draft.pins.get(Cell { item: item.id, language: keymap.language }) == letter
  }
}

pub proof fn only_a_pin_underlines_outside_the_brackets(
  keymap: Keymap,
  design: Design,
  item: Item,
  at: Size,
) {
  spec label = design.draft.label(item.id, keymap.language)

  require is_lettered_by(keymap, design, item), is_bracketed_letter(label.char_list(), at)

  claim if keymap.letter(item.id) is some(letter) {
    keymap.underlined(item.id).before.char_list().size == at
      or (design.draft.pins.get(Cell { item: item.id, language: keymap.language }) == letter
        and letter_of(label.char_list()[at]) != letter)
  }
}

// Even then, it's only if the pinned letter is nowhere else in the label.
pub proof fn only_a_pin_underlines_a_placeholder_or_a_shortcut(
  keymap: Keymap,
  design: Design,
  item: Item,
) {
  require is_lettered_by(keymap, design, item)

  spec characters = design.draft.label(item.id, keymap.language).char_list()
  spec at = keymap.underlined(item.id).before.char_list().size
  claim if keymap.letter(item.id) is some(letter) and is_code(characters, at) {
    design.draft.pins.get(Cell { item: item.id, language: keymap.language }) == letter
      and every other, character in characters {
        letter_of(character) != letter or is_code(characters, other)
      }
  }
}

pub proof fn siblings_seen_together_never_share(
  keymap: Keymap,
  design: Design,
  first: Item,
  second: Item,
  situation: Map<Id, Id>,
) {
  require is_lettered_by(keymap, design, first), is_lettered_by(keymap, design, second)
  require first != second, first.parent == second.parent
  require is_shown(first.condition, situation), is_shown(second.condition, situation)
  claim keymap.letter(first.id) is none or keymap.letter(first.id) != keymap.letter(second.id)
}

pub proof fn only_rivals_leave_an_item_without(
  keymap: Keymap,
  design: Design,
  item: Item,
  letter: Letter,
) {
  require is_lettered_by(keymap, design, item)
  require keymap.letter(item.id) is none
  require is_offered_by(letter, design.draft.label(item.id, keymap.language))
  claim any row in keymap.unlettered() { row.id == item.id }
  claim any rival in design.draft.items {
    keymap.letter(rival.id) == letter
      and rival.parent == item.parent
      and can_appear_together(item.condition, rival.condition)
  }

  spec rows = keymap.lettering.rows
  spec labeled = design.draft.items.filter(other => other.kind != :divider)
  if labeled.find(item) is some(at) {
    prove design.draft.is_row_of(rows[at], item, keymap.language)
    prove any j in 0..rows.size {
      keymap.lettering.letters[j] == letter and are_rivals(rows[at], rows[j])
    }
  }
}

// A language's rows are all that its letters are chosen from. They include untranslated items,
// which read as they do in the first language.
pub proof fn borrowing_changes_no_other_language(design: Design, language: Id, other: Id) {
  require other != language, apply(design, :borrow_letters(language)) succeeds

  spec after = apply(design, :borrow_letters(language))
  claim after.draft.rows(other) == design.draft.rows(other)
}

pub proof fn no_edit_forgets_a_released_command(design: Design, change: Edit, cell: Cell) {
  require change != :ship, change != :remove_language(cell.language), apply(design, change) succeeds

  spec after = apply(design, change).draft
  claim after.shipped.get(cell) == design.draft.shipped.get(cell)
  claim keeps_released_kind(design.draft, after, cell)
}

// So this holds however the command has been moved, removed or made into a menu since.
pub proof fn keys_that_reach_something_new_instead_are_listed(
  keymap: Keymap,
  design: Design,
  item: Id,
  keys: Text,
  other: Row,
) {
  spec (draft, cell) = (design.draft, Cell { item, language: keymap.language })

  require keymap.lettering.rows == draft.rows(keymap.language)
  require draft.shipped.get(cell) == keys, draft.released_kind(cell) == :command
  require keymap.lettering.rows.has(other), is_reached(other, keys, keymap)
  require not was_reached(other, keys, draft, keymap.language)

  claim keymap.sequences.get(item) == keys
    or (any change in disturbed(keymap) { change.item == item })
    or any listed in misleading_keys(draft, keymap) { listed.item == item }

  spec rows = keymap.lettering.rows
  if keymap.sequences.get(item) == keys { return }
  if draft.former_items.has(cell) {
    prove is_gone_and_misleading(item, draft, keymap)
  } else {
    prove any row in rows { row.id == item and not row.is_menu and row.shipped == keys }
    prove any change in disturbed(keymap) { change.item == item }
  }
}

// `open` has rows that can all be got to in this situation: each is shown, and so is its menu.
spec fn are_all_shown(keymap: Keymap, open: Set<Id>, situation: Map<Id, Id>) -> Bool {
  every row in keymap.lettering.rows {
    if open.has(row.id) {
      is_shown(row.condition, situation) and (if row.parent is some(menu) { open.has(menu) })
    }
  }
}

// Whatever the app is doing, no two rows that can be got to have the same sequence, at any depth.
pub proof fn a_sequence_leads_to_one_row(
  keymap: Keymap,
  open: Set<Id>,
  situation: Map<Id, Id>,
  first: Id,
  second: Id,
) {
  require are_all_shown(keymap, open, situation), open.has(first), open.has(second)
  require keymap.sequences.has(first), keymap.sequences.get(first) == keymap.sequences.get(second)
  claim first == second
  decreases keymap.sequences[first].size

  // The two end in the same letter and their menus have the same sequence. So by induction they're
  // in the same menu, where no letter is shared.
  spec rows = keymap.lettering.rows
  if rows.find_where(row => row.id == first) is some(i)
      and rows.find_where(row => row.id == second) is some(j) {
    if keymap.lettering.letters[i] is some(a) and keymap.lettering.letters[j] is some(b) {
      prove is_spelled(rows[i], a, keymap.sequences) and is_spelled(rows[j], b, keymap.sequences)
      spec one = start_of(keymap, rows[i])
      spec other = start_of(keymap, rows[j])
      prove keymap.sequences[first] == "{one}{a}"
      last_letters_match(one, a, other, b)
      if rows[i].parent is some(menu) { has_a_letter(keymap, menu) }
      if rows[j].parent is some(menu) { has_a_letter(keymap, menu) }
      if rows[i].parent is some(menu) and rows[j].parent is some(other_menu) {
        a_sequence_leads_to_one_row(keymap, open, situation, menu, other_menu)
      }
    }
  }
}

spec fn start_of(keymap: Keymap, row: Row) -> Text {
  menu = row.parent else return ""
  keymap.sequences.get(menu) else ""
}

proof fn has_a_letter(keymap: Keymap, id: Id) {
  claim if keymap.sequences.get(id) is some(sequence) { sequence.size > 0 }
}

proof fn last_letters_match(one: Str, a: Letter, other: Str, b: Letter) {
  require "{one}{a}" == "{other}{b}"
  claim one == other and a == b
}
