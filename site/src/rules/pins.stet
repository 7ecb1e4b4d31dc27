// When a pin stands. It takes three things:
//
// 1. Its letter is in its label.
// 2. No rival is pinned to the same letter.
// 3. Its label offers the letter.
//
// Pins that keep the first two fit, which is all that the planner needs and a Design promises.
// Earlier versions of the page saved pins that break the third, and those designs still have to
// open. So the third is only asked of a new pin, and of one that kept it before an edit.
import ./draft { Cell, Draft }
import ./letters { Letter, is_offered_by, occurs_in }
import ./rows { Id, Row, are_rivals }

// `not_offered` is only said of a letter that's in the label.
pub type PinFault = not_in_label | not_offered | clash(rivals: List<Id>)

// It has a fault of its label's, a clash, or both in that order.
pub data BrokenPin { key cell: Cell, letter: Letter, faults: List<PinFault> }

pub fn pins_fit(rows: [Row]) -> Bool {
  rows.all(row => {
    row.pin is none or (is_pin_in_label(row) and rows.all(other => not pins_clash(row, other)))
  })
}

fn is_pin_in_label(row: Row) -> Bool {
  letter = row.pin else return true
  occurs_in(letter, row.label)
}

fn pins_clash(a: Row, b: Row) -> Bool { a.pin is not none and a.pin == b.pin and are_rivals(a, b) }

// Whether this cell's label offers the letter, as it has to for a new pin.
pub fn can_pin(draft: Draft, cell: Cell, letter: Letter) -> Bool {
  is_offered_by(letter, draft.label(cell.item, cell.language))
}

// Whether this cell's label offers its pinned letter now, and a new one wouldn't.
fn stops_offering(draft: Draft, cell: Cell, new_label: Str) -> Bool {
  letter = draft.pins.get(cell) else return false
  not is_offered_by(letter, new_label) and can_pin(draft, cell, letter)
}

// Lists the pins that wouldn't survive an edit, by language and then in the order of the items.
pub fn broken_pins(before: Draft, after: Draft) -> List<BrokenPin> {
  claim are_the_broken_pins(result, before, after)
  claim if not result.is_empty() {
    first_no_longer_offered(before, after) is not none
      or any language in after.languages { not pins_fit(after.rows(language.id)) }
  }

  after.languages.flat_map(language => broken_among(after.rows(language.id), language.id, before))
}

// Finds a pin that keeps a draft from being a Design.
pub fn first_misfit(draft: Draft) -> BrokenPin? {
  claim (result is none) == every language in draft.languages { pins_fit(draft.rows(language.id)) }

  // With no edit between the two drafts, no label stops offering anything.
  broken_pins(draft, draft).first()
}

// Finds the oldest pin whose label an edit would stop offering its letter. It's for an edit that
// leaves no misfit.
pub fn first_no_longer_offered(before: Draft, after: Draft) -> BrokenPin? {
  claim (result is none) == every cell, _ in after.pins {
    not stops_offering(before, cell, after.label(cell.item, cell.language))
  }

  for cell, letter in after.pins {
    if stops_offering(before, cell, after.label(cell.item, cell.language)) {
      return BrokenPin { cell, letter, faults: [:not_offered] }
    }
  }

  none
}

fn broken_among(rows: [Row], language: Id, before: Draft) -> List<BrokenPin> {
  claim every row in rows {
    if is_broken(row, rows, language, before) {
      any pin in result { pin.is_of(row, language) }
    }
  }

  claim every pin in result {
    any row in rows {
      pin.is_of(row, language) and is_broken(row, rows, language, before)
    }
  }

  rows.filter_map(row => broken_pin(row, rows, language, before))
}

fn broken_pin(row: Row, rows: [Row], language: Id, before: Draft) -> BrokenPin? {
  claim (result is not none) == is_broken(row, rows, language, before)
  claim if result is some(pin) { pin.is_of(row, language) }

  letter = try row.pin
  cell = Cell { item: row.id, language }
  var faults = List<PinFault>()
  if not is_pin_in_label(row) {
    faults.push(:not_in_label)
  } else if stops_offering(before, cell, row.label) {
    faults.push(:not_offered)
  }

  rivals = rows.filter(other => pins_clash(row, other)).map(other => other.id)
  if not rivals.is_empty() { faults.push(:clash(rivals)) }
  if faults.is_empty() { none } else { BrokenPin { cell, letter, faults } }
}

// They're just the pins that their labels would lose or stop offering, or that a rival has too.
pub spec fn are_the_broken_pins(pins: [BrokenPin], before: Draft, after: Draft) -> Bool {
  (every language in after.languages {
    every row in after.rows(language.id) {
      if is_broken(row, after.rows(language.id), language.id, before) {
        any pin in pins { pin.is_of(row, language.id) }
      }
    }
  })
    and every pin in pins {
      any row in after.rows(pin.cell.language) {
        pin.is_of(row, pin.cell.language)
          and is_broken(row, after.rows(pin.cell.language), pin.cell.language, before)
      }
    }
}

spec fn BrokenPin.is_of(self, row: Row, language: Id) -> Bool {
  @cell == Cell { item: row.id, language } and row.pin == @letter
}

spec fn is_broken(row: Row, rows: [Row], language: Id, before: Draft) -> Bool {
  not is_pin_in_label(row)
    or (row.pin is not none and stops_offering(before, Cell { item: row.id, language }, row.label))
    or any other in rows { pins_clash(row, other) }
}
