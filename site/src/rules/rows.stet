// The menus as they read in one language, and which of their rows compete for letters.
import json { Json }
import ./letters { Letter }

pub type Id = Int
pub type Uses = Int where 0 <= it <= 1_000_000_000, "Give a count from 0 to 1,000,000,000."

// The letters that lead from the menu bar to a row, such as "FS" for File, then Save.
pub type Sequence = Text

// A switch is something about the app that's in one state at a time, such as what's selected. A row
// with a condition is shown only while that switch is in one of these states.
pub data Condition { switch: Id, states: List<Id> }
pub Condition is Json

// A command, or a menu that holds other rows. A row with no parent is on the menu bar. `shipped` is
// its sequence in the previous release.
pub data Row {
  id: Id,
  parent: Id? = none,
  label: Text,
  is_menu: Bool = false,
  uses: Uses = 0,
  condition: Condition? = none,
  pin: Letter? = none,
  shipped: Sequence? = none,
}

// `situation` has the state that each switch is in.
pub fn is_shown(condition: Condition?, situation: Map<Id, Id>) -> Bool {
  wanted = condition else return true
  situation.get(wanted.switch) is some(state) and wanted.states.has(state)
}

pub fn can_appear_together(first: Condition?, second: Condition?) -> Bool {
  // Rows that are said to be apart are never shown at once, whatever the app is doing.
  claim every situation: Map<Id, Id> {
    if is_shown(first, situation) and is_shown(second, situation) { result }
  }

  // And rows are kept from sharing only if nothing keeps them apart.
  claim if first is some(a) and second is some(b) and a.switch == b.switch {
    result == any state: Id { a.states.has(state) and b.states.has(state) }
  }

  (some(a), some(b)) = (first, second) else return true
  a.switch != b.switch or a.states.any(state => b.states.has(state))
}

// Rivals are siblings that can be seen together, so they can't have the same letter.
pub fn are_rivals(a: Row, b: Row) -> Bool {
  a.id != b.id and a.parent == b.parent and can_appear_together(a.condition, b.condition)
}

// A menu's use is that of its commands, whatever count it had as a command itself.
pub fn Row.own_uses(self) -> Int {
  if @is_menu { 0 } else { @uses }
}

// Whether this is a command that people have learned a sequence for.
pub fn Row.is_familiar(self) -> Bool { not @is_menu and @shipped is not none }

// The letter that people are used to typing after `prefix`, on their way to this row.
pub fn Row.familiar_letter_after(self, prefix: Str) -> Letter? {
  (try (try @shipped).strip_prefix(prefix)).char_list().first()
}

// The letter with which this row would keep its sequence, in a menu that `prefix` leads to.
pub fn Row.released_letter(self, prefix: Sequence?) -> Letter? {
  [letter] = (try (try @shipped).strip_prefix(try prefix)).char_list() else return none
  letter
}
