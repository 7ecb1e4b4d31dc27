// Which parts of a label may have its underline.
import unicode

// A capital or a digit that's alone in round brackets, as in 保存(S), tells the reader which key to
// press. If there are several, the last counts.
pub spec fn is_bracketed_letter(characters: [Char], at: Int) -> Bool {
  is_in_brackets(characters, at)
    and every later in at + 1..characters.size { not is_in_brackets(characters, later) }
}

fn is_in_brackets(characters: [Char], at: Int) -> Bool {
  0 < at < characters.size - 1
    and characters[at - 1] is '(' | '（'
    and characters[at + 1] is ')' | '）'
    and (unicode.is_upper(characters[at]) or unicode.is_digit(characters[at]))
}

// From the best place for an underline to the worst. Only a letter that's `open` is offered, but a
// design that was saved earlier may have a pin on another.
pub type Zone = open | outside_brackets

// Returns the zone of each of a label's characters.
pub fn zones_of(characters: [Char]) -> List<Zone> {
  claim result.size == characters.size
  claim every at, zone in result {
    (zone == :open) == every other in 0..characters.size {
      other == at or not is_bracketed_letter(characters, other)
    }
  }

  bracketed = bracketed_letter(characters)
  List.filled_by(characters.size, at => {
    if bracketed is none or bracketed == at { Zone.open } else { :outside_brackets }
  })
}

fn bracketed_letter(characters: [Char]) -> Int? {
  claim every at: Int { (result == at) == is_bracketed_letter(characters, at) }

  for at in reverse 0..characters.size {
    if is_in_brackets(characters, at) { return at }
  }

  none
}
