// Which parts of a label may have its underline.
import unicode

// A placeholder or a shortcut is read by the app, and an underline's mark would break it.
pub spec fn is_code(characters: [Char], at: Int) -> Bool {
  require 0 <= at < characters.size

  is_in_format(characters, at) or is_in_braces(characters, at) or is_in_shortcut(characters, at)
}

// A % and the run that's straight after it, as in %1$s.
spec fn is_in_format(characters: [Char], at: Int) -> Bool {
  require at < characters.size

  any start in 0..=at {
    characters[start] == '%' and every i in start + 1..=at { continues_format(characters[i]) }
  }
}

fn continues_format(character: Char) -> Bool {
  character is 'a'..='z' | 'A'..='Z' | '0'..='9' | '.' | '$'
}

// A { up to the next }, if there is one.
spec fn is_in_braces(characters: [Char], at: Int) -> Bool {
  require 0 <= at < characters.size

  (any start in 0..=at { characters[start] == '{' and every i in start..=at { characters[i] != '}' } })
    and any end in at..characters.size { characters[end] == '}' }
}

// Everything from a tab or \t on.
spec fn is_in_shortcut(characters: [Char], at: Int) -> Bool {
  require at < characters.size

  any start in 0..=at { begins_shortcut(characters, start) }
}

fn begins_shortcut(characters: [Char], at: Size) -> Bool {
  characters[at] == '\t' or (characters[at] == '\\' and characters.get(at + 1) == 't')
}

// A capital or a digit that's alone in round brackets, as in 保存(S), tells the reader which key to
// press. If there are several, the last counts.
pub spec fn is_bracketed_letter(characters: [Char], at: Int) -> Bool {
  is_in_brackets(characters, at)
    and every later in at + 1..characters.size { not is_in_brackets(characters, later) }
}

fn is_in_brackets(characters: [Char], at: Int) -> Bool {
  0 < at < characters.size - 1
    and characters[at - 1] is '(' | '（'
    and characters[at + 1] is ')' | '）'
    and (unicode.is_upper(characters[at]) or unicode.is_digit(characters[at]))
}

// From the best place for an underline to the worst. Only a letter that's `open` is offered, but a
// design that was saved earlier may have a pin on another.
pub type Zone = open | outside_brackets

// Returns the zone of each of a label's characters.
pub fn zones_of(characters: [Char]) -> List<Zone> {
  claim result.size == characters.size
  claim every at, zone in result {
    (zone == :open) == every other in 0..characters.size {
      other == at or not is_bracketed_letter(characters, other)
    }
  }

  bracketed = bracketed_letter(characters)
  List.filled_by(characters.size, at => {
    if bracketed is none or bracketed == at { Zone.open } else { :outside_brackets }
  })
}

fn bracketed_letter(characters: [Char]) -> Int? {
  claim every at: Int { (result == at) == is_bracketed_letter(characters, at) }

  for at in reverse 0..characters.size {
    if is_in_brackets(characters, at) { return at }
  }

  none
}
