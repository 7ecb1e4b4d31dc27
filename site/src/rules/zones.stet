// Which parts of a label may have its underline.
import unicode

// A placeholder or a shortcut is read by the app, and an underline's mark would break it.
pub spec fn is_code(characters: [Char], at: Int) -> Bool {
  require 0 <= at < characters.size

  is_in_format(characters, at) or is_in_braces(characters, at) or is_in_shortcut(characters, at)
}

// A % and the run that's straight after it, as in %1$s.
spec fn is_in_format(characters: [Char], at: Int) -> Bool {
  require at < characters.size

  any start in 0..=at {
    characters[start] == '%' and every i in start + 1..=at { continues_format(characters[i]) }
  }
}

fn continues_format(character: Char) -> Bool {
  character is 'a'..='z' | 'A'..='Z' | '0'..='9' | '.' | '$'
}

// A { up to the next }, if there is one.
spec fn is_in_braces(characters: [Char], at: Int) -> Bool {
  require 0 <= at < characters.size

  follows_open_brace(characters, at) and any end in at..characters.size { characters[end] == '}' }
}

spec fn follows_open_brace(characters: [Char], at: Int) -> Bool {
  require at < characters.size

  any start in 0..=at {
    characters[start] == '{' and every i in start..=at { characters[i] != '}' }
  }
}

// Everything from a tab or \t on.
spec fn is_in_shortcut(characters: [Char], at: Int) -> Bool {
  require at < characters.size

  any start in 0..=at { begins_shortcut(characters, start) }
}

fn begins_shortcut(characters: [Char], at: Size) -> Bool {
  require at < characters.size

  characters[at] == '\t' or (characters[at] == '\\' and characters.get(at + 1) == 't')
}

// A capital or a digit that's alone in round brackets, as in 保存(S), tells the reader which key to
// press. If there are several, the last counts.
pub spec fn is_bracketed_letter(characters: [Char], at: Int) -> Bool {
  is_in_brackets(characters, at)
    and not is_code(characters, at)
    and every later in at + 1..characters.size {
      not is_in_brackets(characters, later) or is_code(characters, later)
    }
}

fn is_in_brackets(characters: [Char], at: Int) -> Bool {
  0 < at < characters.size - 1
    and characters[at - 1] is '(' | '（'
    and characters[at + 1] is ')' | '）'
    and (unicode.is_upper(characters[at]) or unicode.is_digit(characters[at]))
}

// From the best place for an underline to the worst. Only a letter that's `open` is offered, but a
// design that was saved earlier may have a pin on another.
pub type Zone = open | outside_brackets | code

// Returns the zone of each of a label's characters.
pub fn zones_of(characters: [Char]) -> List<Zone> {
  claim result.size == characters.size
  claim every at, zone in result { (zone == :code) == is_code(characters, at) }
  claim every at, zone in result {
    (zone == :open)
      == (not is_code(characters, at) and every other in 0..characters.size {
        other == at or not is_bracketed_letter(characters, other)
      })
  }

  code = find_code(characters)
  bracketed = find_bracketed_letter(characters, code)
  List.filled_by(characters.size, at => {
    if code[at] { return Zone.code }
    if bracketed is none or bracketed == at { :open } else { :outside_brackets }
  })
}

fn find_code(characters: [Char]) -> List<Bool> {
  claim result.size == characters.size
  claim every at, found in result { found == is_code(characters, at) }

  last_brace = characters.find_last_where(character => character == '}') else 0
  var found = List<Bool>(), in_format = false, after_brace = false, in_shortcut = false
  for at, character in characters {
    invariant found.size == at and every i, it in found { it == is_code(characters, i) }
    invariant in_format == (at > 0 and is_in_format(characters, at - 1))
    invariant after_brace == (at > 0 and follows_open_brace(characters, at - 1))
    invariant in_shortcut == (at > 0 and is_in_shortcut(characters, at - 1))

    in_format = character == '%' or (in_format and continues_format(character))
    after_brace = character == '{' or (after_brace and character != '}')
    in_shortcut = in_shortcut or begins_shortcut(characters, at)
    found.push(in_format or (after_brace and at < last_brace) or in_shortcut)
  }

  found
}

fn find_bracketed_letter(characters: [Char], code: [Bool]) -> Int? {
  proved require code.size == characters.size
  proved require every at, it in code { it == is_code(characters, at) }
  claim every at: Int { (result == at) == is_bracketed_letter(characters, at) }

  for at in reverse 0..characters.size {
    if is_in_brackets(characters, at) and not code[at] { return at }
  }

  none
}

// Returns the label without its shortcut, and the shortcut, which may be empty.
pub fn cut_shortcut(label: Str) -> (Text, Text) {
  characters = label.char_list()
  var start = 0
  while start < characters.size and not begins_shortcut(characters, start) { start += 1 }
  (Text.from_chars(characters[..start]), Text.from_chars(characters[start..]))
}
