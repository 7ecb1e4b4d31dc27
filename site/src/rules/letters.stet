// Which letters a label offers, how good each one is, and where its underline goes.
import unicode
import ./zones { Zone, zones_of }

// A key on the keyboard, written as it is on the key's cap. So both "s" and "S" offer 'S'.
pub type Letter = Char

// Where a letter stands in its label, from the easiest to spot to the hardest. The underline of a
// `faint` letter is too short to see, or is crossed by its tail. An `accented` one may take two
// keys to type.
pub table Place | penalty: Int {
  first         | 2
  word_start    | 3
  inside        | 7
  faint         | 9
  accented      | 12
}

// `at` counts characters from the start of the label.
pub data Choice { letter: Letter, place: Place, at: Size }

// A label cut in three, so that its middle can be underlined.
pub data Underlined { before: Text, marked: Text = "", after: Text = "" }

// Returns the letter that this character stands for, or none if it can't be an access letter.
pub fn letter_of(character: Char) -> Letter? {
  if not unicode.is_letter(character) and not unicode.is_digit(character) { return none }
  if needs_input_method(character) { return none }

  // Turkish pairs İ with i, and English pairs I with i, so they all have to count as one key.
  if character == 'İ' { return 'I' }
  unicode.upper_char(unicode.fold_char(character))
}

// These take several keys to write. By custom, such a label ends in a Latin letter, as in 保存(S).
// The marks that Japanese shares between its scripts, such as ー, are in the "common" one.
fn needs_input_method(character: Char) -> Bool {
  unicode.script(character) is :han | :hiragana | :katakana | :hangul | :common
    and not character.is_digit()
}

// A full-width Latin letter takes an input method too, so no label offers it. It still counts as a
// letter, since a design that was saved earlier may have a pin on one.
pub fn is_full_width_capital(letter: Letter) -> Bool { letter is 'Ａ'..='Ｚ' }

pub fn occurs_in(letter: Letter, label: Str) -> Bool {
  label.char_list().any(character => letter_of(character) == letter)
}

pub fn is_offered_by(letter: Letter, label: Str) -> Bool {
  characters = label.char_list()
  zones = zones_of(characters)
  not is_full_width_capital(letter)
    and any at in 0..characters.size { zones[at] == :open and letter_of(characters[at]) == letter }
}

// Returns the letters that the label offers in reading order, each one once.
pub fn letters_in(label: Str) -> List<Letter> {
  claim every letter: Letter { result.has(letter) == is_offered_by(letter, label) }

  characters = label.char_list()
  zones = zones_of(characters)
  var found = List<Letter>()
  for at, character in characters {
    invariant every i in 0..at {
      if zones[i] == :open
          and letter_of(characters[i]) is some(letter)
          and not is_full_width_capital(letter) {
        found.has(letter)
      }
    }

    letter = letter_of(character) else continue
    if zones[at] == :open and not is_full_width_capital(letter) and not found.has(letter) {
      found.push(letter)
    }
  }

  found
}

// Returns each letter that the label offers at the best place that it has, with the best letters
// first. `pin` is among them if it's in the label, even if it isn't offered.
pub fn choices(label: Str, pin: Letter? = none) -> List<Choice> {
  claim every choice in result { stands_at(choice, label.char_list()) }
  claim every letter: Letter {
    offers(result, letter)
      == (is_offered_by(letter, label) or (letter == pin and occurs_in(letter, label)))
  }

  claim every choice in result {
    is_in_its_best_zone(choice.letter, choice.at, label.char_list())
  }

  characters = label.char_list()
  zones = zones_of(characters)
  var all = List<Choice>()
  for at, character in characters {
    invariant every choice in all { stands_at(choice, characters) }
    invariant every choice in all { is_eligible(choice.letter, zones[choice.at], pin) }
    invariant every i in 0..at {
      if letter_of(characters[i]) is some(letter) and is_eligible(letter, zones[i], pin) {
        any choice in all { choice.at == i }
      }
    }

    letter = letter_of(character) else continue
    if not is_eligible(letter, zones[at], pin) { continue }
    place = place_of(characters[..at], characters[at..], is_first: all.is_empty())
    all.push(Choice { letter, place, at })
  }

  var best = List<Choice>()
  ranked = all.sorted_by(choice => (Int(zones[choice.at]), choice.place.penalty))
  for at, choice in ranked {
    invariant every other in ranked[..at] { offers(best, other.letter) }
    invariant every other in best { is_in_its_best_zone(other.letter, other.at, characters) }

    if not best.any(other => other.letter == choice.letter) { best.push(choice) }
  }

  best
}

fn is_eligible(letter: Letter, zone: Zone, pin: Letter?) -> Bool {
  (zone == :open and not is_full_width_capital(letter)) or letter == pin
}

// The letter is at this position, and at none that's in a better zone.
pub spec fn is_in_its_best_zone(letter: Letter, at: Int, characters: [Char]) -> Bool {
  zones = zones_of(characters)
  0 <= at < characters.size and letter_of(characters[at]) == letter and every other, zone in zones {
    if letter_of(characters[other]) == letter { Int(zones[at]) <= Int(zone) }
  }
}

spec fn offers(choices: [Choice], letter: Letter) -> Bool {
  any choice in choices { choice.letter == letter }
}

spec fn stands_at(choice: Choice, characters: [Char]) -> Bool {
  choice.at < characters.size and letter_of(characters[choice.at]) == choice.letter
}

// The letter is the first of `rest`.
fn place_of(earlier: [Char], rest: [Char], is_first: Bool = false) -> Place {
  character = rest[0]
  if is_accented(character) { return :accented }
  if begins_word(earlier, rest) {
    return if is_first { :first } else { :word_start }
  }

  if character is 'i' | 'l' | 'g' | 'j' | 'p' | 'q' | 'y' { :faint } else { :inside }
}

fn is_accented(character: Char) -> Bool {
  match unicode.script(character) {
    :latin => character is not 'a'..='z' | 'A'..='Z'
    :greek => unicode.nfd("{character}").char_count() > 1
    else => false
  }
}

fn begins_word(earlier: [Char], rest: [Char]) -> Bool {
  previous = earlier.last() else return true
  if unicode.is_word_char(previous) { return false }

  // After an apostrophe, a letter or two is an ending, as in What's, and more is a word, as in
  // l'image.
  follows_word = earlier.get(earlier.size - 2) is some(before) and unicode.is_word_char(before)
  length = rest.find_where(character => not unicode.is_word_char(character)) else rest.size
  not (previous is '\'' | '’' and follows_word and length <= 2)
}

// Marks the best place of `letter` in the label, or nothing if it has none.
pub fn underline(label: Str, letter: Letter?) -> Underlined {
  claim result.reads_as(label)
  claim result.marks(if letter is some(key) and occurs_in(key, label) { letter } else { none })
  claim if letter is some(key) and occurs_in(key, label) {
    is_in_its_best_zone(key, result.before.char_list().size, label.char_list())
  }

  choice = choices(label, pin: letter).first_where(choice => choice.letter == letter)
    else return Underlined { before: label }

  // A vowel sign or an accent that follows the letter is drawn as one shape with it.
  characters = label.char_list()
  var end = choice.at + 1
  while characters.get(end) is some(next) and unicode.mark_category(next) is not none { end += 1 }

  parts = Underlined {
    before: Text.from_chars(characters[..choice.at]),
    marked: Text.from_chars(characters[choice.at..end]),
    after: Text.from_chars(characters[end..]),
  }

  proof parts_make_the_whole(label, parts, choice.at, end)
  parts
}

proof fn parts_make_the_whole(label: Str, parts: Underlined, start: Int, end: Int) {
  spec codes = utf8_chars(label)

  require 0 <= start <= end <= codes.size
  require utf8_chars(parts.before) == codes[..start]
  require utf8_chars(parts.marked) == codes[start..end]
  require utf8_chars(parts.after) == codes[end..]

  claim parts.reads_as(label)

  utf8_back(parts.before + parts.marked + parts.after, label)
}

pub spec fn Underlined.reads_as(self, label: Str) -> Bool { @before + @marked + @after == label }

// What's underlined is one character that this key types, with any marks that are drawn on it. With
// no key, nothing is.
pub spec fn Underlined.marks(self, letter: Letter?) -> Bool {
  if letter is none { return @marked.is_empty() }
  characters = @marked.char_list()
  characters.size > 0
    and letter_of(characters[0]) == letter
    and every at in 1..characters.size { unicode.mark_category(characters[at]) is not none }
}

pub fn Underlined.begins_word(self) -> Bool {
  begins_word(@before.char_list(), (@marked + @after).char_list())
}
