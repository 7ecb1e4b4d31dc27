fn best_first(label: Str) -> Text { Text.from_chars(choices(label).map(choice => choice.letter)) }

fn bracketed(label: Str, letter: Letter?) -> Text {
  parts = underline(label, letter)
  "{parts.before}[{parts.marked}]{parts.after}"
}

test "word beginnings come first, and faint or accented letters last" {
  expect best_first("Save as PDF…") == "SAPVEDF"
  expect best_first("Align") == "ANLIG"
  expect best_first("Öffnen") == "FNEÖ"
  expect best_first("(none)") == "NOE"
}

test "what follows an apostrophe begins a word in l'image, but not in What's" {
  expect best_first("What's New") == "WNHATSE"
  expect best_first("Don’t Save") == "DSONTAVE"
  expect best_first("Voir l'image") == "VLIORMAEG"
}

test "a Greek letter with an accent comes last, as a Latin one does" {
  expect best_first("Έξοδος") == "ΞΟΔΣΈ"
}

// Each has its word beginnings in capitals.
table Word | text: Str {
  plain    | "Save"
  whats    | "What's"
  dont     | "Don’t"
  youre    | "You're"
  image    | "L'Image"
  objet    | "D’Objet"
  quoted   | "'Up'"
  joined   | "Full-Zoom"
  enclosed | "(Beta)"
}

test "the letters that are favored, and counted as beginning a word, are just those that do" (
  words: List<Word>,
) {
  label = words.map(word => word.text).join(" ")
  for choice in choices(label) {
    begins_word = label.contains("{choice.letter}")
    expect (choice.place is :first | :word_start) == begins_word
    expect underline(label, choice.letter).begins_word() == begins_word
  }
}

// Й and Ё have keys of their own, so Cyrillic isn't among these.
test "no Latin or Greek letter with an accent is favored over a plain one" {
  for code in 0xC0..0x2000 {
    character = Char.of(code) else continue
    if unicode.script(character) is not :latin | :greek { continue }
    if letter_of(character) is none or unicode.nfd("{character}").char_count() == 1 { continue }
    expect choices("{character}q")[0].letter == 'Q'
  }
}

test "digits and other alphabets are letters, and punctuation isn't" {
  expect best_first("100%") == "10"
  expect best_first("Файл") == "ФАЙЛ"
  expect best_first("… → !") == ""
}

test "a Japanese or Korean label offers only the Latin letter that was added to it" {
  expect best_first("コピー(C)") == "C"
  for label in ["保存", "ひらく", "저장"] { expect best_first(label) == "" }
}

// This is Unicode's block of them, which has digits, Latin letters, katakana and hangul.
test "no full-width or half-width form is offered, or keeps a plain letter from being the first" {
  for code in 0xFF00..=0xFFEF {
    form = Char.of(code) else panic("the block has no surrogates")
    expect letters_in("{form} Go") == ['G', 'O']
    expect choices("{form} Go") == choices("保 Go")
  }
}

test "a brace that's never closed begins no placeholder, and a % only takes what's straight after" {
  expect letters_in(`}a{b}c{d`) == ['A', 'C', 'D']
  expect letters_in("5% a %-b %%c") == ['5', 'A', 'B']
  expect letters_in("%(name)s") == ['N', 'A', 'M', 'E', 'S']
}

test "a pinned letter that isn't offered is underlined in the words if it can be" {
  expect bracketed("%s Pass(X)\tS", 'S') == "%s Pa[s]s(X)\tS"
  expect bracketed("%s Pan(X)", 'S') == "%[s] Pan(X)"
}

test "characters that share a key are one letter" {
  expect letters_in("İıiI") == ['I']
  expect letters_in("Σσς") == ['Σ']
}

test "the underline goes on the best place, and takes the letter's marks with it" {
  expect bracketed("Save As", 'A') == "Save [A]s"
  expect bracketed("Größe ändern", 'E') == "Größ[e] ändern"
  expect bracketed("किताब", 'क') == "[कि]ताब"
  expect bracketed("Save", 'X') == "Save[]"
  expect bracketed("Save", none) == "Save[]"
}

test "every letter of a label is a choice, and underlining it keeps the label whole" (label: Text) {
  expect choices(label).map(choice => choice.letter).sorted() == letters_in(label).sorted()
  for letter in letters_in(label) {
    parts = underline(label, letter)
    expect parts.before + parts.marked + parts.after == label
    expect letter_of(parts.marked.char_list()[0]) == letter
  }
}
