// Which parts of a label may have its underline.
import unicode

// A capital or a digit that's alone in round brackets, as in 保存(S), tells the reader which key to
// press. If there are several, the last counts.
pub spec fn is_bracketed_letter(characters: [Char], at: Int) -> Bool {
  is_in_brackets(characters, at)
    and every later in at + 1..characters.size { not is_in_brackets(characters, later) }
}

fn is_in_brackets(characters: [Char], at: Int) -> Bool {
  0 < at < characters.size - 1
    and characters[at - 1] is '(' | '（'
    and characters[at + 1] is ')' | '）'
    and (unicode.is_upper(characters[at]) or unicode.is_digit(characters[at]))
}
