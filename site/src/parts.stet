// Small pieces that are drawn all over the page.
import ./rules/letters { Underlined }

pub view Label(parts: Underlined) {
  <bdi class="label">
    {parts.before}
    if not parts.marked.is_empty() { <u>{parts.marked}</u> }
    {parts.after}
  </bdi>
}

// A sequence as a row of key caps, or a dash if there's none.
pub view Keys(sequence: Str?) {
  <span class="keys" dir="ltr">
    if sequence is some(letters) {
      for at, letter in letters.char_list() key at { <kbd>"{letter}"</kbd> }
    } else {
      <span class="no-keys" role="img" aria-label="no keys">"—"</span>
    }
  </span>
}

pub view Shift(before: Str?, after: Str?) {
  <span class="shift">
    <Keys sequence={before}/>
    <span class="arrow" role="img" aria-label="becomes">"→"</span>
    <Keys sequence={after}/>
  </span>
}
