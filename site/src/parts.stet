// Small pieces that are drawn all over the page.
import ./rules/letters { Underlined }

pub view Label(parts: Underlined) {
  <bdi class="label">
    {parts.before}
    if not parts.marked.is_empty() { <u>{parts.marked}</u> }
    {parts.after}
  </bdi>
}

// A sequence as a row of key caps, or a dash if there's none.
pub view Keys(sequence: Str?) {
  <span class="keys" dir="ltr">
    if sequence is some(letters) {
      for at, letter in letters.char_list() key at { <kbd>"{letter}"</kbd> }
    } else {
      <span class="no-keys" role="img" aria-label="no keys">"—"</span>
    }
  </span>
}

pub view Shift(before: Str?, after: Str?) {
  <span class="shift">
    <Keys sequence={before}/>
    <span class="arrow" role="img" aria-label="becomes">"→"</span>
    <Keys sequence={after}/>
  </span>
}

pub view OldAndNew(before: Str, after: Str) {
  <span class="old-and-new">
    <bdi class="muted">{before}</bdi>
    <span class="muted" role="img" aria-label="becomes">" → "</span>
    <bdi>{after}</bdi>
  </span>
}

// What a row in a list of changes is about.
pub view What(name: Str, note: Str = "") {
  <span class="what">
    <bdi>{name}</bdi>
    if not note.is_empty() { <small>{note}</small> }
  </span>
}
