// Which of the Design menu's dialogs is open. There's one at a time, and one may lead to another.
import ./rules/design { Design }
import ./rules/merge { Way }

// A design that's on its way in. `outline` is the text that it was read from, if any.
pub data Incoming {
  design: Design,
  news: Text,
  outline: Text? = none,
  unused_marks: List<Int> = [],
}

pub type Prompt = outline | file | replace(Incoming) | merge(outline: Text, way: Way)

pub var current: Prompt? = none

// The outline that was last loaded or merged, which a reload can't lose.
pub var used_outline = ""

pub fn show(prompt: Prompt) { @current = prompt }

pub fn close() { @current = none }

pub fn mark_as_used(outline: Str) { @used_outline = outline }
