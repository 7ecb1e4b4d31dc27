// Edits that a test can draw at random, to make in the first language of a small design.
import ./design { Design }
import ./draft { Cell, Item, Kind }
import ./edits { Edit, Move, apply }
import ./helpers { english, update }
import ./outline { outline_of }

// A position in the design's items, which may be past their end.
pub type Spot = Int where 0 <= it <= 8

// They compete for a few letters. A merge tells "On" from "on", though they offer the same ones.
pub table Word | text: Str {
  on           | "On"
  no           | "No"
  one          | "One"
  small_on     | "on"
  small_no     | "no"
  small_one    | "one"
  small_eon    | "eon"
  neon         | "Neon"
  open         | "Open"
  nope         | "Nope"
  pen          | "Pen"
  ellipsis     | "…"
}

pub table Key | letter: Char {
  o           | 'O'
  n           | 'N'
  e           | 'E'
  p           | 'P'
}

pub type Step =
  | add_inside(Spot, Kind, Word)
  | add_beside(Spot, Word)
  | remove(Spot)
  | move(Spot, Spot)
  | pin(Spot, Key?)
  | relabel(Spot, Word)
  | change_kind(Spot, Word)
  | ship

// A step that has no item to act on, or that's refused, leaves the design as it is.
pub fn after_step(design: Design, step: Step) -> Design {
  apply(design, edit_for(step, design) else return design) catch _ { design }
}

pub fn after_steps(take design: Design, steps: [Step]) -> Design {
  for step in steps { design = after_step(design, step) }
  design
}

// Where a menu is wanted, a spot that's past the end stands for the menu bar.
fn edit_for(step: Step, design: Design) -> Edit? {
  items = design.draft.items
  match step {
    :add_inside(at, kind, word) => :add(items.get(at)?.id, kind, word.text, english)
    :add_beside(at, word) => :add(try items.get(at)?.parent, :command, word.text, english)
    :remove(at) => :remove(try items.get(at)?.id)
    :move(at, to) => :move(Move { item: try items.get(at)?.id, parent: items.get(to)?.id })
    :pin(at, key) => :pin(Cell { item: try items.get(at)?.id, language: english }, key?.letter)
    :relabel(at, word) =>
      :relabel(Cell { item: try items.get(at)?.id, language: english }, word.text)
    :change_kind(at, word) => changing_kind(design, at, word)
    :ship => Edit.ship
  }
}

// Only a merge can make a menu into a command, or a command into a menu, which then holds `word`.
fn changing_kind(design: Design, at: Spot, word: Word) -> Edit? {
  item = try design.draft.items.get(at)
  if item.kind == :divider { return none }

  var draft = copy design.draft
  draft.items[at].kind = if item.kind == :menu { :command } else { :menu }
  inner = draft.new_id()
  draft.items.push(Item { id: inner, parent: item.id })
  draft.labels[Cell { item: inner, language: english }] = word.text
  :merge(update(design, outline_of(draft)))
}
