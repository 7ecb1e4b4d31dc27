// Lets tests speak of items by their labels in the first language.
import random
import ./counterparts { Pair }
import ./design { Design }
import ./draft { Cell, Item, Kind }
import ./edits { Edit, apply }
import ./merge { Merge, Way }
import ./outline { outline_for, read_outline }
import ./rows { Condition, Id }
import ./sample { inkwell }

pub const english = 0
pub const german = 1

pub fn id_of(design: Design, label: Str) -> Id {
  design.draft.items.first_where(item => design.draft.label(item.id, english) == label)?.id
    else panic("nothing is labeled {label}")
}

pub fn cell_of(design: Design, label: Str) -> Cell {
  Cell { item: id_of(design, label), language: english }
}

pub fn change(edit design: Design, made: Edit) { design = apply(design, made) }

pub fn is_accepted(design: Design, made: Edit) -> Bool {
  _ = apply(design, made) catch _ { return false }
  true
}

// Each list has a menu's label and then its commands', where "-" is a divider.
pub fn design_of(menus: [List<Text>]) -> Design {
  var design = Design.blank()
  for labels in menus {
    menu = design.draft.next_id
    change(edit design, :add(none, :menu, labels[0], english))
    for label in labels[1..] {
      change(
        edit design,
        :add(menu, if label == "-" { Kind.divider } else { Kind.command }, label, english),
      )
    }
  }

  design
}

// Each row's label and sequence, in the order of an outline.
pub fn listing(design: Design, language: Size = 0) -> Text {
  draft = design.draft
  sequences = design.assign(language).lettering.sequences()
  draft.items_below(none)
    .filter(item => item.kind != :divider)
    .map(
      item => "{draft.label(item.id, draft.languages[language].id)}={sequences.get(item.id) else "?"}"
    )
    .join(" ")
}

pub const starting_outline = """
  English     | Deutsch     | Uses
  &File       | &Datei
    &New      | &Neu        | 900
    &Print    | &Drucken    | 120
    &Options  | &Optionen   | 30
  &View       | &Ansicht
    Show &Grid | &Raster ein | 200
    Hide &Grid | &Raster aus | 200
    &Zoom     | &Zoom       | 40
  """

// The grid commands are never seen together. New is pinned to N in English, and in Deutsch, Print
// is pinned to D and Zoom to Z.
pub fn starting_design() -> Design {
  var design = read_outline(starting_outline)
  change(edit design, :add_switch("Grid", ["Hidden", "Showing"]))
  switch = copy design.draft.switches[0]
  for at, label in ["Show Grid", "Hide Grid"] {
    condition = Condition { switch: switch.id, states: [switch.states[at].id] }
    change(edit design, :set_condition(id_of(design, label), condition))
  }

  change(edit design, :pin(cell_of(design, "New"), 'N'))
  change(edit design, :pin(Cell { item: id_of(design, "Print"), language: german }, 'D'))
  change(edit design, :pin(Cell { item: id_of(design, "Zoom"), language: german }, 'Z'))
  design
}

// Open and New have to make way for On and No, and the menu "…" can't be opened by a key.
pub const crowded_outline = """
  English   | Uses
  &File
    &Open   | 5
    &New    | 9
    &Save
    On
    No
  …
    About
  """

// The sample, with what's hardest to write in an outline and to match again.
pub fn awkward_sample() -> Design {
  var design = inkwell()
  menu = id_of(design, "View")
  for label in ["A | B", "R&D", "--", "Rulers"] {
    change(edit design, :add(menu, :command, label, english))
  }

  change(edit design, :add(menu, :menu, "Panels", english))
  change(edit design, :add_language("Polski"))
  design
}

// Each pair has a line's number and an item's label.
pub fn update(design: Design, text: Str, pairs: [(Int, Str)] = []) -> Merge {
  made = pairs.map(((line, label)) => Pair { line, item: id_of(design, label) })
  Merge { way: :update(made), outline: outline_for(design.draft, text) }
}

pub fn translations(design: Design, text: Str) -> Merge {
  Merge { way: Way.translations, outline: outline_for(design.draft, text) }
}

// Pieces of text that mean something in an outline, or that reading one would tidy away.
pub table Awkward | text: Str {
  letter          | "e"
  bar             | "|"
  dash            | "-"
  mark            | "&"
  number          | "#124;"
  uses            | "Uses"
  space           | " "
  no_break        | "\u{a0}"
  tab             | "\t"
  line_feed       | "\n"
  carriage_return | "\r"
  accent          | "\u{301}"
  byte_order_mark | "\u{feff}"
}

pub fn joined(pieces: [Awkward]) -> Text { pieces.map(piece => "{piece.text}").join("") }

// An app of 330 commands in six languages, with made-up labels. Its first menu has 40 commands,
// which is more than the alphabet, and in every menu six commands depend on a switch.
pub fn large_design() -> Design {
  var rng = random.new(7)
  var outline = "A | B | C | D | E | F | Uses\n"
  for menu in 0..10 {
    outline.add("{made_up_labels(edit rng)}\n")
    for _ in 0..(if menu == 0 { 40 } else { 20 }) {
      outline.add("  {made_up_labels(edit rng)} | {rng.below(5000)}\n")
    }

    outline.add("  {made_up_labels(edit rng)}\n")
    for _ in 0..11 {
      outline.add("    {made_up_labels(edit rng)} | {rng.below(500)}\n")
    }
  }

  var draft = copy apply(read_outline(outline), :add_switch("Mode", ["X", "Y", "Z"])).draft
  switch = copy draft.switches[0]
  for menu in draft.children(none) {
    for at, child in draft.children(menu.id)[..6] {
      edit item = draft.items.first_where(item => item.id == child.id) else continue
      item.condition = Condition { switch: switch.id, states: [switch.states[at % 3].id] }
    }
  }

  Design(draft)
}

// One File menu of made-up commands, of which more than half depend on one of two switches. At 40
// commands, the search nearly always runs out of patience.
pub fn long_menu(seed: u64, size: Size) -> Design {
  var rng = random.new(seed)
  var design = design_of([["File"]])
  for name in ["Mode", "Tool"] { change(edit design, :add_switch(name, ["X", "Y", "Z"])) }

  var draft = copy design.draft
  for _ in 0..size {
    switch = copy draft.switches[rng.below(2)]
    condition = Condition { switch: switch.id, states: [switch.states[rng.below(3)].id] }
    id = draft.new_id()
    draft.labels[Cell { item: id, language: english }] = made_up_label(edit rng)
    draft.items.push(Item {
      id,
      parent: id_of(design, "File"),
      uses: rng.below(5000),
      condition: if rng.below(5) < 3 { condition } else { none },
    })
  }

  Design(draft)
}

fn made_up_labels(edit rng: random.Rng) -> Text {
  var labels = List<Text>()
  for _ in 0..6 { labels.push(made_up_label(edit rng)) }
  labels.join(" | ")
}

fn made_up_label(edit rng: random.Rng) -> Text {
  // Common letters are repeated, so that the labels compete as real ones do.
  letters = "eeeeeetttttaaaaooooiiiinnnnsssrrrhhlllddccuummfpgwybvkxjqz".char_list()
  var label = ""
  for _ in 0..4 + rng.below(9) { label.push_char(letters[rng.below(letters.size)]) }
  label
}
