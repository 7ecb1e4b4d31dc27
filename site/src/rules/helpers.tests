// Lets tests speak of items by their labels in the first language.
import ./design { Design }
import ./draft { Cell, Kind }
import ./edits { Edit, apply }
import ./rows { Id }

pub const english = 0

pub fn id_of(design: Design, label: Str) -> Id {
  design.draft.items.first_where(item => design.draft.label(item.id, english) == label)?.id
    else panic("nothing is labeled {label}")
}

pub fn cell_of(design: Design, label: Str) -> Cell {
  Cell { item: id_of(design, label), language: english }
}

pub fn change(edit design: Design, made: Edit) { design = apply(design, made) }

// Each list has a menu's label and then its commands', where "-" is a divider.
pub fn design_of(menus: [List<Text>]) -> Design {
  var design = Design.blank()
  for labels in menus {
    menu = design.draft.next_id
    change(edit design, :add(none, :menu, labels[0], english))
    for label in labels[1..] {
      change(
        edit design,
        :add(menu, if label == "-" { Kind.divider } else { Kind.command }, label, english),
      )
    }
  }

  design
}

// Each row's label and sequence, in the order of an outline.
pub fn listing(design: Design, language: Size = 0) -> Text {
  draft = design.draft
  sequences = design.assign(language).lettering.sequences()
  draft.items_below(none)
    .filter(item => item.kind != :divider)
    .map(
      item => "{draft.label(item.id, draft.languages[language].id)}={sequences.get(item.id) else "?"}"
    )
    .join(" ")
}
