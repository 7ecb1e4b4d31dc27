// What the lists in a merge's preview are made of. Each has a heading that sums it up, and a long
// one starts out folded under that, so that a large merge can still be taken in at a glance.
import ./rules/draft { Draft, Item }
import ./rules/rows { Id }

const most_rows_unfolded = 10

// It isn't drawn if it has no rows.
pub view Topic(title: Str, size: Int, children: view(), ...details) {
  if size == 0 { return }

  <Fold title={title} size={size} ...>children()</Fold>
}

pub view Fold(title: Str, size: Int, children: view(), ...details) {
  var starts_open = size <= most_rows_unfolded

  <details open={@starts_open} ...>
    <summary>{title}</summary>
    <ul class="changes">children()</ul>
  </details>
}

// The lists name items in the first language, as an outline does.
pub fn name_in(draft: Draft, item: Id) -> Text { draft.label(item, draft.first_language()) }

pub fn place_in(draft: Draft, menu: Id?) -> Text {
  menu.map(id => draft.path(id, draft.first_language())) else "The menu bar"
}

pub fn whereabouts(draft: Draft, item: Item) -> Text {
  menu = item.parent else return "A menu on the bar"
  "{if item.kind == :menu { "A menu in" } else { "In" }} {place_in(draft, menu)}"
}
