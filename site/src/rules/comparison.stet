// How a draft differs after a merge. It's worked out from the two drafts alone, so it says what the
// merge did, and not what it meant to do.
import ./draft { Cell, Draft, Item, Language }
import ./rows { Id }

// A command or a menu that's in both drafts.
pub data Kept { key id: Id, before: Item, after: Item }

// The menu is none for the bar.
pub data Rearranged { menu: Id?, has_new_order: Bool, has_new_dividers: Bool }

// Only `rearranged` speaks of dividers. `converted` has the commands that become menus, and the
// menus that become commands. `filled` has the translations of kept items that were blank.
pub data Comparison {
  new_languages: List<Language>,
  added: List<Item>,
  removed: List<Item>,
  moved: List<Kept>,
  reworded: List<Kept>,
  converted: List<Kept>,
  recounted: List<Kept>,
  retranslated: List<Cell>,
  filled: List<Cell>,
  rearranged: List<Rearranged>,
}

pub fn compare(before: Draft, after: Draft) -> Comparison {
  claim every language: Language {
    result.new_languages.has(language)
      == (after.languages.has(language) and not before.languages.has(language))
  }

  claim every item: Item {
    result.added.has(item) == is_only_in(item, after, before)
      and result.removed.has(item) == is_only_in(item, before, after)
  }

  claim every it: Kept {
    spec is_kept = is_in_both(it, before, after)
    spec language = before.languages[0].id
    result.moved.has(it) == (is_kept and it.before.parent != it.after.parent)
      and result.converted.has(it) == (is_kept and it.before.kind != it.after.kind)
      and result.recounted.has(it) == (is_kept and it.before.uses != it.after.uses)
      and result.reworded.has(it)
        == (is_kept and before.label(it.id, language) != after.label(it.id, language))
  }

  claim every cell: Cell {
    spec is_edited = is_edited_translation(cell, before, after)
    result.retranslated.has(cell) == (is_edited and before.labels.has(cell))
      and result.filled.has(cell) == (is_edited and not before.labels.has(cell))
  }

  kept = kept_items(before, after)
  first = before.first_language()
  edited = edited_translations(kept, before, after)
  Comparison {
    new_languages: after.languages.filter(language => not before.languages.has(language)),
    added: only_in(after, before),
    removed: only_in(before, after),
    moved: kept.filter(it => it.before.parent != it.after.parent),
    reworded: kept.filter(it => before.label(it.id, first) != after.label(it.id, first)),
    converted: kept.filter(it => it.before.kind != it.after.kind),
    recounted: kept.filter(it => it.before.uses != it.after.uses),
    retranslated: edited.filter(cell => before.labels.has(cell)),
    filled: edited.filter(cell => not before.labels.has(cell)),
    rearranged: rearranged_menus(kept, before, after),
  }
}

spec fn is_only_in(item: Item, one: Draft, other: Draft) -> Bool {
  one.items.has(item) and item.kind != :divider and every each in other.items { each.id != item.id }
}

spec fn is_in_both(it: Kept, before: Draft, after: Draft) -> Bool {
  before.item(it.id) == it.before
    and after.items.has(it.after)
    and it.after.id == it.id
    and it.after.kind != :divider
}

spec fn is_edited_translation(cell: Cell, before: Draft, after: Draft) -> Bool {
  before.item(cell.item) is not none
    and after.has_cell(cell)
    and cell.language != before.languages[0].id
    and before.labels.get(cell) != after.labels.get(cell)
}

fn only_in(one: Draft, other: Draft) -> List<Item> {
  one.items.filter(item => item.kind != :divider and other.item(item.id) is none)
}

fn kept_items(before: Draft, after: Draft) -> List<Kept> {
  claim every it: Kept { result.has(it) == is_in_both(it, before, after) }

  after.items
    .filter(item => item.kind != :divider)
    .filter_map(item => Kept { id: item.id, before: try before.item(item.id), after: item })
}

fn edited_translations(kept: [Kept], before: Draft, after: Draft) -> List<Cell> {
  proved require every it: Kept { kept.has(it) == is_in_both(it, before, after) }
  claim every cell: Cell {
    result.has(cell) == is_edited_translation(cell, before, after)
  }

  prove every it in kept { is_in_both(it, before, after) }
  prove every item in after.items {
    if item.kind != :divider and before.item(item.id) is some(was) {
      kept.has(Kept { id: item.id, before: was, after: item })
    }
  }

  others = after.languages.filter(language => language.id != before.first_language())
  cells_of(kept.map(it => it.id), others.map(language => language.id))
    .filter(cell => before.labels.get(cell) != after.labels.get(cell))
}

fn cells_of(items: [Id], languages: [Id]) -> List<Cell> {
  claim every cell: Cell {
    result.has(cell) == (items.has(cell.item) and languages.has(cell.language))
  }

  var cells = List<Cell>()
  for language in languages { cells.append(items.map(item => Cell { item, language })) }
  cells
}

fn rearranged_menus(kept: [Kept], before: Draft, after: Draft) -> List<Rearranged> {
  staying = Set.of(kept.filter(it => it.before.parent == it.after.parent).map(it => it.id))
  menus = kept.filter(it => it.before.kind == :menu and it.after.kind == :menu)
  ([none] + menus.map(it => some(it.id)))
    .map(menu => {
      (was, now) = (layout(before, menu, staying), layout(after, menu, staying))
      Rearranged {
        menu,
        has_new_order: was.filter(id => id is not none) != now.filter(id => id is not none),
        has_new_dividers: was.map(id => id is none) != now.map(id => id is none),
      }
    })
    .filter(it => it.has_new_order or it.has_new_dividers)
}

// The items that stay in a menu, with none for each divider. Items that come or go are left out,
// since they're listed by themselves.
fn layout(draft: Draft, menu: Id?, staying: Set<Id>) -> List<Id?> {
  draft.children(menu)
    .filter(item => item.kind == :divider or staying.has(item.id))
    .map(item => if item.kind == :divider { none } else { some(item.id) })
}
