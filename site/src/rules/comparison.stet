// How a draft differs after a merge. It's worked out from the two drafts alone, so it says what the
// merge did, and not what it meant to do.
import ./draft { Cell, Draft, Item, Language }
import ./rows { Id }

// A command or a menu that's in both drafts.
pub data Kept { key id: Id, before: Item, after: Item }

// The menu is none for the bar.
pub data Rearranged { menu: Id?, has_new_order: Bool, has_new_dividers: Bool }

// Only `rearranged` speaks of dividers. `converted` has the commands that become menus, and the
// menus that become commands. `filled` has the translations of kept items that were blank.
pub data Comparison {
  new_languages: List<Language>,
  added: List<Item>,
  removed: List<Item>,
  moved: List<Kept>,
  reworded: List<Kept>,
  converted: List<Kept>,
  recounted: List<Kept>,
  retranslated: List<Cell>,
  filled: List<Cell>,
  rearranged: List<Rearranged>,
}

pub fn compare(before: Draft, after: Draft) -> Comparison {
  kept = kept_items(before, after)
  first = before.first_language()
  edited = edited_translations(kept, before, after)
  Comparison {
    new_languages: after.languages.filter(language => not before.languages.has(language)),
    added: only_in(after, before),
    removed: only_in(before, after),
    moved: kept.filter(it => it.before.parent != it.after.parent),
    reworded: kept.filter(it => before.label(it.id, first) != after.label(it.id, first)),
    converted: kept.filter(it => it.before.kind != it.after.kind),
    recounted: kept.filter(it => it.before.uses != it.after.uses),
    retranslated: edited.filter(cell => before.labels.has(cell)),
    filled: edited.filter(cell => not before.labels.has(cell)),
    rearranged: rearranged_menus(kept, before, after),
  }
}

fn only_in(one: Draft, other: Draft) -> List<Item> {
  one.items.filter(item => item.kind != :divider and other.item(item.id) is none)
}

fn kept_items(before: Draft, after: Draft) -> List<Kept> {
  after.items
    .filter(item => item.kind != :divider)
    .filter_map(item => Kept { id: item.id, before: try before.item(item.id), after: item })
}

fn edited_translations(kept: [Kept], before: Draft, after: Draft) -> List<Cell> {
  after.languages
    .filter(language => language.id != before.first_language())
    .flat_map(language => kept.map(it => Cell { item: it.id, language: language.id }))
    .filter(cell => before.labels.get(cell) != after.labels.get(cell))
}

fn rearranged_menus(kept: [Kept], before: Draft, after: Draft) -> List<Rearranged> {
  staying = Set.of(kept.filter(it => it.before.parent == it.after.parent).map(it => it.id))
  menus = kept.filter(it => it.before.kind == :menu and it.after.kind == :menu)
  ([none] + menus.map(it => some(it.id)))
    .map(menu => {
      (was, now) = (layout(before, menu, staying), layout(after, menu, staying))
      Rearranged {
        menu,
        has_new_order: was.filter(id => id is not none) != now.filter(id => id is not none),
        has_new_dividers: was.map(id => id is none) != now.map(id => id is none),
      }
    })
    .filter(it => it.has_new_order or it.has_new_dividers)
}

// The items that stay in a menu, with none for each divider. Items that come or go are left out,
// since they're listed by themselves.
fn layout(draft: Draft, menu: Id?, staying: Set<Id>) -> List<Id?> {
  draft.children(menu)
    .filter(item => item.kind == :divider or staying.has(item.id))
    .map(item => if item.kind == :divider { none } else { some(item.id) })
}
