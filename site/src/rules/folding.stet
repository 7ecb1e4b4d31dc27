// Makes a split, by folding some of a menu's items into a submenu. `splits` chooses which.
import ./draft { Cell, Draft, Item, keeps_all }
import ./flaws { Flaw }
import ./rows { Id }

// Moves some siblings into a new submenu, which takes the place of the first.
pub fn fold(edit draft: Draft, items: [Id]) {
  claim keeps_all(old draft.items, draft.items)
  claim draft.pins == old draft.pins and draft.shipped == old draft.shipped
  claim every cell: Cell {
    cell.item == old draft.next_id or draft.labels.get(cell) == (old draft.labels).get(cell)
  }

  at = draft.items.find_where(item => item.id == items.first()) else fail Flaw.damaged
  submenu = draft.new_id()
  parent = draft.items[at].parent
  for edit item in draft.items {
    if items.has(item.id) { item.parent = submenu }
  }

  draft.items.insert(at, Item { id: submenu, parent, kind: :menu })
  draft.labels[Cell { item: submenu, language: draft.first_language() }] = "More"
  for language in draft.languages {
    if word_for_more(language.name) is some(word) {
      draft.labels[Cell { item: submenu, language: language.id }] = word
    }
  }
}

table word_for_more(language: Str) -> Str? {
  "English"                   => "More"
  "Deutsch" or "German"       => "Mehr"
  "Français" or "French"      => "Plus"
  "Español" or "Spanish"      => "Más"
  "Italiano" or "Italian"     => "Altro"
  "Português" or "Portuguese" => "Mais"
  "Nederlands" or "Dutch"     => "Meer"
  "Polski" or "Polish"        => "Więcej"
  "Русский" or "Russian"      => "Ещё"
  "日本語" or "Japanese"      => "その他(M)"
  "中文" or "Chinese"         => "更多(M)"
  else                        => none
}
