// The lists in a merge's preview.
import icons { Icon }
import ./pairing { Added, Paired }
import ./parts { OldAndNew, What }
import ./preview { Consequence }
import ./rules/comparison { Rearranged }
import ./rules/counterparts { Pair }
import ./rules/draft { Cell, Item }
import ./rules/forecast { Forecast, NewKeys }
import ./topics { Fold, Topic, name_in, place_in, whereabouts }
import ./workspace

pub view Differences(seen: Forecast, on.pairs: List<Pair>) {
  <NewAndSkipped seen={seen}/>
  <Added seen={seen} on.pair={on.pairs(seen.pairs + [value])}/>
  <Removed items={seen.comparison.removed}/>
  <Paired seen={seen} on.unpair={on.pairs(seen.pairs.filter(pair => pair != value))}/>
  <Moved seen={seen}/>
  <Layout seen={seen}/>
  <Translations seen={seen}/>
  <Counts seen={seen}/>
  if seen.verdict is :allowed(languages) and not seen.changes_nothing {
    <h3>"Key sequences"</h3>
    for keys in languages key keys.keymap.language {
      <Sequences keys={keys} language={seen.after.language_name(keys.keymap.language)}/>
    }
  }
}

view NewAndSkipped(seen: Forecast) {
  live languages = seen.comparison.new_languages

  <Topic
    class="new-languages"
    title={@languages.size.with_noun("new language", "new languages")}
    size={@languages.size}
  >
    for language in @languages { <li><What name={language.name}/></li> }
  </Topic>
  <Topic
    class="skipped"
    title={seen.skipped.size.with_noun(
      "line skipped, as it matches nothing",
      "lines skipped, as they match nothing",
    )}
    size={seen.skipped.size}
  >
    for line in seen.skipped {
      <li><What name={line.label()}/><span class="remark">"line {line.number}"</span></li>
    }
  </Topic>
}

fn has_pin(item: Item) -> Bool {
  workspace.draft.languages.any(language => workspace.draft.pins.has(Cell {
    item: item.id,
    language: language.id,
  }))
}

view Removed(items: [Item]) {
  live pinned = items.count(item => has_pin(item))
  live warning = if @pinned == 0 { "" } else { ", {@pinned} with a pin" }

  <Topic
    class="removed"
    title="{items.size.with_noun("item", "items")} removed{@warning}"
    size={items.size}
  >
    for item in items {
      <li>
        <What name={name_in(workspace.draft, item.id)} note={whereabouts(workspace.draft, item)}/>
        if has_pin(item) {
          <span class="tag lost"><Icon name={icons.pin}/>"has a pin"</span>
        }
      </li>
    }
  </Topic>
}

view Moved(seen: Forecast) {
  live moved = seen.comparison.moved

  <Topic
    class="moved"
    title="{@moved.size.with_noun("item", "items")} moved to another menu"
    size={@moved.size}
  >
    for item in @moved {
      <li>
        <What name={name_in(seen.after, item.id)}/>
        <OldAndNew
          before={place_in(workspace.draft, item.before.parent)}
          after={place_in(seen.after, item.after.parent)}
        />
      </li>
    }
  </Topic>
}

view Layout(seen: Forecast) {
  live converted = seen.comparison.converted
  live menus = seen.comparison.rearranged

  <Topic
    class="converted"
    title={@converted.size.with_noun("item changes kind", "items change kind")}
    size={@converted.size}
  >
    for item in @converted {
      <li>
        <What name={place_in(seen.after, item.id)}/>
        <OldAndNew before={item.before.kind.name} after={item.after.kind.name}/>
      </li>
    }
  </Topic>
  <Topic
    class="rearranged"
    title="{@menus.size.with_noun("menu", "menus")} rearranged"
    size={@menus.size}
  >
    for at, menu in @menus key at {
      <li>
        <What name={place_in(seen.after, menu.menu)}/>
        <span class="remark">{what_changes(menu)}</span>
      </li>
    }
  </Topic>
}

fn what_changes(menu: Rearranged) -> Text {
  if not menu.has_new_dividers { return "its order changes" }
  if menu.has_new_order { "its order and dividers change" } else { "its dividers change" }
}

view Translations(seen: Forecast) {
  live cells = seen.comparison.retranslated
  live filled = seen.comparison.filled.size

  <Topic
    class="retranslated"
    title={@cells.size.with_noun("translation changes", "translations change")}
    size={@cells.size}
  >
    for cell in @cells key cell {
      <li>
        <What
          name={place_in(seen.after, cell.item)}
          note={seen.after.language_name(cell.language)}
        />
        <OldAndNew before={workspace.draft.labels[cell]} after={seen.after.labels[cell]}/>
      </li>
    }
  </Topic>
  if @filled > 0 {
    <p class="fact filled">
      {@filled.with_noun("blank translation gets filled", "blank translations get filled")}
    </p>
  }
}

view Counts(seen: Forecast) {
  live items = seen.comparison.recounted

  <Topic
    class="recounted"
    title={@items.size.with_noun("count changes", "counts change")}
    size={@items.size}
  >
    for item in @items {
      <li>
        <What name={place_in(seen.after, item.id)}/>
        <OldAndNew before={item.before.uses.with_commas()} after={item.after.uses.with_commas()}/>
      </li>
    }
  </Topic>
}

view Sequences(keys: NewKeys, language: Str) {
  live changed = keys.changes.size.with_noun("sequence changes", "sequences change")
  live title =
    "{language}: {@changed}, {keys.without_keys.with_noun("command", "commands")} without keys"

  if keys.changes.is_empty() {
    <p class="fact sequences">{@title}</p>
  } else {
    <Fold class="sequences" title={@title} size={keys.changes.size}>
      for change in keys.changes {
        if keys.keymap.row(change.item) is some(row) { <Consequence change={change} row={row}/> }
      }
    </Fold>
  }
}
