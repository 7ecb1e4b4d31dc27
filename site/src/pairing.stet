// The lists in an update's preview in which an added line is paired with a removed item, and
// unpaired.
import unicode
import widgets/combobox
import ./parts { OldAndNew, What }
import ./rules/counterparts { Pair }
import ./rules/draft { Draft, Item }
import ./rules/forecast { Forecast }
import ./topics { Topic, name_in, place_in, whereabouts }
import ./workspace

// An added item's id changes as others are paired, so it goes by its line.
data Addition { key line: Int, item: Item }

pub view Added(seen: Forecast, on.pair: Pair) {
  var choosing_for: Int? = none
  live items = seen.comparison.added.map(item => Addition { line: seen.lines[item.id], item })
  live can_pair = not seen.comparison.removed.is_empty()

  fn stop_choosing(line: Int) {
    @choosing_for = none
    Window.focus("pair-{line}")
  }

  fn choose(pair: Pair) {
    @choosing_for = none
    on.pair(pair)
  }

  <Topic class="added" title="{@items.size.with_noun("item", "items")} added" size={@items.size}>
    if @can_pair {
      <li class="muted">
        "If one is a removed item in new words, pair the two, to keep its translations and pins."
      </li>
    }
    for addition in @items {
      (line, item) = (addition.line, addition.item)
      <li>
        <What
          name={name_in(seen.after, item.id)}
          note="{whereabouts(seen.after, item)}, line {line}"
        />
        if @can_pair {
          <button
            id="pair-{line}"
            class="small"
            aria-label="Pair {place_in(seen.after, item.id)}"
            aria-expanded={@choosing_for == line}
            on.click={@choosing_for = if @choosing_for == line { none } else { line }}
          >
            "Pair…"
          </button>
          if @choosing_for == line {
            <div class="choosing" on.keydown.escape.prevent={stop_choosing(line)}>
              <RemovedPicker
                removed={seen.comparison.removed}
                addition={addition}
                on.pick={choose(value)}
              />
            </div>
          }
        }
      </li>
    }
  </Topic>
}

// Those that were in the added line's own menu come first.
view RemovedPicker(removed: [Item], addition: Addition, on.pick: Pair) {
  var search = ""
  live found = removed
    .filter(
      item => unicode.lower(place_in(workspace.draft, item.id)).contains(unicode.lower(@search))
    )
    .sorted_by(item => item.parent != addition.item.parent)
    .map(item => item.id)

  <combobox.Combobox
    aria-label="Which removed item is it?"
    placeholder="Which removed item is it?"
    popup_label="Removed items"
    autofocus
    mode={:always_open}
    text={@search}
    options={@found}
    on.input={@search = value}
    on.pick={on.pick(Pair { line: addition.line, item: value })}
  >
    view row(item) { <bdi>{place_in(workspace.draft, item)}</bdi> }
  </combobox.Combobox>
}

// A repeated label that changes menus is paired without being reworded.
pub view Paired(seen: Forecast, on.unpair: Pair) {
  live reworded = seen.pairs.filter(pair => seen.comparison.reworded.any(it => it.id == pair.item))
  live others = seen.pairs.filter(pair => not @reworded.has(pair))

  <Topic
    class="reworded"
    title="{@reworded.size.with_noun("item", "items")} reworded"
    size={@reworded.size}
  >
    <Pairs pairs={@reworded} after={seen.after} on.unpair={on.unpair(value)}/>
  </Topic>
  <Topic
    class="paired"
    title="{@others.size.with_noun("item", "items")} paired with the same label"
    size={@others.size}
  >
    <Pairs pairs={@others} after={seen.after} on.unpair={on.unpair(value)}/>
  </Topic>
}

view Pairs(pairs: [Pair], after: Draft, on.unpair: Pair) {
  for pair in pairs {
    item = after.item(pair.item) else continue
    <li>
      <span class="what">
        <OldAndNew before={name_in(workspace.draft, item.id)} after={name_in(after, item.id)}/>
        <small>"{whereabouts(after, item)}, line {pair.line}"</small>
      </span>
      <button
        class="small"
        aria-label="Unpair {place_in(after, item.id)}"
        on.click={on.unpair(pair)}
      >
        "Unpair"
      </button>
    </li>
  }
}
