// The menus that have run out of letters, and the splits that are suggested for them.
import icons { Icon }
import ./rules/rows { Id }
import ./rules/splits { Crowding, Split, crowded_menus, suggest }
import ./workspace

pub live crowded = crowded_menus(workspace.keymaps)

// Finding one menu's splits letters the whole design several times over. So if several menus are
// overcrowded, they wait until they're asked for, unless they're few and the design is small.
const most_unasked_if_small = 3
const most_unasked_if_large = 1
const most_labels_if_small = 1000

live label_count = workspace.draft.items.size * workspace.draft.languages.size
live is_small = @label_count <= most_labels_if_small
live most_unasked = if @is_small { most_unasked_if_small } else { most_unasked_if_large }
live waits_to_be_asked = @crowded.size > @most_unasked

var asked_for = Map<Id?, List<Split>>()

// The split that's under the pointer or has the focus. The board shows what it would do.
pub var considered: Split? = none

// A suggestion that's no longer drawn never hears that the pointer has left it.
task forget_stale_splits {
  restart on workspace.design, workspace.selected

  @considered = none
  @asked_for.clear()
}

fn splits_of(menu: Id?) -> List<Split> { suggest(workspace.design, workspace.keymaps, menu) }

pub view CrowdedMenus() {
  if @crowded.is_empty() { return }

  <section>
    <h2>"Overcrowded menus"</h2>
    for crowding in @crowded key crowding.menu { <CrowdedMenu crowding={crowding}/> }
  </section>
}

// The button goes when it's pressed, and leaves the focus on the article.
view CrowdedMenu(crowding: Crowding) {
  live splits: List<Split>? = if @waits_to_be_asked {
    @asked_for.get(crowding.menu)
  } else {
    splits_of(crowding.menu)
  }

  live name =
    crowding.menu.map(menu => workspace.draft.path(menu, workspace.language)) else "The menu bar"
  live languages = crowding.languages.map(id => workspace.draft.language_name(id)).join(", ")

  <article class="crowded" tabindex="-1">
    <p>
      <strong><bdi>{@name}</bdi></strong>
      " is short of letters in {@languages}. "
      match @splits {
        none => {}
        some([]) => "No split was found that helps, so try rewording a label or moving an item."
        some(_) => "Fold one of these runs into a submenu. The counts are over all languages."
      }
    </p>
    if @splits is some(splits) {
      for split in splits key split.items { <Suggestion split={split}/> }
    } else {
      <button
        class="small"
        aria-label="Suggest splits for {@name}"
        on.click={@asked_for[crowding.menu] = splits_of(crowding.menu)}
      >
        "Suggest splits"
      </button>
    }
  </article>
}

view Suggestion(split: Split) {
  <button
    class="plain suggestion"
    on.pointerenter={@considered = split}
    on.pointerleave={@considered = none}
    on.focus={@considered = split}
    on.blur={@considered = none}
    on.click={fold(split.items, event.click_count)}
  >
    <Icon name={icons.scissors}/>
    <span>
      <strong>{describe_run(split.items)}</strong>
      <small>{describe_effect(split)}</small>
      for at, language in split.outcome.design.draft.languages if split.more_without_keys[at] > 0 {
        count = split.more_without_keys[at].with_noun("more command", "more commands")
        <small class="loss">"Leaves {count} without keys in {language.name}"</small>
      }
    </span>
  </button>
}

// Another suggestion may slide under the pointer, and mustn't take the second half of a double
// click.
fn fold(items: List<Id>, click_count: Int) {
  if click_count <= 1 { workspace.make(:fold(items)) }
}

fn describe_run(items: [Id]) -> Text {
  labels = items
    .map(item => workspace.draft.label(item, workspace.language))
    .filter(label => not label.is_empty())
  if labels.size <= 3 { return labels.join(", ") }
  "{labels[0]} to {labels[labels.size - 1]} ({labels.size} items)"
}

fn describe_effect(split: Split) -> Text {
  gain = "Fills {split.relieved.with_noun("missing letter", "missing letters")}"
  cost = if split.taken_away == 0 {
    "no familiar sequence"
  } else {
    split.taken_away.with_noun("familiar sequence", "familiar sequences")
  }

  wins = if split.won_back == 0 { "" } else { " and wins back {split.won_back}" }
  "{gain}, costs {cost}{wins}"
}
