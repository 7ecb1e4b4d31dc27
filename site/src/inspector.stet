// Everything about the item that's selected.
import icons { Icon }
import ./fields { EditField, UnsavedTyping }
import ./parts { Keys }
import ./rules/draft { Cell, Item }
import ./rules/edits { Edit, Move }
import ./rules/keymap { Rivalry }
import ./rules/letters { is_full_width_capital }
import ./rules/rows { Id }
import ./showing { ConditionFields }
import ./workspace

pub view Inspector(item: Item) {
  fn close() {
    workspace.select(none)
    Window.focus("item-{item.id}")
  }

  <div class="inspector" id="inspector" tabindex="-1">
    <header>
      <h2>
        if item.kind == :divider {
          "Divider"
        } else {
          {workspace.draft.path(item.id, workspace.language)}
        }
      </h2>
      <button class="ghost icon" aria-label="Close" on.click={close()}>
        <Icon name={icons.x}/>
      </button>
    </header>
    if item.kind != :divider {
      <LetterPicker cell={Cell { item: item.id, language: workspace.language }}/>
      <Labels item={item.id}/>
    }
    <section class="settings">
      if item.kind == :command { <UsesField item={item}/> }
      <Placement item={item}/>
      if item.kind != :divider { <ConditionFields item={item}/> }
    </section>
    <DeleteButton item={item}/>
  </div>
}

view LetterPicker(cell: Cell) {
  live rivalries = workspace.keymap.rivalries(cell.item)
  live pin = workspace.draft.pins.get(cell)
  live unoffered_pin = if @rivalries.any(rivalry => rivalry.letter == @pin) { none } else { @pin }

  <section>
    <h3>"Its letter in {workspace.language_name}"</h3>
    <p class="muted">
      if @unoffered_pin is some(letter) {
        fault = if is_full_width_capital(letter) {
          "no one key types"
        } else {
          "its label doesn't offer"
        }
        "It's pinned to {letter}, but {fault} {letter}. Press it to unpin it, and it won't be offered again."
      } else if @rivalries.is_empty() {
        "Its label has no letter that one key can type."
      } else if @pin is some(letter) {
        "{letter} is pinned, so it won't change. Press it again to unpin it."
      } else {
        "Press a letter to pin it. A rival that holds it makes way, unless it's pinned too."
      }
    </p>
    <div class="picker">
      for rivalry in @rivalries key rivalry.letter {
        <LetterButton cell={cell} rivalry={rivalry} is_pinned={@pin == rivalry.letter}/>
      }
      // It's last, so that no other letter slides under a double click when it goes.
      if @unoffered_pin is some(letter) {
        <LetterButton cell={cell} rivalry={Rivalry { letter, rivals: [] }} is_pinned={true}/>
      }
    </div>
  </section>
}

view LetterButton(cell: Cell, rivalry: Rivalry, is_pinned: Bool) {
  live is_current = workspace.keymap.letter(cell.item) == rivalry.letter
  live holders = rivalry.rivals.map(rival => rival.label).join(", ")
  live note = if is_pinned {
    "pinned"
  } else if @is_current {
    "in use"
  } else if @holders.is_empty() {
    "free"
  } else {
    @holders
  }

  <button
    class="plain"
    class.current={@is_current}
    class.held={not @holders.is_empty()}
    aria-label="Pin {rivalry.letter}"
    aria-pressed={is_pinned}
    data-tip={@note}
    on.click={workspace.make(:pin(cell, if is_pinned { none } else { rivalry.letter }))}
  >
    <strong>"{rivalry.letter}"</strong>
    <small>{@note}</small>
  </button>
}

fn relabel(cell: Cell, label: Text) -> Edit { :relabel(cell, label) }

view Labels(item: Id) {
  <section class="labels">
    <h3>"Labels"</h3>
    for at, language in workspace.draft.languages {
      cell = Cell { item, language: language.id }
      <div class="translation">
        <span>{language.name}</span>
        <Keys sequence={workspace.keymaps[at].sequences.get(item)}/>
        <EditField
          aria-label="Label in {language.name}"
          saved={workspace.draft.labels.get(cell) else ""}
          placeholder={workspace.draft.label(item, workspace.draft.first_language())}
          edit_for={relabel(cell, _)}
        />
      </div>
    }
  </section>
}

view UsesField(item: Item) {
  var is_typing = false

  <label
    on.input={@is_typing = true}
    on.change={@is_typing = false}
    on.focusout={@is_typing = false}
  >
    "Uses"
    <input
      inputmode="numeric"
      value={item.uses}
      on.change={workspace.make(:set_uses(item.id, value))}
    />
  </label>
  if @is_typing { <UnsavedTyping/> }
}

view Placement(item: Item) {
  live inside = [item.id] + workspace.draft.items_below(item.id).map(inner => inner.id)
  live menus =
    workspace.draft.items_below(none).filter(it => it.kind == :menu and not @inside.has(it.id))

  <label>
    "Inside"
    <select
      value={item.parent.map(id => "{id}") else "bar"}
      on.change={workspace.make(:move(Move { item: item.id, parent: value.to_int() }))}
    >
      if item.kind == :menu { <option value="bar">"The menu bar"</option> }
      for menu in @menus {
        <option value="{menu.id}">{workspace.draft.path(menu.id, workspace.language)}</option>
      }
    </select>
  </label>
  if item.parent is none { <BarOrder menu={item.id}/> }
}

// The menu bar can't be dragged, so its menus move a step at a time.
view BarOrder(menu: Id) {
  live bar = workspace.draft.children(none).map(item => item.id)
  live at = Int(@bar.find(menu) else 0)

  fn move_before(position: Int) {
    workspace.make(:move(Move { item: menu, parent: none, before: @bar.get(position) }))
  }

  <span>"Order"</span>
  <div class="row">
    <button class="small" disabled={@at == 0} on.click={move_before(@at - 1)}>"Move left"</button>
    <button class="small" disabled={@at == @bar.size - 1} on.click={move_before(@at + 2)}>
      "Move right"
    </button>
  </div>
}

view DeleteButton(item: Item) {
  live inside = workspace.draft.items_below(item.id).count(inner => inner.kind != :divider)

  <button class="small delete" on.click={workspace.make(:remove(item.id))}>
    <Icon name={icons.trash_2}/>
    if @inside == 0 {
      "Delete"
    } else {
      "Delete, with the {@inside.with_noun("item", "items")} inside"
    }
  </button>
}
