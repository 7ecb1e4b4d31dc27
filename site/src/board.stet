// Every menu at once, hanging open from its menu bar. A submenu is drawn below the menu it's in.
import icons { Icon }
import extra/sortable
import ./adding { AddItem }
import ./crowding
import ./moving
import ./parts { Keys, Label }
import ./preview
import ./prompts
import ./replacing { load_sample }
import ./rules/changes { is_disturbed }
import ./rules/draft { Item }
import ./workspace

pub view Board() {
  <div class="board">
    if workspace.draft.items.is_empty() { <NoMenus/> }
    for menu in workspace.draft.children(none) {
      <section class="strand">
        <h2 class="bar-title"><Line item={menu}/></h2>
        <Card menu={menu}/>
        for inner in workspace.draft.items_below(menu.id) if inner.kind == :menu {
          <h3 class="submenu-title">{workspace.draft.path(inner.id, workspace.language)}</h3>
          <Card menu={inner}/>
        }
      </section>
    }
  </div>
  <Legend/>
}

view Legend() {
  <ul class="legend">
    <li class="advice">
      "Click an item to edit it or pin its letter. Drag it to see which keys would change."
    </li>
    <li><span class="swatch changed"></span>"Keys changed"</li>
    <li><span class="swatch lost"></span>"No letter"</li>
    <li><span class="pin"><Icon name={icons.pin}/></span>"Pinned"</li>
    <li><span class="swatch sometimes"></span>"Shown at times"</li>
  </ul>
}

view NoMenus() {
  <div class="empty">
    <h2>"No menus yet"</h2>
    <p>"Name the first one under “New menu”, or bring in the ones that you have."</p>
    <div class="row">
      <button on.click={prompts.show(:outline)}>"Paste an outline"</button>
      <button on.click={load_sample()}>"See the sample"</button>
    </div>
  </div>
}

view Card(menu: Item) {
  list = moving.list_of(menu.id) else return

  <div class="menu">
    // A drag's preview takes the inspector's place, so a field there has to save what it holds
    // first. A mouse takes the focus from it, but a finger doesn't.
    <div on.touchstart={Window.focus("inspector")}>
      <sortable.Column
        board={moving.board}
        index={list}
        label={workspace.draft.path(menu.id, workspace.language)}
      >
        view row(item) { <Line item={item}/> }
      </sortable.Column>
    </div>
    <AddItem menu={menu.id}/>
  </div>
}

view Line(item: Item) {
  live is_selected = workspace.selected?.id == item.id
  live row = preview.keymap.row(item.id)

  <button
    id="item-{item.id}"
    class="plain line"
    class.unlettered={@row is not none and preview.keymap.letter(item.id) is none}
    class.disturbed={@row is some(shown) and is_disturbed(shown, preview.keymap)}
    class.proposed={
      preview.keymap.sequences.get(item.id) != workspace.keymap.sequences.get(item.id)
    }
    class.untranslated={not workspace.draft.is_translated(item.id, workspace.language)}
    aria-label={if item.kind == :divider { some("Divider") } else { none }}
    class.folding={crowding.considered?.items.has(item.id) else false}
    aria-pressed={@is_selected}
    on.click={
      workspace.select(if @is_selected { none } else { item.id })

      // A click that's made with a key has no count. The inspector is many presses of Tab away.
      if event.click_count == 0 { Window.focus("inspector") }
    }
  >
    if item.kind == :divider { <span class="divider"></span> } else { <Wording item={item}/> }
  </button>
}

view Wording(item: Item) {
  <span class="words">
    <Label parts={preview.keymap.underlined(item.id)}/>
    if item.kind == :menu and item.parent is not none { <Icon name={icons.chevron_right}/> }
    if preview.keymap.row(item.id)?.pin is not none {
      <span class="pin" role="img" aria-label="pinned"><Icon name={icons.pin}/></span>
    }
    if item.condition is some(condition) {
      <small class="when">{workspace.draft.state_names(condition)}</small>
    }
  </span>
  <Keys sequence={preview.keymap.sequences.get(item.id)}/>
}
