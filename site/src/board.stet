// Every menu at once, hanging open from its menu bar. A submenu is drawn below the menu it's in.
import icons { Icon }
import ./parts { Keys, Label }
import ./rules/changes { is_disturbed }
import ./rules/draft { Item }
import ./workspace

pub view Board() {
  <div class="board">
    for menu in workspace.draft.children(none) {
      <section class="strand">
        <h2 class="bar-title"><Line item={menu}/></h2>
        <Card menu={menu}/>
        for inner in workspace.draft.items_below(menu.id) if inner.kind == :menu {
          <h3 class="submenu-title">{workspace.draft.path(inner.id, workspace.language)}</h3>
          <Card menu={inner}/>
        }
      </section>
    }
  </div>
}

view Card(menu: Item) {
  <div class="menu">
    <ul aria-label={workspace.draft.path(menu.id, workspace.language)}>
      for item in workspace.draft.children(menu.id) { <li><Line item={item}/></li> }
    </ul>
  </div>
}

view Line(item: Item) {
  if item.kind == :divider {
    <hr/>
  } else {
    <div
      class="line"
      class.unlettered={workspace.keymap.letter(item.id) is none}
      class.disturbed={
        workspace.keymap.row(item.id) is some(row) and is_disturbed(row, workspace.keymap)
      }
      class.untranslated={not workspace.draft.is_translated(item.id, workspace.language)}
    >
      <Label parts={workspace.keymap.underlined(item.id)}/>
      if item.kind == :menu and item.parent is not none { <Icon name={icons.chevron_right}/> }
      if workspace.keymap.row(item.id)?.pin is not none {
        <span class="pin" role="img" aria-label="pinned"><Icon name={icons.pin}/></span>
      }
      if item.condition is some(condition) {
        <small class="when">{workspace.draft.state_names(condition)}</small>
      }
      <Keys sequence={workspace.keymap.sequences.get(item.id)}/>
    </div>
  }
}
