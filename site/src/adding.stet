// The fields that add to a menu, and to the menu bar.
import icons { Icon }
import ./rules/draft { Kind }
import ./rules/rows { Id }
import ./workspace

// Enter adds a command, and leaves the field ready for the next.
pub view AddItem(menu: Id) {
  var label = ""
  live path = workspace.draft.path(menu, workspace.language)

  fn add(kind: Kind) {
    if @label.is_blank() { return }
    if workspace.make(:add(menu, kind, @label, workspace.language)) { @label = "" }
    Window.focus("add-to-{menu}")
  }

  <form class="add" on.submit={add(:command)}>
    <input
      id="add-to-{menu}"
      aria-label="Add to {@path}"
      placeholder="+ Add…"
      dir="auto"
      autocomplete="off"
      value={edit @label}
    />
    if @label.is_blank() {
      <button
        type="button"
        class="ghost icon small"
        aria-label="Add a divider to {@path}"
        data-tip="Add a divider"
        on.click={workspace.make(:add(menu, :divider, "", workspace.language))}
      >
        <Icon name={icons.separator_horizontal}/>
      </button>
    } else {
      <div class="row">
        <button class="small">"Add command"</button>
        <button type="button" class="small ghost" on.click={add(:menu)}>"Add submenu"</button>
      </div>
    }
  </form>
}

pub view AddMenu() {
  var label = ""

  fn add() {
    id = workspace.draft.next_id
    if not workspace.make(:add(none, :menu, @label, workspace.language)) { return }
    @label = ""
    Window.focus("add-to-{id}")
  }

  <form class="add-menu" on.submit={add()}>
    <input
      aria-label="New menu"
      placeholder="New menu"
      dir="auto"
      autocomplete="off"
      value={edit @label}
    />
    <button class="icon" aria-label="Add menu" data-tip="Add menu" disabled={@label.is_blank()}>
      <Icon name={icons.plus}/>
    </button>
  </form>
}
