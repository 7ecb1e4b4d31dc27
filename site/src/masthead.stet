// The page's title, and the buttons that act on the whole design.
import icons { Icon }
import widgets/dialog
import widgets/toasts
import ./design_menu { DesignMenu }
import ./rules/changes { disturbed }
import ./rules/habits { misleading_keys }
import ./workspace

pub view Masthead() {
  <header class="masthead">
    <h1><u>"A"</u>" " <u>"L"</u>"etter for " <u>"E"</u>"very " <u>"C"</u>"ommand"</h1>
    <p class="tagline">"Menu keys in every language, without breaking people's habits"</p>
    <div class="actions">
      <button
        class="ghost icon"
        aria-label="Undo edit"
        data-tip="Undo"
        disabled={not workspace.can_undo}
        on.click={workspace.undo()}
      >
        <Icon name={icons.undo_2}/>
      </button>
      <button
        class="ghost icon"
        aria-label="Redo edit"
        data-tip="Redo"
        disabled={not workspace.can_redo}
        on.click={workspace.redo()}
      >
        <Icon name={icons.redo_2}/>
      </button>
      <DesignMenu/>
      <button class="primary" disabled={workspace.draft.items.is_empty()} on.click={ship()}>
        "Ship release {Int(workspace.draft.release) + 1}"
      </button>
    </div>
  </header>
}

action ship() {
  skip if running

  release = Int(workspace.draft.release) + 1
  changed = workspace.keymaps.sum(
    keymap => disturbed(keymap).size + misleading_keys(workspace.draft, keymap).size
  )
  missing = workspace.keymaps.sum(keymap => keymap.unlettered().size)
  detail = "Today's sequences become the familiar ones, which later edits will disturb as little as they can. Over all languages, this release changes {changed.with_noun("familiar sequence", "familiar sequences")} and is missing {missing.with_noun("letter", "letters")}."
  if await dialog.confirm("Ship release {release}?", detail: detail, accept: "Ship it") {
    if workspace.make(:ship) {
      toasts.show("Release {workspace.draft.release} is shipped.", kind: :success)
    }
  }
}
