import icons { Icon }
import widgets/dialog
import widgets/shortcuts
import widgets/toasts
import ./adding { AddMenu }
import ./board { Board }
import ./files { FileDialogs }
import ./inspector { Inspector }
import ./masthead { Masthead }
import ./preview
import ./report { Report }
import ./setup
import ./workspace

type Shortcut = undo | redo

const commands = [
  shortcuts.Command { id: Shortcut.undo, label: "Undo", keys: "mod+z" },
  shortcuts.Command { id: Shortcut.redo, label: "Redo", keys: "mod+shift+z" },
  shortcuts.Command { id: Shortcut.redo, label: "Redo", keys: "mod+y" },
]

view Page() {
  var listener = shortcuts.Listener()

  <div
    class="app"
    on.keydown={if @listener.press(event, commands) is some(shortcut) { run(shortcut) }}
  >
    <Masthead/>
    <main>
      <div class="toolbar">
        <LanguagePicker/>
        <button class="ghost icon" aria-label="Edit languages" title="Edit languages" on.click={setup.open(:languages)}><Icon name={icons.languages}/></button>
        <AddMenu/>
      </div>
      <Board/>
    </main>
    <aside class="side" aria-label="Details">
      if preview.trial is some(trial) {
        <preview.DropPreview trial={trial}/>
      } else if workspace.selected is some(item) {
        <Inspector item={item} key={item.id}/>
      } else {
        <Report/>
      }
    </aside>
    <setup.SetupDialog/>
    <FileDialogs/>
    <dialog.ConfirmDialog/>
    <toasts.ToastList/>
  </div>
}

fn run(shortcut: Shortcut) {
  match shortcut {
    :undo => workspace.undo()
    :redo => workspace.redo()
  }
}

view LanguagePicker() {
  <div class="segmented languages" role="group" aria-label="Language">
    for at, language in workspace.draft.languages {
      missing = workspace.keymaps[at].unlettered().size
      <button
        aria-label={language.name}
        aria-pressed={language.id == workspace.language}
        on.click={workspace.choose_language(language.id)}
      >
        {language.name}
        if missing > 0 {
          <span class="count" title="{missing} without a letter">"{missing}"</span>
        }
      </button>
    }
  </div>
}
