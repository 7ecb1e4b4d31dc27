import icons { Icon }
import widgets/dialog
import widgets/shortcuts
import widgets/tabs
import widgets/toasts
import widgets/tooltips
import ./adding { AddMenu }
import ./board { Board }
import ./design_menu { DesignDialogs }
import ./files { UnreadableNotice }
import ./inspector { Inspector }
import ./masthead { Masthead }
import ./overview { Overview }
import ./preview
import ./rehearsal { Rehearsal }
import ./replacing
import ./report { Report }
import ./setup
import ./workspace

// The design only changes by an edit, which keeps the pins, or by Undo, Redo or loading another.
claim never uses workspace.replace_design except [workspace.attempt, replacing.load]
claim never uses Storage.set except [workspace.replace_design, workspace.undo, workspace.redo]

// Another is only loaded if no work would be lost, or from the dialog that asks.
claim never uses replacing.load except [replacing.offer, replacing.ReplaceDialog]

table Screen | title: Str {
  menus      | "Menus"
  overview   | "All languages"
  rehearsal  | "Try it"
}

type Shortcut = undo | redo

const commands = [
  shortcuts.Command { id: Shortcut.undo, label: "Undo", keys: "mod+z" },
  shortcuts.Command { id: Shortcut.redo, label: "Redo", keys: "mod+shift+z" },
  shortcuts.Command { id: Shortcut.redo, label: "Redo", keys: "mod+y" },
]

view Page() {
  var listener = shortcuts.Listener()

  <div
    class="app"
    on.keydown={if @listener.press(event, commands) is some(shortcut) { run(shortcut) }}
  >
    <Masthead/>
    <Workbench/>
    <aside class="side" aria-label="Details">
      if preview.trial is some(trial) {
        <preview.DropPreview trial={trial}/>
      } else if workspace.selected is some(item) {
        <Inspector item={item} key={item.id}/>
      } else {
        <Report/>
      }
    </aside>
    <setup.SetupDialog/>
    <DesignDialogs/>
    <dialog.ConfirmDialog/>
    <toasts.ToastList/>
    <tooltips.Tooltips/>
  </div>
}

view Workbench() {
  var screen = Screen.menus

  <main>
    <UnreadableNotice/>
    <div class="toolbar">
      <tabs.Tabs
        id="screens"
        aria-label="Screens"
        items={Screen.all}
        selected={@screen}
        on.select={@screen = value}
      >
        view label(screen) { {screen.title} }
      </tabs.Tabs>
      <LanguagePicker/>
      <button
        class="ghost icon"
        aria-label="Edit languages"
        data-tip="Edit languages"
        on.click={setup.open(:languages)}
      >
        <Icon name={icons.languages}/>
      </button>
      if @screen == :menus { <AddMenu/> }
    </div>
    <tabs.Panel id="screens" class="screen">
      match @screen {
        :menus => <Board/>
        :overview => <Overview/>
        :rehearsal => <Rehearsal/>
      }
    </tabs.Panel>
  </main>
}

fn run(shortcut: Shortcut) {
  match shortcut {
    :undo => workspace.undo()
    :redo => workspace.redo()
  }
}

view LanguagePicker() {
  <div class="segmented languages" role="group" aria-label="Language">
    for at, language in workspace.draft.languages {
      missing = workspace.keymaps[at].unlettered().size
      <button
        aria-label={language.name}
        aria-pressed={language.id == workspace.language}
        on.click={workspace.choose_language(language.id)}
      >
        {language.name}
        if missing > 0 {
          <span class="count" data-tip="{missing} without a letter">"{missing}"</span>
        }
      </button>
    }
  </div>
}
