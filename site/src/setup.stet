// The dialogs that list a design's languages and its switches.
import icons { Icon }
import widgets/dialog
import ./fields { EditField }
import ./rules/draft { Switch }
import ./rules/edits { Edit }
import ./rules/rows { Id }
import ./workspace

pub table Topic | title: Str {
  languages     | "Languages"
  switches      | "Switches"
}

var topic: Topic? = none

pub fn open(chosen: Topic) { @topic = chosen }

pub view SetupDialog() {
  shown = @topic else return

  <dialog.Dialog class="setup" aria-label={shown.title} on.close={@topic = none}>
    <h2>{shown.title}</h2>
    match shown {
      :languages => <Languages/>
      :switches => <Switches/>
    }
    <footer><button on.click={@topic = none}>"Done"</button></footer>
  </dialog.Dialog>
}

view Languages() {
  <p class="muted">
    "Each language gets its own letters. The first one's labels stand in for any that aren't translated."
  </p>
  for at, language in workspace.draft.languages {
    <Named
      id={language.id}
      name={language.name}
      removal={if at == 0 { none } else { Edit.remove_language(language.id) }}
    />
  }
  <NewName what="language" on.add={workspace.make(:add_language(value))}/>
}

view Switches() {
  <p class="muted">
    "A switch is something in your app that's in one state at a time, such as what's selected. Items that are shown in different states never meet, so they can share a letter."
  </p>
  for switch in workspace.draft.switches { <SwitchCard switch={switch}/> }
  <NewName what="switch" on.add={workspace.make(:add_switch(value, ["On", "Off"]))}/>
}

view SwitchCard(switch: Switch) {
  <div class="switch">
    <Named id={switch.id} name={switch.name} removal={Edit.remove_switch_or_state(switch.id)}/>
    <div class="switch-states">
      for state in switch.states {
        // With one state left, a switch would keep nothing apart.
        removal = if switch.states.size > 2 {
          some(Edit.remove_switch_or_state(state.id))
        } else {
          none
        }
        <Named id={state.id} name={state.name} removal={removal}/>
      }
      <NewName what="state of {switch.name}" on.add={workspace.make(:add_state(switch.id, value))}/>
    </div>
  </div>
}

fn rename(id: Id, name: Text) -> Edit { :rename(id, name) }

view Named(id: Id, name: Str, removal: Edit?) {
  <div class="named">
    <EditField aria-label="Name of {name}" saved={name} edit_for={rename(id, _)}/>
    if removal is some(change) {
      <button
        class="ghost icon"
        aria-label="Remove {name}"
        data-tip="Remove"
        on.click={workspace.make(change)}
      >
        <Icon name={icons.trash_2}/>
      </button>
    }
  </div>
}

view NewName(what: Str, on.add: Text) {
  var name = ""

  fn add() {
    on.add(@name)
    @name = ""
  }

  <form class="named" on.submit={add()}>
    <input
      aria-label="New {what}"
      placeholder="New {what}"
      dir="auto"
      autocomplete="off"
      value={edit @name}
    />
    <button class="icon" aria-label="Add {what}" data-tip="Add" disabled={@name.is_blank()}>
      <Icon name={icons.plus}/>
    </button>
  </form>
}
