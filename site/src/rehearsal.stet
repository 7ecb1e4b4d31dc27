// A pretend window whose menus work, so that a designer can feel the sequences under their fingers.
import icons { Icon }
import widgets/menus
import ./parts { Keys, Label }
import ./rules/draft { Item }
import ./rules/letters { Letter, letter_of }
import ./rules/rows { Id, is_shown }
import ./workspace

var chosen_states = Map<Id, Id>()
var last_run: Id? = none

// Each switch is in its first state, unless another that still exists has been chosen.
live situation = Map.of(workspace.draft.switches, switch => {
  chosen = switch.states.first_where(state => state.id == @chosen_states.get(switch.id))?.id
  (switch.id, chosen else switch.states.first()?.id else switch.id)
})

fn visible_in(menu: Id?) -> List<Item> {
  workspace.draft.children(menu).filter(item => is_shown(item.condition, @situation))
}

fn shortcut_of(item: Item) -> Text? { workspace.keymap.letter(item.id).map(letter => "{letter}") }

fn typed_letter(key: KeyEvent) -> Letter? {
  [character] = key.key.char_list() else return none
  if key.ctrl or key.meta { none } else { letter_of(character) }
}

fn item_with(letter: Letter, menu: Id?) -> Id? {
  visible_in(menu).first_where(item => workspace.keymap.letter(item.id) == letter)?.id
}

fn press_on_bar(key: KeyEvent) {
  menu = item_with(typed_letter(key) else return, none) else return
  key.prevent_default()
  menus.open_menu("try-{menu}")
}

// No character but a space is left to the widget. It has its own idea of which are one key, sends
// them to the menu that has the focus, and takes a wrong one for the start of a search.
fn press_in_menu(key: KeyEvent) {
  if key.key.char_count() != 1 or key.key == " " or key.ctrl or key.meta { return }
  key.stop_propagation()
  key.prevent_default()
  item = item_with(typed_letter(key) else return, innermost_open_menu()) else return
  Window.focus_match("#try-{item}", 0)
  Window.click_match("#try-{item}", 0)
}

fn innermost_open_menu() -> Id? {
  (id, _) = try Window.find(`[id^="try-"][aria-expanded="true"]`, "id").last()
  (try id.strip_prefix("try-")).to_int()
}

// The mouse leaves the focus on a menu's box, where its items don't hear the keys.
fn focus_an_item() { Window.focus_match(`[role="menu"]:focus [id^="try-"]`, 0) }

pub view Rehearsal() {
  <div class="rehearsal">
    <div
      class="window"
      id="window"
      role="group"
      aria-label="Practice window"
      tabindex="0"
      on.keydown={press_on_bar(event)}
      on.focusin={focus_an_item()}
    >
      <div class="window-bar">
        for menu in visible_in(none) {
          <menus.Menu id="try-{menu.id}" class="ghost" popup_class="practice-menu">
            view label() { <Label parts={workspace.keymap.underlined(menu.id)}/> }
            <Entries menu={menu.id}/>
          </menus.Menu>
        }
      </div>
      <div class="window-body" role="status"><LastRun/></div>
    </div>
    <div class="row">
      for switch in workspace.draft.switches {
        <span class="muted">{switch.name}</span>
        <div class="segmented" role="group" aria-label={switch.name}>
          for state in switch.states {
            <button
              aria-pressed={@situation.get(switch.id) == state.id}
              on.click={choose_state(switch.id, state.id)}
            >
              {state.name}
            </button>
          }
        </div>
      }
    </div>
  </div>
}

fn choose_state(switch: Id, state: Id) {
  @chosen_states[switch] = state
  Window.focus("window")
}

view Entries(menu: Id) {
  for item in visible_in(menu) {
    match item.kind {
      :divider => <hr/>
      :command => <menus.MenuItem
        id="try-{item.id}"
        aria-keyshortcuts={shortcut_of(item)}
        on.keydown={press_in_menu(event)}
        on.click={@last_run = item.id}
      >
        <Label parts={workspace.keymap.underlined(item.id)}/>
      </menus.MenuItem>
      :menu => <menus.Submenu
        id="try-{item.id}"
        aria-keyshortcuts={shortcut_of(item)}
        on.keydown={press_in_menu(event)}
        popup_class="practice-menu"
      >
        view label() { <Label parts={workspace.keymap.underlined(item.id)}/> }
        <Entries menu={item.id}/>
      </menus.Submenu>
    }
  }
}

view LastRun() {
  if @last_run is some(item) and workspace.keymap.row(item) is not none {
    <Keys sequence={workspace.keymap.sequences.get(item)}/>
    <p class="ran">{workspace.draft.path(item, workspace.language)}</p>
  } else {
    <Icon name={icons.keyboard}/>
  }
  <p class="when-focused">"Type the underlined letters, one after another. Escape backs out."</p>
  <p class="when-blurred">"Click here, and then type the underlined letters."</p>
}
