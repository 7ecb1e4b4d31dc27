// The inspector's fields for when an item is shown.
import ./rules/draft { Item, Switch }
import ./rules/rows { Condition, Id }
import ./setup
import ./workspace

pub view ConditionFields(item: Item) {
  live switch = workspace.draft.switches.first_where(it => it.id == item.condition?.switch)

  // The item starts out shown in every state, and the person unticks the ones that it's hidden in.
  fn depend_on(id: Id?) {
    chosen: read Switch? = workspace.draft.switches.first_where(it => it.id == id)
    condition =
      chosen.map(it => Condition { switch: it.id, states: it.states.map(state => state.id) })
    workspace.make(:set_condition(item.id, condition))
  }

  <label>
    "Shown"
    <select
      value={@switch.map(it => "{it.id}") else "always"}
      on.change={depend_on(value.to_int())}
    >
      <option value="always">"Always"</option>
      for choice in workspace.draft.switches {
        <option value="{choice.id}">"Depending on {choice.name}"</option>
      }
    </select>
  </label>
  <div class="states">
    if @switch is some(chosen) and item.condition is some(condition) {
      <StateBoxes item={item.id} switch={chosen} condition={condition}/>
    } else {
      <small class="muted">"Items that are never shown together can share a letter."</small>
    }
    <button class="link" on.click={setup.open(:switches)}>"Edit switches"</button>
  </div>
}

view StateBoxes(item: Id, switch: Switch, condition: Condition) {
  fn set_shown(state: Id, is_shown: Bool) {
    states = switch.states
      .map(it => it.id)
      .filter(id => if id == state { is_shown } else { condition.states.has(id) })
    workspace.make(:set_condition(item, Condition { ..condition, states }))
  }

  for state in switch.states {
    <label>
      <input
        type="checkbox"
        checked={condition.states.has(state.id)}
        on.change={set_shown(state.id, checked)}
      />
      {state.name}
    </label>
  }
}
