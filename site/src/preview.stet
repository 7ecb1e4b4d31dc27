// While an item is being dragged or a split considered, the page shows the letters as they would be
// afterward.
import ./crowding
import ./moving
import ./parts { Shift, What }
import ./rules/changes { Change }
import ./rules/rows { Row }
import ./rules/trial { Outcome, Trial, try_out }
import ./workspace

pub live trial: Trial? =
  moving.pending.map(change => try_out(workspace.design, workspace.keymaps, change))

pub live keymap = match @trial {
  some(:allowed(outcome)) => outcome.keymaps[workspace.language_position]
  some(:refused(_)) => workspace.keymap
  none => if crowding.considered is some(split) {
    split.outcome.keymaps[workspace.language_position]
  } else {
    workspace.keymap
  }
}

pub view DropPreview(trial: Trial) {
  <div class="preview" role="status">
    <h2>"If you drop it here"</h2>
    match trial {
      :refused(flaw) => <p class="alert danger">{flaw.explain(workspace.draft)}</p>
      :allowed(outcome) => <Consequences outcome={outcome}/>
    }
  </div>
}

// The language that's showing comes first.
view Consequences(outcome: Outcome) {
  live positions = List
    .filled_by(outcome.changes.size, at => Size(at))
    .filter(at => not outcome.changes[at].is_empty())
    .sorted_by(at => at != workspace.language_position)
  live total = outcome.changes.sum(changes => changes.size)

  <p class="verdict">
    if @total == 0 {
      "No key sequence changes, in any language."
    } else {
      "{@total.with_noun("key sequence changes", "key sequences change")}, in {@positions.size.with_noun("language", "languages")}."
    }
  </p>
  for at in @positions {
    <h3>{workspace.draft.languages[at].name}</h3>
    <ul class="changes">
      for change in outcome.changes[at] {
        if workspace.keymaps[at].row(change.item) is some(row) {
          <Consequence change={change} row={row}/>
        }
      }
    </ul>
  }
}

pub view Consequence(change: Change, row: Row) {
  <li>
    <What name={row.label}/>
    if change.after is none {
      <span class="tag lost">"loses its keys"</span>
    } else if row.is_familiar() and change.after == row.shipped {
      <span class="tag kept">"as released"</span>
    } else if change.before is none {
      <span class="tag kept">"gets keys"</span>
    } else if row.is_familiar() and change.before == row.shipped {
      <span class="tag changed">"was familiar"</span>
    }
    <Shift before={change.before} after={change.after}/>
  </li>
}
