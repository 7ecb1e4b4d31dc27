// The dialog that shows what merging an outline would do, and applies it. It's worked out from the
// design as it stands, so it follows another tab's saves.
import widgets/dialog
import widgets/toasts
import ./differences { Differences }
import ./prompts
import ./rules/forecast { Forecast, forecast }
import ./rules/merge { Merge, Way }
import ./rules/outline { Mistake, outline_for }
import ./rules/pins { BrokenPin }
import ./workspace

// Opens the preview, unless the outline has a mistake.
pub fn start_merge(text: Str, way: Way) fails Mistake {
  _ = outline_for(workspace.draft, text)
  prompts.show(:merge(text, way))
}

fn apply_merge(text: Str, merge: Merge) {
  if not workspace.make(:merge(merge)) { return }
  prompts.close()
  prompts.mark_as_used(text)
  toasts.show("The outline is merged. Undo takes it all back.")
}

// Another tab can rename the first language, so an outline may be refused after it was first read.
type Outlook = ready(Forecast) | refused(reason: Text)

fn outlook_for(text: Str, way: Way) -> Outlook {
  outline = outline_for(workspace.draft, text) catch mistake { return :refused(mistake.explain()) }
  seen = forecast(workspace.design, workspace.keymaps, Merge { way, outline }) catch flaw {
    return :refused(flaw.explain(workspace.draft))
  }

  :ready(seen)
}

// Neither a second press of Enter nor the rest of a double click is taken for Apply, so the focus
// starts on the lists.
pub view MergeDialog(text: Str, way: Way) {
  var chosen = way
  live outlook = outlook_for(text, @chosen)
  live can_apply =
    @outlook is :ready(seen) and seen.verdict is :allowed(_) and not seen.changes_nothing
  title = if way is :translations {
    "If you take its translations"
  } else {
    "If you update the menus"
  }

  <dialog.AlertDialog class="merge" aria-label={title} on.close={prompts.close()}>
    <h2>{title}</h2>
    match @outlook {
      :refused(reason) => <p class="alert danger" role="alert">{reason}</p>
      :ready(seen) => <Verdict seen={seen}/>
    }
    <div class="forecast" role="region" aria-label="What would change" tabindex="0" autofocus>
      if @outlook is :ready(seen) {
        <BrokenPins seen={seen}/>
        <Differences seen={seen} on.pairs={@chosen = :update(value)}/>
      }
    </div>
    <footer>
      <button class="ghost back" on.click={prompts.show(:outline)}>"Edit the outline"</button>
      <button on.click={prompts.close()}>"Cancel"</button>
      <button
        class="primary"
        disabled={not @can_apply}
        on.click={
          if event.click_count <= 1 and @outlook is :ready(seen) { apply_merge(text, seen.merge) }
        }
      >
        "Apply"
      </button>
    </footer>
  </dialog.AlertDialog>
}

// It stays in view, however far the lists are scrolled.
view Verdict(seen: Forecast) {
  match seen.verdict {
    :allowed(_) => if seen.changes_nothing {
      <p class="alert" role="status">"Nothing would change."</p>
    }
    :refused(flaw) => <p class="alert danger" role="alert">{flaw.explain(workspace.draft)}</p>
    :barred(pins) => <p class="alert danger" role="alert">
      "This can't be applied, since {pins.size.with_noun("pin", "pins")} couldn't survive it."
    </p>
  }
}

view BrokenPins(seen: Forecast) {
  :barred(pins) = seen.verdict else return

  <div class="barred">
    <ul>
      for pin in pins { <li>{explain(pin, seen)}</li> }
    </ul>
    <p class="muted">
      "Mend the outline, unpair or unpin, and you'll see which key sequences would change."
    </p>
  </div>
}

// Items go by the labels that they have now. Only a line can reword or move one, so it has a line.
fn explain(pin: BrokenPin, seen: Forecast) -> Text {
  (draft, first) = (workspace.draft, workspace.draft.first_language())
  (item, language) = (pin.cell.item, pin.cell.language)
  label = seen.after.label(item, language)
  reasons = pin.faults.map(fault => match fault {
    :not_in_label => "“{label}” has no {pin.letter}"
    :not_offered => "“{label}” doesn't offer {pin.letter}"
    :clash(rivals) => {
      names = rivals.map(rival => "“{draft.label(rival, first)}”").join(" and ")
      "it would be seen with {names}, also pinned to {pin.letter}"
    }
  })

  "Line {seen.lines[item]}: “{draft.label(item, first)}” is pinned to {pin.letter} in {draft.language_name(language)}, but {reasons.join(", and ")}."
}
