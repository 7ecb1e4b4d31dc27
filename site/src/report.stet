// How the chosen language stands: who has no letter and why, and what has changed since the
// release.
import widgets/toasts
import ./crowding { CrowdedMenus }
import ./parts { Keys, Label, Shift, What }
import ./rules/borrowing { borrow_letters, wanted_by, with_letter }
import ./rules/changes { Change, Tally, disturbed, summarize }
import ./rules/habits { hijackers, misleading_keys }
import ./rules/letters { Letter }
import ./rules/rows { Row }
import ./rules/zones { cut_shortcut }
import ./workspace

pub view Report() {
  live summary = summarize(workspace.keymap)

  <dl class="figures">
    <Figure name="commands have keys" tally={@summary.reachable}/>
    if workspace.draft.release > 0 {
      <Figure name="familiar sequences kept" tally={@summary.kept}/>
    }
    <Figure name="letters begin a word" tally={@summary.at_word_start}/>
  </dl>
  if not workspace.keymap.is_cheapest {
    <p class="alert warning">
      "One menu has too many ways of sharing letters to try them all. These letters keep every rule, but there may be better ones."
    </p>
  }
  <Unlettered/>
  <CrowdedMenus/>
  <SinceRelease/>
}

view Figure(name: Str, tally: Tally) {
  <div>
    <dt>{name}</dt>
    <dd><strong>"{tally.count}"</strong>" of {tally.out_of}"</dd>
  </div>
}

live first_language_name = workspace.draft.languages[0].name

// The button goes when it's pressed, and leaves the focus on the section.
view Unlettered() {
  live rows = workspace.keymap.unlettered()
  live gains = borrow_letters(
    workspace.design,
    workspace.language_position,
    workspace.keymaps[0],
    workspace.keymap,
  ).letters

  <section tabindex="-1">
    <h2>"Without a letter"</h2>
    if not @gains.is_empty() {
      <button class="borrow" on.click={add_letters(@gains.size)}>
        "Add the letters from {@first_language_name}"
      </button>
    }
    if @rows.is_empty() {
      <p class="muted">"Nothing is missing a letter in {workspace.language_name}."</p>
    }
    for row in @rows key row.id { <ShutOut row={row} gain={@gains.get(row.id)}/> }
  </section>
}

fn add_letters(count: Size) {
  if not workspace.make(:borrow_letters(workspace.language)) { return }

  left = workspace.keymap.unlettered().size
  rest = if left == 0 {
    "No item is still without a letter"
  } else {
    "{left.with_noun("item still has", "items still have")} no letter"
  }

  toasts.show(
    "{count.with_noun("label", "labels")} changed. {rest} in {workspace.language_name}.",
    kind: :success,
    duration: 8s,
  )
}

// `gain` is the letter that the button would add to its label.
view ShutOut(row: Row, gain: Letter?) {
  live rivalries = workspace.keymap.rivalries(row.id)
  live inside = workspace.draft.items_below(row.id).count(item => item.kind == :command)

  <article class="shut-out">
    <h3>
      <button class="link" on.click={workspace.select(row.id)}>
        {workspace.draft.path(row.id, workspace.language)}
      </button>
    </h3>
    <p>
      if @rivalries.is_empty() {
        (words, shortcut) = cut_shortcut(row.label)
        example = gain.map(letter => with_letter(row.label, letter)) else "{words} (A){shortcut}"
        "Its label has no letter that one key can type. Add one, as in “{example}”."
        if gain is none and wanted_by(row, workspace.keymaps[0]) is some(letter) {
          " A rival needs {letter}, its letter in {@first_language_name}, so choose another."
        }
      } else {
        "Rivals hold every letter of its label."
      }
      if @inside > 0 {
        " That leaves {@inside.with_noun("command", "commands")} inside it without keys."
      }
    </p>
    <ul class="rivals">
      for rivalry in @rivalries key rivalry.letter {
        <li>
          <Keys sequence="{rivalry.letter}"/>
          <div>
            for rival in rivalry.rivals key rival.id { <Rival rival={rival}/> }
          </div>
        </li>
      }
    </ul>
  </article>
}

view Rival(rival: Row) {
  <div class="rival">
    <Label parts={workspace.keymap.underlined(rival.id)}/>
    if rival.pin is not none { <small>" pinned"</small> }
  </div>
}

view SinceRelease() {
  live changes = disturbed(workspace.keymap)
  live gone = misleading_keys(workspace.draft, workspace.keymap)
  live release = workspace.draft.release

  <section>
    <h2>
      if @release == 0 { "Familiar sequences" } else { "Changed since release {@release}" }
    </h2>
    if @release == 0 {
      <p class="muted">"There are none until your first release. After that, they're defended."</p>
    } else if @changes.is_empty() and @gone.is_empty() {
      <p class="muted">"No familiar sequence has changed in {workspace.language_name}."</p>
    }
    <ul class="changes">
      for command in @gone {
        <LostKeys
          path={command.path}
          remark="Gone"
          reached={command.reached}
          before={command.keys}
          after={none}
        />
      }
      for change in @changes { <Disturbance change={change}/> }
    </ul>
  </section>
}

view Disturbance(change: Change) {
  live uses = workspace.keymap.row(change.item)?.uses else 0

  <LostKeys
    path={workspace.draft.path(change.item, workspace.language)}
    remark="{@uses.with_commas()} {if @uses == 1 { "use" } else { "uses" }}"
    reached={hijackers(workspace.keymap, change.item)}
    before={change.before}
    after={change.after}
  />
}

// `reached` has what the old keys reach instead, if anything.
view LostKeys(path: Str, remark: Str, reached: [Row], before: Str?, after: Str?) {
  live labels = reached.map(row => row.label).join(" or ")
  live warning = if reached.is_empty() { "" } else { " · the old keys now reach {@labels}" }

  <li>
    <What name={path} note="{remark}{@warning}"/>
    <Shift before={before} after={after}/>
  </li>
}
