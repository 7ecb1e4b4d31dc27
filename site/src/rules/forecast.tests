import ./draft { Cell }
import ./helpers {
  cell_of, change, english, german, id_of, starting_design, starting_outline, translations, update,
}
import ./keymap { keymaps_of }
import ./outline { read_outline }

fn forecast_for(design: Design, merge: Merge) -> Forecast {
  forecast(design, keymaps_of(design), merge)
}

// Each broken pin's item, letter, language and line, and then why.
fn pins_named(design: Design, merge: Merge) -> List<Text> {
  seen = forecast_for(design, merge)
  :barred(pins) = seen.verdict else return []
  pins.map(pin => {
    item = design.draft.label(pin.cell.item, english)
    reasons = pin.faults.map(fault => match fault {
      :not_in_label => "label"
      :not_offered => "offer"
      :clash(rivals) => rivals.map(rival => design.draft.label(rival, english)).join(", ")
    })

    place = "{design.draft.language_name(pin.cell.language)} {seen.lines[pin.cell.item]}"
    "{item} {pin.letter} {place}: {reasons.join(", ")}"
  })
}

// For each language, its changed sequences and then how many commands have none.
fn keys_named(design: Design, merge: Merge) -> List<Text> {
  :allowed(languages) = forecast_for(design, merge).verdict else panic("it's allowed")
  languages.map(keys => {
    changes = keys.changes.map(it => "{it.before else "?"}>{it.after else "?"}")
    (changes + ["{keys.without_keys}"]).join(" ")
  })
}

test "every pin whose label would lose its letter is named" {
  design = starting_design()
  outline = "English | Deutsch\nFile | Ablage\n  Print | Ausgabe\nView\n  Zoom | Lupe"
  expect pins_named(design, translations(design, outline))
    == ["Print D Deutsch 3: label", "Zoom Z Deutsch 5: label"]
}

test "both pins of a clash are named, unless a switch keeps their items apart" {
  var design = starting_design()
  for label in ["Options", "Zoom"] { change(edit design, :pin(cell_of(design, label), 'O')) }
  for label in ["Show Grid", "Hide Grid"] { change(edit design, :pin(cell_of(design, label), 'G')) }
  outline = "English\nFile\n  New\nView\n  Show Grid\n  Hide Grid\n  Zoom\n\n  Options"
  expect pins_named(design, update(design, outline))
    == ["Zoom O English 7: Options", "Options O English 9: Zoom"]
  expect pins_named(design, update(design, outline.replace("  Zoom\n", ""))).is_empty()
}

test "a rewording breaks a pin in a language that falls back on it" {
  var design = read_outline("English | Deutsch\nFile\n  New")
  change(edit design, :pin(Cell { item: id_of(design, "New"), language: german }, 'W'))
  pairs = [(3, "New")]
  expect pins_named(design, update(design, "English\nFile\n  Create", pairs: pairs))
    == ["New W Deutsch 3: label"]
  expect pins_named(
    design,
    update(design, "English | Deutsch\nFile\n  Create | Entwurf", pairs: pairs),
  ).is_empty()
}

test "the sequences that change are those of kept items, and every keyless command is counted" {
  design = starting_design()
  outline = "English | 中文\nFile\n  New\n  N | 新\nTools | 工具\n  Options\n  Print"

  // New is pinned to N in English, but in Deutsch it makes way. No key types the Chinese labels.
  expect keys_named(design, update(design, outline))
    == ["FP>TP FO>TO 1", "DN>DE DD>TD DO>TO 0", "3"]
}

test "lines that match nothing are skipped, but dividers don't count" {
  design = starting_design()
  outline = "English\nView\n  Scan\n  ---\n\nHelp\n  Print"
  seen = forecast_for(design, translations(design, outline))
  expect seen.skipped.map(line => line.number) == [3, 6] and seen.changes_nothing
  expect forecast_for(design, update(design, outline)).skipped.is_empty()
  expect forecast_for(design, update(design, starting_outline)).changes_nothing
}

test "a design that has run out of ids is refused for that" {
  design = Design(Draft { ..starting_design().draft, next_id: 1 << 53 })
  expect forecast_for(design, update(design, "English\nHelp")).verdict is :refused(:damaged)
}
