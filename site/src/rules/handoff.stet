// The finished labels, in a form that a programmer can put into the app.
import csv
import ./draft { Draft }
import ./keymap { Keymap }
import ./letters { Underlined }

// Returns a row for each command and menu, with its marked label and its sequence in each language.
pub fn labels_as_csv(draft: Draft, keymaps: [Keymap]) -> Text {
  var sheet = csv.Writer.for_people(',')
  sheet.write_row(
    ["Item"] + draft.languages.flat_map(language => [language.name, "{language.name} keys"])
  )
  for item in draft.items_below(none) {
    if item.kind == :divider { continue }
    sheet.write_cell(draft.path(item.id, draft.first_language()))
    for keymap in keymaps {
      sheet.write_cell(with_ampersand(keymap.underlined(item.id)))
      sheet.write_cell(keymap.sequences.get(item.id) else "")
    }

    sheet.end_row()
  }

  sheet.take_text()
}

// Windows, Qt and wxWidgets all underline the letter after an &, and show && as a plain one.
fn with_ampersand(label: Underlined) -> Text {
  mark = if label.marked.is_empty() { "" } else { "&" }
  "{label.before.replace("&", "&&")}{mark}{label.marked}{label.after.replace("&", "&&")}"
}

expect with_ampersand(Underlined { before: "R&D ", marked: "N", after: "otes &c" })
  == "R&&D &Notes &&c"

expect with_ampersand(Underlined { before: "Q&A" }) == "Q&&A"
