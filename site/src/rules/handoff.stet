// The finished labels, in a form that a programmer can put into the app.
import csv
import ./draft { Draft }
import ./keymap { Keymap }
import ./letters { Underlined }

// An app needs each label exactly as it is. A spreadsheet would run one that begins with = or +, so
// there it gets an apostrophe, and Excel needs a byte-order mark to read other alphabets.
pub type Audience = app | spreadsheet

// Returns a row for each command and menu, with its marked label and its sequence in each language.
pub fn labels_as_csv(draft: Draft, keymaps: [Keymap], audience: Audience) -> Text {
  var sheet = match audience {
    :app => csv.Writer.for_programs(',')
    :spreadsheet => csv.Writer.for_people(',')
  }

  sheet.write_row(
    ["Item"] + draft.languages.flat_map(language => [language.name, "{language.name} keys"])
  )
  for item in draft.items_below(none) {
    if item.kind == :divider { continue }
    sheet.write_cell(draft.path(item.id, draft.first_language()))
    for keymap in keymaps {
      sheet.write_cell(with_ampersand(keymap.underlined(item.id)))
      sheet.write_cell(keymap.sequences.get(item.id) else "")
    }

    sheet.end_row()
  }

  if audience == :spreadsheet { "\u{feff}{sheet.take_text()}" } else { sheet.take_text() }
}

// Windows, Qt and wxWidgets all underline the letter after an &, and show && as a plain one.
fn with_ampersand(label: Underlined) -> Text {
  mark = if label.marked.is_empty() { "" } else { "&" }
  "{label.before.replace("&", "&&")}{mark}{label.marked}{label.after.replace("&", "&&")}"
}

expect with_ampersand(Underlined { before: "R&D ", marked: "N", after: "otes &c" })
  == "R&&D &Notes &&c"

expect with_ampersand(Underlined { before: "Q&A" }) == "Q&&A"
