// A table of every command, with its label and its keys in all the languages side by side.
import browser
import fields
import icons { Icon }
import extra/data_table
import widgets/menus
import ./parts { Keys, Label }
import ./rules/changes { is_disturbed }
import ./rules/handoff { Audience, labels_as_csv }
import ./rules/keymap { Keymap }
import ./rules/rows { Id }
import ./workspace

// `labels` has those of every language, for the search to look in.
data Command { id: Id, menu: Text, uses: Int, labels: Text }
Command is fields.Fields

live commands = workspace.draft.items_below(none)
  .filter(item => item.kind == :command)
  .map(item => Command {
    id: item.id,
    menu: item.parent.map(menu => workspace.draft.path(menu, workspace.language)) else "",
    uses: item.uses,
    labels: workspace.draft.languages
      .map(language => workspace.draft.label(item.id, language.id))
      .join(" "),
  })

live language_columns = workspace.draft.languages.map(
  language => data_table.column("{language.id}", language.name, width: 200, has_data: false)
)

pub view Overview() {
  live columns = [data_table.column("menu", "Menu", width: 130, also_shows: ["labels"])]
    + @language_columns
    + [data_table.column("uses", "Uses", width: 80, numeric: true, searchable: false)]
  live table = data_table.table(@commands, command => "{command.id}", @columns, is_paged: false)

  <div class="overview">
    <div class="row">
      <data_table.Search table={@table} label="Search the labels"/>
      <menus.Menu class="end">
        view label() { <Icon name={icons.download}/>"Download the labels" }
        <menus.MenuItem on.click={download(:app, "menu-labels.csv")}>"For your app"</menus.MenuItem>
        <menus.MenuItem on.click={download(:spreadsheet, "menu-sheet.csv")}>
          "For a spreadsheet"
        </menus.MenuItem>
      </menus.Menu>
    </div>
    <data_table.Table
      table={@table}
      label="Commands"
      cards={false}
      empty="There are no commands yet."
    >
      view cell(command, field) {
        if workspace.keymaps.first_where(it => "{it.language}" == field) is some(keymap) {
          <Translation item={command.id} keymap={keymap}/>
        } else if field == "uses" {
          {command.uses.with_commas()}
        } else {
          {command.menu}
        }
      }
    </data_table.Table>
  </div>
}

view Translation(item: Id, keymap: Keymap) {
  <button
    class="plain line"
    class.unlettered={keymap.letter(item) is none}
    class.disturbed={keymap.row(item) is some(row) and is_disturbed(row, keymap)}
    class.untranslated={not workspace.draft.is_translated(item, keymap.language)}
    on.click={
      workspace.choose_language(keymap.language)
      workspace.select(item)
    }
  >
    <Label parts={keymap.underlined(item)}/>
    <Keys sequence={keymap.sequences.get(item)}/>
  </button>
}

fn download(audience: Audience, name: Str) {
  Files.download(File([labels_as_csv(workspace.draft, workspace.keymaps, audience)], name))
}
