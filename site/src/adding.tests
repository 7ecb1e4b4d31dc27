import test_tabs { css, open_tab }
import ./steps { menu }

with test_tabs

test "commands are typed one after another, and take letters that disturb nobody" {
  tab = open_tab("/")
  for name in ["Open Recent", "   ", "Properties"] {
    tab.type("Add to File", name)
    tab.press("enter")
  }

  expect menu(tab, "File").ends_with("Print…=FP Quit=FQ Open Recent=FR Properties=FT")
  expect tab.value("Add to File") == "" and tab.is_focused("Add to File")
}

test "a new menu is ready for its first command, and can have submenus and dividers" {
  tab = open_tab("/")
  expect tab.is_disabled("Add menu")
  tab.type("New menu", "Format")
  tab.click("Add menu")
  expect tab.is_focused("Add to Format")
  tab.type("Add to Format", "Align")
  tab.click("Add submenu")
  tab.click("Add a divider to Format")
  tab.type("Add to Format › Align", "Left")
  tab.click("Add command")
  expect menu(tab, "Format › Align") == "Left=OAL"
  expect tab.count(css(`[aria-label="Format"] .divider`)) == 1
}

test "a command that's added in one language stands in for the others until it's translated" {
  tab = open_tab("/")
  tab.click("Deutsch")
  tab.type("Add to Ansicht", "Zentrieren")
  tab.press("enter")
  expect tab.count(css(".untranslated .label")) == 0
  tab.click("Français")
  expect tab.texts(css(".untranslated .label")) == ["Zentrieren"]
}

test "a menu with no letter is listed with the commands that it strands" {
  tab = open_tab("/")
  tab.type("New menu", "帮助")
  tab.press("enter")
  tab.type("Add to 帮助", "About")
  tab.press("enter")
  expect menu(tab, "帮助") == "About=—"
  expect tab.texts(css(".shut-out p"))[1]
    == "Its label has no letter that one key can type. Add one, as in “帮助 (A)”. That leaves 1 command inside it without keys."
}
