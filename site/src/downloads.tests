import test_tabs { open_tab }
import ./steps { choose, enter, paste }

with test_tabs

test "the downloaded outline has the menus as they are now" {
  tab = open_tab("/")
  paste(tab, "English | Deutsch | Uses\n&Game | &Spiel\n  &New | | 5")
  enter(tab, "Add to Game", "A | B")
  choose(tab, "Download the outline")
  expect tab.downloads()[0].text().lines() == [
    "English      | Deutsch | Uses",
    "Game         | Spiel",
    "  New        |         | 5",
    "  A &#124; B |         | 0",
  ]
}
