import test_tabs { BrowserTab, css, open_tab }
import ./steps { enter, menu, open_with, store }
import ./rules/design { Design }
import ./rules/outline { read_outline }

with test_tabs

const best_split = ".suggestion:first-of-type"

// The first two move Pan in all four languages, and give Лассо back its А in Russian. The first
// also gives Spline back its N. The third moves Lasso and Slice everywhere, and Лассо had already
// moved.
test "an overcrowded menu comes with splits, the gentlest first" {
  tab = open_tab("/")
  expect tab.has_text(css(".crowded"), "Tools is short of letters in English.")
  expect tab.texts(css(".suggestion strong"))
    == ["Clone, Pan, Lens", "Pan, Lens", "Lasso, Slice, Clone"]
  expect tab.texts(css(".suggestion small")) == [(4, 2), (4, 1), (7, 1)].map(((cost, gain)) => {
    "Fills 1 missing letter, costs {cost} familiar sequences and wins back {gain}"
  })
}

test "a split's cost isn't offset by the sequences that it wins back" {
  tab = open_with(read_outline("""
    English | Uses
    &Tools
      &Pen | 4400
      Pen&cil | 2100
      &Line | 1300
      Spli&ne | 240
      &Ellipse | 880
      Lass&o | 1150
      &Slice | 280
      Clone | 520
      P&an | 1700
      Lens | 160
    """))
  expect tab.texts(css(".suggestion strong"))[..2] == ["Clone, Pan, Lens", "Pan, Lens"]
  expect tab.texts(css(".suggestion small"))[..2] == [
    "Fills 1 missing letter, costs 1 familiar sequence and wins back 1",
    "Fills 1 missing letter, costs 1 familiar sequence",
  ]

  expect tab.texts(css(".changes bdi")) == ["Tools › Spline"]
  tab.click(css(best_split))
  expect tab.texts(css(".changes bdi")) == ["Tools › More › Pan"]
}

test "pointing at a split shows it on the board, and changes nothing" {
  tab = open_tab("/")
  before = menu(tab, "Tools")
  tab.hover(css(best_split))
  expect tab.texts(css(".folding .label")) == ["Clone", "Pan", "Lens"]
  expect menu(tab, "Tools").ends_with("Clone=TMC Pan=TMA Lens=TML")
  tab.hover(css("h1"))
  expect menu(tab, "Tools") == before and tab.is_disabled("Undo edit")
}

test "taking a split makes a submenu in every language, and the crowding goes" {
  tab = open_tab("/")
  tab.double_click(css(best_split))
  expect menu(tab, "Tools").ends_with("More=TM")
    and menu(tab, "Tools › More") == "Clone=TMC Pan=TMA Lens=TML"
  expect tab.count(css(".crowded")) == 0 and tab.count(css(".folding")) == 0
  tab.click("Deutsch")
  expect menu(tab, "Werkzeuge › Mehr") == "Klonen=WHK Hand=WHH Lupe=WHL"
  tab.click("Undo edit")
  expect tab.count(css(".crowded")) == 1 and tab.is_disabled("Undo edit")
}

test "a split's submenu is named in the languages that the page has a word in" {
  tab = open_with(read_outline("""
    English | Español | Polski | Svenska
    Tools
      Open
      New
      ---
      On
      No
      Pen
      Pew
    """))
  expect tab.texts(css(".suggestion strong"))[0] == "Open, New"
  expect tab.texts(css(".suggestion small"))[0]
    == "Fills 4 missing letters, costs no familiar sequence"
  tab.click(css(best_split))
  for (language, more, keys) in [
    ("English", "More", "TMO"),
    ("Español", "Más", "TMO"),
    ("Polski", "Więcej", "TWO"),
    ("Svenska", "More", "TMO"),
  ] {
    tab.click(language)
    expect menu(tab, "Tools › {more}").starts_with("Open={keys} ")
    expect tab.texts(css(".untranslated .label")).has(more) == (language == "Svenska")
  }
}

test "a split that's being pointed at is forgotten when Undo takes it away" {
  tab = open_tab("/")
  tab.click(css(best_split))
  tab.click("Undo edit")
  tab.hover(css(best_split))
  tab.press("ctrl+y")
  expect tab.count(css(".folding")) == 0
}

test "a split that folds the newcomers away wins back the sequences that they had taken" {
  tab = open_with(read_outline("English\n&File\n  &Open\n  &New\n  ---\n  On\n  No\n  Pen\n  Pew"))
  expect tab.texts(css(".suggestion strong"))[0] == "On to Pew (4 items)"
  expect tab.texts(css(".suggestion small"))[0]
    == "Fills 1 missing letter, costs no familiar sequence and wins back 1"
}

// In Japanese the submenu is その他(M), which takes the only letter of 一(M).
test "a split says in which language it would leave more commands without keys" {
  tab = open_with(read_outline("""
    English | Japanese
    File | ファイル(F)
      A | 一(M)
      B | 二(O)
      C | 三(R)
      D | 四(E)
      CC | 五(X)
      DD | 六(Y)
    """))
  expect tab.texts(css(".suggestion strong")) == ["CC, DD"]
  expect tab.texts(css(".suggestion small")) == [
    "Fills 1 missing letter, costs no familiar sequence",
    "Leaves 1 more command without keys in Japanese",
  ]

  tab.click(css(best_split))
  expect tab.texts(css(".figures dd"))[0] == "6 of 6"
  tab.click("Japanese")
  expect tab.texts(css(".figures dd"))[0] == "5 of 6"
  expect tab.texts(css(".shut-out h3")) == ["ファイル(F) › 一(M)"]
}

const languages: List<Text> = ["English", "Japanese", "Chinese"]

fn with_keys_by_language(tab: BrowserTab) -> List<Int> {
  languages.map(language => {
    tab.click(language)
    tab.texts(css(".figures strong"))[0].to_int() else panic("the figure is a number")
  })
}

// English is three letters short. In the other two, the submenu needs an M, which may be held by a
// command or by a menu of two.
test "a split names just the languages in which accepting it takes keys away, and how many" {
  set_time_limit(120s)

  (japanese, chinese) = (each("MY", "XM", "XY"), each("MY", "XM", "XY"))
  tab = open_with(read_outline("""
    {languages.join(" | ")}
    File
      A | {japanese[..1]} | {chinese[..1]}
        Up
        Down
      B | {japanese[1..]} | {chinese[1..]}
      C
      ---
      AA | P | P
      BB | Q | Q
      CC | R | R
    """))
  before = with_keys_by_language(tab)
  for number in 1..=tab.count(css(".suggestion")) {
    suggestion = ".suggestion:nth-of-type({number})"
    warnings = tab.texts(css("{suggestion} small"))[1..].list()
    tab.click(css(suggestion))
    var losses = List<Text>()
    for at, after in with_keys_by_language(tab) {
      if after >= before[at] { continue }
      count = (before[at] - after).with_noun("more command", "more commands")
      losses.push("Leaves {count} without keys in {languages[at]}")
    }

    expect warnings == losses
    tab.click("Undo edit")
  }
}

const tools: List<Text> = [
  "Pen", "Pencil", "Line", "Spline", "Ellipse", "Lasso", "Slice", "Clone", "Pan",
]

// Twelve menus of twelve submenus, in six languages. The first `crowded` submenus are a letter
// short.
fn many_groups(crowded: Int) -> Design {
  var lines: List<Text> = ["English | Deutsch | Français | Español | Italiano | Polski"]
  for i, menu in "ABCDEFGHIJKL".char_list() {
    lines.push("Menu {menu}")
    for j, group in "ABCDEFGHIJKL".char_list() {
      lines.push("  Group {group}")
      lines.extend(tools.map(tool => "    {tool}"))
      lines.push(if 12 * i + j < crowded { "    Lens" } else { "    Zoom" })
    }
  }

  read_outline(lines.join("\n"))
}

test "with 144 overcrowded menus, all are listed, and any one's splits come when asked for" {
  set_time_limit(120s)

  tab = open_with(many_groups(144))
  expect tab.count(css(".crowded")) == 144 and tab.count(css(".suggestion")) == 0
  tab.click("Suggest splits for Menu L › Group K")
  expect tab.count(css(".suggestion")) == 3
  tab.click(css(best_split))
  expect tab.count(css(".crowded")) == 143 and tab.count(css(".suggestion")) == 0
  expect menu(tab, "Menu L › Group K").contains("More=")
}

// It has `count` menus of eight items that are a letter short, and then one of `filler` dividers.
fn crowded_bar(count: Int, filler: Int = 0) -> Design {
  var outline = "English\n"
  for name in ["A", "B", "C", "D"][..count] {
    outline.add("&{name}\n  &Open\n  &New\n  ---\n  On\n  No\n  Pen\n  Pew\n")
  }

  read_outline("{outline}Z\n{"  ---\n".repeat(filler)}")
}

test "splits come unasked for one overcrowded menu, or for three in a small design" {
  set_time_limit(120s)

  for (count, filler, buttons) in [(3, 0, 0), (4, 0, 4), (1, 992, 0), (2, 983, 0), (2, 984, 2)] {
    tab = open_with(crowded_bar(count, filler: filler))
    expect tab.count(css(".crowded .small")) == buttons
    expect tab.count(css(".suggestion")) == 3 * (count - buttons)
    tab.close()
  }
}

test "splits that are asked for are the same ones, and stay until the next edit" {
  tab = open_with(crowded_bar(1))
  unasked = tab.texts(css(".suggestion"))
  store(tab, crowded_bar(4))
  tab.press_in("Suggest splits for B", "enter")
  expect tab.is_focused(css(".crowded:nth-of-type(2)"))
  tab.click("Suggest splits for D")
  expect tab.texts(css(".suggestion")) == unasked + unasked
  expect tab.texts(css(".crowded:has(.suggestion) p strong")) == ["B", "D"]

  enter(tab, "Add to Z", "Zoom")
  expect tab.count(css(".suggestion")) == 0 and tab.count(css(".crowded .small")) == 4
}
