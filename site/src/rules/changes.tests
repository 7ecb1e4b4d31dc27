import ./helpers { crowded_outline, id_of }
import ./outline { read_outline }

test "the disturbed commands are listed with their old and new keys, the most used first" {
  design = read_outline(crowded_outline)
  expect disturbed(Keymap(design, 0)) == [
    Change { item: id_of(design, "New"), before: "FN", after: "FW" },
    Change { item: id_of(design, "Open"), before: "FO", after: "FE" },
  ]
}

test "the summary counts commands, and a command in a menu with no letter is out of reach" {
  summary = summarize(Keymap(read_outline(crowded_outline), 0))
  expect summary.reachable == Tally { count: 5, out_of: 6 }
  expect summary.kept == Tally { count: 1, out_of: 3 }
  expect summary.at_word_start == Tally { count: 5, out_of: 7 }
}

test "an accented letter can begin a word too" {
  design = read_outline("Deutsch\n&Öffnen\n  Zu&rück")
  expect summarize(Keymap(design, 0)).at_word_start == Tally { count: 1, out_of: 2 }
}
