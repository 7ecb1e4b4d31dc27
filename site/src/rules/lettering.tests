import ./rows { Condition }

fn menu(labels: [Str]) -> List<Row> {
  List.filled_by(labels.size, at => Row { id: at, label: labels[at] })
}

test "a sound proposal is taken as it is" {
  expect Lettering(menu(["Cut", "Copy"]), ['T', 'Y']).letters == ['T', 'Y']
}

test "a proposed letter that's taken, or isn't in the label, gives way to a free one" {
  expect Lettering(menu(["Cut", "Copy", "Paste"]), ['C', 'C', 'Z']).letters == ['C', 'O', 'P']
}

test "a pin outranks any proposal" {
  var rows = menu(["Cut", "Copy"])
  rows[1].pin = 'C'
  expect Lettering(rows, ['C', 'O']).letters == ['U', 'C']
}

test "a row that's shut out is told every rival that holds each of its letters" {
  var rows = menu(["On", "No", "Not", "Noon"])
  rows[1].condition = Condition { switch: 1, states: [1] }
  rows[2].condition = Condition { switch: 1, states: [2] }
  lettering = Lettering(rows, ['O', 'N', 'N', none])
  expect lettering.letters == ['O', 'N', 'N', none]
  expect lettering.contests(3)
    == [Contest { letter: 'N', holders: [1, 2] }, Contest { letter: 'O', holders: [0] }]
}
