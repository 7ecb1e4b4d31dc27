// The letters of one language. The page shows no letter that doesn't come from a Lettering, so the
// claims here hold whatever the search proposes.
import ./letters { Letter, is_offered_by, letters_in, occurs_in }
import ./pins { pins_fit }
import ./rows { Id, Row, Sequence, are_rivals }

// `letters[i]` belongs to `rows[i]`.
pub type Lettering { pub readonly rows: List<Row>, pub readonly letters: List<Letter?> }
  claim keeps_the_rules(@rows, @letters)
  claim every i in 0..@rows.size { @letters[i] is not none or is_shut_out(@rows, @letters, i) }

// One of the letters that a row's label offers, and the positions of the rivals that have it.
pub data Contest { letter: Letter, holders: List<Size> }

spec fn keeps_the_rules(rows: [Row], letters: [Letter?]) -> Bool {
  letters.size == rows.size
    // Every assigned letter occurs in its label.
    and (every i in 0..rows.size {
      if letters[i] is some(letter) { occurs_in(letter, rows[i].label) }
    })
    // Its label offers it, unless it's pinned.
    and (every i in 0..rows.size {
      if letters[i] is some(letter) {
        is_offered_by(letter, rows[i].label) or rows[i].pin == letter
      }
    })
    // No two siblings that are visible together share one.
    and (every i in 0..rows.size {
      every j in 0..rows.size {
        if letters[i] is not none and are_rivals(rows[i], rows[j]) { letters[i] != letters[j] }
      }
    })
    // A pinned row has its pin.
    and (every i in 0..rows.size { rows[i].pin is none or letters[i] == rows[i].pin })
}

// Rivals hold every letter that this row's label offers.
spec fn is_shut_out(rows: [Row], letters: [Letter?], at: Int) -> Bool {
  require letters.size == rows.size, 0 <= at < rows.size

  every letter: Letter {
    if is_offered_by(letter, rows[at].label) {
      any j in 0..rows.size { letters[j] == letter and are_rivals(rows[at], rows[j]) }
    }
  }
}

// Gives out the pins, then each proposed letter that breaks no rule, and then any letter that's
// still free to a row that has none.
pub fn Lettering.new(rows: List<Row>, proposed: [Letter?]) -> Lettering {
  proved require pins_fit(rows)
  claim result.rows == rows

  var letters = rows.map(row => row.pin)
  for at in 0..rows.size {
    invariant keeps_the_rules(rows, letters)

    if proposed.get(at) is some(some(letter)) and is_offered_by(letter, rows[at].label) {
      if letters[at] is none and is_free(rows, letters, at, letter) { letters[at] = letter }
    }
  }

  for at in 0..rows.size {
    invariant keeps_the_rules(rows, letters)
    invariant every i in 0..at { letters[i] is not none or is_shut_out(rows, letters, i) }

    if letters[at] is none {
      letters[at] =
        letters_in(rows[at].label).first_where(letter => is_free(rows, letters, at, letter))
    }
  }

  Lettering { rows, letters }
}

fn is_free(rows: [Row], letters: [Letter?], at: Size, letter: Letter) -> Bool {
  require letters.size == rows.size, at < rows.size

  every j in 0..rows.size { not (letters[j] == letter and are_rivals(rows[at], rows[j])) }
}

// The sequence of each row that has one. A row has none if it, or a menu above it, has no letter.
pub fn Lettering.sequences(self) -> Map<Id, Sequence> {
  claim if @rows.all_distinct(row => row.id) { @is_spelled_by(result) }

  // A row may be listed before its menu, so this goes round until it finds no more.
  var found = Map<Id, Sequence>()
  loop {
    var has_grown = false
    for at, row in @rows {
      invariant if @rows.all_distinct(row => row.id) { @is_partly_spelled_by(found) }
      invariant if @rows.all_distinct(row => row.id) and not has_grown {
        every i in 0..at { is_spelled(@rows[i], @letters[i], found) }
      }

      if found.has(row.id) { continue }
      letter = @letters[at] else continue
      found[row.id] = match row.parent {
        some(menu) => "{found.get(menu) else continue}{letter}"
        none => "{letter}"
      }

      has_grown = true
    }

    if not has_grown { return found }
  }
}

// `sequences` has the right sequence for each row, and nothing else.
pub spec fn Lettering.is_spelled_by(self, sequences: Map<Id, Sequence>) -> Bool {
  (every at, row in @rows { is_spelled(row, @letters[at], sequences) })
    and (every id, _ in sequences {
      any row in @rows { row.id == id }
    })
}

spec fn Lettering.is_partly_spelled_by(self, sequences: Map<Id, Sequence>) -> Bool {
  (every at, row in @rows {
    if sequences.has(row.id) { is_spelled(row, @letters[at], sequences) }
  })
    and (every id, _ in sequences {
      any row in @rows { row.id == id }
    })
}

// A row's sequence is its menu's and then its own letter. If either is missing, it has none.
pub spec fn is_spelled(row: Row, letter: Letter?, sequences: Map<Id, Sequence>) -> Bool {
  key = letter else return not sequences.has(row.id)
  menu = row.parent else return sequences.get(row.id) is some(own) and own == "{key}"
  start = sequences.get(menu) else return not sequences.has(row.id)
  sequences.get(row.id) is some(whole) and whole == "{start}{key}"
}

// Lists each letter that a row's label offers, with the rivals that hold it.
pub fn Lettering.contests(self, at: Size) -> List<Contest> {
  require at < @rows.size
  claim result.map(contest => contest.letter) == letters_in(@rows[at].label)
  claim every contest in result {
    every j in 0..@rows.size {
      contest.holders.has(j) == (@letters[j] == contest.letter and are_rivals(@rows[at], @rows[j]))
    }
  }

  claim every contest in result { @are_positions(contest.holders) }

  // So a row that has no letter always has someone to blame for each of its choices.
  claim if @letters[at] is none {
    every contest in result { not contest.holders.is_empty() }
  }

  letters_in(@rows[at].label).map(letter => Contest { letter, holders: @holders(at, letter) })
}

fn Lettering.holders(self, at: Size, letter: Letter) -> List<Size> {
  require at < @rows.size
  claim every j in 0..@rows.size {
    result.has(j) == (@letters[j] == letter and are_rivals(@rows[at], @rows[j]))
  }

  claim @are_positions(result)

  var found = List<Size>()
  for j, other in @rows {
    if @letters[j] == letter and are_rivals(@rows[at], other) { found.push(j) }
  }

  found
}

// Each is the position of a different row.
pub spec fn Lettering.are_positions(self, positions: [Size]) -> Bool {
  positions.all_distinct(at => at) and every at in positions { at < @rows.size }
}
