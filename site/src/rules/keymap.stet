// A language's letters and sequences, arranged for looking up by item.
import ./design { Design }
import ./lettering { Lettering }
import ./letters { Letter, Underlined, underline }
import ./rows { Id, Row, Sequence }

// `is_cheapest` is false if the search had to stop before it could rule out better letters.
pub type Keymap {
  pub readonly language: Id,
  pub readonly lettering: Lettering,
  pub readonly sequences: Map<Id, Sequence>,
  pub readonly is_cheapest: Bool,
  positions: Map<Id, Size>,
}

pub data Rivalry { letter: Letter, rivals: List<Row> }

// Returns a keymap for each of the design's languages, in their order.
pub fn keymaps_of(design: Design) -> List<Keymap> {
  List.filled_by(design.draft.languages.size, at => Keymap(design, at))
}

pub fn Keymap.new(design: Design, at: Size) -> Keymap {
  assignment = design.assign(at)
  var positions = Map<Id, Size>()
  for position, row in assignment.lettering.rows { positions[row.id] = position }
  Keymap {
    language: design.draft.languages[at].id,
    sequences: assignment.lettering.sequences(),
    lettering: assignment.lettering,
    is_cheapest: assignment.is_cheapest,
    positions,
  }
}

pub fn Keymap.row(self, item: Id) -> read Row? { @lettering.rows[try @positions.get(item)] }

pub fn Keymap.letter(self, item: Id) -> Letter? { @lettering.letters[try @positions.get(item)] }

pub fn Keymap.underlined(self, item: Id) -> Underlined {
  underline(@row(item)?.label else "", @letter(item))
}

// The rows that have no letter of their own.
pub fn Keymap.unlettered(self) -> List<Row> {
  claim every at, row in @lettering.rows {
    if @lettering.letters[at] is none { result.has(row) }
  }

  claim every row in result {
    any at in 0..@lettering.rows.size {
      @lettering.rows[at] == row and @lettering.letters[at] is none
    }
  }

  var found = List<Row>()
  for at, row in @lettering.rows {
    if @lettering.letters[at] is none { found.push(row) }
  }

  found
}

// Lists each letter of an item's label, with the rivals that hold it.
pub fn Keymap.rivalries(self, item: Id) -> List<Rivalry> {
  contests = @lettering.contests(@positions.get(item) else return [])
  contests.map(contest => Rivalry {
    letter: contest.letter,
    rivals: contest.holders.map(at => @lettering.rows[at]),
  })
}
