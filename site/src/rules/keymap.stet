// A language's letters and sequences, arranged for looking up by item. The page draws from this.
import ./design { Design }
import ./lettering { Lettering }
import ./letters { Letter, Underlined, letters_in, underline }
import ./rows { Id, Row, Sequence, are_rivals }

// `is_cheapest` is false if the search had to stop before it could rule out better letters.
pub type Keymap {
  pub readonly language: Id,
  pub readonly lettering: Lettering,
  pub readonly sequences: Map<Id, Sequence>,
  pub readonly is_cheapest: Bool,
  positions: Map<Id, Size>,
}
  claim @lettering.is_spelled_by(@sequences)
  claim every at, row in @lettering.rows { @positions.get(row.id) == at }
  claim every id, at in @positions { at < @lettering.rows.size and @lettering.rows[at].id == id }

pub data Rivalry { letter: Letter, rivals: List<Row> }

// Returns a keymap for each of the design's languages, in their order.
pub fn keymaps_of(design: Design) -> List<Keymap> {
  claim result.size == design.draft.languages.size
  claim every at, keymap in result { keymap.is_for(design, at) }

  List.filled_by(design.draft.languages.size, at => Keymap(design, at))
}

pub fn Keymap.new(design: Design, at: Size) -> Keymap {
  require at < design.draft.languages.size
  claim result.is_for(design, at)
  claim result.lettering == design.assign(at).lettering
  claim result.is_cheapest == design.assign(at).is_cheapest

  assignment = design.assign(at)
  var positions = Map<Id, Size>()
  for position, row in assignment.lettering.rows { positions[row.id] = position }
  Keymap {
    language: design.draft.languages[at].id,
    sequences: assignment.lettering.sequences(),
    lettering: assignment.lettering,
    is_cheapest: assignment.is_cheapest,
    positions,
  }
}

// It has the rows of the design's language at this position.
pub spec fn Keymap.is_for(self, design: Design, at: Int) -> Bool {
  0 <= at < design.draft.languages.size
    and @language == design.draft.languages[at].id
    and @lettering.rows == design.draft.rows(@language)
}

pub fn Keymap.row(self, item: Id) -> read Row? {
  claim every row in @lettering.rows {
    if row.id == item { result == row }
  }

  claim (result is none) == every row in @lettering.rows { row.id != item }

  @lettering.rows[try @positions.get(item)]
}

pub fn Keymap.letter(self, item: Id) -> Letter? {
  claim every at, row in @lettering.rows {
    if row.id == item { result == @lettering.letters[at] }
  }

  claim if @row(item) is none { result is none }

  @lettering.letters[try @positions.get(item)]
}

pub fn Keymap.underlined(self, item: Id) -> Underlined {
  claim if @row(item) is some(row) { result.reads_as(row.label) }
  claim result.marks(@letter(item))

  underline(@row(item)?.label else "", @letter(item))
}

// The rows that have no letter of their own.
pub fn Keymap.unlettered(self) -> List<Row> {
  claim result == @lettering.rows.filter(row => @letter(row.id) is none)

  var found = List<Row>()
  for at, row in @lettering.rows {
    if @lettering.letters[at] is none { found.push(row) }
  }

  found
}

pub fn Keymap.commands_with_keys(self) -> Size {
  @lettering.rows.count(row => not row.is_menu and @sequences.has(row.id))
}

// A command has no keys if it has no letter, or if a menu above it has none.
pub fn Keymap.commands_without_keys(self) -> Size {
  @lettering.rows.count(row => not row.is_menu and not @sequences.has(row.id))
}

// Lists each letter that an item's label offers, with the rivals that hold it.
pub fn Keymap.rivalries(self, item: Id) -> List<Rivalry> {
  claim if @row(item) is none { result.is_empty() }
  claim if @row(item) is some(row) {
    result.map(rivalry => rivalry.letter) == letters_in(row.label)
      and every rivalry in result { @names_the_holders(rivalry, row) }
  }

  claim if @letter(item) is none {
    every rivalry in result { not rivalry.rivals.is_empty() }
  }

  contests = @lettering.contests(@positions.get(item) else return [])
  contests.map(contest => Rivalry {
    letter: contest.letter,
    rivals: contest.holders.map(at => @lettering.rows[at]),
  })
}

// It names each rival of `row` that has its letter, once, and nobody else.
spec fn Keymap.names_the_holders(self, rivalry: Rivalry, row: Row) -> Bool {
  rivalry.rivals.all_distinct(rival => rival.id)
    and (every rival in rivalry.rivals { @lettering.rows.has(rival) })
    and every other in @lettering.rows {
      rivalry.rivals.has(other) == (@letter(other.id) == rivalry.letter and are_rivals(row, other))
    }
}
