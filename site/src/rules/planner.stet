// Chooses the letters of a whole tree of menus.
//
// A submenu's letter matters to every command inside it. So what a letter costs a submenu is the
// cost of the best plan for its own rows, given the sequence that the letter would begin them with.
import ./cost { Cost, total }
import ./lettering { Lettering }
import ./letters { Choice, Letter, choices }
import ./matching { Bid }
import ./pins { pins_fit }
import ./rows { Id, Row, Sequence, are_rivals }
import ./sharing

// The letters for all that's inside one menu, by each row's position. `is_cheapest` is false if a
// search had to be cut short.
pub data Plan { picks: List<(Size, Letter?)> = [], cost: Cost = Cost {}, is_cheapest: Bool = true }

pub data Assignment { lettering: Lettering, is_cheapest: Bool }

// `known` has the picks of an earlier plan, to fall back on if a search is cut short.
type Tree {
  rows: [Row],
  children: Map<Id?, List<Size>>,
  patience: Int,
  known: Map<Size, Letter?> = Map(),
}

// A row, and what hangs on its letter. `inside` is the plan for its own rows if none of them can
// keep a familiar sequence, and `inside_with` has a plan for each letter with which some can.
type Bidder {
  row: read Row,
  cost_of_no_letter: Cost,
  weight: Int,
  inside: Plan,
  inside_with: Map<Letter, Plan>,
}

pub fn assign(rows: List<Row>) -> Assignment {
  proved require pins_fit(rows)
  claim result.lettering.rows == rows

  best = plan(rows, none, "")
  found = Lettering(rows, best.letters(rows.size))
  lettering = if best.is_cheapest { found } else { searched_again(rows, found) }
  Assignment { lettering, is_cheapest: best.is_cheapest }
}

// A search that was cut short may get further when it starts from its own answer, as it will once
// that's released. Whatever it would find then is taken now, so that a release changes nothing.
fn searched_again(rows: List<Row>, take lettering: Lettering) -> Lettering {
  proved require pins_fit(rows) and lettering.rows == rows
  claim result.rows == rows

  loop {
    sequences = lettering.sequences()
    if sequences.size == rows.size { return lettering }
    released = rows.map(row => Row { ..row, shipped: sequences.get(row.id) })
    next = Lettering(rows, plan(released, none, "").letters(rows.size))
    if reach(rows, next.sequences()) <= reach(rows, sequences) { return lettering }
    lettering = next
  }
}

// How many commands have a sequence, then how much they're used, and then how many menus have one.
fn reach(rows: [Row], sequences: Map<Id, Sequence>) -> (Int, Int, Int) {
  reached = rows.filter(row => sequences.has(row.id))
  menus = reached.count(row => row.is_menu)
  (reached.size - menus, reached.sum(row => row.own_uses()), menus)
}

fn Plan.letters(self, row_count: Size) -> List<Letter?> {
  var letters: List<Letter?> = List.filled(row_count, none)
  for (at, letter) in @picks { letters[at] = letter }
  letters
}

// Plans all that's inside `menu`, given the sequence that leads to it.
pub fn plan(
  rows: [Row],
  menu: Id?,
  prefix: Sequence?,
  patience: Int = sharing.usual_patience,
) -> Plan {
  var children = Map<Id?, List<Size>>()
  for at, row in rows { children.get_or_insert(row.parent, []).push(at) }

  // Ties go by age and not by position, so that putting a menu in a new order changes no letter.
  for _, edit siblings in children { siblings.sort_by(at => rows[at].id) }
  Tree { rows, children, patience }.plan(menu, prefix)
}

fn Tree.plan(self, menu: Id?, prefix: Sequence?) -> Plan {
  positions = @children.get(menu) else return Plan {}
  siblings = positions.map(at => @rows[at])
  bidders = positions.map(at => @bidder(at, prefix))
  bids = bidders.map(bidder => bidder.bids(siblings, prefix))
  familiar = siblings.map(row => row.released_letter(prefix))
  known = positions.map(at => @known.get(at) else none)
  answer = sharing.best_answer(siblings, bids, patience: @patience)
    .or_known(known, siblings, bids, patience: @patience)
    .or_known(familiar, siblings, bids, patience: @patience)

  var best = Plan { cost: answer.cost, is_cheapest: answer.is_cheapest }
  for i, bidder in bidders {
    letter = answer.won[i].letter
    best.picks.push((positions[i], letter))
    best.picks.extend(bidder.plan_inside(letter).picks)
    if not bidder.has_cheapest_plans() { best.is_cheapest = false }
  }

  best
}

fn Tree.bidder(self, at: Size, prefix: Sequence?) -> Bidder {
  row = @rows[at]
  below = @positions_below(row.id).map(position => @rows[position])
  var inside_with = Map<Letter, Plan>()
  if prefix is some(start) {
    for letter in below.filter_map(other => other.familiar_letter_after(start)) {
      if not inside_with.has(letter) { inside_with[letter] = @plan(row.id, "{start}{letter}") }
    }
  }

  // The sequence that leads to a menu makes no difference to how many commands can be reached
  // inside it. But one search may be luckier than another, and the menu mustn't change its letter
  // for that.
  var inside = @plan(row.id, none)
  if prefix is some(start) and not inside_with.is_empty() {
    luckiest = copy (inside_with.values() + [inside]).min_by(found => found.cost.out_of_reach)
      else panic("there's at least one plan")
    for letter, edit found in inside_with {
      @catch_up(edit found, luckiest, row.id, "{start}{letter}")
    }

    @catch_up(edit inside, luckiest, row.id, none)
  }

  lost = cost_of_losing(row).plus(total(below.map(cost_of_losing)))
  Bidder {
    row,
    cost_of_no_letter: Cost { ..lost, awkwardness: inside.cost.awkwardness },
    weight: lost.uses_affected + 1,
    inside,
    inside_with,
  }
}

fn Tree.catch_up(self, edit behind: Plan, ahead: Plan, menu: Id, prefix: Sequence?) {
  if behind.cost.out_of_reach > ahead.cost.out_of_reach {
    behind = Tree { ..self, known: Map.of_pairs(ahead.picks) }.plan(menu, prefix)
  }
}

fn Tree.positions_below(self, menu: Id) -> List<Size> {
  positions = @children.get(menu) else return []
  positions + positions.flat_map(at => @positions_below(@rows[at].id))
}

// A pinned row bids only for its pin, and none of its rivals does.
fn Bidder.bids(self, siblings: [Row], prefix: Sequence?) -> List<Bid> {
  offered = choices(@row.label, pin: @row.pin)
  if @row.pin is some(pin) {
    return offered.filter(choice => choice.letter == pin).map(choice => @bid(choice, prefix))
  }

  reserved = siblings.filter(other => other.pin is not none and are_rivals(@row, other))
  var bids = offered
    .filter(choice => not reserved.any(other => other.pin == choice.letter))
    .map(choice => @bid(choice, prefix))
  bids.push(Bid { letter: none, cost: @cost_of_no_letter })
  bids
}

fn Bidder.bid(self, choice: Choice, prefix: Sequence?) -> Bid {
  // A row's old letter is the easiest to guess, even if the row has moved to another menu.
  is_old_letter = @row.shipped?.char_list().last() == choice.letter
  var cost = Cost { awkwardness: if is_old_letter { 0 } else { choice.place.penalty * @weight } }

  sequence = prefix.map(start => "{start}{choice.letter}")
  if @row.is_familiar() and @row.shipped != sequence {
    cost = Cost { ..cost, disturbed: 1, uses_affected: @row.uses }
  }

  Bid { letter: choice.letter, cost: cost.plus(@plan_inside(choice.letter).cost) }
}

fn Bidder.plan_inside(self, letter: Letter?) -> read Plan {
  if letter is some(key) and @inside_with.get(key) is some(found) { return found }
  @inside
}

fn Bidder.has_cheapest_plans(self) -> Bool {
  @inside.is_cheapest and @inside_with.all((_, inside) => inside.is_cheapest)
}

fn cost_of_losing(row: Row) -> Cost {
  Cost {
    out_of_reach: if row.is_menu { 0 } else { 1 },
    disturbed: if row.is_familiar() { 1 } else { 0 },
    uses_affected: row.own_uses(),
    menus_out_of_reach: if row.is_menu { 1 } else { 0 },
  }
}
