import ./rows { Condition }

// With three letters and up to six rows, there's nearly always a clash.
type Price = Int where 0 <= it <= 9
type Showing = always | in_a | in_b | in_c | in_a_or_b | in_b_or_c | on_other_switch
data Bidder { showing: Showing, x: Price?, y: Price?, z: Price? }
type Bidders = List<Bidder> where it.size <= 6

fn row_of(id: Int, bidder: Bidder) -> Row {
  condition: Condition? = match bidder.showing {
    :always => none
    :in_a => Condition { switch: 1, states: [1] }
    :in_b => Condition { switch: 1, states: [2] }
    :in_c => Condition { switch: 1, states: [3] }
    :in_a_or_b => Condition { switch: 1, states: [1, 2] }
    :in_b_or_c => Condition { switch: 1, states: [2, 3] }
    :on_other_switch => Condition { switch: 2, states: [4] }
  }

  Row { id, label: "", condition }
}

fn bids_of(bidder: Bidder) -> List<Bid> {
  var bids: List<Bid> = [Bid { letter: none, cost: Cost { out_of_reach: 1 } }]
  for (letter, offer) in [(Char('X'), bidder.x), (Char('Y'), bidder.y), (Char('Z'), bidder.z)] {
    price = offer else continue
    bids.push(Bid { letter, cost: Cost { disturbed: price / 5, awkwardness: price % 5 } })
  }

  bids
}

fn has_clash(rows: [Row], won: [Bid]) -> Bool {
  for i, first in won {
    for j, second in won {
      if first.letter is not none
          and first.letter == second.letter
          and are_rivals(rows[i], rows[j]) {
        return true
      }
    }
  }

  false
}

fn cheapest_by_trying_all(rows: [Row], bids: [List<Bid>], won: List<Bid>) -> Cost? {
  if has_clash(rows, won) { return none }
  if won.size == rows.size { return total(won.map(bid => bid.cost)) }
  bids[won.size].filter_map(bid => cheapest_by_trying_all(rows, bids, won + [bid])).min()
}

fn answer_for(bidders: [Bidder], patience: Int) -> (Answer, Cost?) {
  rows = List.filled_by(bidders.size, at => row_of(at, bidders[at]))
  bids = bidders.map(bids_of)
  answer = best_answer(rows, bids, patience: patience)
  expect not has_clash(rows, answer.won)
  expect answer.cost == total(answer.won.map(bid => bid.cost))
  for at, bid in answer.won { expect bids[at].has(bid) }
  (answer, cheapest_by_trying_all(rows, bids, []))
}

test "the answer is as cheap as any that trying everything finds" (bidders: Bidders) {
  (answer, least) = answer_for(bidders, usual_patience)
  expect answer.is_cheapest and answer.cost == least
}

test "a search that's cut short has no clash, and admits that it may not be best" (
  bidders: Bidders,
) {
  (answer, least) = answer_for(bidders, 0)
  expect answer.cost == least or not answer.is_cheapest
}

test "a search that's cut short is as cheap as any answer that it's given to fall back on" (
  bidders: Bidders,
) {
  rows = List.filled_by(bidders.size, at => row_of(at, bidders[at]))
  bids = bidders.map(bids_of)
  (best, least) = answer_for(bidders, usual_patience)
  known = best.won.map(bid => bid.letter)
  answer = best_answer(rows, bids, patience: 0).or_known(known, rows, bids, patience: 0)
  expect answer.cost == least and not has_clash(rows, answer.won)
}

test "known letters that clash, or that a row doesn't bid for, are passed over" (bidders: Bidders) {
  rows = List.filled_by(bidders.size, at => row_of(at, bidders[at]))
  bids = bidders.map(bids_of)
  dear = Answer { won: [], cost: Cost { out_of_reach: 99 }, is_cheapest: false }
  answer = dear.or_known(List.filled(rows.size, some(Char('X'))), rows, bids)
  expect not has_clash(rows, answer.won)
  expect not answer.is_cheapest
  expect answer.won.any(bid => bid.letter == 'X') == bidders.any(bidder => bidder.x is not none)
  for at, bid in answer.won { expect bids[at].has(bid) }
}

test "a newcomer pushes a whole chain of rows along" {
  (answer, _) = answer_for(
    [
      Bidder { showing: :always, x: 0, y: 9, z: none },
      Bidder { showing: :always, x: none, y: 0, z: 9 },
      Bidder { showing: :always, x: 9, y: none, z: none },
    ],
    usual_patience,
  )
  expect answer.won.map(bid => bid.letter) == ['Y', 'Z', 'X']
}

test "two rows that are never together outbid one that's always there" {
  (answer, _) = answer_for(
    [
      Bidder { showing: :always, x: 0, y: 4, z: none },
      Bidder { showing: :in_a, x: 0, y: none, z: 3 },
      Bidder { showing: :in_b, x: 0, y: none, z: 3 },
    ],
    usual_patience,
  )
  expect answer.won.map(bid => bid.letter) == ['Y', 'X', 'X']
}
