// The cheapest way to give different letters to rows that are all seen together.
//
// Rows are seated one at a time. A newcomer may push another row off its letter, and that one may
// push a third, until someone takes a free letter or goes without. Always following the cheapest
// such chain keeps the whole matching the cheapest. The graph library solves this too, but only
// for costs of 32 bits, which the five parts of a Cost don't fit in.
import ./cost { Cost }
import ./letters { Letter }

// What it costs to give a row this letter, or none.
pub data Bid { letter: Letter?, cost: Cost }

// A link in a chain: `row` moves to `bid`. `cost` is what the chain has added by then.
data Link { row: Size, bid: Bid, cost: Cost }

pub const unseated = Bid { letter: none, cost: Cost {} }

type Matching { won: List<Bid>, holders: Map<Letter, Size> = Map() }

// `bids` has a list for each row, and the result has the bid that each row wins. A row has to have
// a bid that it can always fall back on: either for no letter, or for one that no other row wants.
pub fn cheapest(bids: [List<Bid>]) -> List<Bid> {
  var matching = Matching { won: List.filled(bids.size, unseated) }
  for newcomer in 0..bids.size { matching.seat(newcomer, bids) }
  matching.won
}

// Takes a matching that was the cheapest until some bids for `letter` were withdrawn, and returns
// one that's the cheapest now. If nobody wants the letter any more, only its holder needs a new
// seat.
pub fn cheapest_without(letter: Letter, bids: [List<Bid>], won: List<Bid>) -> List<Bid> {
  holder = won.find_where(bid => bid.letter == letter) else return won
  if bids[holder].has(won[holder]) { return won }
  if bids.any(offers => offers.any(bid => bid.letter == letter)) { return cheapest(bids) }

  var matching = Matching { won }
  matching.won[holder] = unseated
  for row, bid in won {
    if row != holder and bid.letter is some(held) { matching.holders[held] = row }
  }

  matching.seat(holder, bids)
  matching.won
}

fn Matching.seat(edit self, newcomer: Size, bids: [List<Bid>]) {
  for link in @cheapest_chain(newcomer, bids) {
    @won[link.row] = link.bid
    if link.bid.letter is some(letter) { @holders[letter] = link.row }
  }
}

// This is Bellman and Ford's search, since a push can save more than it costs.
fn Matching.cheapest_chain(self, newcomer: Size, bids: [List<Bid>]) -> List<Link> {
  var pushed_by: List<Link?> = List.filled(@won.size, none)
  var ending: Link? = none
  var waiting = Deque<Size>()
  waiting.push_back(newcomer)
  while waiting.pop_front() is some(row) {
    so_far = (pushed_by[row]?.cost else Cost {}).minus(@won[row].cost)
    for bid in bids[row] {
      link = Link { row, bid, cost: so_far.plus(bid.cost) }

      // The rest of a chain can't save anything, or the matching wouldn't have been the cheapest.
      if not link.beats(ending) { continue }
      match @holder_of(bid) {
        none => ending = link
        some(holder) => if holder != row and link.beats(pushed_by[holder]) {
          pushed_by[holder] = link
          if not waiting.has(holder) { waiting.push_back(holder) }
        }
      }
    }
  }

  var chain: List<Link> = [ending else panic("a row has no bid to fall back on")]
  while pushed_by[chain[chain.size - 1].row] is some(link) { chain.push(link) }
  chain
}

fn Matching.holder_of(self, bid: Bid) -> Size? { @holders.get(try bid.letter) }

fn Link.beats(self, best: Link?) -> Bool {
  other = best else return true
  @cost < other.cost
}
