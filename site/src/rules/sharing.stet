// The cheapest letters for one menu, where rows that are never seen together may share.
//
// The rows are put in groups whose members are all rivals, and each group is matched by itself.
// Where rivals from two groups end up with one letter, the search tries it both ways: one of them
// gives the letter up, or all of its rivals do. Matching the groups separately never costs more
// than the real answer, so a branch that's already as dear as the best answer can be dropped.
import ./cost { Cost, total }
import ./letters { Letter }
import ./matching { Bid, cheapest, cheapest_without, unseated }
import ./rows { Row, are_rivals }

// With sharing this is as hard as coloring a graph, so the search can't always be finished while
// someone is dragging. After this many branches, it settles for the best answer so far. If that
// would disturb a familiar sequence, it first tries as many again.
pub const usual_patience = 400

pub data Answer { won: List<Bid>, cost: Cost, is_cheapest: Bool }

// The bids that are still allowed, and what each group's own matching makes of them.
type Branch { bids: List<List<Bid>>, won: List<Bid>, cost: Cost = Cost {} }

type Menu { rivals: List<List<Size>>, groups: List<List<Size>> }

data Clash { row: Size, letter: Letter }

// `bids[i]` has the bids of `rows[i]`, which `matching.cheapest` describes.
pub fn best_answer(rows: [Row], bids: List<List<Bid>>, patience: Int = usual_patience) -> Answer {
  menu = Menu(rows)
  var best: Answer? = none, tried = 0
  var open: List<Branch> = [menu.first_branch(bids)]
  while open.pop() is some(branch) {
    if best is some(answer) {
      if branch.cost >= answer.cost { continue }
      limit = if answer.cost.disturbed > 0 { 2 * patience } else { patience }
      if tried >= limit { return menu.settle_for(answer.won, bids) }
    }

    tried += 1
    match menu.find_clash(branch.won) {
      none => best = Answer { won: branch.won, cost: branch.cost, is_cheapest: true }
      some(clash) => open.append(menu.ways_out(branch, clash))
    }

    // Going deep finds an answer soon, but then stays near it, and a far better one may begin with
    // a different early choice. So the extra branches are taken cheapest first.
    if best is not none and tried >= patience { open.sort_with((a, b) => a.cost > b.cost) }
  }

  best else panic("the first branch is followed until it has no clash")
}

// A search that was cut short may have missed an answer that's already known, such as the letters
// of the previous release. This lets each row have its letter from `known`, unless an earlier rival
// has taken it, and fits the other rows around them. It returns that answer if it's no dearer.
pub fn Answer.or_known(
  self,
  known: [Letter?],
  rows: [Row],
  bids: List<List<Bid>>,
  patience: Int = usual_patience,
) -> Answer {
  if @is_cheapest or known.all(letter => letter is none) { return self }

  var allowed = copy bids
  for at, letter in known {
    if letter is none or not allowed[at].any(bid => bid.letter == letter) { continue }
    allowed[at].retain(bid => bid.letter == letter)
    for other, row in rows {
      if are_rivals(rows[at], row) { allowed[other].retain(bid => bid.letter != letter) }
    }
  }

  fitted = best_answer(rows, allowed, patience: patience)
  if fitted.cost <= @cost { Answer { ..fitted, is_cheapest: false } } else { self }
}

fn Menu.new(rows: [Row]) -> Menu {
  positions = List.filled_by(rows.size, at => Size(at))
  rivals = rows.map(row => positions.filter(other => are_rivals(row, rows[other])))

  // The rows with the most rivals go first, so that one group has all that are always shown.
  var groups = List<List<Size>>()
  for at in positions.sorted_by(at => -Int(rivals[at].size)) {
    match groups.find_where(group => group.all(member => rivals[at].has(member))) {
      some(found) => groups[found].push(at)
      none => groups.push([at])
    }
  }

  Menu { rivals, groups }
}

fn Menu.first_branch(self, bids: List<List<Bid>>) -> Branch {
  var branch = Branch { bids, won: List.filled(bids.size, unseated) }
  for group in @groups { branch.adopt(group, cheapest(group.map(row => bids[row]))) }
  branch
}

// A row that gave up a letter on the way to this answer may find that no rival took it after all.
fn Menu.settle_for(self, take won: List<Bid>, bids: [List<Bid>]) -> Answer {
  for row, rivals in @rivals {
    if won[row].letter is not none { continue }
    free = bids[row].filter(
      bid => bid.letter is not none and not rivals.any(rival => won[rival].letter == bid.letter)
    )
    if free.min_by(bid => bid.cost) is some(bid) { won[row] = bid }
  }

  Answer { cost: total(won.map(bid => bid.cost)), won, is_cheapest: false }
}

fn Menu.find_clash(self, won: [Bid]) -> Clash? {
  for group in reverse @groups {
    for row in group {
      letter = won[row].letter else continue
      if @rivals[row].any(rival => won[rival].letter == letter) { return Clash { row, letter } }
    }
  }

  none
}

// The cheaper way is last, so that it's tried first.
fn Menu.ways_out(self, branch: Branch, clash: Clash) -> List<Branch> {
  yields = @forbid(branch, clash.letter, [clash.row])
  keeps = @forbid(branch, clash.letter, @rivals[clash.row])
  if yields.cost < keeps.cost { [keeps, yields] } else { [yields, keeps] }
}

fn Menu.forbid(self, take branch: Branch, letter: Letter, rows: [Size]) -> Branch {
  for row in rows { branch.bids[row].retain(bid => bid.letter != letter) }
  for group in @groups {
    won = cheapest_without(
      letter,
      group.map(row => branch.bids[row]),
      group.map(row => branch.won[row]),
    )
    branch.adopt(group, won)
  }

  branch
}

fn Branch.adopt(edit self, group: [Size], won: [Bid]) {
  for at, bid in won { @won[group[at]] = bid }
  @cost = total(@won.map(bid => bid.cost))
}
