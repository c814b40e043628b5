// Finds the best chain of quotes into a month. This knows nothing of bids and offers: a chain's
// gain is the sum of its links' gains, and more is better.
//
// Trying every chain would take exponential time. So the search first works out the most that a
// chain into each month could gain, and follows only the links that could beat the best so far.
// That bound is exact, and the search never takes a wrong turn, unless a loop of links gains or the
// best chains are over the ceiling. No fast method is known for those cases, so there it gives up
// after a fixed amount of work, and says that it did. It never gives up on a pair, which is a chain
// with just one spread.

// A quote as a step between two months, which are numbered from 0. An outright comes from no month.
pub data Link { quote_id: Int, place: Int, from: Size?, to: Size, gain: Int, lots: Int }

// An outright and then some spreads, each from the month that the link before it goes to.
pub data Chain { links: List<Link> = [], gain: Int = 0 }

pub spec fn leads_to(links: [Link], month: Int) -> Bool {
  links.size > 0
    and links[0].from is none
    and links[links.size - 1].to == month
    and every at in 1..links.size { links[at].from == links[at - 1].to }
}

pub spec fn is_chain(chain: Chain, links: [Link], month: Int, ceiling: Int) -> Bool {
  leads_to(chain.links, month)
    and chain.links.all_distinct(link => link.to)
    and every link in chain.links { links.has(link) }
    and chain.gain == chain.links.sum(link => link.gain)
    and chain.gain < ceiling
}

// No chain gains or loses this much.
pub const unbounded = 1 << 60

// How many more links may be looked at. The searches for one side of one month share this, so most
// of it goes to the best prices.
pub data Effort { looks_left: Int = 200_000, has_given_up: Bool = false }

// Once that's spent, a search may still look at each link this often. It needs only one look if it
// takes no wrong turn.
const min_looks_per_link = 3

// The links into each month are together, and start with its outrights, best first.
pub spec fn is_grouped(links: [Link]) -> Bool {
  every later in 0..links.size {
    every at in 0..later { may_precede(links[at], links[later]) }
  }
}

spec fn may_precede(link: Link, later: Link) -> Bool {
  link.to <= later.to
    and if link.to == later.to and later.from is none {
      link.from is none and link.gain >= later.gain
    }
}

// The order that `best_chain` needs. Of two equal quotes, the older comes first.
pub fn sort(edit links: List<Link>) {
  claim is_grouped(links) and is_permutation(links, old links)

  links.sort_by(link => (link.to, link.from else -1, -link.gain, link.place, link.quote_id))
}

// Returns the chain into `target` that gains most and stays under `ceiling`. It has at least one
// spread and passes no month twice. Of equals, it's one with the fewest links. If the search gives
// up, this is the best that it had found, which is no worse than any pair.
pub fn best_chain(
  links: [Link],
  month_count: Size,
  target: Size,
  ceiling: Int,
  edit effort: Effort,
) -> Chain? {
  proved require is_grouped(links) and target < month_count
  claim if result is some(chain) {
    is_chain(chain, links, target, ceiling) and chain.links.size >= 2
  }

  claim beats_every_pair(result, links, links, target, ceiling)

  effort.looks_left = max(effort.looks_left, min_looks_per_link * links.size)
  bounds = Bounds(links, month_count, target)
  var is_passed = List.filled(month_count, false), best = best_pair(links, target, ceiling)

  // Short chains come first, so it's the long ones that are missed by giving up.
  for spreads in max(bounds.length_of_best(target, ceiling) else 2, 2)..month_count {
    goal = Goal { month: target, spreads, floor: best?.gain else -unbounded, ceiling }
    if can_fit(bounds.most(spreads, target), goal.floor, ceiling) {
      best = find(links, bounds, goal, edit is_passed, edit effort) else best
    }
  }

  best
}

pub spec fn is_pair(outright: Link, spread: Link, target: Size, ceiling: Int) -> Bool {
  outright.from is none
    and spread.from == outright.to
    and spread.to == target
    and outright.to != target
    and outright.gain + spread.gain < ceiling
}

pub spec fn beats_every_pair(
  best: Chain?,
  outrights: [Link],
  spreads: [Link],
  target: Size,
  ceiling: Int,
) -> Bool {
  every spread in spreads {
    every outright in outrights {
      if is_pair(outright, spread, target, ceiling) {
        best is some(chain) and chain.gain >= outright.gain + spread.gain
      }
    }
  }
}

fn best_pair(links: [Link], target: Size, ceiling: Int) -> Chain? {
  proved require is_grouped(links)
  claim if result is some(chain) {
    is_chain(chain, links, target, ceiling) and chain.links.size == 2
  }

  claim beats_every_pair(result, links, links, target, ceiling)

  var best: Chain? = none
  spreads = links_into(links, target)
  for at, spread in spreads {
    invariant beats_every_pair(best, links, spreads[..at], target, ceiling)

    from = spread.from else continue
    if from == target { continue }
    outright = best_outright(links, from, ceiling - spread.gain) else continue
    gain = outright.gain + spread.gain
    if best is some(chain) and chain.gain >= gain { continue }
    best = Chain { links: [outright, spread], gain }
  }

  best
}

// Returns the month's outright that gains most and stays under `ceiling`.
fn best_outright(links: [Link], month: Size, ceiling: Int) -> Link? {
  proved require is_grouped(links)
  claim if result is some(best) { links.has(best) and is_outright_under(best, month, ceiling) }
  claim every link in links {
    if is_outright_under(link, month, ceiling) { result is some(best) and best.gain >= link.gain }
  }

  skipped = links.partition_point(link => {
    link.to < month or (link.to == month and link.from is none and link.gain >= ceiling)
  })

  next = try links.get(skipped)
  if next.to == month and next.from is none { next } else { none }
}

spec fn is_outright_under(link: Link, month: Size, ceiling: Int) -> Bool {
  link.from is none and link.to == month and link.gain < ceiling
}

// A chain into `month` that has exactly this many spreads, and gains strictly between the limits.
data Goal { month: Size, spreads: Int, floor: Int, ceiling: Int }

spec fn Goal.is_met_by(self, chain: Chain, links: [Link]) -> Bool {
  is_chain(chain, links, @month, @ceiling)
    and chain.links.size == @spreads + 1
    and chain.gain > @floor
}

// Whether a chain that gains no more than `bound` might be strictly between the limits.
fn can_fit(bound: Int, floor: Int, ceiling: Int) -> Bool {
  bound != -unbounded and min(bound, ceiling - 1) > floor
}

// Returns the best chain that meets the goal and avoids the months that have been passed.
fn find(
  links: [Link],
  bounds: Bounds,
  goal: Goal,
  edit is_passed: List<Bool>,
  edit effort: Effort,
) -> Chain? {
  proved require is_grouped(links) and is_passed.get(goal.month) == false and goal.spreads >= 0
  claim is_passed == old is_passed
  claim if result is some(chain) { goal.is_met_by(chain, links) }
  claim if result is some(chain) {
    every link in chain.links { is_passed.get(link.to) == false }
  }

  decreases goal.spreads

  if effort.looks_left < 0 {
    effort.has_given_up = true
    return none
  }

  if goal.spreads == 0 {
    effort.looks_left -= 1
    outright = try best_outright(links, goal.month, goal.ceiling)
    if outright.gain <= goal.floor { return none }
    return Chain { links: [outright], gain: outright.gain }
  }

  into_month = links_into(links, goal.month)
  effort.looks_left -= into_month.size
  is_passed[goal.month] = true
  var last_links = into_month.filter(link => link.from is some(from) and not is_passed[from])
  last_links.sort_by_int(link => -bounds.most_by(link, goal.spreads))
  var best: Chain? = none
  for link in last_links {
    invariant is_passed == (old is_passed).with_item_at(goal.month, true)

    // The best so far avoids the months that the caller has passed, so the caller can extend it.
    invariant if best is some(chain) {
      goal.is_met_by(chain, links)
        and every each in chain.links { (old is_passed).get(each.to) == false }
    }

    floor = best?.gain else goal.floor
    if not can_fit(bounds.most_by(link, goal.spreads), floor, goal.ceiling) { break }
    rest = Goal {
      month: link.from else panic("only spreads were kept"),
      spreads: goal.spreads - 1,
      floor: floor - link.gain,
      ceiling: goal.ceiling - link.gain,
    }

    // allow(deep-input): it goes one level down for each month, and a book has few.
    var chain = find(links, bounds, rest, edit is_passed, edit effort) else continue

    // This month was marked as passed, so the chain hasn't been here before.
    prove every each in chain.links { each.to != link.to }
    chain.links.push(link)
    chain.gain += link.gain
    best = chain
  }

  is_passed[goal.month] = false
  best
}

fn links_into(links: [Link], month: Size) -> [Link] {
  proved require is_grouped(links)
  claim every link in result { link.to == month and links.has(link) }
  claim every link in links {
    if link.to == month { result.has(link) }
  }

  from_month = links[links.partition_point(link => link.to < month)..]
  from_month[..from_month.partition_point(link => link.to == month)]
}

// `rows[n][month]` is the most that links into that month can gain with up to n spreads, if they
// may pass a month twice. It's `-unbounded` if they can't get there. The bounds are settled if more
// spreads than in the last row would gain nothing, which means that no loop gains.
type Bounds { rows: List<List<Int>>, is_settled: Bool }

fn Bounds.new(links: [Link], month_count: Size, target: Size) -> Bounds {
  var row = List.filled(month_count, -unbounded), spreads = List<(Size, Size, Int)>()
  for at, link in links {
    // Only the first link between two months matters, since it's the best.
    if at > 0 and links[at - 1].to == link.to and links[at - 1].from == link.from { continue }
    match link.from {
      some(from) => if from != target { spreads.push((from, link.to, link.gain)) }
      none => if link.to != target { row[link.to] = link.gain }
    }
  }

  var rows: List<List<Int>> = [copy row]
  for count in 0..month_count {
    last = rows[count]
    for (from, to, gain) in spreads {
      if last[from] != -unbounded { row[to] = max(row[to], last[from] + gain) }
    }

    if row == last { return Bounds { rows, is_settled: true } }
    rows.push(copy row)
  }

  Bounds { rows, is_settled: false }
}

fn Bounds.most(self, spreads: Int, month: Size) -> Int {
  @rows[min(spreads, @rows.size - 1)][month]
}

// Like `most`, for the chains that end with this link.
fn Bounds.most_by(self, link: Link, spreads: Int) -> Int {
  before = @most(spreads - 1, link.from else return link.gain)
  if before == -unbounded { before } else { before + link.gain }
}

// Returns how many spreads the best chain has, if the bounds alone can tell.
fn Bounds.length_of_best(self, target: Size, ceiling: Int) -> Int? {
  best = @most(@rows.size, target)
  if @is_settled and best < ceiling { @rows.find_where(row => row[target] == best) } else { none }
}
