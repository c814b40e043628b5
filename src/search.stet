// Finds the best chain of quotes into a month. This knows nothing of bids and offers: a chain's
// gain is the sum of its links' gains, and more is better.
//
// Trying every chain would take exponential time. So the search first works out the most that a
// chain into each month could gain, and follows only the links that could beat the best so far.
// That bound is exact, and the search never takes a wrong turn, unless a loop of links gains or the
// best chains are over the ceiling. No fast method is known for those cases, so there it gives up
// after a number of dead ends, and says that it did.

// A quote as a step between two months, which are numbered from 0. An outright comes from no month.
pub data Link { quote_id: Int, from: Size?, to: Size, gain: Int, lots: Int }

// An outright and then some spreads, each from the month that the link before it goes to.
pub data Chain { links: List<Link> = [], gain: Int = 0 }

// No chain gains or loses this much.
pub const unbounded = 1 << 60

// The searches for one side of one month share this, so most of it goes to the best prices.
pub data Effort { dead_ends_left: Int = 5_000, has_given_up: Bool = false }

// Each search gets at least this many, even once the shared ones are spent.
const min_dead_ends = 20

// Returns the chain into `target` that gains most and stays under `ceiling`. It has at least one
// spread and passes no month twice. Of equals, it's one with the fewest links. If the search gives
// up, this is the best that it had found.
pub fn best_chain(
  links: [Link],
  month_count: Size,
  target: Size,
  ceiling: Int,
  edit effort: Effort,
) -> Chain? {
  effort.dead_ends_left = max(effort.dead_ends_left, min_dead_ends)
  var bounds = Bounds.of_outrights(links, month_count, target)
  var is_passed = List.filled(month_count, false), best: Chain? = none

  // Short chains come first, so it's the long ones that are missed by giving up.
  for spreads in 1..month_count {
    has_grown = bounds.add_spread(links, target)
    floor = best?.gain else -unbounded
    bound = min(bounds.most(spreads, target), ceiling - 1)
    if bound > floor {
      goal = Goal { month: target, spreads, floor, ceiling }
      best = find(links, bounds, goal, edit is_passed, edit effort) else best
      if effort.dead_ends_left < 0 { break }
    } else if not has_grown {
      break
    }
  }

  best
}

// A chain into `month` that has exactly this many spreads, and gains strictly between the limits.
data Goal { month: Size, spreads: Int, floor: Int, ceiling: Int }

// Returns the best chain that meets the goal and avoids the months that have been passed.
fn find(
  links: [Link],
  bounds: Bounds,
  goal: Goal,
  edit is_passed: List<Bool>,
  edit effort: Effort,
) -> Chain? {
  var last_links = links.filter(
    link => link.to == goal.month and match link.from {
      some(from) => goal.spreads > 0 and not is_passed[from]
      none => goal.spreads == 0 and link.gain < goal.ceiling
    }
  )

  last_links.sort_by(link => -bounds.most_by(link, goal.spreads))
  is_passed[goal.month] = true
  var best: Chain? = none
  for link in last_links {
    floor = best?.gain else goal.floor
    bound = bounds.most_by(link, goal.spreads)
    if bound == -unbounded or min(bound, goal.ceiling - 1) <= floor { break }
    if effort.dead_ends_left < 0 { break }

    var chain = Chain {}
    if link.from is some(from) {
      rest = Goal {
        month: from,
        spreads: goal.spreads - 1,
        floor: floor - link.gain,
        ceiling: goal.ceiling - link.gain,
      }

      chain = find(links, bounds, rest, edit is_passed, edit effort) else {
        effort.count_dead_end()
        continue
      }
    }

    chain.links.push(link)
    chain.gain += link.gain
    best = chain
  }

  is_passed[goal.month] = false
  best
}

fn Effort.count_dead_end(edit self) {
  @dead_ends_left -= 1
  if @dead_ends_left < 0 { @has_given_up = true }
}

// `rows[n][month]` is the most that links into that month can gain with up to n spreads, if they
// may pass a month twice. It's `-unbounded` if they can't get there.
type Bounds { rows: List<List<Int>> }

fn Bounds.of_outrights(links: [Link], month_count: Size, target: Size) -> Bounds {
  var row = List.filled(month_count, -unbounded)
  for link in links {
    if link.from is none and link.to != target { row[link.to] = max(row[link.to], link.gain) }
  }

  Bounds { rows: [row] }
}

// Adds the row for one more spread. Returns false if that gains nothing, and then no later row
// would.
fn Bounds.add_spread(edit self, links: [Link], target: Size) -> Bool {
  last = @rows[@rows.size - 1]
  var row = copy last
  for link in links {
    if link.from is some(from) and from != target and last[from] != -unbounded {
      row[link.to] = max(row[link.to], last[from] + link.gain)
    }
  }

  has_grown = row != last
  @rows.push(row)
  has_grown
}

fn Bounds.most(self, spreads: Int, month: Size) -> Int { @rows[spreads][month] }

// Like `most`, for the chains that end with this link.
fn Bounds.most_by(self, link: Link, spreads: Int) -> Int {
  before = @most(spreads - 1, link.from else return link.gain)
  if before == -unbounded { before } else { before + link.gain }
}
