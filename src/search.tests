import random

fn link(from: Size?, to: Size, gain: Int) -> Link {
  Link { quote_id: 0, place: 0, from, to, gain, lots: 1 }
}

fn gains(
  take links: List<Link>,
  month_count: Size,
  target: Size,
  ceiling: Int = unbounded,
) -> List<Int>? {
  var effort = Effort {}
  sort(edit links)
  found = best_chain(links, month_count, target, ceiling, edit effort)
  expect not effort.has_given_up
  found.map(chain => chain.links.map(each => each.gain))
}

test "an outright alone isn't a chain, and a chain doesn't come back to its month" {
  expect gains([link(none, 0, 100), link(0, 1, 5), link(1, 0, 5)], 2, 0) is none
}

test "a longer chain wins only if it gains more" {
  short = [link(none, 0, 100), link(0, 2, 5)]
  expect gains(short + [link(0, 1, 2), link(1, 2, 3)], 3, 2) == [100, 5]
  expect gains(short + [link(0, 1, 2), link(1, 2, 4)], 3, 2) == [100, 2, 4]
}

test "a loop that gains isn't taken" {
  expect gains([link(none, 0, 100), link(0, 1, 9), link(1, 0, 9), link(0, 2, 1)], 5, 2) == [100, 1]
}

test "a link from a month to itself isn't taken" {
  expect gains([link(none, 0, 100), link(0, 0, 9), link(0, 1, 1)], 3, 1) == [100, 1]
}

test "under a ceiling, the next best chain is found" {
  links = [link(none, 0, 100), link(none, 0, 97), link(0, 1, 5), link(0, 1, 4)]
  expect gains(links, 2, 1, ceiling: 106) == [100, 5]
  expect gains(links, 2, 1, ceiling: 105) == [100, 4]
  expect gains(links, 2, 1, ceiling: 104) == [97, 5]
  expect gains(links, 2, 1, ceiling: 101) is none
}

// Twenty links from each of 36 months to the next make 20^35 chains.
fn deep_strip() -> List<Link> {
  var links: List<Link> = [link(none, 0, 100)]
  for month in 0..35 {
    for gain in 1..=20 { links.push(link(Size(month), Size(month + 1), gain)) }
  }

  sort(edit links)
  links
}

test "a deep strip is searched without a wrong turn" {
  var effort = Effort {}
  expect best_chain(deep_strip(), 36, 35, unbounded, edit effort)?.gain == 100 + 35 * 20
  expect effort == Effort { looks_left: Effort {}.looks_left - deep_strip().size }
}

test "a hopeless search gives up, and says so" {
  var effort = Effort {}
  expect best_chain(deep_strip(), 36, 35, 100, edit effort) is none
  expect effort.has_given_up

  // The next one can still do an easy job.
  expect best_chain(deep_strip(), 36, 35, 799, edit effort)?.gain == 798
}

// The most that a chain which avoids `passed` can gain on its way from `month` to `target`, and
// stay under the ceiling. It tries every chain.
fn most_gained(
  links: [Link],
  month: Size?,
  passed: [Size],
  gain: Int,
  target: Size,
  ceiling: Int,
) -> Int? {
  if month == target {
    return if passed.size >= 2 and gain < ceiling { gain } else { none }
  }

  links
    .filter(next => next.from == month and not passed.has(next.to))
    .filter_map(
      next => most_gained(links, next.to, passed + [next.to], gain + next.gain, target, ceiling)
    )
    .max()
}

// With so little effort to spend, many of these searches give up.
test "a search that misses the best chain says that it gave up" (seed: u32) {
  var rng = random.new(seed), links = List<Link>()
  for _ in 0..rng.below(40) {
    (from, to) = (rng.below(7), rng.below(7))
    links.push(link(if from == to { none } else { Size(from) }, Size(to), rng.below(40) - 15))
  }

  sort(edit links)
  ceiling = if rng.below(2) == 0 { unbounded } else { rng.below(60) - 20 }
  var effort = Effort { looks_left: rng.below(400) }
  found = best_chain(links, 7, 0, ceiling, edit effort)?.gain
  best = most_gained(links, none, [], 0, 0, ceiling)
  if found != best { expect effort.has_given_up }
}
