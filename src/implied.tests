import random
import ./quote { Ticks }
import ./samples { month, numbered, outright, spread }

// Returns one side of a month, with each implied quote written as "price x size from legs".
fn shown(quotes: [Quote], number: Int, side: Side) -> List<Text> {
  derived = derive(numbered(quotes))
  entry = derived.first_where(each => each.month == month(number)) else panic("it isn't quoted")
  implied = if side is :bid { entry.bids } else { entry.offers }
  expect implied.is_complete
  implied.quotes.map(each => "{each.price} x {each.size} from {each.legs}")
}

test "an empty book implies nothing, and nor do outrights or spreads alone" {
  expect derive(Map()).is_empty()
  expect shown([outright(3, :bid, 100, 5), outright(6, :bid, 90, 5)], 3, :bid).is_empty()
  expect shown([spread(3, 6, :bid, 4, 5), spread(6, 9, :bid, 4, 5)], 3, :bid).is_empty()
}

test "each month that's quoted is listed once, earliest first, even if nothing is implied there" {
  quotes = [
    spread(13, 3, :bid, 4, 5),
    outright(12, :offer, 90, 5),
    outright(12, :bid, 80, 5),
    spread(6, 13, :offer, 4, 5),
  ]

  expect derive(numbered(quotes)).map(each => "{each.month}")
    == ["2027-03", "2027-06", "2027-12", "2028-01"]
}

test "a spread implies a bid and an offer in each of its months" {
  quotes = [
    outright(3, :bid, 100, 10),
    outright(3, :offer, 110, 11),
    outright(6, :bid, 97, 2),
    outright(6, :offer, 105, 13),
    spread(3, 6, :bid, 4, 5),
    spread(3, 6, :offer, 6, 20),
  ]

  expect shown(quotes, 3, :bid) == ["101 x 2 from [3, 5]"]
  expect shown(quotes, 3, :offer) == ["111 x 13 from [4, 6]"]
  expect shown(quotes, 6, :bid) == ["94 x 10 from [1, 6]"]
  expect shown(quotes, 6, :offer) == ["106 x 5 from [2, 5]"]
}

test "a chain may run back and forth through the calendar, and below zero" {
  quotes = [
    outright(3, :bid, 10, 9),
    spread(3, 12, :offer, 25, 8),
    spread(6, 12, :bid, -2, 3),
    spread(9, 6, :bid, 1, 7),
  ]

  expect shown(quotes, 9, :bid) == ["-16 x 3 from [1, 2, 3, 4]"]
  expect shown(quotes, 9, :offer).is_empty()
}

test "chains that share a leg share its lots, best price first" {
  quotes = [
    outright(6, :bid, 98, 10),
    outright(6, :bid, 99, 3),
    outright(6, :bid, 97, 10),
    spread(3, 6, :bid, 4, 5),
  ]

  expect shown(quotes, 3, :bid) == ["103 x 3 from [2, 4]", "102 x 2 from [1, 4]"]
}

test "a chain doesn't go round a loop of spreads, though each lap would raise its price" {
  quotes = [
    outright(3, :bid, 100, 5),
    spread(6, 3, :bid, 9, 5),
    spread(6, 3, :offer, 1, 5),
    spread(9, 6, :bid, 2, 5),
    spread(12, 15, :bid, 1, 1),  // More months leave room for a longer chain.
  ]

  expect shown(quotes, 9, :bid) == ["111 x 5 from [1, 2, 4]"]
}

test "a chain that touches or crosses the real book is dropped" {
  bids = [outright(6, :bid, 100, 5), spread(3, 6, :bid, 4, 5), outright(3, :offer, 200, 1)]
  expect shown(bids + [outright(3, :offer, 105, 1)], 3, :bid) == ["104 x 5 from [1, 2]"]
  expect shown(bids + [outright(3, :offer, each(103, 104), 1)], 3, :bid).is_empty()

  offers = [outright(6, :offer, 100, 5), spread(3, 6, :offer, 4, 5), outright(3, :bid, 1, 1)]
  expect shown(offers + [outright(3, :bid, 103, 1)], 3, :offer) == ["104 x 5 from [1, 2]"]
  expect shown(offers + [outright(3, :bid, each(104, 105), 1)], 3, :offer).is_empty()
}

test "a dropped chain leaves its lots for the next" {
  quotes = [
    outright(6, :bid, 100, 10),
    outright(6, :bid, 98, 10),
    spread(3, 6, :bid, 5, 5),
    outright(3, :offer, 105, 1),
  ]

  expect shown(quotes, 3, :bid) == ["103 x 5 from [2, 3]"]
}

test "a chain may pass through a month in which it would cross" {
  quotes = [
    outright(3, :bid, 100, 5),
    spread(6, 3, :bid, 5, 5),
    spread(9, 6, :bid, 5, 5),
    outright(6, :offer, 101, 1),
  ]

  expect shown(quotes, 6, :bid).is_empty()
  expect shown(quotes, 9, :bid) == ["110 x 5 from [1, 2, 3]"]
}

test "of two equal quotes, the older is used first" {
  quotes = [outright(6, :bid, 99, 5), outright(6, :bid, 99, 5), spread(3, 6, :bid, 4, 7)]
  expect shown(quotes, 3, :bid) == ["103 x 5 from [1, 3]", "103 x 2 from [2, 3]"]
  expect derive(Map.of_pairs([(3, quotes[2]), (2, quotes[1]), (1, quotes[0])]))
    == derive(numbered(quotes))
}

test "age goes by place, for an outright or a spread, in a chain of any length" {
  (copied, target) = (each(0..3), each(6, 3))
  legs = [outright(9, :bid, 99, 5), spread(6, 9, :bid, 4, 5), spread(3, 6, :bid, 4, 5)]
  quotes = legs.map(leg => Quote { ..leg, place: 2 }) + [Quote { ..legs[copied], place: 1 }]
  used =
    List.filled_by(if target == 6 { 2 } else { 3 }, at => if at == copied { 4 } else { at + 1 })
  expect shown(quotes, target, :bid) == ["{99 + 4 * (used.size - 1)} x 5 from {used}"]
}

// ## A model
// It lists every chain by what its legs' owners buy and sell, and uses none of the code.

data ModelChain { legs: List<Int>, months: List<YearMonth>, price: Int }

// An implied bid's last month is bought by the last leg's owner, and an implied offer's is sold.
fn all_chains(quotes: Quotes, side: Side) -> List<ModelChain> {
  var chains = List<ModelChain>()
  for id, real in quotes {
    if real.instrument.against is none and real.side == side {
      chains.push(ModelChain { legs: [id], months: [real.instrument.month], price: real.price })
    }
  }

  var next = 0
  while next < chains.size {
    chain = copy chains[next]
    next += 1
    for id, real in quotes {
      (first, second) = (real.instrument.month, real.instrument.against else continue)
      (bought, sold) = if real.side is :bid { (first, second) } else { (second, first) }
      (from, to) = if side is :bid { (sold, bought) } else { (bought, sold) }
      if chain.months.last() != from or chain.months.has(to) { continue }
      price = if to == first { chain.price + real.price } else { chain.price - real.price }
      chains.push(ModelChain { legs: chain.legs + [id], months: chain.months + [to], price })
    }
  }

  chains
}

fn would_trade(quotes: Quotes, month_id: YearMonth, side: Side, price: Int) -> Bool {
  quotes.any((_, real) => {
    "{real.instrument}" == "{month_id}"
      and real.side != side
      and if side is :bid { price >= real.price } else { price <= real.price }
  })
}

// Each implied quote has to be a best chain of those that have lots left, and none may be left
// over.
fn expect_as_model(quotes: Quotes, month_id: YearMonth, side: Side, implied: ImpliedSide) {
  var lots = Map<Int, Int>()
  for id, real in quotes { lots[id] = real.size }

  var open = all_chains(quotes, side).filter(chain => {
    chain.legs.size > 1
      and chain.months.last() == month_id
      and not would_trade(quotes, month_id, side, chain.price)
  })

  for each in implied.quotes {
    open.sort_by(chain => (if side is :bid { -chain.price } else { chain.price }, chain.legs.size))
    expect open.any(chain => chain.legs == each.legs and chain.price == each.price)
    expect (each.price, each.legs.size) == (open[0].price, open[0].legs.size)
    expect each.legs.map(id => lots[id]).min() == Int(each.size)
    for id in each.legs { lots[id] -= each.size }
    open.retain(chain => chain.legs.all(id => lots[id] > 0))
  }

  expect open.is_empty() and implied.is_complete
}

fn expect_book_as_model(quotes: Quotes) {
  for entry in derive(quotes) {
    expect_as_model(quotes, entry.month, :bid, entry.bids)
    expect_as_model(quotes, entry.month, :offer, entry.offers)
  }
}

fn quote_in(first: Int, second: Int, side: Side, price: Ticks, size: Lots) -> Quote {
  if first == second {
    outright(first, side, price, size)
  } else {
    spread(first, second, side, price, size)
  }
}

// Few months and close prices, so that chains often share legs, tie, cross and loop.
test "every month agrees with the model" (seed: u32) {
  var rng = random.new(seed), list = List<Quote>()
  for _ in 0..rng.below(25) {
    (first, second) = (rng.below(5), rng.below(5))
    side: Side = if rng.below(2) == 0 { :bid } else { :offer }
    (price, size) = (rng.below(9) + if side is :bid { -6 } else { -2 }, rng.below(6) + 1)
    list.push(quote_in(first, second, side, price, size))
  }

  expect_book_as_model(numbered(list))
}

type FewMonths = Int where 0 <= it <= 3
type AnyQuotes = List<(FewMonths, FewMonths, Side, Ticks, Lots)> where it.size <= 16

test "a book of any prices and sizes agrees with the model" (drawn: AnyQuotes) {
  list =
    drawn.map(((first, second, side, price, size)) => quote_in(first, second, side, price, size))
  expect_book_as_model(numbered(list))
}

test "the longest chain at the largest prices doesn't overflow" {
  (side, price) = (each(Side.all), each(-1, 1) * 1_000_000_000_000)
  list =
    List.filled_by(36, number => quote_in(number, max(number - 1, 0), side, price, 1_000_000_000))
  legs = List.filled_by(36, number => number + 1)
  expect shown(list, 35, side) == ["{36 * price} x 1000000000 from {legs}"]
}

// Every bid is under one set of fair prices and every offer is over them, so nothing can be traded
// at a profit.
test "a full book with no arbitrage is always searched completely" {
  reach = each(1, 35)
  var rng = random.new(1), list = List<Quote>()
  for _ in 0..1_000 {
    first = rng.below(36)
    second = (first + rng.below(reach + 1)) % 36
    side: Side = if rng.below(2) == 0 { :bid } else { :offer }
    edge = (rng.below(10) + 1) * if side is :bid { -1 } else { 1 }
    size = rng.below(100) + 1
    list.push(
      if first == second {
        outright(first, side, 7 * first + edge, size)
      } else {
        spread(first, second, side, 7 * (first - second) + edge, size)
      }
    )
  }

  derived = derive(numbered(list))
  expect derived.size == 36
  expect derived.all(entry => entry.bids.is_complete and entry.offers.is_complete)
}

test "a side whose search gave up says so" {
  var list: List<Quote> = [outright(0, :bid, 100, 1), outright(20, :offer, 100, 1)]
  for number in 0..20 {
    for price in 1..=5 { list.push(spread(number + 1, number, :bid, price, 1)) }
  }

  derived = derive(numbered(list))
  expect derived[19].bids.is_complete and derived[19].bids.quotes.size == 1
  expect not derived[20].bids.is_complete and derived[20].bids.quotes.is_empty()
}

test "a deep book whose best chains all cross still shows the one that doesn't" {
  var list: List<Quote> = [outright(3, :offer, 3, 1)]
  for price in 1..=450 {
    list += [outright(6, :bid, price, 1), spread(3, 6, :bid, price, 1)]
  }

  expect shown(list, 3, :bid) == ["2 x 1 from [2, 3]"]
}
