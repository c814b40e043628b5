import ./quote { Quote }
import ./samples { numbered, outright, spread }

fn first_month(list: [Quote]) -> MonthDepth {
  quotes = numbered(list)
  of_month(quotes, implied.derive(quotes)[0])
}

test "a level adds up every real and implied quote at its price, and names them" {
  march = first_month([
    outright(3, :bid, 104, 1),
    outright(3, :bid, 104, 2),
    outright(6, :bid, 100, 10),
    spread(3, 6, :bid, 4, 50),
    outright(9, :bid, 90, 50),
    spread(3, 9, :bid, 14, 20),
  ])

  by_june = Implied { price: 104, size: 10, legs: [3, 4] }
  by_september = Implied { price: 104, size: 20, legs: [5, 6] }
  expect march.offers.is_empty()
    and march.bids == [
      Level {
        price: 104,
        size: 33,
        real_size: 3,
        implied_size: 30,
        has_implied: true,
        real: [1, 2],
        implied: [by_june, by_september],
      },
    ]
}

test "the best price comes first, and only implied levels are marked" {
  march = first_month([
    outright(3, :bid, 1, 1),
    outright(3, :bid, 5, 2),
    outright(3, :offer, 20, 3),
    outright(3, :offer, 10, 4),
    outright(6, :bid, 5, 5),
    outright(6, :offer, 10, 6),
    spread(3, 6, :bid, -2, 9),
    spread(3, 6, :offer, 5, 9),
  ])

  expect march.bids.map(level => (level.price, level.size, level.has_implied))
    == [(5, 2, false), (3, 5, true), (1, 1, false)]
  expect march.offers.map(level => (level.price, level.size, level.has_implied))
    == [(10, 4, false), (15, 6, true), (20, 3, false)]
}

test "a level names only its own outrights, oldest first" {
  quotes: Quotes = Map.of_pairs([
    (9, outright(3, :bid, 7, 1)),
    (8, outright(3, :offer, 7, 1)),
    (7, outright(6, :bid, 7, 1)),
    (6, spread(3, 9, :bid, 7, 1)),
    (5, outright(3, :bid, 6, 1)),
    (4, outright(3, :bid, 7, 1)),
  ])

  march = of_month(quotes, implied.derive(quotes)[0])
  expect march.bids.map(level => "{level.price} from {level.real}")
    == ["7 from [4, 9]", "6 from [5]"]
}

test "a level's outrights go by their places before their ids" {
  march = first_month([2, 0, 1, 0].map(place => Quote { ..outright(3, :bid, 7, 1), place }))
  expect march.bids[0].real == [2, 4, 3, 1]
}

test "a month is complete only if both of its sides are" {
  (has_bids, has_offers) = (each(true, false), each(true, false))
  derived = ImpliedMonth {
    month: samples.month(3),
    bids: implied.ImpliedSide { quotes: [], is_complete: has_bids },
    offers: implied.ImpliedSide { quotes: [], is_complete: has_offers },
  }

  expect of_month(Map(), derived).is_complete == (has_bids and has_offers)
}
