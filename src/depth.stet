// The combined book that screens read: real and implied sizes, added up at each price.
import json { Json }
import maps
import time { YearMonth }
import ./implied { Implied, ImpliedMonth }
import ./quote { Quote, Quotes, Side }
import ./rules

// `real` has the ids of the outrights at this price, oldest first.
pub data Level {
  price: Int,
  size: Int,
  real_size: Int,
  implied_size: Int,
  has_implied: Bool,
  real: List<Int>,
  implied: List<Implied>,
}

pub data MonthDepth { month: YearMonth, bids: List<Level>, offers: List<Level>, is_complete: Bool }
pub MonthDepth is Json

pub spec fn shows_month(shown: MonthDepth, quotes: Quotes, derived: ImpliedMonth) -> Bool {
  shown.month == derived.month
    and shows(shown.bids, quotes, derived.month, :bid, derived.bids.quotes)
    and shows(shown.offers, quotes, derived.month, :offer, derived.offers.quotes)
    and shown.is_complete == (derived.bids.is_complete and derived.offers.is_complete)
}

// Each price that's quoted has one level, best first, and no other price has one. Each level adds
// up, and names its outrights.
pub spec fn shows(
  levels: [Level],
  quotes: Quotes,
  month: YearMonth,
  side: Side,
  all: [Implied],
) -> Bool {
  every level in levels {
    level.size > 0
      and adds_up(level, real_size_at(quotes, month, side, level.price), all)
      and names_its_outrights(level, quotes, month, side)
  }
    and every _, real in quotes {
      if is_shown_in(real, month, side) {
        any level in levels { level.price == real.price }
      }
    }
    and every each in all {
      any level in levels { level.price == each.price }
    }
    and every at in 1..levels.size { is_better(levels[at - 1].price, levels[at].price, side) }
}

pub spec fn is_better(price: Int, other: Int, side: Side) -> Bool {
  if side is :bid { price > other } else { price < other }
}

spec fn adds_up(level: Level, real_size: Int, all: [Implied]) -> Bool {
  level.size == level.real_size + level.implied_size
    and level.real_size == real_size
    and level.implied_size == all.sum(each => if each.price == level.price { each.size } else { 0 })
    and level.implied == all.filter(each => each.price == level.price)
    and level.has_implied == (level.implied_size > 0)
}

spec fn names_its_outrights(level: Level, quotes: Quotes, month: YearMonth, side: Side) -> Bool {
  is_oldest_first(level.real, quotes) and every id: Int {
    level.real.has(id)
      == (quotes.get(id) is some(real)
        and is_shown_in(real, month, side)
        and real.price == level.price)
  }
}

spec fn is_oldest_first(ids: [Int], quotes: Quotes) -> Bool {
  every at in 1..ids.size { rules.is_older(quotes, ids[at - 1], ids[at]) }
}

spec fn real_size_at(quotes: Quotes, month: YearMonth, side: Side, price: Int) -> Int {
  maps.sum(quotes, real => if is_shown_in(real, month, side) and real.price == price {
    real.size
  } else {
    0
  })
}

spec fn is_shown_in(real: Quote, month: YearMonth, side: Side) -> Bool {
  real.instrument.month == month and real.instrument.against is none and real.side == side
}

pub fn of_month(quotes: Quotes, derived: ImpliedMonth) -> MonthDepth {
  claim shows_month(result, quotes, derived)

  MonthDepth {
    month: derived.month,
    bids: levels(quotes, derived.month, :bid, derived.bids.quotes),
    offers: levels(quotes, derived.month, :offer, derived.offers.quotes),
    is_complete: derived.bids.is_complete and derived.offers.is_complete,
  }
}

// Returns a level for each price that has a real or an implied quote, best first.
fn levels(quotes: Quotes, month: YearMonth, side: Side, implied_quotes: [Implied]) -> List<Level> {
  claim shows(result, quotes, month, side, implied_quotes)

  var outrights = copy quotes
  outrights.retain((_, real) => real.is_outright(month, side))
  prove every price: Int {
    size_at(outrights, price) == real_size_at(quotes, month, side, price)
  }

  prove every id, _ in outrights { outrights.get(id) == quotes.get(id) }
  prove every id: Int {
    every other: Int {
      if rules.is_older(outrights, id, other) { rules.is_older(quotes, id, other) }
    }
  }

  prices_of(outrights, implied_quotes, side)
    .map(price => level_at(price, outrights, implied_quotes))
}

spec fn is_quoted_at(price: Int, outrights: Quotes, implied_quotes: [Implied]) -> Bool {
  any _, real in outrights { real.price == price }
    or any each in implied_quotes { each.price == price }
}

fn prices_of(outrights: Quotes, implied_quotes: [Implied], side: Side) -> List<Int> {
  claim every _, real in outrights { result.has(real.price) }
  claim every each in implied_quotes { result.has(each.price) }
  claim every price in result { is_quoted_at(price, outrights, implied_quotes) }
  claim every at in 1..result.size { is_better(result[at - 1], result[at], side) }

  var prices =
    outrights.values().map(real => Int(real.price)) + implied_quotes.map(each => each.price)
  prices.sort()
  prices.dedup()
  if side is :bid { prices.reverse() }
  prices
}

fn level_at(price: Int, outrights: Quotes, implied_quotes: [Implied]) -> Level {
  claim result.price == price and adds_up(result, size_at(outrights, price), implied_quotes)
  claim if is_quoted_at(price, outrights, implied_quotes) { result.size > 0 }
  claim is_oldest_first(result.real, outrights)
  claim every id: Int {
    result.real.has(id) == (outrights.get(id) is some(real) and real.price == price)
  }

  real_size = Int(size_at(outrights, price))
  here = implied_quotes.filter(each => each.price == price)
  implied_size = here.sum(each => each.size)
  Level {
    price,
    size: real_size + implied_size,
    real_size,
    implied_size,
    has_implied: not here.is_empty(),
    real: quote.oldest_first(
      outrights,
      outrights.keys().filter(id => outrights[id].price == price),
    ),
    implied: here,
  }
}

fn size_at(outrights: Quotes, price: Int) -> i128 {
  maps.sum(outrights, real => if real.price == price { real.size } else { 0 })
}
