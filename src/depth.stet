// The combined book that screens read: real and implied sizes, added up at each price.
import json { Json }
import maps
import time { YearMonth }
import ./implied { Implied, ImpliedMonth }
import ./quote { Quote, Quotes, Side }

// `real` has the ids of the outrights at this price.
pub data Level {
  price: Int,
  size: Int,
  real_size: Int,
  implied_size: Int,
  has_implied: Bool,
  real: List<Int>,
  implied: List<Implied>,
}

pub data MonthDepth { month: YearMonth, bids: List<Level>, offers: List<Level>, is_complete: Bool }
pub MonthDepth is Json

// Each price that's quoted has one level, best first, and each level adds up.
spec fn shows(
  levels: [Level],
  quotes: Quotes,
  month: YearMonth,
  side: Side,
  all: [Implied],
) -> Bool {
  every level in levels {
    adds_up(level, real_size_at(quotes, month, side, level.price), all)
  }
    and every _, real in quotes {
      if is_shown_in(real, month, side) {
        any level in levels { level.price == real.price }
      }
    }
    and every each in all {
      any level in levels { level.price == each.price }
    }
    and every at in 1..levels.size { is_better(levels[at - 1].price, levels[at].price, side) }
}

spec fn is_better(price: Int, other: Int, side: Side) -> Bool {
  if side is :bid { price > other } else { price < other }
}

spec fn adds_up(level: Level, real_size: Int, all: [Implied]) -> Bool {
  level.size == level.real_size + level.implied_size
    and level.real_size == real_size
    and level.implied_size == all.sum(each => if each.price == level.price { each.size } else { 0 })
    and level.implied == all.filter(each => each.price == level.price)
    and level.has_implied == (level.implied_size > 0)
}

spec fn real_size_at(quotes: Quotes, month: YearMonth, side: Side, price: Int) -> Int {
  maps.sum(quotes, real => if is_shown_in(real, month, side) and real.price == price {
    real.size
  } else {
    0
  })
}

spec fn is_shown_in(real: Quote, month: YearMonth, side: Side) -> Bool {
  real.instrument.month == month and real.instrument.against is none and real.side == side
}

pub fn of_month(quotes: Quotes, derived: ImpliedMonth) -> MonthDepth {
  claim result.month == derived.month
  claim shows(result.bids, quotes, derived.month, :bid, derived.bids.quotes)
  claim shows(result.offers, quotes, derived.month, :offer, derived.offers.quotes)

  MonthDepth {
    month: derived.month,
    bids: levels(quotes, derived.month, :bid, derived.bids.quotes),
    offers: levels(quotes, derived.month, :offer, derived.offers.quotes),
    is_complete: derived.bids.is_complete and derived.offers.is_complete,
  }
}

// Returns a level for each price that has a real or an implied quote, best first.
fn levels(quotes: Quotes, month: YearMonth, side: Side, implied_quotes: [Implied]) -> List<Level> {
  claim shows(result, quotes, month, side, implied_quotes)

  var outrights = copy quotes
  outrights.retain((_, real) => real.is_outright(month, side))
  prove every price: Int {
    size_at(outrights, price) == real_size_at(quotes, month, side, price)
  }

  prices_of(outrights, implied_quotes, side)
    .map(price => level_at(price, outrights, implied_quotes))
}

fn prices_of(outrights: Quotes, implied_quotes: [Implied], side: Side) -> List<Int> {
  claim every _, real in outrights { result.has(real.price) }
  claim every each in implied_quotes { result.has(each.price) }
  claim every at in 1..result.size { is_better(result[at - 1], result[at], side) }

  var prices =
    outrights.values().map(real => Int(real.price)) + implied_quotes.map(each => each.price)
  prices.sort()
  prices.dedup()
  if side is :bid { prices.reverse() }
  prices
}

fn level_at(price: Int, outrights: Quotes, implied_quotes: [Implied]) -> Level {
  claim result.price == price and adds_up(result, size_at(outrights, price), implied_quotes)

  real_size = Int(size_at(outrights, price))
  here = implied_quotes.filter(each => each.price == price)
  implied_size = here.sum(each => each.size)
  Level {
    price,
    size: real_size + implied_size,
    real_size,
    implied_size,
    has_implied: not here.is_empty(),
    real: outrights.keys().filter(id => outrights[id].price == price).sorted(),
    implied: here,
  }
}

fn size_at(outrights: Quotes, price: Int) -> i128 {
  maps.sum(outrights, real => if real.price == price { real.size } else { 0 })
}
