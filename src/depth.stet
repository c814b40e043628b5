// The combined book that screens read: real and implied sizes, added up at each price.
import json { Json }
import maps
import time { YearMonth }
import ./implied { Implied, ImpliedMonth }
import ./quote { Quotes, Side }

// `real` has the ids of the outrights at this price.
pub data Level {
  price: Int,
  size: Int,
  real_size: Int,
  implied_size: Int,
  has_implied: Bool,
  real: List<Int>,
  implied: List<Implied>,
}

pub data MonthDepth { month: YearMonth, bids: List<Level>, offers: List<Level>, is_complete: Bool }
pub MonthDepth is Json

pub fn of_month(quotes: Quotes, derived: ImpliedMonth) -> MonthDepth {
  MonthDepth {
    month: derived.month,
    bids: levels(quotes, derived.month, :bid, derived.bids.quotes),
    offers: levels(quotes, derived.month, :offer, derived.offers.quotes),
    is_complete: derived.bids.is_complete and derived.offers.is_complete,
  }
}

// Returns a level for each price that has a real or an implied quote, best first.
fn levels(quotes: Quotes, month: YearMonth, side: Side, implied_quotes: [Implied]) -> List<Level> {
  var outrights = copy quotes
  outrights.retain((_, real) => real.is_outright(month, side))

  var prices = List<Int>()
  for _, real in outrights { prices.push_unique(real.price) }
  for each in implied_quotes { prices.push_unique(each.price) }
  prices.sort()
  if side is :bid { prices.reverse() }

  prices.map(price => level_at(price, outrights, implied_quotes))
}

fn level_at(price: Int, outrights: Quotes, implied_quotes: [Implied]) -> Level {
  real_size = Int(maps.sum(outrights, real => if real.price == price { real.size } else { 0 }))
  here = implied_quotes.filter(each => each.price == price)
  implied_size = here.sum(each => each.size)
  Level {
    price,
    size: real_size + implied_size,
    real_size,
    implied_size,
    has_implied: not here.is_empty(),
    real: outrights.keys().filter(id => outrights[id].price == price).sorted(),
    implied: here,
  }
}
