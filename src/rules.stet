// What implied quotes have to satisfy, in the spec's terms. Only claims use these, and they call
// none of the code that they judge.
part proofs/rules

import time { YearMonth }
import ./implied { Implied, ImpliedMonth }
import ./quote { Quote, Quotes, Side }

// Each month that's quoted has one entry, and each entry keeps the rules.
pub spec fn is_sound_book(quotes: Quotes, derived: [ImpliedMonth]) -> Bool {
  lists_quoted_months(quotes, derived.map(each => each.month))
    and every each in derived { is_sound_month(quotes, each) }
}

pub spec fn lists_quoted_months(quotes: Quotes, months: [YearMonth]) -> Bool {
  is_in_calendar_order(months)
    and every month: YearMonth { months.has(month) == is_quoted(quotes, month) }
}

// No month is there twice.
pub spec fn is_in_calendar_order(months: [YearMonth]) -> Bool {
  every later in 0..months.size {
    every at in 0..later { months[at] < months[later] }
  }
}

pub spec fn is_quoted(quotes: Quotes, month: YearMonth) -> Bool {
  any _, real in quotes { names(real, month) }
}

pub spec fn names(real: Quote, month: YearMonth) -> Bool {
  real.instrument.month == month or real.instrument.against == month
}

pub spec fn is_older(quotes: Quotes, id: Int, other_id: Int) -> Bool {
  quotes.get(id) is some(one)
    and quotes.get(other_id) is some(other)
    and (one.place < other.place or (one.place == other.place and id < other_id))
}

pub spec fn is_in_order_of_age(quotes: Quotes, ids: [Int]) -> Bool {
  every later in 0..ids.size {
    every at in 0..later { is_older(quotes, ids[at], ids[later]) }
  }
}

pub spec fn is_sound_month(quotes: Quotes, derived: ImpliedMonth) -> Bool {
  is_sound_side(quotes, derived.month, :bid, derived.bids.quotes)
    and is_sound_side(quotes, derived.month, :offer, derived.offers.quotes)
}

pub spec fn is_sound_side(quotes: Quotes, month: YearMonth, side: Side, all: [Implied]) -> Bool {
  every each in all { is_sound(quotes, month, side, each) } and counts_no_lot_twice(quotes, all)
}

pub spec fn is_sound(quotes: Quotes, month: YearMonth, side: Side, each: Implied) -> Bool {
  fits_live_legs(quotes, each)
    and is_chain(quotes, each.legs, side)
    and each.price == each.legs.sum(id => signed_price(quotes, id, side))
    and leaves_only(quotes, each.legs, month, side)
    and is_clear_of_real_book(quotes, month, side, each.price)
}

// No leg has been withdrawn, and none is thinner than the implied quote.
pub spec fn fits_live_legs(quotes: Quotes, each: Implied) -> Bool {
  each.legs.size >= 2
    and every id in each.legs { quotes.get(id) is some(leg) and each.size <= leg.size }
}

// The legs start with an outright, and each spread then leads on to a new month.
pub spec fn is_chain(quotes: Quotes, legs: [Int], side: Side) -> Bool {
  legs.size > 0
    and leads_from(quotes, legs[0], side) is none
    and every at in 1..legs.size {
      quotes.get(legs[at]) is some(leg)
        and leg.instrument.against is not none
        and leads_from(quotes, legs[at], side) == leads_to(quotes, legs[at - 1], side)
    }
    and legs.all_distinct(id => leads_to(quotes, id, side))
}

pub spec fn leads_from(quotes: Quotes, id: Int, side: Side) -> YearMonth? {
  leg = try quotes.get(id)
  if leg.side == side { leg.instrument.against } else { some(leg.instrument.month) }
}

pub spec fn leads_to(quotes: Quotes, id: Int, side: Side) -> YearMonth? {
  leg = try quotes.get(id)
  if leg.side == side { some(leg.instrument.month) } else { leg.instrument.against }
}

// A leg's price is added if it's on the implied quote's side, and subtracted if it's on the other.
pub spec fn signed_price(quotes: Quotes, id: Int, side: Side) -> Int {
  leg = quotes.get(id) else return 0
  if leg.side == side { leg.price } else { -leg.price }
}

// Someone who trades a lot with each leg has sold one lot of the month if it's an implied bid, or
// bought one if it's an offer, and is flat in every other month.
pub spec fn leaves_only(quotes: Quotes, legs: [Int], month: YearMonth, side: Side) -> Bool {
  every other: YearMonth {
    legs.sum(id => lots_sold(quotes, id, other)) == if other == month { direction(side) } else { 0 }
  }
}

// How many lots of `month` someone sells by trading a lot with this quote.
pub spec fn lots_sold(quotes: Quotes, id: Int, month: YearMonth) -> Int {
  leg = quotes.get(id) else return 0
  if leg.instrument.month == month { return direction(leg.side) }
  if leg.instrument.against == month { -direction(leg.side) } else { 0 }
}

pub spec fn direction(side: Side) -> Int {
  if side is :bid { 1 } else { -1 }
}

pub spec fn is_clear_of_real_book(
  quotes: Quotes,
  month: YearMonth,
  side: Side,
  price: Int,
) -> Bool {
  every _, real in quotes {
    if real.instrument.month == month and real.instrument.against is none and real.side != side {
      if side is :bid { price < real.price } else { price > real.price }
    }
  }
}

// All of these implied quotes could be traded together.
pub spec fn counts_no_lot_twice(quotes: Quotes, all: [Implied]) -> Bool {
  every id, real in quotes { lots_used(all, id) <= real.size }
}

// A quote gives up lots each time that it's a leg, even within one chain.
pub spec fn lots_used(all: [Implied], id: Int) -> Int {
  all.sum(each => each.size * each.legs.count_of(id))
}

pub spec fn shows_every_pair(quotes: Quotes, derived: [ImpliedMonth]) -> Bool {
  every each in derived {
    leaves_no_pair(quotes, each.month, :bid, each.bids.quotes)
      and leaves_no_pair(quotes, each.month, :offer, each.offers.quotes)
  }
}

// If an outright and one spread imply a price that's clear of the real book, the implied quotes
// have used all of one or the other.
pub spec fn leaves_no_pair(quotes: Quotes, month: YearMonth, side: Side, all: [Implied]) -> Bool {
  every first, outright in quotes {
    every second, spread in quotes {
      if is_pair(quotes, first, second, month, side) {
        lots_used(all, first) >= outright.size or lots_used(all, second) >= spread.size
      }
    }
  }
}

pub spec fn is_pair(quotes: Quotes, first: Int, second: Int, month: YearMonth, side: Side) -> Bool {
  price = signed_price(quotes, first, side) + signed_price(quotes, second, side)
  leads_from(quotes, first, side) is none
    and leads_to(quotes, first, side) is some(between)
    and leads_from(quotes, second, side) == between
    and leads_to(quotes, second, side) == month
    and is_clear_of_real_book(quotes, month, side, price)
}

// A book's quotes are read back in the order of their ids, which may not be the order that they had
// when it was derived.
pub proof fn order_of_quotes_is_ignored(saved: Quotes, loaded: Quotes, derived: [ImpliedMonth]) {
  require saved == loaded and is_sound_book(saved, derived)
  claim is_sound_book(loaded, derived)

  // The two sides are alike.
  prove every each in derived { is_sound_month(loaded, each) } by {
    side_stays_sound(saved, loaded, each.month, :bid, each.bids.quotes)
    side_stays_sound(saved, loaded, each.month, :offer, each.offers.quotes)
  }
}
