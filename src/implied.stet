// Derives a product's implied quotes from its real ones.
import json { Json }
import time { YearMonth }
import ./quote { Lots, Quote, Quotes, Side }
import ./search { Effort, Link }

// `legs` has the ids of an outright and of the spreads that lead from it to this month, in order.
pub data Implied { price: Int, size: Lots, legs: List<Int> }

// If `is_complete` is false, the search gave up, so some chains may be missing.
pub data ImpliedSide { quotes: List<Implied>, is_complete: Bool }
pub data ImpliedMonth { month: YearMonth, bids: ImpliedSide, offers: ImpliedSide }
pub ImpliedMonth is Json

// Has an entry for each month that a quote names, earliest first.
pub fn derive(quotes: Quotes) -> List<ImpliedMonth> {
  months = quote.months_of(quotes)
  (bid_links, offer_links) = (links_for(quotes, months, :bid), links_for(quotes, months, :offer))
  var derived = List<ImpliedMonth>()
  for target, month in months {
    bids = derive_side(quotes, months, target, :bid, bid_links)
    offers = derive_side(quotes, months, target, :offer, offer_links)
    derived.push(ImpliedMonth { month, bids, offers })
  }

  derived
}

// The best chain takes its lots first, and each later one gets what's left. Each uses up at least
// one quote, so there are fewer implied quotes here than real ones.
fn derive_side(
  quotes: Quotes,
  months: [YearMonth],
  target: Size,
  side: Side,
  take links: List<Link>,
) -> ImpliedSide {
  ceiling = gain_that_touches(quotes, months[target], side)
  var found = List<Implied>(), effort = Effort {}
  loop {
    chain = search.best_chain(links, months.size, target, ceiling, edit effort) else break
    size = chain.links.map(link => link.lots).min() else panic("a chain has links")
    legs = chain.links.map(link => link.quote_id)
    for edit link in links {
      if legs.has(link.quote_id) { link.lots -= size }
    }

    links.retain(link => link.lots > 0)
    found.push(Implied { price: if side is :bid { chain.gain } else { -chain.gain }, size, legs })
  }

  ImpliedSide { quotes: found, is_complete: not effort.has_given_up }
}

// What someone is paid for trading a lot with this quote. So the best chain on either side is the
// one that gains most.
fn gain_of(real: Quote) -> Int {
  if real.side is :bid { real.price } else { -real.price }
}

// Returns the gain at which a chain would touch the other side of the month's real book.
fn gain_that_touches(quotes: Quotes, month: YearMonth, side: Side) -> Int {
  var ceiling = search.unbounded
  for _, real in quotes {
    if real.is_outright(month, side.opposite()) { ceiling = min(ceiling, -gain_of(real)) }
  }

  ceiling
}

// Returns the quotes that can be legs on this side.
fn links_for(quotes: Quotes, months: [YearMonth], side: Side) -> List<Link> {
  var links = List<Link>()
  for quote_id, real in quotes {
    month = position(months, real.instrument.month)
    against = real.instrument.against.map(each => position(months, each))

    // An offer of A/B is a bid for B/A, and an outright is no use to the other side.
    (from, to) = if real.side == side {
      (against, month)
    } else {
      (some(month), against else continue)
    }

    links.push(Link { quote_id, from, to, gain: gain_of(real), lots: real.size })
  }

  search.sort(edit links)
  links
}

fn position(months: [YearMonth], month: YearMonth) -> Size {
  months.find(month) else panic("every quoted month is listed")
}
