// Derives a product's implied quotes from its real ones.
part proofs/implied

import json { Json }
import time { YearMonth }
import ./quote { Lots, Quote, Quotes, Side }
import ./rules
import ./search { Chain, Effort, Link }

// `legs` has the ids of an outright and of the spreads that lead from it to this month, in order.
pub data Implied { price: Int, size: Lots, legs: List<Int> }

// If `is_complete` is false, the search gave up, so some chains may be missing.
pub data ImpliedSide { quotes: List<Implied>, is_complete: Bool }
pub data ImpliedMonth { month: YearMonth, bids: ImpliedSide, offers: ImpliedSide }
pub ImpliedMonth is Json

// Has an entry for each month that a quote names, earliest first. `pause` is called after each side
// of each month, so that the caller can let other work run.
pub fn derive<E>(quotes: Quotes, pause: fn() fails E = carry_on) -> List<ImpliedMonth> fails E {
  claim if succeeds { rules.is_sound_book(quotes, result) }
  claim if succeeds { rules.shows_every_pair(quotes, result) }

  months = quote.months_of(quotes)
  (bid_links, offer_links) = (links_for(quotes, months, :bid), links_for(quotes, months, :offer))
  var derived = List<ImpliedMonth>()
  for target, month in months {
    bids = derive_side(quotes, months, target, :bid, bid_links)
    pause()
    offers = derive_side(quotes, months, target, :offer, offer_links)
    pause()
    derived.push(ImpliedMonth { month, bids, offers })
  }

  derived
}

pub fn carry_on() {}

// The best chain takes its lots first, and each later one gets what's left. Each uses up at least
// one quote, so there are fewer implied quotes here than real ones.
fn derive_side(
  quotes: Quotes,
  months: [YearMonth],
  target: Size,
  side: Side,
  take links: List<Link>,
) -> ImpliedSide {
  proved require target < months.size and rules.is_in_calendar_order(months)
  proved require search.is_grouped(links)
  proved require every link in links {
    stands_for(link, quotes, months, side) and has_lots(link, quotes, [])
  }

  proved require has_every_leg(links, quotes, side, [])
  claim rules.is_sound_side(quotes, months[target], side, result.quotes)
  claim rules.leaves_no_pair(quotes, months[target], side, result.quotes)

  ceiling = gain_that_touches(quotes, months[target], side)
  var found = List<Implied>(), effort = Effort {}
  loop {
    // Each link keeps just the lots that earlier chains have left, so none can be counted twice.
    invariant every link in links { has_lots(link, quotes, found) }
    invariant has_every_leg(links, quotes, side, found)

    chain = search.best_chain(links, months.size, target, ceiling, edit effort) else break
    next = implied_by(chain, side)
    proof chain_is_sound(chain, next, links, found, quotes, months, side, target, ceiling)
    proof uses_only_lots_left(chain, next, links, found, quotes, side)
    use_up(edit links, next)
    found.push(next)
  }

  proof no_pair_is_left(links, found, quotes, months, side, target, ceiling)
  ImpliedSide { quotes: found, is_complete: not effort.has_given_up }
}

fn implied_by(chain: Chain, side: Side) -> Implied {
  claim is_made_from(result, chain, side)

  Implied {
    price: if side is :bid { chain.gain } else { -chain.gain },
    size: chain.links.map(link => link.lots).min() else panic("a chain has links"),
    legs: chain.links.map(link => link.quote_id),
  }
}

fn use_up(edit links: List<Link>, taken: Implied) {
  claim if search.is_grouped(old links) { search.is_grouped(links) }
  claim every link in links {
    link.lots > 0 and any before in old links {
      link == Link { ..before, lots: link.lots }
        and link.lots == before.lots - if taken.legs.has(link.quote_id) { taken.size } else { 0 }
    }
  }

  claim every before in old links {
    if before.lots > if taken.legs.has(before.quote_id) { taken.size } else { 0 } {
      any link in links { link.quote_id == before.quote_id }
    }
  }

  for edit link in links {
    if taken.legs.has(link.quote_id) { link.lots -= taken.size }
  }

  links.retain(link => link.lots > 0)
}

// What someone is paid for trading a lot with this quote. So the best chain on either side is the
// one that gains most.
fn gain_of(real: Quote) -> Int {
  if real.side is :bid { real.price } else { -real.price }
}

// Returns the gain at which a chain would touch the other side of the month's real book.
fn gain_that_touches(quotes: Quotes, month: YearMonth, side: Side) -> Int {
  claim every _, real in quotes {
    if real.is_outright(month, side.opposite()) { result <= -gain_of(real) }
  }

  claim is_ceiling(result, quotes, month, side)

  var ceiling = search.unbounded
  for _, real in quotes {
    if real.is_outright(month, side.opposite()) { ceiling = min(ceiling, -gain_of(real)) }
  }

  ceiling
}

// Returns the quotes that can be legs on this side.
fn links_for(quotes: Quotes, months: [YearMonth], side: Side) -> List<Link> {
  claim search.is_grouped(result) and has_every_leg(result, quotes, side, [])
  claim every link in result {
    stands_for(link, quotes, months, side) and has_lots(link, quotes, [])
  }

  var links = List<Link>()
  for quote_id, real in quotes {
    invariant every link in links {
      stands_for(link, quotes, months, side) and has_lots(link, quotes, [])
    }

    invariant every id, _ in quotes {
      _rest.has(id)
        or rules.leads_to(quotes, id, side) is none
        or any link in links { link.quote_id == id }
    }

    month = position(months, real.instrument.month)
    against = real.instrument.against.map(each => position(months, each))

    // An offer of A/B is a bid for B/A, and an outright is no use to the other side.
    (from, to) = if real.side == side {
      (against, month)
    } else {
      (some(month), against else continue)
    }

    links.push(Link { quote_id, place: real.place, from, to, gain: gain_of(real), lots: real.size })
  }

  search.sort(edit links)
  links
}

fn position(months: [YearMonth], month: YearMonth) -> Size {
  months.find(month) else panic("every quoted month is listed")
}
