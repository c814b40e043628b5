// Why a chain of links, which the search finds, is a sound implied quote.
part of implied

// The link has its quote's price, and trading with that quote moves a lot from the link's first
// month to its second.
spec fn stands_for(link: Link, quotes: Quotes, months: [YearMonth], side: Side) -> Bool {
  real = quotes.get(link.quote_id) else return false
  if link.to >= months.size or link.gain != rules.direction(real.side) * real.price { return false }
  from = link.from
    else return real.side == side
      and real.instrument.month == months[link.to]
      and real.instrument.against is none

  from < months.size
    and if real.side == side {
      real.instrument.month == months[link.to] and real.instrument.against == months[from]
    } else {
      real.instrument.month == months[from] and real.instrument.against == months[link.to]
    }
}

// The link has what these implied quotes leave of its quote, and that's something.
spec fn has_lots(link: Link, quotes: Quotes, found: [Implied]) -> Bool {
  quotes.get(link.quote_id) is some(real)
    and 0 < link.lots <= real.size
    and link.lots == real.size - rules.lots_used(found, link.quote_id)
}

proof fn chain_adds_up(chain: [Link], quotes: Quotes, months: [YearMonth], side: Side) {
  require every link in chain { stands_for(link, quotes, months, side) }
  claim chain.map(link => link.quote_id).sum(id => rules.signed_price(quotes, id, side))
    == if side is :bid { chain.sum(link => link.gain) } else { -chain.sum(link => link.gain) }

  if chain.size > 0 { chain_adds_up(chain[..chain.size - 1], quotes, months, side) }
}

proof fn chain_leaves_only(
  chain: [Link],
  quotes: Quotes,
  months: [YearMonth],
  side: Side,
  target: Size,
) {
  require target < months.size and search.leads_to(chain, target)
  require every link in chain { stands_for(link, quotes, months, side) }
  claim rules.leaves_only(quotes, chain.map(link => link.quote_id), months[target], side)

  if chain.size > 1 {
    chain_leaves_only(chain[..chain.size - 1], quotes, months, side, chain[chain.size - 2].to)
  }
}

proof fn chain_leads_on(
  chain: [Link],
  quotes: Quotes,
  months: [YearMonth],
  side: Side,
  target: Size,
) {
  require rules.is_in_calendar_order(months)
  require search.leads_to(chain, target) and chain.all_distinct(link => link.to)
  require every link in chain { stands_for(link, quotes, months, side) }
  claim rules.is_chain(quotes, chain.map(link => link.quote_id), side)
}

// No two legs lead to the same month, so no quote is a leg twice.
proof fn legs_are_counted_once(legs: [Int], quotes: Quotes, side: Side) {
  require legs.all_distinct(id => rules.leads_to(quotes, id, side))
  claim every id: Int {
    legs.count_of(id) == if legs.has(id) { 1 } else { 0 }
  }

  if legs.size > 0 { legs_are_counted_once(legs[..legs.size - 1], quotes, side) }
}

spec fn is_made_from(next: Implied, chain: Chain, side: Side) -> Bool {
  next.price == rules.direction(side) * chain.gain
    and next.legs == chain.links.map(link => link.quote_id)
    and every link in chain.links { next.size <= link.lots }
}

proof fn chain_is_sound(
  chain: Chain,
  next: Implied,
  links: [Link],
  found: [Implied],
  quotes: Quotes,
  months: [YearMonth],
  side: Side,
  target: Size,
  ceiling: Int,
) {
  require target < months.size and rules.is_in_calendar_order(months)
  require is_made_from(next, chain, side)
  require search.is_chain(chain, links, target, ceiling) and chain.links.size >= 2
  require every link in links { stands_for(link, quotes, months, side) }
  require every link in links { has_lots(link, quotes, found) }
  require rules.is_clear_of_real_book(
    quotes,
    months[target],
    side,
    rules.direction(side) * (ceiling - 1),
  )
  claim rules.is_sound(quotes, months[target], side, next)

  chain_adds_up(chain.links, quotes, months, side)
  chain_leaves_only(chain.links, quotes, months, side, target)
  chain_leads_on(chain.links, quotes, months, side, target)
  prove rules.fits_live_legs(quotes, next)
}

proof fn uses_only_lots_left(
  chain: Chain,
  next: Implied,
  links: [Link],
  found: [Implied],
  quotes: Quotes,
  side: Side,
) {
  require next.legs == chain.links.map(link => link.quote_id)
  require rules.is_chain(quotes, next.legs, side)
  require every link in chain.links { links.has(link) and next.size <= link.lots }
  require every link in links { has_lots(link, quotes, found) }
  require rules.counts_no_lot_twice(quotes, found)
  claim every id: Int {
    rules.lots_used(found + [next], id)
      == rules.lots_used(found, id) + if next.legs.has(id) { next.size } else { 0 }
  }

  claim rules.counts_no_lot_twice(quotes, found + [next])

  legs_are_counted_once(next.legs, quotes, side)
}

// Each quote that can be a leg on this side has a link, unless these implied quotes use it up.
spec fn has_every_leg(links: [Link], quotes: Quotes, side: Side, found: [Implied]) -> Bool {
  every id, real in quotes {
    if rules.leads_to(quotes, id, side) is not none and rules.lots_used(found, id) < real.size {
      any link in links { link.quote_id == id }
    }
  }
}

// The ceiling is no lower than the real book requires.
spec fn is_ceiling(ceiling: Int, quotes: Quotes, month: YearMonth, side: Side) -> Bool {
  ceiling == search.unbounded or any _, real in quotes {
    real.instrument.month == month
      and real.instrument.against is none
      and real.side != side
      and ceiling == rules.direction(side) * real.price
  }
}

proof fn no_pair_is_left(
  links: [Link],
  found: [Implied],
  quotes: Quotes,
  months: [YearMonth],
  side: Side,
  target: Size,
  ceiling: Int,
) {
  require target < months.size and rules.is_in_calendar_order(months)
  require every link in links { stands_for(link, quotes, months, side) }
  require has_every_leg(links, quotes, side, found)
  require is_ceiling(ceiling, quotes, months[target], side)
  require search.beats_every_pair(none, links, links, target, ceiling)
  claim rules.leaves_no_pair(quotes, months[target], side, found)
}
