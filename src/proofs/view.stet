// Why the implied quotes that a screen finds in a side's levels keep the rules, as the saved ones
// do.
part of view

proof fn months_are_sound(months: [MonthDepth], quotes: Quotes, picked: [ImpliedMonth]) {
  require months.size == picked.size
  require every at, shown in months { depth.shows_month(shown, quotes, picked[at]) }
  require every saved in picked { rules.is_sound_month(quotes, saved) }
  claim every shown in months { is_sound_month(shown, quotes) }

  // The two sides are alike.
  prove every at, shown in months { is_sound_month(shown, quotes) } by {
    side_is_sound(shown.bids, quotes, shown.month, :bid, picked[at].bids.quotes)
    side_is_sound(shown.offers, quotes, shown.month, :offer, picked[at].offers.quotes)
  }
}

proof fn months_are_listed(
  months: [MonthDepth],
  quotes: Quotes,
  derived: [ImpliedMonth],
  wanted: YearMonth?,
) {
  require rules.lists_quoted_months(quotes, derived.map(saved => saved.month))
  require months.map(shown => shown.month)
    == derived.map(saved => saved.month).filter(month => is_wanted(month, wanted))
  claim lists_wanted_months(months, quotes, wanted)
}

proof fn side_is_sound(
  levels: [Level],
  quotes: Quotes,
  month: YearMonth,
  side: Side,
  all: [Implied],
) {
  require depth.shows(levels, quotes, month, side, all)
  require rules.is_sound_side(quotes, month, side, all)
  claim is_sound_side(levels, quotes, month, side)

  prove every each in implied_in(levels) { all.has(each) } by { shows_only_saved(levels, all) }
  prove every level in levels {
    implied_in(levels).filter(each => each.price == level.price) == level.implied
  } by {
    shows_a_price_once(levels, all, level.price)
  }

  prove every id, _ in quotes {
    rules.lots_used(implied_in(levels), id) <= rules.lots_used(all, id)
  } by {
    shows_no_more_lots(levels, all, id)
  }

  prove every level in levels {
    implied_in(levels).sum(each => if each.price == level.price { each.size } else { 0 })
      == level.implied_size
  } by {
    sums_a_price(implied_in(levels), level.price)
  }
}

proof fn sums_a_price(all: [Implied], price: Int) {
  claim all.sum(each => if each.price == price { each.size } else { 0 })
    == all.filter(each => each.price == price).sum(each => each.size)
}

// Each level has a price of its own, and the implied quotes at that price.
spec fn splits_by_price(levels: [Level], all: [Implied]) -> Bool {
  levels.all_distinct(level => level.price) and every level in levels {
    level.implied == all.filter(each => each.price == level.price)
  }
}

spec fn has_price(levels: [Level], price: Int) -> Bool {
  any level in levels { level.price == price }
}

proof fn shows_only_saved(levels: [Level], all: [Implied]) {
  require splits_by_price(levels, all)
  claim every each in implied_in(levels) { all.has(each) }

  if levels.size > 0 { shows_only_saved(levels[..levels.size - 1], all) }
}

proof fn shows_a_price_once(levels: [Level], all: [Implied], price: Int) {
  require splits_by_price(levels, all)
  claim implied_in(levels).filter(each => each.price == price)
    == if has_price(levels, price) { all.filter(each => each.price == price) } else { [] }

  if levels.size > 0 { shows_a_price_once(levels[..levels.size - 1], all, price) }
}

proof fn shows_no_more_lots(levels: [Level], all: [Implied], id: Int) {
  require splits_by_price(levels, all)
  claim rules.lots_used(implied_in(levels), id)
    == all.sum(each => if has_price(levels, each.price) {
      each.size * each.legs.count_of(id)
    } else {
      0
    })

  if levels.size > 0 { shows_no_more_lots(levels[..levels.size - 1], all, id) }
}
