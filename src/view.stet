// A product's whole book, as a screen is sent it.
part proofs/view

import format
import json { Json }
import time { YearMonth }
import ./depth { Level, MonthDepth }
import ./implied { Implied, ImpliedMonth }
import ./quote { Quote, Quotes, Side }
import ./rules

pub data ListedQuote { id: Int, quote: format.Flat<Quote> }

// `quotes` has every live quote, so each id in `months` can be traced in the same reply.
pub data BookView { months: List<MonthDepth>, quotes: List<ListedQuote> }
pub BookView is Json

// The view has just the saved months that are wanted, each with the implied quotes that were saved
// for it.
pub spec fn shows_saved(
  view: BookView,
  quotes: Quotes,
  derived: [ImpliedMonth],
  wanted: YearMonth?,
) -> Bool {
  every shown in view.months {
    any saved in derived { depth.shows_month(shown, quotes, saved) }
  }
    and every month: YearMonth {
      view.months.any(shown => shown.month == month)
        == (derived.any(saved => saved.month == month) and is_wanted(month, wanted))
    }
}

// What a screen can rely on, in terms of the real quotes and of what it's sent alone.
pub spec fn is_sound(view: BookView, quotes: Quotes, wanted: YearMonth?) -> Bool {
  lists_every_quote(view.quotes, quotes)
    and lists_wanted_months(view.months, quotes, wanted)
    and every shown in view.months { is_sound_month(shown, quotes) }
}

spec fn lists_every_quote(listed: [ListedQuote], quotes: Quotes) -> Bool {
  listed.map(each => each.id) == quotes.entry_list().map(entry => entry.key)
    and every each in listed { quotes.get(each.id) == each.quote.value }
}

spec fn lists_wanted_months(months: [MonthDepth], quotes: Quotes, wanted: YearMonth?) -> Bool {
  rules.is_in_calendar_order(months.map(shown => shown.month)) and every month: YearMonth {
    months.any(shown => shown.month == month)
      == (rules.is_quoted(quotes, month) and is_wanted(month, wanted))
  }
}

spec fn is_wanted(month: YearMonth, wanted: YearMonth?) -> Bool {
  wanted is none or wanted == month
}

spec fn is_sound_month(shown: MonthDepth, quotes: Quotes) -> Bool {
  is_sound_side(shown.bids, quotes, shown.month, :bid)
    and is_sound_side(shown.offers, quotes, shown.month, :offer)
}

spec fn is_sound_side(levels: [Level], quotes: Quotes, month: YearMonth, side: Side) -> Bool {
  depth.shows(levels, quotes, month, side, implied_in(levels))
    and rules.is_sound_side(quotes, month, side, implied_in(levels))
}

spec fn implied_in(levels: [Level]) -> [Implied] { levels.flat_map(level => level.implied) }

pub fn of_book(quotes: Quotes, derived: [ImpliedMonth], wanted: YearMonth?) -> BookView {
  claim shows_saved(result, quotes, derived, wanted)
  claim if rules.is_sound_book(quotes, derived) { is_sound(result, quotes, wanted) }

  picked = derived.filter(each => wanted is none or wanted == each.month)
  months = picked.map(each => depth.of_month(quotes, each))
  prove if rules.is_sound_book(quotes, derived) {
    lists_wanted_months(months, quotes, wanted)
      and every shown in months { is_sound_month(shown, quotes) }
  } by {
    months_are_listed(months, quotes, derived, wanted)
    months_are_sound(months, quotes, picked)
  }

  BookView {
    months,
    quotes: quotes.map((id, each) => ListedQuote { id, quote: format.Flat(each) }),
  }
}
