// Short ways to write quotes in tests. Month 1 is January 2027, and month 13 is a year later.
import time { YearMonth }
import ./quote { Instrument, Lots, NewQuote, Quote, Quotes, Side, Ticks }

pub fn month(number: Int) -> YearMonth {
  YearMonth { year: 2026, month: 12 }.plus_months(number) else panic("a test's months are near")
}

pub fn outright(number: Int, side: Side, price: Ticks, size: Lots) -> Quote {
  Quote { machine: 1, instrument: Instrument { month: month(number) }, side, price, size }
}

pub fn spread(buys: Int, sells: Int, side: Side, price: Ticks, size: Lots) -> Quote {
  instrument = Instrument { month: month(buys), against: month(sells) }
  Quote { machine: 1, instrument, side, price, size }
}

pub fn terms_of(real: Quote) -> NewQuote {
  NewQuote { instrument: real.instrument, side: real.side, price: real.price, size: real.size }
}

// Gives the quotes the ids 1, 2, 3 and so on.
pub fn numbered(quotes: [Quote]) -> Quotes {
  var by_id: Quotes = Map()
  for index, each in quotes { by_id[index + 1] = each }
  by_id
}
