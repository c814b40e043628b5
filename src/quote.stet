// What a feed posts: a bid or an offer, for one month or for a calendar spread.
import json { Json }
import sql { Row }
import time { YearMonth }
import ./rules

pub type Side = bid | offer
pub Side is Json, Row

pub fn Side.opposite(self) -> Side {
  if self is :bid { :offer } else { :bid }
}

// These ranges keep every total under 15 digits, which a screen's JSON reader won't round.
pub type Ticks = Int where -1_000_000_000_000 <= it <= 1_000_000_000_000
pub type Lots = Int where 1 <= it <= 1_000_000_000

// An outright is written 2027-03. Whoever buys the spread 2027-03/2027-06 buys March and sells
// June, so its price is March's less June's.
pub data Instrument { month: YearMonth, against: YearMonth? = none } where against != month

pub Instrument is Shown {
  fn text(self) -> Text {
    if @against is some(against) { "{@month}/{against}" } else { "{@month}" }
  }
}

pub Instrument is FromText {
  misfit = "must be a month such as 2027-03, or two different months such as 2027-03/2027-06"

  fn read(text: Str) -> Instrument? {
    (first, second) = text.cut('/')
    month = try YearMonth.parse(first)
    against = try YearMonth.parse(second else return Instrument { month })
    if against == month { none } else { Instrument { month, against } }
  }
}

pub fn Instrument.add_months_to(self, edit months: List<YearMonth>) {
  months.push_unique(@month)
  if @against is some(against) { months.push_unique(against) }
}

// `place` orders a book's quotes by age, oldest first. Those that were saved before quotes had
// places all have 0, and go by their ids.
pub data Quote {
  machine: Int,
  instrument: Instrument,
  side: Side,
  price: Ticks,
  size: Lots,
  place: Int = 0,
}

pub Quote is Json { skip place }
pub Quote is Row

// A quote as a feed sends it.
pub data NewQuote { instrument: Instrument, side: Side, price: Ticks, size: Lots }
pub NewQuote is Json

pub fn NewQuote.by(self, machine: Int, place: Int) -> Quote {
  Quote { machine, instrument: @instrument, side: @side, price: @price, size: @size, place }
}

pub fn Quote.has_terms(self, sent: NewQuote) -> Bool {
  @price == sent.price
    and @size == sent.size
    and @side == sent.side
    and @instrument == sent.instrument
}

pub fn Quote.is_outright(self, month: YearMonth, side: Side) -> Bool {
  @instrument.month == month and @instrument.against is none and @side == side
}

// A product's live quotes, by their ids.
pub type Quotes = Map<Int, Quote>

// Returns a place that's behind every one of these quotes.
pub fn next_place(quotes: Quotes) -> Int {
  claim every _, each in quotes { each.place < result }

  var last = 0
  for _, each in quotes { last = max(last, each.place) }
  last + 1
}

pub fn oldest_first(quotes: Quotes, ids: [Int]) -> List<Int> {
  proved require ids.all_distinct(id => id) and every id in ids { quotes.has(id) }
  claim is_permutation(result, ids) and rules.is_in_order_of_age(quotes, result)

  ids.sorted_by(id => (quotes[id].place, id))
}

pub fn months_of(quotes: Quotes) -> List<YearMonth> {
  claim rules.lists_quoted_months(quotes, result)

  var months = List<YearMonth>()
  for _, quote in quotes {
    invariant months.all_distinct(month => month)
    invariant every month in months { rules.is_quoted(quotes, month) }
    invariant every id, done in quotes {
      _rest.has(id) or every month: YearMonth {
        if rules.names(done, month) { months.has(month) }
      }
    }

    quote.instrument.add_months_to(edit months)
  }

  months.sorted()
}
