// What a feed's update does to a product's quotes. The book decides whether to accept it.
import json { Json }
import ./quote { Lots, NewQuote, Quote, Quotes, Ticks }

pub data Amendment { id: Int, price: Ticks? = none, size: Lots? = none }
  where price is not none or size is not none, "needs a price or a size"

pub Amendment is Json { null_is_none = false }

// A quote that was sent, and the unused id that it gets if it's posted.
pub data Entry { id: Int, new: NewQuote }

pub data Changes { withdraw: List<Int> = [], amend: List<Amendment> = [], post: List<Entry> = [] }

pub type Update = changes(Changes) | replacement(List<Entry>)

// Returns the ids of the live quotes that these changes are to.
pub fn named_ids(withdraw: [Int], amend: [Amendment]) -> List<Int> {
  withdraw + amend.map(amendment => amendment.id)
}

pub fn names_each_once(withdraw: [Int], amend: [Amendment]) -> Bool {
  ids = named_ids(withdraw, amend)
  Set.of(ids).size == ids.size
}

// `ids` has the id of each entry's quote.
pub data Outcome { quotes: Quotes, ids: List<Int> }

pub fn carry_out(before: Quotes, machine: Int, update: Update) -> Outcome {
  match update {
    :changes(changes) => after_changes(before, machine, changes)
    :replacement(entries) => after_replacement(before, machine, entries)
  }
}

fn after_changes(before: Quotes, machine: Int, changes: Changes) -> Outcome {
  var quotes = copy before
  for id in changes.withdraw { _ = quotes.swap_remove(id) }

  first_place = quote.next_place(before)
  for at, amendment in changes.amend {
    quotes[amendment.id] = amended(before[amendment.id], amendment, first_place + at)
  }

  for at, entry in changes.post {
    quotes[entry.id] = entry.new.by(machine, first_place + changes.amend.size + at)
  }

  Outcome { quotes, ids: changes.post.map(entry => entry.id) }
}

// As on an exchange, a new price or a larger size sends a quote to the back.
fn amended(was: Quote, amendment: Amendment, back: Int) -> Quote {
  (price, size) = (amendment.price else was.price, amendment.size else was.size)
  Quote {
    ..was,
    price,
    size,
    place: if price != was.price or size > was.size { back } else { was.place },
  }
}

fn after_replacement(before: Quotes, machine: Int, entries: [Entry]) -> Outcome {
  first_place = quote.next_place(before)
  var unmatched =
    quote.oldest_first(before, before.keys().filter(id => before[id].machine == machine))
  var quotes = before.filter((_, each) => each.machine != machine), ids = List<Int>()
  for at, entry in entries {
    if unmatched.find_where(id => before[id].has_terms(entry.new)) is some(oldest) {
      kept = unmatched.remove(oldest)
      quotes[kept] = before[kept]
      ids.push(kept)
    } else {
      quotes[entry.id] = entry.new.by(machine, first_place + at)
      ids.push(entry.id)
    }
  }

  Outcome { quotes, ids }
}
