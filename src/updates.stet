// What a feed's update does to a product's quotes. The book decides whether to accept it.
import json { Json }
import ./quote { Lots, NewQuote, Quote, Quotes, Ticks }
import ./rules
import ./update_rules { has_changes, is_replaced }

pub data Amendment { id: Int, price: Ticks? = none, size: Lots? = none }
  where price is not none or size is not none, "needs a price or a size"

pub Amendment is Json { null_is_none = false }

// A quote that was sent, and the unused id that it gets if it's posted.
pub data Entry { id: Int, new: NewQuote }

pub data Changes { withdraw: List<Int> = [], amend: List<Amendment> = [], post: List<Entry> = [] }
  where names_each_once(withdraw, amend)

pub type Update = changes(Changes) | replacement(List<Entry>)

// Returns the ids of the live quotes that these changes are to.
pub fn named_ids(withdraw: [Int], amend: [Amendment]) -> List<Int> {
  withdraw + amend.map(amendment => amendment.id)
}

pub fn names_each_once(withdraw: [Int], amend: [Amendment]) -> Bool {
  are_distinct(named_ids(withdraw, amend))
}

fn are_distinct(ids: [Int]) -> Bool {
  claim result == ids.all_distinct(id => id)

  Map.of(ids, id => (id, true)).size == ids.size
}

pub fn Update.entries(self) -> [Entry] {
  match self {
    :changes(changes) => changes.post
    :replacement(entries) => entries
  }
}

pub fn has_new_ids(before: Quotes, entries: [Entry]) -> Bool {
  claim result == update_rules.has_new_ids(before, entries)

  are_distinct(entries.map(entry => entry.id)) and entries.all(entry => not before.has(entry.id))
}

// `ids` has the id of each entry's quote.
pub data Outcome { quotes: Quotes, ids: List<Int> }

pub fn carry_out(before: Quotes, machine: Int, update: Update) -> Outcome {
  proved require update_rules.is_possible(before, machine, update)
  claim update_rules.is_outcome(
    before,
    machine,
    update,
    quote.next_place(before),
    result.quotes,
    result.ids,
  )

  back = quote.next_place(before)
  match update {
    :changes(changes) => after_changes(before, machine, changes, back)
    :replacement(entries) => after_replacement(before, machine, entries, back)
  }
}

fn after_changes(before: Quotes, machine: Int, changes: Changes, back: Int) -> Outcome {
  proved require update_rules.is_possible(before, machine, :changes(changes))
  claim update_rules.is_outcome(before, machine, :changes(changes), back, result.quotes, result.ids)

  Changes { withdraw, amend, post } = changes
  prove every at, amendment in amend {
    named_ids(withdraw, amend)[withdraw.size + at] == amendment.id
  }

  prove amend.all_distinct(amendment => amendment.id)
  prove every amendment in amend { not withdraw.has(amendment.id) }
  var quotes = copy before
  for at, id in withdraw {
    invariant has_changes(before, machine, withdraw[..at], [], [], back, quotes)

    _ = quotes.swap_remove(id)
  }

  for at, amendment in amend {
    invariant has_changes(before, machine, withdraw, amend[..at], [], back, quotes)

    quotes[amendment.id] = amended(before[amendment.id], amendment, back + at)
  }

  for at, entry in post {
    invariant has_changes(before, machine, withdraw, amend, post[..at], back, quotes)

    quotes[entry.id] = entry.new.by(machine, back + amend.size + at)
  }

  Outcome { quotes, ids: post.map(entry => entry.id) }
}

// As on an exchange, a new price or a larger size sends a quote to the back.
fn amended(was: Quote, amendment: Amendment, back: Int) -> Quote {
  (price, size) = (amendment.price else was.price, amendment.size else was.size)
  Quote {
    ..was,
    price,
    size,
    place: if price != was.price or size > was.size { back } else { was.place },
  }
}

fn after_replacement(before: Quotes, machine: Int, entries: [Entry], back: Int) -> Outcome {
  proved require update_rules.has_new_ids(before, entries)
  claim is_replaced(before, machine, entries, back, result.quotes, result.ids)

  var unmatched =
    quote.oldest_first(before, before.keys().filter(id => before[id].machine == machine))
  var quotes = before.filter((_, each) => each.machine != machine), ids = List<Int>()
  for at, entry in entries {
    invariant is_replaced(before, machine, entries[..at], back, quotes, ids)
    invariant rules.is_in_order_of_age(before, unmatched)
    invariant every id: Int {
      unmatched.has(id) == (before.get(id)?.machine == machine and not ids.has(id))
    }

    if unmatched.find_where(id => before[id].has_terms(entry.new)) is some(oldest) {
      kept = unmatched.remove(oldest)
      quotes[kept] = before[kept]
      ids.push(kept)
    } else {
      quotes[entry.id] = entry.new.by(machine, back + at)
      ids.push(entry.id)
    }
  }

  Outcome { quotes, ids }
}
