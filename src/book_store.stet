// Loads and saves a product's book. Every write to a book goes through `change`.
import error
import json
import sql { Row }
import system
import server/db { Tx }
import server/db_group
import server/http
import server/tables as sql_tables
import ./book { Book, Change, Receipt, Timing }
import ./book_rules
import ./implied { ImpliedMonth }
import ./products { Code }
import ./quote { Quote, Quotes }
import ./rules

// How long a change may compute. A usual book takes milliseconds, and the worst one known takes
// about 2 s. This is well above that, since a book that ran out of time couldn't be changed again.
pub const time_limit = 25s

// For each route that loads a book. The book's own limits bound its memory, and a lower limit here
// would lock up a book that had been accepted.
pub const route_options = http.Options { cpu: time_limit, memory: system.no_limit }

// No statement can name a table that has one of these lines, and only this module can use them.
type QuoteRows {}
QuoteRows is sql_tables.Shared { name = "quote" }

pub type Assignments {}
Assignments is sql_tables.Shared { name = "assignment" }

pub fn assignments() -> sql.Rows<Assignments> { Assignments.rows().read_only() }

fn book_tables(edit stored: Book, edit tables: db_group.Tables) {
  tables.rows("assignment (product, machine)", edit stored.feeds)
  tables.rows("quote (product, id)", edit stored.quotes)
  tables.rows("lapse (product, machine)", edit stored.lapses)
}

// Changes to one product take turns, so each starts from the book that the last one left.
// `arrived` is when the call reached the server.
pub fn change(
  edit tx: Tx,
  product: Code,
  wanted: Change,
  arrived: MonotonicTime,
) -> ignorable Receipt {
  // Just the wanted change is made, and to this product's book.
  claim before db_group.key(values) { values == [product] }
  claim before Book.apply(_, applied, _) { applied == wanted }

  // Its time is read under the lock, so a change that has waited can't act as of an earlier one.
  claim before Tx.one<Moment>(_, _) { lock(_, product) returned _ }
  claim before Book.apply(_, _, timing) {
    any Tx.one<Moment>(_, _) returned some(time) { time == timing.now }
  }

  claim if succeeds {
    any Book.apply(_, _, _) returned receipt { receipt == result }
  }

  // The implied quotes are derived from the real ones that were saved, unless those are as before.
  claim if succeeds {
    any db_group.update<Book, Applied>(_, _, _, _, _, _) returned (applied, saved) {
      applied.only_moves_timers
        or any save_implied(_, of, from) returned _ { of == product and from == saved.quotes }
    }
  }

  claim replace_implied.calls.size <= 1

  lock(edit tx, product)
  timing = read_timing(edit tx, product, arrived)
  (applied, saved) = apply_and_save(edit tx, product, wanted, timing)

  // Feeds renew their timers all the time, and other changes wait for that. So it neither derives
  // nor loads the implied quotes, which can take longer than a short timer lasts.
  if not applied.only_moves_timers { save_implied(edit tx, product, saved.quotes) }
  applied.receipt
}

// All copies of the server share the database's clock, so `arrived` is put in its terms. This fails
// with 404 if there's no such product.
fn read_timing(edit tx: Tx, product: Code, arrived: MonotonicTime) -> Timing {
  now = error.found(
    tx.one<Moment>("select clock_timestamp() from {products.rows()} where code = {product}")
  )

  // This comes after the database's answer, so that the wait is never understated.
  waited = Clock.monotonic() - arrived
  Timing { arrived: now - waited, now }
}

data Applied { receipt: Receipt, only_moves_timers: Bool }

// Changes all of the book but its implied quotes, and returns it as it was saved.
fn apply_and_save(edit tx: Tx, product: Code, wanted: Change, timing: Timing) -> (Applied, Book) {
  key = db_group.key([product])
  db_group.update(edit tx, key, Book {}, book_tables, Book.has_only_assigned_feeds, stored => {
    // What this leaves is what's saved.
    claim if succeeds and result.only_moves_timers {
      book_rules.only_moves_timers(old stored, wanted, stored)
    }

    before = copy stored.quotes
    receipt = stored.apply(wanted, timing)
    is_about_timers = wanted is :set_timer(_, _) | :stop_timer(_) | :catch_up
    Applied { receipt, only_moves_timers: is_about_timers and stored.quotes == before }
  })
}

// The implied quotes are saved as one value, since a change to one quote can move most of them.
// Starting afresh means that nothing built on a withdrawn quote can be left behind.
fn save_implied(edit tx: Tx, product: Code, quotes: Quotes) {
  // The months are those of the quotes, and every implied quote keeps the rules against those
  // quotes. However hard the book is to search, no chain of one spread is missed.
  claim if succeeds {
    any replace_implied(_, of, text) returned _ {
      of == product and any derived: List<ImpliedMonth> {
        json.spells(text, derived)
          and rules.is_sound_book(quotes, derived)
          and rules.shows_every_pair(quotes, derived)
      }
    }
  }

  var resumed = Clock.monotonic()
  text = json.encode(implied.derive(quotes, () => pause_if_due(edit tx, edit resumed)))
  replace_implied(edit tx, product, text)
}

// A core that's computing doesn't notice new calls, and a post is judged by when it arrived. The
// only wait that a transaction may make is for the database, so a slow book asks it for nothing.
fn pause_if_due(edit tx: Tx, edit resumed: MonotonicTime) {
  if Clock.monotonic() - resumed >= 10ms {
    _ = tx.one<Int>("select 1")
    resumed = Clock.monotonic()
  }
}

// The old value is only replaced, so it isn't parsed.
data ImpliedText is Row { implied: Text = "" }

fn implied_tables(edit stored: ImpliedText, edit tables: db_group.Tables) {
  tables.required_row("product (code)", edit stored)
}

fn replace_implied(edit tx: Tx, product: Code, text: Text) {
  key = db_group.key([product])
  _ = db_group.update(
    edit tx,
    key,
    ImpliedText {},
    implied_tables,
    _ => true,
    stored => {
      claim stored.implied == text

      stored.implied = text
    },
  )
}

// Waits for the product's other changes, and keeps later ones waiting until `tx` ends. The lock's
// name is the one that earlier releases draw ids under.
fn lock(edit tx: Tx, product: Code) {
  // `execute` would send this along with the next statement, and in tests that statement would get
  // the time from before the wait.
  _ = tx.execute_and_count(
    "select pg_advisory_xact_lock(hashtext(current_schema() || ' quote ids ' || {product}))"
  )
}

// Returns new ids in rising order. Nobody else gets any for this product until `tx` ends, so its
// quotes are posted in the order of their ids, even through different copies of the server.
pub fn next_quote_ids(edit tx: Tx, product: Code, count: Size) -> List<Int> {
  lock(edit tx, product)
  tx.execute_all<Int>(
    "select nextval('quote_id_seq') as id from generate_series(1, {count}) order by id"
  )
}

// Whether a timer's time is up, and the saved book doesn't show that yet.
pub fn is_timer_due(edit tx: Tx, product: Code) -> Bool {
  tx.one<Int>("""
    select machine from {Assignments.rows()}
    where product = {product} and runs_out_at <= clock_timestamp() limit 1
    """)
    is not none
}

data Derived is Row { implied: json.AsText<List<ImpliedMonth>> }
data QuoteRow is Row { id: Int, quote: Quote }

// Returns the real quotes in order of id, and what they imply. `tx` has to be a snapshot, or the
// two could be from either side of a change.
pub fn read(edit tx: Tx, product: Code) -> (Quotes, List<ImpliedMonth>) {
  // Every row that the database returns is in the answer, as it was returned.
  claim if succeeds {
    any Tx.one<Derived>(_, _) returned some(row) { result.1 == row.implied.value }
  }

  claim if succeeds {
    any Tx.all<QuoteRow>(_, _) returned found {
      if found.all_distinct(row => row.id) {
        result.0.entry_list().map(entry => (entry.key, entry.value))
          == found.map(row => (row.id, row.quote))
      }
    }
  }

  derived =
    error.found(tx.one<Derived>("select implied from {products.rows()} where code = {product}"))
  rows = tx.all<QuoteRow>("""
    select id, machine, instrument, side, price, size, place from {QuoteRows.rows()}
    where product = {product} order by id
    """)

  (Map.of(rows, row => (row.id, row.quote)), derived.implied.value)
}
