// Loads and saves a product's book. Every write to a book goes through `change`.
import error
import server/db { Tx }
import server/db_group
import ./book { Book, Change }
import ./products { Code }

fn book_tables(edit stored: Book, edit tables: db_group.Tables) {
  tables.rows("assignment (product, machine)", edit stored.feeds)
  tables.rows("quote (product, id)", edit stored.quotes)
}

// Changes to one product take turns, so each starts from the book that the last one left.
pub fn change(edit tx: Tx, product: Code, wanted: Change) {
  _ = error.found(tx.one<Text>("select code from product where code = {product}"))
  key = db_group.key([product])
  _ = db_group.update(edit tx, key, Book {}, book_tables, Book.has_only_assigned_feeds, stored => {
    stored.apply(wanted)
  })
}

pub fn next_quote_id(edit tx: Tx) -> Int { db_group.next_id(edit tx, "quote (id)") }
