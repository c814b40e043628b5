// The route that screens read.
import time { YearMonth }
import server/db
import server/http { Request, SignedIn }
import server/verbs { Verbs }
import ./access
import ./book_store
import ./products { Code }
import ./rules
import ./turns
import ./view { BookView }

pub fn add_routes(edit router: http.Router<Text>) {
  router.with(access.for_admin_and_machines, callers => {
    callers.with(book_store.route_options, group => {
      group.read("GET /products/:product/book", show_book)
    })
  })
}

data Wanted is http.Query { month: YearMonth? = none }

// A read that finds a timer due takes a turn at the book, and doesn't just leave those quotes out.
// A renewal that was accepted in time may not have committed yet, and would bring them back.
fn show_book(_: SignedIn<Text>, request: Request, product: Code, wanted: Wanted) -> BookView {
  // The reply shows this product's saved book, and keeps every rule if that book is as a change
  // left it.
  claim if succeeds {
    any book_store.read(_, asked) returned (quotes, derived) {
      asked == product
        and view.shows_saved(result, quotes, derived, wanted.month)
        and if rules.is_sound_book(quotes, derived) { view.is_sound(result, quotes, wanted.month) }
    }
  }

  loop {
    saved = db.snapshot(tx => {
      if book_store.is_timer_due(edit tx, product) { return none }
      some(book_store.read(edit tx, product))
    })

    if saved is some((quotes, derived)) { return view.of_book(quotes, derived, wanted.month) }
    turns.catch_up(request, product)
  }
}
