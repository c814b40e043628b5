// The route that screens read.
import time { YearMonth }
import server/db { Tx }
import server/http { SignedIn }
import server/verbs { Verbs }
import ./access
import ./book_store
import ./products { Code }
import ./rules
import ./view { BookView }

pub fn add_routes(edit router: http.Router<Text>) {
  router.with(http.Options { ..access.for_admin_and_machines, cpu: 5s }, group => {
    group.query("GET /products/:product/book", show_book)
  })
}

data Wanted is http.Query { month: YearMonth? = none }

fn show_book(_: SignedIn<Text>, edit tx: Tx, product: Code, wanted: Wanted) -> BookView {
  // The reply shows this product's saved book, and keeps every rule if that book is as a change
  // left it.
  claim if succeeds {
    any book_store.read(_, asked) returned (quotes, derived) {
      asked == product
        and view.shows_saved(result, quotes, derived, wanted.month)
        and if rules.is_sound_book(quotes, derived) { view.is_sound(result, quotes, wanted.month) }
    }
  }

  (quotes, derived) = book_store.read(edit tx, product)
  view.of_book(quotes, derived, wanted.month)
}
