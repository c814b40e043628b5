// The route that screens read.
import format
import json { Json }
import time { YearMonth }
import server/db { Tx }
import server/http { SignedIn }
import server/verbs { Verbs }
import ./access
import ./book_store
import ./depth { MonthDepth }
import ./products { Code }
import ./quote { Quote }

pub fn add_routes(edit router: http.Router<Text>) {
  router.with(http.Options { ..access.for_admin_and_machines, cpu: 5s }, group => {
    group.query("GET /products/:product/book", show_book)
  })
}

data Wanted is http.Query { month: YearMonth? = none }
data ListedQuote { id: Int, quote: format.Flat<Quote> }

// `quotes` has every live quote, so each id in `months` can be traced in the same reply.
data BookView is Json { months: List<MonthDepth>, quotes: List<ListedQuote> }

fn show_book(_: SignedIn<Text>, edit tx: Tx, product: Code, wanted: Wanted) -> BookView {
  (quotes, derived) = book_store.read(edit tx, product)
  months = derived.filter(each => wanted.month is none or wanted.month == each.month)
  BookView {
    months: months.map(each => depth.of_month(quotes, each)),
    quotes: quotes.map((id, each) => ListedQuote { id, quote: format.Flat(each) }),
  }
}
