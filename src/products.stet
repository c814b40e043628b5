// The products that have books.
import error
import json { Json }
import server/db { Tx }
import server/http { Staff }
import server/verbs { Verbs }

const code_letters = ascii_set("ABCDEFGHIJKLMNOPQRSTUVWXYZ0123456789")

// An exchange's symbol, such as CL. It's upper case, so that a product has one spelling.
pub type Code = Text
  where 1 <= it.size <= 32 and it.bytes.all(letter => code_letters.has(letter)),
    "must be 1 to 32 capital letters or digits"

pub fn add_routes(edit router: http.Router<Text>) { router.change("POST /products", add) }

data NewProduct is Json { code: Code }

fn add(_: Staff<Text>, edit tx: Tx, new: NewProduct) -> http.Response {
  added =
    tx.execute_and_count("insert into product (code) values ({new.code}) on conflict do nothing")
  if added == 0 {
    fail error.conflict("That product already exists.", code: "product_exists")
  }

  http.empty(201)
}
