// The products that have books.
import error
import json { Json }
import sql { Row }
import server/db { Page, Tx }
import server/http { SignedIn, Staff }
import server/owned
import server/tables
import server/verbs { Verbs }
import ./access

const code_letters = ascii_set("ABCDEFGHIJKLMNOPQRSTUVWXYZ0123456789")

// An exchange's symbol, such as CL. It's upper case, so that a product has one spelling.
pub type Code = Text
  where 1 <= it.size <= 32 and it.bytes.all(letter => code_letters.has(letter)),
    "must be 1 to 32 capital letters or digits"

// A product's row also has its implied quotes, which only a change to its book may update.
pub type Products {}

Products is tables.Shared {
  name = "product"
  fixed = ["implied"]
}

pub fn rows() -> sql.Rows<Products> { Products.rows().read_only() }

pub fn add_routes(edit router: http.Router<Text>) {
  router.with(access.for_admin_and_machines, group => group.read("GET /products", list))
  router.change("POST /products", add)
}

data Product is Json, Row { code: Text }

fn list(_: SignedIn<Text>, paging: owned.Wanted<100>) -> Page<Product> {
  products: sql.Rows<Product> = "select code from {rows()}"
  db.page<Product>(products, "code", paging.page())
}

data NewProduct is Json { code: Code }

fn add(_: Staff<Text>, edit tx: Tx, new: NewProduct) -> http.Response {
  added = tx.execute_and_count(
    "insert into {Products.rows()} (code) values ({new.code}) on conflict do nothing"
  )
  if added == 0 {
    fail error.conflict("That product already exists.", code: "product_exists")
  }

  http.empty(201)
}
