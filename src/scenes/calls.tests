// The calls that scenes make, as the admin and as a machine.
import json
import net
import server/scenarios { Reply, TestClient, anonymous, as_user }
import ../implied

pub const admin_password: Str = "the admin's password"

pub const march: Str = "2027-03"
pub const june: Str = "2027-06"
pub const march_june: Str = "2027-03/2027-06"

// These let a generated input pick one of two feeds, or one of two copies of the server.
pub type Feed = first | second

pub table Replica | port: net.Port {
  first           | 8090
  second          | 9090
}

// ## The admin

pub fn send_login(password: Str, name: Str = "admin") -> Reply {
  anonymous().post("/login", json.object().put("name", name).put("password", password).finish())
}

pub fn log_in() -> TestClient { as_user("admin").with_login(send_login(admin_password)) }

pub fn add_product(client: TestClient, code: Str) -> Reply {
  client.post("/products", json.object().put("code", code).finish())
}

pub fn request_key(admin: TestClient, id: Int, password: Str = admin_password) -> Reply {
  admin.post("/machines/{id}/key", json.object().put("password", password).finish())
}

// The machine signs in with the key that's in `made`.
pub fn machine_with_key(id: Int, name: Str, made: Reply) -> Machine {
  Machine { id, client: as_user(name).with_header("authorization", "Bearer {made.text_at("key")}") }
}

pub fn add_machine(admin: TestClient, name: Str) -> Machine {
  id = admin.post("/machines", json.object().put("name", name).finish()).int_at("id")
  machine_with_key(id, name, request_key(admin, id))
}

pub fn assign(admin: TestClient, machine: Machine) -> Reply {
  admin.put("{machine.path()}/feeds/{machine.id}", "")
}

pub fn unassign(admin: TestClient, machine: Machine) -> Reply {
  admin.delete("{machine.path()}/feeds/{machine.id}")
}

pub fn add_feed(admin: TestClient, name: Str, product: Str = "CL") -> Machine {
  feed = add_machine(admin, name).in_product(product)
  expect assign(admin, feed).status() == 204
  feed
}

// ## Bodies

pub fn quote_body(instrument: Str, side: Str, price: Int, size: Int) -> Text {
  json.object()
    .put("instrument", instrument)
    .put("side", side)
    .put("price", price)
    .put("size", size)
    .finish()
}

// Writes an update's body. Each item is JSON already.
pub fn lists(named: [(Str, List<Text>)]) -> Text {
  "\{" + named.map(((name, items)) => "\"{name}\":[{items.join(",")}]").join(",") + "}"
}

pub fn new_price(id: Int, price: Int) -> Text {
  json.object().put("id", id).put("price", price).finish()
}

pub fn new_size(id: Int, size: Int) -> Text {
  json.object().put("id", id).put("size", size).finish()
}

// ## A machine

// Its calls are to `product`, whether or not it's assigned that.
pub data Machine { id: Int, client: TestClient, product: Text = "CL" }

fn Machine.path(self) -> Text { "/products/{@product}" }

pub fn Machine.in_product(self, product: Str) -> Machine { Machine { ..self, product } }

pub fn Machine.through(self, replica: Replica) -> Machine {
  Machine { ..self, client: @client.with_port(replica.port) }
}

pub fn Machine.with_idempotency_key(self, key: Str) -> Machine {
  Machine { ..self, client: @client.with_header("idempotency-key", key) }
}

// Has the admin replace the machine's key. `self` keeps the old one.
pub fn Machine.with_new_key(self, admin: TestClient, password: Str = admin_password) -> Machine {
  machine_with_key(@id, "renewed", request_key(admin, @id, password)).in_product(@product)
}

pub fn Machine.send(self, instrument: Str, side: Str, price: Int, size: Int) -> Reply {
  @client.post("{@path()}/quotes", quote_body(instrument, side, price, size))
}

pub fn Machine.post(self, instrument: Str, side: Str, price: Int, size: Int) -> Int {
  reply = @send(instrument, side, price, size)
  expect reply.status() == 201
  reply.int_at("id")
}

fn Machine.send_withdrawal(self, id: Int) -> Reply { @client.delete("{@path()}/quotes/{id}") }

pub fn Machine.withdraw(self, id: Int) -> Int { @send_withdrawal(id).status() }

pub fn Machine.send_update(self, body: Str) -> Reply { @client.post("{@path()}/updates", body) }

pub fn Machine.update(self, named: [(Str, List<Text>)]) -> List<Int> {
  reply = @send_update(lists(named))
  expect reply.status() == 200
  json.decode<List<Int>>(reply.json_at("ids"))
}

pub fn Machine.send_timer(self, seconds: Int) -> Reply {
  @client.put("{@path()}/timer", json.object().put("seconds", seconds).finish())
}

// Returns how many quotes the machine is told that it has.
pub fn Machine.set_timer(self, seconds: Int) -> Int {
  reply = @send_timer(seconds)
  expect reply.status() == 200
  reply.int_at("quotes")
}

pub fn Machine.send_stop(self) -> Reply { @client.delete("{@path()}/timer") }

pub fn Machine.stop_timer(self) { expect @send_stop().status() == 204 }

// ## Reading a book

pub fn Machine.book(self) -> Text { copy @client.get("{@path()}/book").body }

pub fn Machine.live_ids(self) -> List<Int> {
  reply = @client.get("{@path()}/book")
  List.filled_by(reply.int_at("quotes.size"), at => reply.int_at("quotes.{at}.id"))
}

// Returns a month's bids, each written as "price x size", with a * if it has implied quotes.
pub fn bids(client: TestClient, month: Str) -> List<Text> {
  reply = client.get("/products/CL/book?month={month}")
  if reply.int_at("months.size") == 0 { return [] }
  List.filled_by(reply.int_at("months.0.bids.size"), index => {
    level = "months.0.bids.{index}"
    mark = if reply.json_at("{level}.has_implied") == "true" { "*" } else { "" }
    "{reply.int_at("{level}.price")} x {reply.int_at("{level}.size")}{mark}"
  })
}

data SeenLevel is json.Json {
  price: Int,
  size: Int,
  real: List<Int>,
  implied: List<implied.Implied>,
}

// Writes each level with its real quotes, and then the size and legs of each implied one.
pub fn Machine.levels(self, month: Str, side: Str) -> List<Text> {
  reply = @client.get("{@path()}/book?month={month}")
  json.decode<List<SeenLevel>>(reply.json_at("months.0.{side}")).map(level => {
    chains = level.implied.map(each => ", {each.size} on {each.legs}").join("")
    "{level.price} x {level.size} from {level.real}{chains}"
  })
}

// ## Any call on a book

// For scenes that try each kind of call, or a mix. `status` is what it gets when nothing is amiss.
pub table Call   | status: Int {
  read           | 200
  post           | 201
  withdraw       | 204
  amend          | 200
  empty_update   | 200
  refused_update | 404
  set_timer      | 200
  stop_timer     | 204
  assign         | 204
  unassign       | 204
}

// The admin reads, and assigns or unassigns `machine`, which makes the other calls itself. `quote`
// is the id to withdraw or amend.
pub fn Call.send(
  self,
  admin: TestClient,
  machine: Machine,
  quote: Int? = none,
  through: Replica = :first,
) -> Reply {
  (staff, feed) = (admin.with_port(through.port), machine.through(through))
  match self {
    :read => staff.get("{feed.path()}/book")
    :post => feed.send(june, "bid", 100, 1)
    :withdraw => feed.send_withdrawal(quote else panic("a withdrawal needs a quote"))
    :amend => {
      amendment = new_size(quote else panic("an amendment needs a quote"), 6)
      feed.send_update(lists([("amend", [amendment])]))
    }
    :empty_update => feed.send_update(lists([]))
    :refused_update => feed.send_update(lists([("withdraw", ["0"])]))
    :set_timer => feed.send_timer(60)
    :stop_timer => feed.send_stop()
    :assign => assign(staff, feed)
    :unassign => unassign(staff, feed)
  }
}

pub fn Call.make(
  self,
  admin: TestClient,
  machine: Machine,
  quote: Int? = none,
  through: Replica = :first,
) {
  expect @send(admin, machine, quote, through).status() == @status
}
