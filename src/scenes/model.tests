// The server against a plain list of quotes. The proofs stop at SQL, so this checks that each book
// reads back as the accepted requests left it.
import json
import server/scenarios { Reply, TestClient, wait }
import ../implied
import ../main { with_server }
import ../quote { Quote }
import ../samples
import ../view
import ./calls {
  Feed, Machine, add_machine, add_product, assign, lists, log_in, new_price, new_size, quote_body,
  unassign,
}

with main

type Product = crude | gas
type Leg = june_bid | june_offer | spread_bid | spread_offer

type Legs = List<Leg> where it.size <= 3
type Edit = withdraw | reprice | grow | shrink | leave
type Edits = List<(u8, Edit)> where it.size <= 3

type Action =
  | post(Product, Feed, Leg)
  | withdraw(Product, Feed, which: u8)
  | update(Product, Feed, Edits, Legs)
  | replace(Product, Feed, Legs)
  | assign(Product, Feed)
  | unassign(Product, Feed)
  | restart

type Actions = List<Action> where it.size <= 16

table Product.code(self) -> Str {
  :crude => "CL"
  :gas   => "NG"
}

fn Leg.by(self, machine: Int) -> Quote {
  sample = match self {
    :june_bid => samples.outright(6, :bid, 100, 3)
    :june_offer => samples.outright(6, :offer, 102, 4)
    :spread_bid => samples.spread(3, 6, :bid, -5, 5)
    :spread_offer => samples.spread(3, 6, :offer, -4, 2)
  }

  Quote { ..sample, machine }
}

data LiveQuote { id: Int, product: Product, quote: Quote }

fn body_of(quote: Quote) -> Text {
  quote_body("{quote.instrument}", quote.side.name, quote.price, quote.size)
}

fn expect_status(reply: Reply, status: Int) { expect reply.status() == status }

// `live` is oldest first, and `timers` has how many more waits each timer runs out after.
data Model {
  admin: TestClient,
  machines: List<Machine>,
  assigned: Set<(Product, Feed)> = Set(),
  live: List<LiveQuote> = [],
  timers: Map<(Product, Feed), Int> = Map(),
}

fn Model.new() -> Model {
  admin = log_in()
  for product in Product.all { _ = add_product(admin, product.code()) }
  Model { admin, machines: Feed.all.map(feed => add_machine(admin, feed.name)) }
}

fn Model.machine(self, product: Product, feed: Feed) -> Machine {
  @machines[Int(feed)].in_product(product.code())
}

// Sends the action to the server, and takes it in the model too.
fn Model.act(edit self, action: Action) {
  match action {
    :post(product, feed, leg) => {
      machine = @machine(product, feed)
      quote = leg.by(machine.id)
      reply = machine.send("{quote.instrument}", quote.side.name, quote.price, quote.size)
      is_assigned = @assigned.has((product, feed))
      expect reply.status() == if is_assigned { 201 } else { 403 }
      if is_assigned {
        @live.push(LiveQuote { id: reply.int_at("id"), product, quote })
      }
    }
    :withdraw(product, feed, which) => if not @live.is_empty() {
      (machine, at) = (@machine(product, feed), Int(which) % @live.size)
      is_own = @live[at].product == product and @live[at].quote.machine == machine.id
      expect machine.withdraw(@live[at].id) == if is_own { 204 } else { 404 }
      if is_own { _ = @live.remove(at) }
    }
    :update(product, feed, edits, legs) => @update(product, feed, edits, legs)
    :replace(product, feed, legs) => @replace(product, feed, legs)
    :assign(product, feed) => {
      expect assign(@admin, @machine(product, feed)).status() == 204
      _ = @assigned.add((product, feed))
    }
    :unassign(product, feed) => {
      id = @machines[Int(feed)].id
      expect unassign(@admin, @machine(product, feed)).status() == 204
      _ = @assigned.swap_remove((product, feed))
      _ = @timers.swap_remove((product, feed))
      @live.retain(each => each.product != product or each.quote.machine != id)
    }
    :restart => {
      scenarios.kill()
      scenarios.start([])
    }
  }
}

fn Model.update(edit self, product: Product, feed: Feed, edits: Edits, legs: Legs) {
  machine = @machine(product, feed)
  var after = copy @live, withdraw = List<Text>(), amend = List<Text>(), named = List<Int>()
  var are_own = true

  // Most edits are to the feed's own quotes, or few updates would be accepted.
  own = @live.filter(each => each.product == product and each.quote.machine == machine.id)
  for (which, kind) in edits {
    pool = if which < 224 { own } else { copy @live }
    if pool.is_empty() { continue }
    var picked = copy pool[Int(which) % pool.size]
    are_own = are_own and own.has(picked)
    named.push(picked.id)
    if kind is :reprice { picked.quote.price += 1 }
    if kind is :grow { picked.quote.size += 1 }
    if kind is :shrink and picked.quote.size > 1 { picked.quote.size -= 1 }

    if kind is :withdraw | :reprice | :grow { after.retain(each => each.id != picked.id) }
    if kind is :reprice | :grow { after.push(picked) }
    for edit each in after {
      if each.id == picked.id { each = picked }
    }

    match kind {
      :withdraw => withdraw.push("{picked.id}")
      :reprice | :leave => amend.push(new_price(picked.id, picked.quote.price))
      :grow | :shrink => amend.push(new_size(picked.id, picked.quote.size))
    }
  }

  post = legs.map(leg => body_of(leg.by(machine.id)))
  body = lists([("post", post), ("amend", amend), ("withdraw", withdraw)])
  reply = machine.send_update(body)
  if Set.of(named).size < named.size { return expect_status(reply, 400) }
  if not @assigned.has((product, feed)) { return expect_status(reply, 403) }
  if not are_own { return expect_status(reply, 404) }

  expect reply.int_at("ids.size") == legs.size
  for at, leg in legs {
    after.push(LiveQuote { id: reply.int_at("ids.{at}"), product, quote: leg.by(machine.id) })
  }

  @live = after
}

fn Model.replace(edit self, product: Product, feed: Feed, legs: Legs) {
  machine = @machine(product, feed)
  body = lists([("replace", legs.map(leg => body_of(leg.by(machine.id))))])
  reply = machine.send_update(body)
  if not @assigned.has((product, feed)) { return expect_status(reply, 403) }

  var ids = List<Int>()
  for at, leg in legs {
    (id, quote) = (reply.int_at("ids.{at}"), leg.by(machine.id))
    equal =
      @live.filter(each => each.product == product and each.quote == quote and not ids.has(each.id))
    if equal.first() is some(oldest) {
      expect id == oldest.id
    } else {
      expect @live.all(each => each.id != id)
      @live.push(LiveQuote { id, product, quote })
    }

    ids.push(id)
  }

  expect reply.int_at("ids.size") == legs.size
  @live.retain(
    each => each.product != product or each.quote.machine != machine.id or ids.has(each.id)
  )
}

fn Model.expect_same_books(self) {
  for product in Product.all {
    placed = List.filled_by(@live.size, place => LiveQuote {
      ..@live[place],
      quote: Quote { ..@live[place].quote, place },
    })

    by_id = placed.filter(each => each.product == product).sorted_by(each => each.id)
    quotes = Map.of(by_id, each => (each.id, each.quote))
    expected = view.of_book(quotes, implied.derive(quotes), none)
    expect @admin.get("/products/{product.code()}/book").body == json.encode(expected)
  }
}

// Each run starts with implied quotes that join two feeds, a feed that's in both products, and
// equal quotes whose ages matter.
const opening: List<Action> = [
  :assign(:crude, :first),
  :assign(:crude, :second),
  :assign(:gas, :first),
  :post(:crude, :first, :june_bid),
  :post(:crude, :second, :spread_bid),
  :post(:gas, :first, :spread_offer),
  :update(:crude, :first, [], [:june_bid, :spread_bid]),
]

test "screens see just the quotes that were accepted and not taken away" (actions: Actions) {
  set_time_limit(2m)
  with_server(() => {
    var model = Model()
    for action in opening + actions {
      model.act(action)
      model.expect_same_books()
    }
  })
}

type Waits = Int where 1 <= it <= 3

type TimedAction =
  | other(Action)
  | set_timer(Product, Feed, Waits)
  | stop_timer(Product, Feed)
  | wait
  | read

type TimedActions = List<TimedAction> where it.size <= 16

// A wait is 20 s and a timer runs out halfway through one, so the calls' own time doesn't matter.
fn Model.act_in_time(edit self, action: TimedAction) {
  match action {
    :other(other) => @act(other)
    :set_timer(product, feed, waits) => {
      machine = @machine(product, feed)
      reply = machine.send_timer(20 * waits - 10)
      if not @assigned.has((product, feed)) { return expect_status(reply, 403) }
      expect reply.int_at("quotes")
        == @live.count(each => each.product == product and each.quote.machine == machine.id)
      @timers[(product, feed)] = waits
    }
    :stop_timer(product, feed) => {
      reply = @machine(product, feed).send_stop()
      expect reply.status() == if @assigned.has((product, feed)) { 204 } else { 403 }
      _ = @timers.swap_remove((product, feed))
    }
    :wait => {
      wait(20s)
      for (product, feed), edit left in @timers {
        left -= 1
        id = @machines[Int(feed)].id
        if left == 0 {
          @live.retain(each => each.product != product or each.quote.machine != id)
        }
      }

      @timers.retain((_, left) => left > 0)
    }
    :read => @expect_same_books()
  }
}

// Books are read only now and then, so that a change is often the first to find a timer run out.
test "timers take away just the quotes that a plain list loses" (actions: TimedActions) {
  set_time_limit(2m)
  with_server(() => {
    var model = Model()
    for action in opening { model.act(action) }
    model.act_in_time(:set_timer(:crude, :first, 1))
    model.act_in_time(:set_timer(:crude, :second, 2))
    for action in actions { model.act_in_time(action) }
    model.expect_same_books()
  })
}
