// What a screen is sent when it reads a book.
import sql
import tasks
import server/db { Schema }
import server/scenarios { anonymous, becomes_true }
import ../database
import ../main { with_server }
import ./calls {
  add_feed, add_machine, add_product, bids, june, log_in, march, march_june, unassign,
}
import ./stage { saved_quote_count, with_feed }

with main

test "a screen sees an implied level, and the quotes that it came from" {
  with_feed((admin, feed) => {
    screen = add_machine(admin, "screen")
    expect screen.client.get("/products/CL/book").body == `{"months":[],"quotes":[]}`
    _ = feed.post(june, "offer", 100, 10)
    _ = feed.post(march_june, "offer", 4, 5)

    reply = screen.client.get("/products/CL/book")
    expect reply.int_at("months.size") == 2 and reply.text_at("months.1.month") == "2027-06"
    expect reply.json_at("months.0")
      == `{"month":"2027-03","bids":[],"offers":[{"price":104,"size":5,`
        + `"real_size":0,"implied_size":5,"has_implied":true,"real":[],`
        + `"implied":[{"price":104,"size":5,"legs":[1,2]}]}],"is_complete":true}`
    expect reply.json_at("quotes.1")
      == `{"id":2,"machine":1,"instrument":"2027-03/2027-06","side":"offer","price":4,"size":5}`

    expect screen.send(march, "bid", 1, 1).status() == 403
    expect screen.client.get("/products/ZZ/book").status() == 404
    expect screen.client.get("/products/CL/book?month=March").status() == 400
    expect anonymous().get("/products/CL/book").status() == 401
  })
}

test "withdrawing any leg removes what was built on it" {
  with_feed((admin, feed) => {
    _ = feed.post(march, "bid", 107, 1)
    legs = [
      feed.post("2027-09", "bid", 100, 10),
      feed.post("2027-06/2027-09", "bid", 3, 5),
      feed.post(march_june, "bid", 4, 8),
    ]

    expect bids(admin, march) == ["107 x 6*"]
    expect feed.withdraw(legs[each(0..3)]) == 204
    expect bids(admin, march) == ["107 x 1"]
  })
}

test "an implied bid goes while a real offer touches it, and then comes back" {
  with_feed((admin, feed) => {
    _ = feed.post(june, "bid", 100, 10)
    _ = feed.post(march_june, "bid", 4, 5)
    offer = feed.post(march, "offer", 104, 1)
    expect bids(admin, march).is_empty()
    _ = feed.withdraw(offer)
    expect bids(admin, march) == ["104 x 5*"]
  })
}

test "chains join quotes of different feeds, but not of different products" {
  with_feed((admin, feed) => {
    _ = add_product(admin, "NG")
    (other, gas) = (add_feed(admin, "other"), add_feed(admin, "gas", "NG"))
    expect gas.send(june, "bid", 7, 1).status() == 201
    _ = feed.post(march_june, "bid", 4, 5)
    _ = other.post(june, "bid", 100, 1)
    expect bids(admin, march) == ["104 x 1*"]
    expect admin.get("/products/CL/book").int_at("quotes.size") == 2

    _ = unassign(admin, other)
    expect bids(admin, march).is_empty()
  })
}

test "legs that are posted at once all join up" {
  with_feed((admin, feed) => {
    machines = [feed, add_feed(admin, "second"), add_feed(admin, "third")]
    instruments = ["2027-09", "2027-06/2027-09", "2027-03/2027-06"]
    _ = tasks.map_index(3, index => machines[index].post(instruments[index], "bid", 10, 5))
    expect bids(admin, march) == ["30 x 5*"]
  })
}

test "a screen that reads during a withdrawal sees the book before it or after it" {
  with_feed((admin, feed) => {
    _ = feed.post(march_june, "bid", 4, 5)
    id = feed.post(june, "bid", 100, 10)
    before = admin.get("/products/CL/book").body
    seen = simulate(only: [], () => tasks.map_index(3, index => {
      if index == 0 { expect feed.withdraw(id) == 204 }
      copy admin.get("/products/CL/book").body
    }))

    expect seen[0] != before and seen.all(body => body == before or body == seen[0])
  })
}

test "whatever fails during a withdrawal, the real and implied quotes go together" {
  set_time_limit(2m)
  with_feed((admin, feed) => {
    _ = feed.post(march_june, "bid", 4, 5)
    id = feed.post(june, "bid", 100, 10)
    reply = simulate(() => feed.client.delete("/products/CL/quotes/{id}"))
    expect becomes_true(2m, () => admin.get("/products/CL/book").end is :status(200))

    is_live = saved_quote_count() == 2
    expect not (is_live and reply.end is :status(204))
    expect bids(admin, march).size == if is_live { 1 } else { 0 }
  })
}

test "quotes that were saved before they had places keep their order" {
  saved: Sql = """
    insert into product (code) values ('CL');
    insert into machine (name) values ('old');
    insert into assignment values ('CL', 1);
    insert into quote (product, machine, instrument, side, price, size)
      select 'CL', 1, '2027-06', 'bid', 100, 1 from generate_series(1, 3);
    update quote set size = 2 where id = 1
    """

  with_server(database.Migrations.steps[..10], [saved], () => {
    admin = log_in()
    _ = add_feed(admin, "feed").post(june, "bid", 100, 1)
    expect admin.get("/products/CL/book").json_at("months.0.bids.0.real") == "[1,2,3,4]"
  })
}

test "real quotes that cross aren't matched, and the implied quotes on them may cross too" {
  with_feed((admin, feed) => {
    (p, q) = (feed.post(june, "bid", 100, 10), feed.post(june, "offer", 97, 4))
    (r, s) = (feed.post(march_june, "bid", 4, 5), feed.post(march_june, "offer", 6, 5))
    expect feed.levels(june, "bids") == ["100 x 10 from {[p]}"]
    expect feed.levels(june, "offers") == ["97 x 4 from {[q]}"]
    expect feed.levels(march, "bids") == ["104 x 5 from [], 5 on {[p, r]}"]
    expect feed.levels(march, "offers") == ["103 x 4 from [], 4 on {[q, s]}"]
    reply = admin.get("/products/CL/book")
    for at in 0..2 { expect reply.json_at("months.{at}.is_complete") == "true" }
  })
}
