// Updates, which change many of a feed's quotes at once.
import tasks
import server/scenarios { anonymous }
import ../main
import ./calls {
  Machine, add_feed, add_machine, add_product, assign, june, lists, march, march_june, new_price,
  new_size, quote_body,
}
import ./stage { saved_quote_count, with_feed }

with main

// Posts a June bid, a spread bid and a March offer.
fn Machine.post_three(self) -> (Int, Int, Int) {
  quotes: List<Text> = [
    quote_body(june, "bid", 100, 10),
    quote_body(march_june, "bid", 4, 5),
    quote_body(march, "offer", 106, 3),
  ]

  [a, b, c] = @update([("post", quotes)]) else panic("each entry has an id")
  (a, b, c)
}

test "a feed posts and amends its quotes in updates" {
  with_feed((admin, feed) => {
    (a, b, c) = feed.post_three()
    expect feed.levels(march, "bids") == ["104 x 5 from [], 5 on {[a, b]}"]
    expect feed.levels(june, "offers") == ["102 x 3 from [], 3 on {[c, b]}"]

    expect feed.send_update(lists([("amend", [new_price(a, 102)])])).body == `{"ids":[]}`
    expect not feed.book().contains("legs")
    _ = feed.update([("amend", [new_price(a, 110), new_price(c, 116)])])
    expect feed.levels(march, "bids") == ["114 x 5 from [], 5 on {[a, b]}"]
    expect feed.levels(june, "offers") == ["112 x 3 from [], 3 on {[c, b]}"]

    d = add_feed(admin, "other").post(june, "bid", 110, 10)
    _ = feed.update([("amend", [new_size(a, 2)])])
    expect feed.levels(june, "bids") == ["110 x 12 from {[a, d]}"]
    expect feed.levels(march, "bids") == ["114 x 5 from [], 2 on {[a, b]}, 3 on {[d, b]}"]
    _ = feed.update([("amend", [new_size(a, 3)])])
    expect feed.levels(june, "bids") == ["110 x 13 from {[d, a]}"]
    expect feed.levels(march, "bids") == ["114 x 5 from [], 5 on {[d, b]}"]
    expect feed.live_ids() == [a, b, c, d]

    before = feed.book()
    scenarios.kill()
    scenarios.start([])
    expect feed.update([]).is_empty() and feed.book() == before
    expect feed.withdraw(a) == 204 and feed.live_ids() == [b, c, d]
  })
}

test "a feed replaces its quotes, and retries an update" {
  with_feed((admin, feed) => {
    (a, b, c) = feed.post_three()
    d = add_feed(admin, "other").post(june, "bid", 110, 10)
    _ = feed.update([("amend", [new_price(a, 110), new_price(c, 116)])])

    spread = quote_body(march_june, "bid", 4, 5)
    wanted: List<Text> = [spread, spread, quote_body(march, "offer", 120, 3)]
    [kept, e, f] = feed.update([("replace", wanted)]) else panic("each entry has an id")
    expect kept == b and feed.live_ids() == [b, d, e, f]
    expect feed.levels(march, "bids") == ["114 x 10 from [], 5 on {[d, b]}, 5 on {[d, e]}"]
    expect feed.levels(june, "offers") == ["116 x 3 from [], 3 on {[f, b]}"]
    before = feed.book()
    expect feed.update([("replace", wanted)]) == [b, e, f] and feed.book() == before

    retrying = feed.with_idempotency_key("k")
    swap: List<(Str, List<Text>)> = [
      ("withdraw", ["{e}"]),
      ("post", [quote_body(march, "bid", 114, 1)]),
    ]
    [g] = retrying.update(swap) else panic("each entry has an id")
    expect retrying.update(swap) == [g]
    expect feed.levels(march, "bids") == ["114 x 6 from {[g]}, 5 on {[d, b]}"]

    expect feed.update([("replace", [])]).is_empty() and feed.live_ids() == [d]
    expect feed.client.get("/products/CL/book?month={march}").int_at("months.size") == 0
  })
}

test "a refused update leaves the book as it was" {
  with_feed((admin, feed) => {
    (a, b, _) = feed.post_three()
    d = add_feed(admin, "other").post(june, "bid", 110, 10)
    (stranger, before) = (add_machine(admin, "stranger"), feed.book())

    reply = feed.send_update(lists([("withdraw", ["{b}"]), ("amend", [new_size(d, 1)])]))
    expect reply.status() == 404 and reply.contains("no quote {d}.")
    for body in [lists([("withdraw", ["{b}"])]), lists([("withdraw", ["{d}"])]), lists([])] {
      refused = stranger.send_update(body)
      expect refused.status() == 403 and refused.text_at("code") == "not_assigned"
    }

    for body in [
      lists([("withdraw", ["{b}"]), ("amend", [new_size(b, 1)])]),
      lists([("withdraw", ["{b}", "{a}", "{b}"])]),
      lists([("amend", [new_size(a, 1), new_price(a, 1)])]),
      lists([("withdraw", ["{b}"]), ("post", [quote_body(june, "bid", 1, 0)])]),
      lists([("amend", [new_size(a, 0)])]),
      lists([("amend", [new_size(a, 1_000_000_001)])]),
      lists([("amend", [new_price(a, -1_000_000_000_001)])]),
      lists([("amend", [`{"id":1}`])]),
      lists([("amend", [`{"id":1,"price":null,"size":1}`])]),
      lists([("amend", [`{"id":1,"side":"offer","size":1}`])]),
      `{"withdraw":null}`,
      `{"replace":null}`,
      `{"replace":[],"post":[]}`,
      `{"replace":[],"amend":[]}`,
      `{"replace":[],"withdraw":[]}`,
      lists([("replace", [quote_body(june, "bid", 1, 0)])]),
    ] {
      expect feed.send_update(body).status() == 400 and stranger.send_update(body).status() == 400
    }

    expect feed.book() == before
  })
}

test "an update needs a machine's key, and stays within its product" {
  with_feed((admin, feed) => {
    _ = add_product(admin, "NG")
    _ = assign(admin, feed.in_product("NG"))
    body = lists([("withdraw", ["{feed.post(june, "bid", 100, 5)}"])])
    for client in [copy admin, anonymous()] {
      expect client.post("/products/CL/updates", body).status() == 401
    }

    for code in ["NG", "ZZ"] {
      expect feed.client.post("/products/{code}/updates", body).status() == 404
    }

    expect saved_quote_count() == 1
  })
}

test "an update's body may have 256 KiB, and a single post's only 64 KiB" {
  with_feed((_, feed) => {
    expect feed.send_update(`{}`.pad_end(262_144)).status() == 200
    expect feed.send_update(`{}`.pad_end(262_145)).status() == 413
    body = quote_body(june, "bid", 100, 5).pad_end(65_537)
    expect feed.client.post("/products/CL/quotes", body).status() == 413
  })
}

test "a screen that reads during an update sees the book before it or after it" {
  with_feed((_, feed) => {
    (a, _, c) = feed.post_three()
    before = feed.book()
    seen = simulate(only: [], () => tasks.map_index(2, index => {
      if index == 0 {
        _ = feed.update([("amend", [new_price(a, 110), new_price(c, 116)])])
      }

      feed.book()
    }))

    expect seen[0] != before and seen.all(body => body == before or body == seen[0])
  })
}

test "replacements that race leave one whole list of each feed's" {
  with_feed((admin, feed) => {
    feeds = [feed, add_feed(admin, "other")]
    made = tasks.map_index(4, index => {
      feeds[index % 2].update([("replace", List.filled(2, quote_body(june, "bid", index, 5)))])
    })

    live = feed.live_ids()
    expect [0, 2].any(one => [1, 3].any(other => (made[one] + made[other]).sorted() == live))
  })
}
