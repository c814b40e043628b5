// Reading a book as a timer runs out.
import tasks
import server/scenarios { becomes_true, wait }
import ../book
import ../main
import ./calls { add_feed, add_product, bids, june, march, march_june }
import ./stage {
  is_prompt, saved_quote_count, while_book_is_locked, while_change_is_slow, with_bid_and_timer,
}

with main

test "a read lists a timer's quotes until it runs out, and then nothing that was built on them" {
  with_bid_and_timer(2, (admin, feed, id) => {
    spread = add_feed(admin, "other").post(march_june, "bid", 4, 5)
    wait(1s)
    expect feed.live_ids() == [id, spread] and bids(admin, march) == ["104 x 5*"]
    wait(1s)
    expect bids(admin, march).is_empty() and feed.live_ids() == [spread]
  })
}

test "a read doesn't miss quotes whose timer was renewed in time, however slowly that's saved" {
  with_bid_and_timer(2, (_, feed, id) => {
    wait(1s)
    while_change_is_slow(each(book.Change.set_timer(feed.id, 60), :stop_timer(feed.id)), 3s, () => {
      wait(2s)
      expect feed.live_ids() == [id]
    })

    expect feed.live_ids() == [id]
  })
}

test "screens that read a busy book wait only once a timer is due, and hold up no other product" {
  with_bid_and_timer(2, (admin, feed, _) => {
    _ = add_product(admin, "NG")
    while_book_is_locked(feed, 4s, () => {
      expect is_prompt(() => admin.get("/products/CL/book"), 200)
      wait(2s)
      _ = tasks.map_index(33, index => {
        if index < 32 {
          expect feed.live_ids().is_empty()
          return
        }

        wait(100ms)
        expect is_prompt(() => admin.get("/products/NG/book"), 200)
      })
    })
  })
}

test "a read that has queued in its copy for 20 s is refused, and isn't sent the timer's quotes" {
  with_bid_and_timer(2, (_, feed, _) => {
    while_book_is_locked(feed, 24s, () => {
      wait(2s)
      replies = tasks.map_index(2, _ => feed.client.get("/products/CL/book"))
      expect replies.map(reply => reply.status()).sorted() == [200, 503]
      expect not replies.any(reply => reply.contains(june))
    })
  })
}

test "a read that's still waiting for another copy's lock after 30 s gets 504 by 35 s" {
  (held, took) = each((34s, 32s), (45s, 35s))
  with_bid_and_timer(2, (_, feed, _) => {
    while_book_is_locked(feed, held, () => {
      wait(2s)
      began = Clock.monotonic()
      expect feed.client.get("/products/CL/book").status() == 504
      expect took - 500ms < Clock.monotonic() - began < took + 500ms
    })
  })
}

test "a screen that hangs up doesn't leave the timer's work for the next" {
  with_bid_and_timer(2, (_, feed, _) => {
    while_book_is_locked(feed, 4s, () => {
      wait(2s)
      expect feed.client.with_timeout(500ms).get("/products/CL/book").end is not :status(_)
    })

    expect becomes_true(1s, () => saved_quote_count() == 0)
  })
}

test "whatever fails as a timer runs out, no read lists its quotes" {
  set_time_limit(2m)
  with_bid_and_timer(2, (admin, feed, _) => {
    wait(2s)

    // To the server, a date that's set back before it looks is just a timer that isn't due yet.
    reply = simulate(except: [:clock_jump], () => admin.get("/products/CL/book"))
    expect not reply.body.contains(june)
    expect becomes_true(2m, () => admin.get("/products/CL/book").end is :status(200))
    expect feed.book() == `{"months":[],"quotes":[]}`
  })
}

test "once a read has missed a timer's quotes, setting the clock back doesn't bring them back" {
  with_bid_and_timer(2, (_, feed, _) => {
    wait(2s)
    expect feed.live_ids().is_empty()
    scenarios.move_clock(-1m)
    expect feed.live_ids().is_empty() and feed.set_timer(60) == 0
  })
}
