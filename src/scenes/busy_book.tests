// Changes that queue for a busy book, and the callers who mustn't wait with them.
import tasks
import server/scenarios { wait }
import ../main
import ./calls { Call, add_feed, add_product, bids, june, march, unassign }
import ./stage { is_prompt, saved_quote_count, while_book_is_locked, with_feed }

with main

test "a burst of posts to a busy product doesn't hold up another product" {
  with_feed((admin, feed) => {
    _ = add_product(admin, "NG")
    gas = add_feed(admin, "gas", "NG")
    while_book_is_locked(feed, () => {
      _ = tasks.map_index(33, index => {
        if index < 32 {
          expect feed.send(march, "bid", index, 5).status() == 201
          return
        }

        wait(100ms)
        expect is_prompt(() => gas.send(june, "bid", 7, 1), 201)
      })
    })
  })
}

test "whatever is queued for a book, callers who don't change it are answered at once" {
  queued = each(Call.post, :withdraw, :amend, :assign, :unassign, :set_timer, :stop_timer)
  with_feed((admin, feed) => {
    _ = add_product(admin, "NG")
    (gas, spare) = (add_feed(admin, "gas", "NG"), add_feed(admin, "spare"))
    ids = List.filled_by(32, price => feed.post(march, "bid", price, 5))
    while_book_is_locked(feed, () => {
      _ = tasks.map_index(33, index => {
        if index < 32 {
          queued.make(admin, if queued is :assign | :unassign { spare } else { feed }, ids[index])
          return
        }

        wait(100ms)
        expect is_prompt(() => gas.send(june, "bid", 7, 1), 201)
        expect is_prompt(() => gas.client.get("/products/CL/book"), 200)
        expect is_prompt(() => admin.delete("/machines/{gas.id}/key"), 204)
      })
    })
  })
}

test "a change that has queued in its copy for 20 s is refused, and isn't made later" {
  with_feed((_, feed) => {
    while_book_is_locked(feed, 21s, () => {
      statuses = tasks.map_index(2, index => feed.send(march, "bid", index, 5).status())
      expect statuses.sorted() == [201, 503]
    })

    expect saved_quote_count() == 1
  })
}

test "a change that's waiting for another copy's lock has 30 s in all" {
  (held, status, took) = each((25s, 201, 25s), (40s, 503, 30s))
  with_feed((_, feed) => {
    while_book_is_locked(feed, held, () => {
      began = Clock.monotonic()
      expect feed.send(march, "bid", 100, 5).status() == status
      expect took - 500ms < Clock.monotonic() - began < took + 500ms
    })

    expect feed.live_ids().size == Int(status == 201)
  })
}

test "a caller who loses access while queued changes nothing" {
  with_feed((admin, feed) => {
    other = add_feed(admin, "other")
    while_book_is_locked(feed, () => {
      statuses = tasks.map_index(5, index => {
        wait(100ms * index)
        match index {
          0 => feed.send(march, "bid", 100, 5).status()
          1 => other.send(march, "bid", 101, 5).status()
          2 => unassign(admin, feed).status()
          3 => admin.delete("/machines/{other.id}/key").status()
          else => admin.post("/logout", "").status()
        }
      })

      expect statuses == [201, 401, 401, 204, 204]
    })

    expect bids(feed.client, march) == ["100 x 5"]
  })
}
