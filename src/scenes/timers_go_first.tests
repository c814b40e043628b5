// A timer's call goes ahead of the changes that are waiting for its book.
import tasks
import server/scenarios { wait }
import ../main
import ./calls { Call, Feed, Replica, add_feed, add_machine, june, march, quote_body, unassign }
import ./stage { is_prompt, start_second_copy, while_book_is_locked, with_feed }

with main

type FeedCall = Call where it is :post | :withdraw | :amend | :set_timer | :stop_timer
type Queue = List<(Replica, Feed, FeedCall)> where it.size <= 16

fn is_about_timer(call: Call) -> Bool { call is :set_timer | :stop_timer }

// Sends the calls in order to a book that's locked.
fn expect_timers_go_first(queue: Queue) {
  with_feed((admin, feed) => {
    machines = [feed, add_feed(admin, "other")]
    bids = List.filled(queue.size, quote_body(march, "bid", 100, 1))
    ids = machines.map(machine => machine.update([("post", bids)]))
    start_second_copy()
    while_book_is_locked(feed, 3s, () => {
      answered = tasks.map_index(queue.size, at => {
        (through, by, call) = queue[at]
        wait(100ms * at)
        call.make(admin, machines[Int(by)], ids[Int(by)][at], through)
        (Clock.monotonic(), through, call)
      })

      for (timer_at, _, _) in answered.filter(each => is_about_timer(each.2)) {
        ahead = answered.filter(((at, _, call)) => at < timer_at and not is_about_timer(call))
        expect Replica.all.all(through => ahead.count(each => each.1 == through) <= 1)
      }
    })
  })
}

test "a timer's call waits for at most one other change in each copy" (queue: Queue) {
  set_time_limit(2m)
  expect_timers_go_first(queue)
}

test "eight timers' calls all go ahead of the updates that are waiting in either copy" {
  through = each(Replica.all)
  expect_timers_go_first(List.filled_by(16, at => {
    by = Feed.all[at % 2]
    if at < 8 { (through, by, :amend) } else { (:first, by, :set_timer) }
  }))
}

test "renewals that never let up don't keep a change from its turn" {
  (through, call) = (each(Replica.all), each(Call.post, :withdraw, :amend))
  with_feed((admin, feed) => {
    (machines, id) = ([feed, add_feed(admin, "other")], feed.post(march, "bid", 100, 1))
    start_second_copy()
    began = Clock.monotonic()
    _ = tasks.map_index(7, index => {
      if index == 6 {
        wait(200ms)
        call.make(admin, feed, id, through)
        expect Clock.monotonic() - began < 1s
        return
      }

      while Clock.monotonic() - began < 1.2s {
        _ = machines[index % 2].through(Replica.all[index / 3]).set_timer(60)
      }
    })
  })
}

test "a timer's call that's refused, or whose copy has died, holds up no change" {
  with_feed((admin, feed) => {
    expect add_machine(admin, "screen").send_timer(60).status() == 403
    expect is_prompt(() => feed.send(june, "bid", 100, 1), 201)

    second = start_second_copy()
    while_book_is_locked(feed, () => {
      _ = tasks.map_index(4, index => {
        if index < 3 {
          expect feed.through(:second).send_timer(60).end is not :status(_)
          return
        }

        wait(500ms)
        second.signal(:kill)
      })
    })

    expect is_prompt(() => feed.send(june, "bid", 100, 1), 201)
  })
}

test "a timer's call goes ahead of the admin's waiting unassignment" {
  with_feed((admin, feed) => {
    other = add_feed(admin, "other")
    _ = other.post(march, "bid", 99, 1)
    while_book_is_locked(feed, 3s, () => {
      replies = tasks.map_index(3, at => {
        wait(400ms + 500ms * at)
        match at {
          0 => feed.send(march, "bid", 100, 1)
          1 => unassign(admin, other)
          else => other.send_timer(60)
        }
      })

      expect replies.map(reply => reply.status()) == [201, 204, 200]
      expect replies[2].body == `{"quotes":1}` and feed.live_ids() == [replies[0].int_at("id")]
    })
  })
}
