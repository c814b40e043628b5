#!/usr/bin/env python3
# Runs timers in a book that's slow to derive, while its feeds' changes queue up.
import math
import time
from concurrent.futures import ThreadPoolExecutor

import books
from harness import PORTS, Feed, add_product, call, live_ids, new_quote, serving, start


def slowdown(feed):
    """Returns how many times slower than a release this build changes the strip, to scale times by."""
    began = time.monotonic()
    feed.update()
    return max(1, int((time.monotonic() - began) / 0.3))


def healthy_feeds_keep_their_quotes(admin):
    add_product(admin, "SHARED")
    feeds = [Feed(admin, f"healthy {n}", "SHARED") for n in range(8)]
    ids = {feed: feed.update(replace=books.slow_to_change()[n::8]) for n, feed in enumerate(feeds)}
    second = slowdown(feeds[0])
    began = time.monotonic()

    def renew(feed):
        counts = []
        for n in range(16):
            time.sleep(max(0, began + n / 2 * second - time.monotonic()))
            counts.append(feed.set_timer(2 * second))
        return counts

    def amend(feed):
        time.sleep(1.2 * second)
        feed.update(amend=[{"id": ids[feed][1], "size": 5}])

    with ThreadPoolExecutor(16) as pool:
        counts, amended = pool.map(renew, feeds), pool.map(amend, feeds)
        assert list(counts) == [[104] * 16] * 5 + [[103] * 16] * 3
        list(amended)

    assert len(live_ids(call(admin, "GET", "/products/SHARED/book", 200))) == 829


def dead_feeds_price_never_appears(admin):
    """The feed's call reaches a copy with one core, which derives the strip until the timer is out."""
    add_product(admin, "DEAD")
    feed, dead, *others = (Feed(admin, f"dead or not {n}", "DEAD", PORTS[1]) for n in range(5))
    ids = feed.update(replace=books.slow_to_change())
    dead.post([0], "bid", 100, 1)
    began = time.monotonic()
    feed.update()
    change = time.monotonic() - began

    seconds = math.ceil(change)
    runs_out = time.monotonic() + seconds
    dead.set_timer(seconds)
    time.sleep(max(0, runs_out - change * 0.6 - time.monotonic()))
    with ThreadPoolExecutor(len(others)) as pool:
        changes = pool.map(Feed.update, others)
        time.sleep(change * 0.2)
        assert dead.update(409, replace=[new_quote([0], "bid", 101, 1)]) == "timer_ran_out"
        list(changes)

    assert live_ids(call(admin, "GET", f"{feed.path}/book", 200)) == ids


with serving() as admin:
    start(PORTS[1], STET_CORES="1")
    healthy_feeds_keep_their_quotes(admin)
    dead_feeds_price_never_appears(admin)
