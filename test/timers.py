#!/usr/bin/env python3
# Runs timers on the real clock, through two copies of the built server: racing with screens, across
# a restart, and in full books.
import random
import time
from concurrent.futures import ThreadPoolExecutor

import books
from harness import MONTHS, PORTS, Feed, add_product, implied_count, live_ids, serving, start, stop_all


def timed(action):
    """Returns the times before and after the action, and its result."""
    began = time.time()
    result = action()
    return began, time.time(), result


def renew_at_the_last_moment(feed):
    """Lets timers of 1 s nearly or just run out, and returns what became of each one's quote."""
    rng, rounds = random.Random(feed.id), []
    for _ in range(5):
        quote_id = feed.post([0], "bid", 100, 1)
        set_began, set_ended, count = timed(lambda: feed.set_timer(1))
        time.sleep(max(0, set_began + 1 + rng.uniform(-0.02, 0.02) - time.time()))
        began, ended, left = timed(lambda: feed.set_timer(60))
        is_pulled = left == 0
        assert is_pulled or left == count
        assert ended >= set_began + 1 if is_pulled else began <= set_ended + 1

        time.sleep(0.1)
        rounds.append((quote_id, is_pulled, set_began + 1, set_ended + 1, time.time()))
        feed.update(replace=[])
    return rounds


def race(admin):
    """Whatever a screen on one copy sees agrees with what the feed is told through the other."""
    add_product(admin, "RACE")
    feeds = [Feed(admin, f"late {n}", "RACE", PORTS[n % 2]) for n in range(6)]
    screens = [Feed(admin, f"screen {port}", "RACE", port) for port in PORTS]
    bystander = screens[0].post([0], "bid", 99, 1)

    def watch(screen):
        reads = []
        while not all(each.done() for each in renewing):
            reads.append(timed(lambda: live_ids(screen.read())))
        return reads

    with ThreadPoolExecutor(len(feeds) + len(screens)) as pool:
        renewing = [pool.submit(renew_at_the_last_moment, feed) for feed in feeds]
        reads = [read for each in pool.map(watch, screens) for read in each]

    assert all(bystander in ids for _, _, ids in reads)
    rounds = [each for feed in renewing for each in feed.result()]
    print(f"{sum(each[1] for each in rounds)} of {len(rounds)} renewals were late, over {len(reads)} reads")
    for quote_id, is_pulled, earliest, latest, replaced in rounds:
        for began, ended, ids in reads:
            if is_pulled and began > latest:
                assert quote_id not in ids
            elif began > latest - 1 and ended < (earliest if is_pulled else replaced):
                assert quote_id in ids


def run_out_in(admin, product, quotes):
    """Lets timers run out in a book of 999 quotes, and returns how long it takes to set one there."""
    add_product(admin, product)
    feed, dying = Feed(admin, product, product), Feed(admin, f"dying {product}", product, PORTS[1])
    read_month = lambda screen: screen.read_unchecked(MONTHS[5])
    feed.update(replace=quotes)
    before = read_month(feed)
    assert implied_count(before) > 0
    dying.post([5], "bid", -(10**12), 1)

    began, ended, count = timed(lambda: feed.set_timer(3600))
    took = ended - began
    assert count == 999
    feed.stop_timer()

    assert dying.set_timer(1) == 1
    time.sleep(1)
    with ThreadPoolExecutor(4) as pool:
        began, ended, seen = timed(lambda: list(pool.map(read_month, [feed, dying] * 2)))
    print(f"{product}: setting a timer took {took:.2f} s, and four reads after one ran out {ended - began:.1f} s")
    assert seen == [before] * 4

    assert feed.set_timer(1) == 999
    time.sleep(1)
    assert dying.read() == {"months": [], "quotes": []}
    return took


def setting_a_timer_is_quick_in_any_book(admin):
    """It neither derives the implied quotes nor loads them."""
    assert run_out_in(admin, "SEARCH", books.slowest_search(999)) < 1
    assert run_out_in(admin, "IMPLIED", books.most_implied_quotes(999)) < 0.5


def restart(admin):
    add_product(admin, "DOWN")
    dead, healthy = Feed(admin, "dead", "DOWN"), Feed(admin, "healthy", "DOWN")
    _, kept = (feed.post([0], "bid", 100, 1) for feed in [dead, healthy])
    assert healthy.set_timer(3600) == 1 and dead.set_timer(1) == 1
    stop_all()
    time.sleep(1)
    start(PORTS[0])
    assert live_ids(healthy.read()) == [kept]


with serving() as admin:
    start(PORTS[1])
    race(admin)
    setting_a_timer_is_quick_in_any_book(admin)
    restart(admin)
