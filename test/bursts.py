#!/usr/bin/env python3
# Runs a timer beside a burst of its feed's changes. That's more requests than a server would usually
# run at once.
import time
from concurrent.futures import ThreadPoolExecutor

from harness import Feed, add_product, new_quote, run_sql, serving


def hold_book(product, seconds):
    """Holds the product's lock, as a slow change in another copy would."""
    name = f"current_schema() || ' quote ids {product}'"
    run_sql(f"select pg_advisory_xact_lock(hashtext({name})), pg_sleep({seconds})")


def renewal_passes_its_own_burst(admin):
    add_product(admin, "BURST")
    feed = Feed(admin, "burst", "BURST")
    with ThreadPoolExecutor(703) as pool:
        calls = [pool.submit(hold_book, "BURST", 6)]
        time.sleep(1)
        calls.append(pool.submit(feed.update))
        time.sleep(0.5)
        calls += [pool.submit(feed.update, replace=[new_quote([0], "bid", 100, 1)]) for _ in range(700)]
        time.sleep(1)
        assert feed.set_timer(60) == 0
        for each in calls:
            each.result()


def dead_feeds_burst_never_appears(admin):
    add_product(admin, "LAST")
    feed = Feed(admin, "last burst", "LAST")
    feed.set_timer(6)
    with ThreadPoolExecutor(701) as pool:
        holding = pool.submit(hold_book, "LAST", 7)
        time.sleep(1)
        codes = pool.map(lambda _: feed.update(409, post=[new_quote([0], "bid", 100, 1)]), range(700))
        assert set(codes) == {"timer_ran_out"}
        holding.result()


with serving() as admin:
    renewal_passes_its_own_burst(admin)
    dead_feeds_burst_never_appears(admin)
