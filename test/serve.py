#!/usr/bin/env python3
# Runs two copies of the built server on one database. Feeds race through both while a screen checks
# every book that it reads, and then full books go through each route.
import random
import time
from concurrent.futures import ThreadPoolExecutor

import books
from harness import MONTHS, PORTS, SIDES, Feed, add_product, call, implied_count, levels_of, new_quote, serving, start, stop_all


def trade(feed):
    """Posts and withdraws at random, and returns the ids of the quotes that it leaves."""
    rng, live = random.Random(feed.id), []
    for _ in range(60):
        if live and rng.random() < 0.35:
            feed.withdraw(live.pop(rng.randrange(len(live))))
        else:
            side, edge = rng.choice(SIDES), rng.randint(-2, 8)
            months = rng.sample(range(6), rng.choice([1, 2]))
            live.append(feed.post(months, side, -edge if side == "bid" else edge, rng.randint(1, 20)))
    return live


def race(admin):
    add_product(admin, "CL")
    feeds = [Feed(admin, f"feed {n}", "CL", PORTS[n % 2]) for n in range(4)]
    with ThreadPoolExecutor(len(feeds)) as pool:
        trading = [pool.submit(trade, feed) for feed in feeds]
        while not all(each.done() for each in trading):
            feeds[0].read()

    book = feeds[0].read()
    live = sorted(quote_id for each in trading for quote_id in each.result())
    assert [quote["id"] for quote in book["quotes"]] == live and implied_count(book) > 0

    stop_all()
    start(PORTS[0])
    assert feeds[0].read() == book


def race_updates(admin):
    """Feeds keep adding to one level through both copies. Each update's posts join it at the back."""
    add_product(admin, "QUEUE")
    feeds = [Feed(admin, f"queue {n}", "QUEUE", PORTS[n % 2]) for n in range(4)]
    bids = [new_quote([0], "bid", 100, 1)] * 3
    with ThreadPoolExecutor(len(feeds)) as pool:
        made = pool.map(lambda feed: [feed.update(post=bids) for _ in range(40)], feeds)
        updates = sorted(ids for each in made for ids in each)

    [level] = feeds[0].read()["months"][0]["bids"]
    assert level["real"] == [quote_id for ids in updates for quote_id in ids]


def watch_moves(admin):
    """A screen on one copy never sees half of a move that's made through the other."""
    add_product(admin, "MOVE")
    feed, screen = Feed(admin, "mover", "MOVE"), Feed(admin, "watcher", "MOVE", PORTS[1])
    quotes = [new_quote([5], "bid", 100, 10), new_quote([2, 5], "bid", 4, 5), new_quote([2], "offer", 106, 3)]
    bid, _, offer = feed.update(post=quotes)

    def move():
        for by in [10, 0] * 100:
            feed.update(amend=[{"id": bid, "price": 100 + by}, {"id": offer, "price": 106 + by}])

    with ThreadPoolExecutor(1) as pool:
        moving = pool.submit(move)
        while not moving.done():
            march, june = screen.read()["months"]
            price = june["bids"][0]["price"]
            assert [level["price"] - price for level in march["bids"] + march["offers"]] == [4, 6]
        moving.result()


def move_strip(admin):
    """Moves the 240 outrights of a strip that has 330 spreads."""
    add_product(admin, "SHIFT")
    feed = Feed(admin, "shift", "SHIFT")
    edges = [(side, n * (-1 if side == "bid" else 1)) for n in range(1, 16) for side in SIDES]
    outrights = [new_quote([n], side, 7000 + edge, 10) for n in range(12) for side, edge in edges[:20]]
    spreads = [new_quote([n, n + 1], side, edge, 10) for n in range(11) for side, edge in edges]
    ids = feed.update(replace=outrights + spreads)
    before = levels_of(feed.read())

    began = time.monotonic()
    feed.update(amend=[{"id": each, "price": quote["price"] + 10} for each, quote in zip(ids, outrights)])
    took = time.monotonic() - began
    print(f"moving a strip of {len(ids)} quotes took {took:.2f} s")
    assert took < 1
    assert [level["price"] - 10 for level in levels_of(feed.read())] == [level["price"] for level in before]


def update_at_limits(admin):
    add_product(admin, "FULL")
    feed = Feed(admin, "full", "FULL")
    bid = lambda month: new_quote([month], "bid", -(10**12), 10**9)
    ids = feed.update(replace=[bid(n % 36) for n in range(1000)])
    feed.update(withdraw=[ids[2]], post=[bid(2)])
    assert feed.update(409, withdraw=[ids[3]], post=[bid(2), bid(2)]) == "too_many_quotes"
    feed.update(withdraw=ids[::36], post=[bid(36)])
    assert feed.update(409, post=[bid(37)]) == "too_many_months"

    # Each of these bodies is nearly 256 KiB.
    before = feed.read()
    assert feed.update(409, replace=[new_quote([1], "bid", 1, 1)] * 3900) == "too_many_quotes"
    feed.update(404, withdraw=list(range(-33000, 0)))
    feed.update(400, withdraw=[1] * 87000)
    feed.update(400, post=[{}] * 65000)
    assert feed.read() == before


def replace_whole(feed, book):
    """Gives every quote of a full book a new id in one update, and then its size back in another."""
    terms = ["instrument", "side", "price", "size"]
    quotes = [{name: quote[name] for name in terms} for quote in book["quotes"]]
    old_ids = feed.update(replace=quotes)
    began = time.monotonic()
    ids = feed.update(withdraw=old_ids, post=[{**quote, "size": 1} for quote in quotes])
    feed.update(amend=[{"id": each, "size": quote["size"]} for each, quote in zip(ids, quotes)])
    print(f"{feed.path}: two updates of every quote took {time.monotonic() - began:.1f} s")
    return ids


def fill_from_first_month(admin, product, quotes):
    """Fills a book whose chains all start from the first month, which is joined to the rest last."""
    add_product(admin, product)
    feed = Feed(admin, product, product)
    outrights = sum(quote["instrument"] == MONTHS[0] for quote in quotes)
    feed.update(post=quotes[:-2])
    feed.post_quote(quotes[-2])

    began = time.monotonic()
    feed.post_quote(quotes[-1])
    print(f"{product}: the last quote took {time.monotonic() - began:.1f} s")
    book = feed.read()
    assert implied_count(book) == 35 * outrights
    feed.post([0], "bid", 1, 1, status=409)
    feed.withdraw(replace_whole(feed, book)[-1])
    assert implied_count(feed.read()) == 35 * outrights // 2
    call(admin, "DELETE", f"{feed.path}/feeds/{feed.id}", 204)
    assert feed.read() == {"months": [], "quotes": []}


def fill_with_implied_quotes(admin):
    add_product(admin, "IMPLIED")
    feed, quotes, thin = Feed(admin, "implied", "IMPLIED"), books.most_implied_quotes(), 963
    feed.update(post=quotes[:thin])
    for quote in quotes[thin:]:
        feed.post_quote(quote)
    book = feed.read()
    assert implied_count(book) == 70 * thin
    feed.withdraw(replace_whole(feed, book)[-1])
    assert implied_count(feed.read()) == 35 * thin


with serving() as admin:
    start(PORTS[1])
    race_updates(admin)
    watch_moves(admin)
    race(admin)
    move_strip(admin)
    update_at_limits(admin)
    fill_from_first_month(admin, "CHAINS", books.longest_chains())
    fill_from_first_month(admin, "SEARCH", books.slowest_search())
    fill_with_implied_quotes(admin)
