# The large books that the scripts post, each as a list of quotes, and named for what it strains.
import random

from harness import SIDES, new_quote


def longest_chains():
    """A strip of 1,000 quotes, in which a chain to the last month passes through every other."""
    spreads = [new_quote([n + 1, n], side, SIDES.index(side), 10**9) for n in range(1, 35) for side in SIDES]
    return fed_from_first_month(spreads, 1000)


def slowest_search(count=1000):
    """Its 500 spreads all cross each other, so it takes seconds to derive."""
    draw = random.Random(1)
    spreads = [new_quote(draw.sample(range(1, 36), 2), "bid", draw.randint(1, 50), 10**9) for _ in range(500)]
    return fed_from_first_month(spreads, count)


def fed_from_first_month(spreads, count):
    """Makes up the count with outrights in the first month. The last two quotes join it to the rest."""
    prices = [(10**12 - 100 * n) * (1 if n % 2 else -1) for n in range(count - len(spreads) - 2)]
    outrights = [new_quote([0], SIDES[n % 2], price, 1) for n, price in enumerate(prices)]
    joins = [new_quote([1, 0], side, SIDES.index(side), 10**9) for side in SIDES]
    return spreads + outrights + joins


def most_implied_quotes(count=1000):
    """All but the last 37 quotes are thin spreads, and each of those is in 35 bids and 35 offers."""
    thin = [new_quote([1, 0], "bid", -(10**11) - n, 10**6) for n in range(count - 37)]
    outrights = [new_quote([0], "bid", -(10**12), 10**9), new_quote([1], "offer", 10**12, 10**9)]
    return thin + rest_of_ring(-1) + outrights


def most_memory():
    """999 quotes, whose implied quotes have 2.2 million legs. Nearly all of its memory is their ids."""
    thin = [new_quote([1, 0], "bid", 10**9 - n, 10**6) for n in range(892)]
    bids = [new_quote([n], "bid", -(10**12), 10**9) for n in range(36)]
    offers = [new_quote([n], "offer", 10**12, 10**9) for n in range(36)]
    return thin + rest_of_ring(10**9) + bids + offers


def rest_of_ring(price):
    """Leads from the second month through all the others, and back to the first."""
    return [new_quote([(n + 1) % 36, n], "bid", price, 10**9) for n in range(1, 36)]


def slow_to_change():
    """A desk's strip with one stale spread, which crosses the rest. A release takes 0.3 s to derive it."""
    quotes = []
    for n in range(36):
        for k in (1, 2, 3):
            quotes += [new_quote([n], "bid", 6998 + 15 * n - k, 10), new_quote([n], "offer", 7002 + 15 * n + k, 10)]
        for g in range(1, min(3, 35 - n) + 1):
            for k in (1, 2, 3):
                quotes += [new_quote([n, n + g], "bid", -15 * g - k, 20), new_quote([n, n + g], "offer", -15 * g + k, 20)]
    return quotes + [new_quote([10, 11], "bid", -11, 500)]
