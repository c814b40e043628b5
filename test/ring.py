# The book that takes the most memory, for the scripts that give it long ids.
from harness import Feed, add_product, live_ids, new_quote, run_sql

# Its implied quotes have 2.2 million legs.
RING = (
    [new_quote([1, 0], "bid", 10**9 - n, 10**6) for n in range(892)]
    + [new_quote([(n + 1) % 36, n], "bid", 10**9, 10**9) for n in range(1, 36)]
    + [new_quote([n], "bid", -(10**12), 10**9) for n in range(36)]
    + [new_quote([n], "offer", 10**12, 10**9) for n in range(36)]
)


def two_feeds(admin, product, last_id):
    """Adds a product whose quotes' ids come after `last_id`."""
    run_sql(f"select setval('quote_id_seq', {last_id})")
    add_product(admin, product)
    return Feed(admin, f"A {product}", product), Feed(admin, f"B {product}", product)


def read_ids(feed, month=None):
    return live_ids(feed.read_unchecked(month))
