# Starts copies of the built server and calls them, for the scripts in this folder.
import collections
import contextlib
import http.client
import json
import os
import socket
import subprocess
import time

PORTS = [int(os.environ["PORT"]), int(os.environ["PORT"]) + 1]
PASSWORD = "a password for this test"
MONTHS = [f"{2027 + n // 12}-{n % 12 + 1:02}" for n in range(38)]
SIDES = ["bid", "offer"]
servers = []


def start(port, **more):
    settings = {"PORT": str(port), "ADMIN_NAME": "admin", "ADMIN_PASSWORD": PASSWORD, **more}
    servers.append(subprocess.Popen([os.environ["PROGRAM"]], env={**os.environ, **settings}))
    while servers[-1].poll() is None:
        try:
            socket.create_connection(("127.0.0.1", port)).close()
            return
        except ConnectionRefusedError:
            time.sleep(0.05)
    raise AssertionError("the server didn't start")


def stop_all():
    while servers:
        servers[-1].kill()
        servers.pop().wait()


@contextlib.contextmanager
def serving():
    """Starts the first copy, and gives the admin's token. Every copy is stopped at the end."""
    try:
        start(PORTS[0])
        yield call(None, "POST", "/login", 200, {"name": "admin", "password": PASSWORD})["token"]
    finally:
        stop_all()


def call(token, method, path, status, body=None, port=PORTS[0]):
    headers = {"Content-Type": "application/json"}
    if token:
        headers["Authorization"] = f"Bearer {token}"
    connection = http.client.HTTPConnection("127.0.0.1", port, timeout=60)
    connection.request(method, path, None if body is None else json.dumps(body), headers)
    response = connection.getresponse()
    text = response.read()
    connection.close()
    assert response.status == status, (method, path, response.status, text)
    return json.loads(text) if text else None


def run_sql(statement):
    subprocess.run(["psql", os.environ["DATABASE_URL"], "-c", statement], check=True, capture_output=True)


def new_quote(months, side, price, size):
    return {"instrument": "/".join(MONTHS[n] for n in months), "side": side, "price": price, "size": size}


def add_product(admin, code):
    call(admin, "POST", "/products", 201, {"code": code})


class Feed:
    def __init__(self, admin, name, product, port=PORTS[0]):
        self.id = call(admin, "POST", "/machines", 201, {"name": name})["id"]
        self.key = call(admin, "POST", f"/machines/{self.id}/key", 201, {"password": PASSWORD})["key"]
        self.path, self.port = f"/products/{product}", port
        call(admin, "PUT", f"{self.path}/feeds/{self.id}", 204)

    def post(self, months, side, price, size, status=201):
        return self.post_quote(new_quote(months, side, price, size), status)

    def post_quote(self, quote, status=201):
        return call(self.key, "POST", f"{self.path}/quotes", status, quote, self.port).get("id")

    def withdraw(self, quote_id):
        call(self.key, "DELETE", f"{self.path}/quotes/{quote_id}", 204, port=self.port)

    def update(self, status=200, **lists):
        reply = call(self.key, "POST", f"{self.path}/updates", status, lists, self.port)
        return reply["ids"] if status == 200 else reply.get("code")

    def set_timer(self, seconds):
        return call(self.key, "PUT", f"{self.path}/timer", 200, {"seconds": seconds}, self.port)["quotes"]

    def stop_timer(self):
        call(self.key, "DELETE", f"{self.path}/timer", 204, port=self.port)

    def read_unchecked(self, month=None):
        query = f"?month={month}" if month else ""
        return call(self.key, "GET", f"{self.path}/book{query}", 200, port=self.port)

    def read_ids(self, month=None):
        return live_ids(self.read_unchecked(month))

    def read(self):
        """Returns the whole book, once it has checked every level."""
        book = self.read_unchecked()
        quotes = {quote["id"]: quote for quote in book["quotes"]}
        quoted = {name for quote in quotes.values() for name in quote["instrument"].split("/")}
        assert [month["month"] for month in book["months"]] == sorted(quoted)
        for month in book["months"]:
            check_side(quotes, month["month"], "bid", month["bids"])
            check_side(quotes, month["month"], "offer", month["offers"])
        return book


def two_feeds_after_id(admin, product, last_id):
    """Adds a product whose quotes' ids come after `last_id`, and two feeds for it."""
    run_sql(f"select setval('quote_id_seq', {last_id})")
    add_product(admin, product)
    return Feed(admin, f"A {product}", product), Feed(admin, f"B {product}", product)


def live_ids(book):
    return [quote["id"] for quote in book["quotes"]]


def check_side(quotes, month, side, levels):
    """Checks the rules for implied quotes and for depth, from what a screen is sent."""
    sign = 1 if side == "bid" else -1
    outrights = [quote for quote in quotes.values() if quote["instrument"] == month]
    opposite = [sign * quote["price"] for quote in outrights if quote["side"] != side]
    depth, used = collections.Counter(), collections.Counter()
    real = collections.defaultdict(list)
    for quote in outrights:
        if quote["side"] == side:
            depth[quote["price"]] += quote["size"]
            real[quote["price"]].append(quote["id"])

    for level in levels:
        assert level["real"] == real[level["price"]], level
        assert level["real_size"] == sum(quotes[quote_id]["size"] for quote_id in level["real"]), level
        assert level["implied_size"] == sum(implied["size"] for implied in level["implied"]), level
        assert level["has_implied"] == bool(level["implied"]), level

    for implied in (implied for level in levels for implied in level["implied"]):
        position, cash = collections.Counter(), 0
        for leg in (quotes[quote_id] for quote_id in implied["legs"]):
            bought = 1 if leg["side"] == "bid" else -1
            for name, lots in zip(leg["instrument"].split("/"), [bought, -bought]):
                position[name] += lots
            cash += bought * leg["price"]
            used[leg["id"]] += implied["size"]
        assert {name: lots for name, lots in position.items() if lots} == {month: sign}, implied
        assert cash == sign * implied["price"] and all(cash < price for price in opposite), implied
        depth[implied["price"]] += implied["size"]

    assert all(lots <= quotes[quote_id]["size"] for quote_id, lots in used.items())
    shown = [(level["price"], level["size"]) for level in levels]
    assert shown == sorted(depth.items(), reverse=side == "bid"), (month, side)


def levels_of(book):
    return [level for month in book["months"] for level in month["bids"] + month["offers"]]


def implied_count(book):
    return sum(len(level["implied"]) for level in levels_of(book))
