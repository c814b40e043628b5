# Implied Spread Book

An HTTP service on Postgres. Feed machines post outright and calendar-spread quotes, and screens read each month's book: the real quotes, and those that the spreads imply through chains of any length. Each implied level is marked, and traced to its quotes.

## Running it
Build it with `stet release`, and run the program that it writes to out/. It needs Postgres 14 or later, and any number of copies can share one database.

| Setting | |
|-|-|
| `DATABASE_URL` | The database. The server creates its own tables. |
| `ADMIN_NAME`, `ADMIN_PASSWORD` | The admin, who is added at the first start under that name. A restart never resets a password. |
| `HOST`, `PORT`, `HOSTS` | Where it listens (127.0.0.1:8080 by default), and the names that it answers to. |

A release from before updates can run on the same database, but it knows nothing of ages, and the quotes that it posts count as older than this release's. One from before timers ignores them, so it can list quotes whose timer has run out. One from before `timer_ran_out` doesn't record the timers that it lets run out, or let their calls go first, and it admits any admin. So stop those copies when you upgrade.

With `ADMIN_NAME=admin`, and `ADMIN_PASSWORD` set in your shell too, this sets up a feed and reads an implied bid:

```sh
send() { curl -s -X "$2" "127.0.0.1:8080$3" -H "Authorization: Bearer $1" -H 'Content-Type: application/json' -d "$4"; }
field() { python3 -c "import json, sys; print(json.load(sys.stdin)['$1'])"; }
password="\"password\": \"$ADMIN_PASSWORD\""

admin=$(curl -s 127.0.0.1:8080/login -d name=admin --data-urlencode "password=$ADMIN_PASSWORD" | field token)
send "$admin" POST /products '{"code": "CL"}'
feed=$(send "$admin" POST /machines '{"name": "feed one"}' | field id)
key=$(send "$admin" POST "/machines/$feed/key" "{$password}" | field key)
send "$admin" PUT "/products/CL/feeds/$feed"

send "$key" POST /products/CL/quotes '{"instrument": "2027-06", "side": "bid", "price": 100, "size": 10}'
send "$key" POST /products/CL/quotes '{"instrument": "2027-03/2027-06", "side": "bid", "price": 4, "size": 5}'
send "$key" GET '/products/CL/book?month=2027-03'
```
```json
{"months": [{"month": "2027-03",
             "bids": [{"price": 104, "size": 5, "real_size": 0, "implied_size": 5, "has_implied": true,
                       "real": [], "implied": [{"price": 104, "size": 5, "legs": [1, 2]}]}],
             "offers": [], "is_complete": true}],
 "quotes": [{"id": 1, "machine": 1, "instrument": "2027-06", "side": "bid", "price": 100, "size": 10},
            {"id": 2, "machine": 1, "instrument": "2027-03/2027-06", "side": "bid", "price": 4, "size": 5}]}
```

### Replacing the admin
1. Restart every copy with an `ADMIN_NAME` that has never been used here, and a new `ADMIN_PASSWORD` of at least 8 characters. Each copy admits only the admin that it names, so the old one's password and sessions then get 401. If the new one can't be added, the log says why, and no admin is admitted.
2. Machines' keys go on working, whoever made them. If the old account was stolen, log in and go through `GET /machines`. Replace or revoke each key that the thief could have made, and unassign any machine that you don't know.
3. Keep `ADMIN_NAME` set. The old account isn't deleted, so a copy with the old name or with none admits it again, along with its sessions.

## Routes
| Route | Who | |
|-|-|-|
| `POST /login`, `/logout`, `/password` | Admin | Login takes `name` and `password`. A new password takes `old_password` and `new_password`. |
| `POST /products`, `POST /machines` | Admin | Adds a product by its `code`, or a machine by its `name`. |
| `GET /machines` | Admin | A page of machines, with their products. Pass a page's `next` as `?after=`. |
| `POST`, `DELETE /machines/:id/key` | Admin | Replaces or revokes the machine's key. A new key takes the admin's `password`, and is shown once. |
| `PUT`, `DELETE /products/:product/feeds/:machine` | Admin | Assigns the product to the machine, or takes it away and withdraws its quotes there. |
| `POST /products/:product/quotes` | Assigned machine | Posts a quote, and replies with its `id`. Send an `Idempotency-Key` to make a retry safe. |
| `DELETE /products/:product/quotes/:id` | The quote's machine | Withdraws it. |
| `POST /products/:product/updates` | Assigned machine | Withdraws, amends and posts quotes, or replaces them all, as one change. It takes an `Idempotency-Key` too. |
| `PUT`, `DELETE /products/:product/timer` | Assigned machine | Sets or stops the timer that withdraws the machine's quotes there. |
| `GET /products`, `GET /products/:product/book` | Admin or any machine | A page of products, or a book. `?month=` picks one month. A screen is a machine with no products. |
| `GET /healthz` | Anyone | Readiness. It gets 503 within 5 s of the database being cut off, and 200 within 10 s of its return. If the database is silent, the 503 takes 3 s. |

## Updating quotes
A screen sees all of an update or none of it. Its body, of up to 256 KiB, has one of two forms:

```json
{"withdraw": [2], "amend": [{"id": 1, "price": 101, "size": 8}],
 "post": [{"instrument": "2027-03", "side": "offer", "price": 106, "size": 3}]}
```
```json
{"replace": [{"instrument": "2027-06", "side": "bid", "price": 101, "size": 8}]}
```

- In the first, any list may be empty or left out. An amendment gives a price, a size or both. A new price or a larger size makes the quote the youngest, and anything else keeps its age. Amendments count in the order sent, and then posts.
- In the second, the machine's quotes in this product become exactly that list. In order, each entry keeps the oldest equal quote that's left, with its id and age, or else is posted.
- The reply is `{"ids": […]}`, with an id for each entry of `post` or `replace`.

| Refusal, first to last | |
|-|-|
| 400 | A bad entry, a `null`, an amendment with neither price nor size, an id named twice, or `replace` beside another list. |
| 403 `not_assigned` | Even for an empty update. |
| 404 | The id in the message isn't this machine's live quote in this product. |
| 409 `timer_ran_out` | It has an entry in `post` or `replace`, and the machine's timer ran out while the call waited. |
| 409 `too_many_quotes`, `too_many_months` | The finished book would be over a limit. |

## Pulling a dead feed's quotes
`PUT /products/:product/timer` with `{"seconds": 5}` sets the machine's timer in that product to run out 5 s after the call is accepted, in place of any that's running. A healthy feed keeps setting it. When it runs out, all of the machine's quotes in the product are withdrawn, and the timer is spent.

- The reply is `{"quotes": 3}`, the number of the machine's live quotes there. A feed that was late gets fewer than it expects, and has to post again.
- If the timer runs out while a post is waiting for its turn, that gets 409 `timer_ran_out` and changes nothing. So does an update that has quotes to post. A feed that's alive can send it again.
- `DELETE` stops the timer, and gets 204 even if none is running. Unassigning the machine stops it too.
- `seconds` is a whole number from 1 to 3,600, or the call gets 400. After that, a machine that isn't assigned gets 403 `not_assigned`.
- These calls go ahead of the product's other changes, and wait for at most one of those in each copy of the server. Leave room for that in `seconds`. They don't derive the book unless a timer has withdrawn quotes, and take about 20 ms in the largest one.

Timers go by the database's clock, and keep running while the server is down. If that clock jumps, running timers end that much sooner or later, but quotes that a read has found gone stay gone. Nothing runs in the background: the first read or accepted change after a timer has run out removes its quotes from the tables. Such a read waits its turn as a change does, and can get the same 503.

## Reading a book
- The spread `A/B` buys A and sells B, so its price is A's less B's. Prices are whole ticks, and may be negative. A `side` is `bid` or `offer`.
- Levels are best first. `real` and `legs` are ids in `quotes`, which is in order of id. `real` is oldest first. Legs start with an outright, and each spread then leads on to a new month. A leg's price is added if it's on the implied quote's side, and subtracted if not.
- On one side of a month, chains that share a leg share its lots, best price first. A chain that would touch or cross the real book is dropped, and takes none.
- `is_complete` is false if the search for chains gave up. What's shown is still right, but chains of two or more spreads may be missing, even the best. It takes quotes that can be traded against each other at no loss, and one stale quote among 100 can be enough.

A product holds up to 1,000 quotes in 36 months, and a post or an update beyond that gets 409. A price is within ±10¹² ticks, and a size is 1 to 10⁹. Changes to one product take turns, and each derives its whole book again, unless it only sets or stops a timer. One that has waited 20 s for its turn gets 503, and can be sent again. Deriving takes about 2 ms for 200 quotes, 50 ms for 1,000, and 2 s for the worst book that we could construct.

Calls on a book have no memory limit but the process's. The largest that we could construct, with 2.2 million legs and ids of 19 digits, takes about 500 MB to change and 300 MB to read. Forty screens reading all of it at once took 1.4 GB, and needed a process limit of over 2 GB.

## What's proved
`stet prove --list-claims` prints the claims behind these. A "change" is a post, a withdrawal, an update, an assignment or its removal, or the setting or stopping of a timer. The rules are about one that's well formed and has got its turn at the book.

**Timers**
- Every change first deals with the timers that have run out. It withdraws just those machines' quotes, clears just those timers, and unassigns nobody.
- Setting or stopping a timer is accepted exactly when the machine is assigned the product. Doing so late rescues no quote, and doing so in time withdraws none of that machine's.
- A timer's seconds count from the call's turn, and not from its reply. The reply counts that machine's live quotes at that turn.
- A running timer changes only if its machine sets it, stops it or is unassigned.
- A book remembers when each machine's timer last ran out, whatever changes follow, even an unassignment. If that was during a call's wait, the call posts no quote. On any route, a post or an update passes on a time of arrival. That this is the right time, and so that the wait is measured rightly, is only tested.
- A change asks the database for the time only after asking for the product's lock. A screen is sent a book only after the database has said that none of its timers has run out. That the lock works, and that those answers are right, is only tested.

**Changing a book,** once the timers that have run out are dealt with:
- A post is accepted exactly when its machine is assigned the product, its timer didn't run out while it waited, its id is new, and the book stays within 1,000 quotes and 36 months. A withdrawal is accepted exactly when the quote is that machine's. Neither touches another quote, or anyone's right to post.
- An update is accepted exactly when its machine is assigned the product, each id that it names is that machine's live quote, its new ids are unused, it has no entry to post or its timer didn't run out while it waited, and the finished book is within both limits. It then withdraws, amends, keeps and posts just as described above, and its ids are those of its entries' quotes. It changes no other machine's quotes, nor their order among themselves.
- A quote that's posted, or amended to a new price or a larger size, is younger than all that were there before. No other quote's age changes.
- Assigning gives that machine the right to post, and changes no quote and no other machine's right. Unassigning takes away that machine's right and its quotes, and no other's. A book refuses neither.
- A change that's refused leaves the book as it was.
- The handler for each kind of change passes on just what it was sent, for the product that it was given. A posted quote has the id that's in the reply.
- On any route, a feed's change is made in the name of the machine whose key was checked in that transaction.

**Implied quotes.** A change that only deals with timers may leave all quotes, real and implied, as they were. Otherwise a change derives them from the real quotes that it saved. In the book that it hands to the database, these hold for every implied quote:
- Its legs are an outright and then one or more spreads, each leading on to a new month. So no quote is a leg twice.
- Its price is exactly the signed sum of its legs' prices, and trading those legs leaves a position in its month and no other.
- It's no larger than any of its legs, and one side of a month never uses more of a quote than that quote's size.
- It's strictly below its month's best real offer if it's a bid, and strictly above the best real bid if it's an offer.
- Each of its legs is still in the book, so nothing outlives a withdrawal.

That book also misses no chain of one spread. If an outright and a spread make a price that's clear of the real book, that side of the month uses all the lots of one or the other, in that chain or in others.

**What a screen is sent,** provided that the database returns the book as a change left it:
- The reply lists every live quote. It has each quoted month once, earliest first, or just the one that was asked for if that's quoted.
- It shows the implied quotes that were saved for those months, and they keep the rules above against the quotes in the same reply.
- Each side of a month has one level for each price that has a real or an implied quote, best first, and no other level. A level's size is its real size plus its implied size, and it's marked exactly when it has implied size. Its `real` has just the ids of the outrights at that price, oldest first.

**Where the proofs stop**
- They don't say that each route calls the right handler, or that nothing else alters the book between a change and its saving. So that a request has just the effect above is only tested.
- They don't say that any chain of two or more spreads is found, even while `is_complete` is true, or that the best-priced chain, or the older of two equal quotes, gets its lots first.
- They cover calls that finish. A panic or the time limit would fail the request and save nothing, and it isn't proved that neither happens.
- They can't see what a SQL statement does, or the JSON that a reply is written as. The compiler refuses a statement outside src/book_store.stet that writes quotes or assignments, or updates implied quotes, but nothing keeps another program away from those tables.

## What's checked at run time
Before a change commits, its book is read back, and has to equal the one that was handed to the database. Each of its quotes also has to belong to an assigned machine. Otherwise the request gets 500 and nothing is saved. A screen's read checks only the timers, so if quotes are edited by hand, or a new release derives differently, the implied ones are stale until that product's book is next derived. Repeating one of its assignments does that.

## What's only tested
- That longer chains are found, and in what order: each implied quote is the best one left and takes all the lots that it can, and none is missing while `is_complete` is true. That's compared with models that list every chain, including for searches that give up.
- That the older of two equal quotes is used first, that ages survive a restart and an upgrade, and that racing posts line up in order of id.
- Which refusal an update gets, and that moving the outrights of a 570-quote strip takes under a second. It takes about 40 ms.
- That no read lists a timer's quotes once it has run out, or misses them before, even as a renewal races with it through another copy, and that timers outlast a restart and a change of key.
- That a timer's call waits for at most one other change in each copy, and that renewals keep no change from its turn.
- That the largest prices, the longest chains and ids, and the fullest books neither overflow nor run out of time or memory. slow/longest_ids.py has the largest, and is run by hand.
- Keys and passwords, and so which machine is calling, that only the admin assigns and unassigns, and that no route admits an admin whom `ADMIN_NAME` doesn't name.
- That `/healthz` follows the database, whether its connections are refused, dropped or silent.
- That a busy product's queue doesn't keep other callers from the database. A change still shares one of the server's cores with them while it derives.
- Locking, saving and loading a book, and so that a screen sees all of an update or none, and the JSON that's read and sent. Tests compare the server with a plain list of quotes, lose replies, crash the server, and race two real copies while checking each book that a screen reads.
