# Implied Spread Book

This HTTP service shows a trading desk the prices that calendar spreads imply. If someone bids 100 for June, and someone else bids 4 for the spread that buys March and sells June, then together they bid 104 for March.

Feed machines post quotes for single months, called outrights, and for spreads. Screens read each month's book, which has the real quotes and those that chains of spreads imply. Each implied quote is marked, and lists the quotes that it came from, its legs. An admin adds the products and the machines, and the data is kept in Postgres.

## Try it
You need Stet, Postgres 14 or later, curl and Python 3. Start the server from the top of the checkout. With no `DATABASE_URL` set, `stet run` makes a database for it, and prints the folder to remove if you want to start again.

```sh
ADMIN_NAME=admin ADMIN_PASSWORD=try-it-out stet run
```

Once it prints `ready 8080`, run this in another shell. The admin adds the product CL and a feed for it. The feed then posts the two bids above, and reads March.

```sh
send() { curl -s -X "$2" "127.0.0.1:8080$3" -H "Authorization: Bearer $1" -H 'Content-Type: application/json' -d "$4"; }
field() { python3 -c "import json, sys; print(json.load(sys.stdin)['$1'])"; }

admin=$(curl -s 127.0.0.1:8080/login -d name=admin -d password=try-it-out | field token)
send "$admin" POST /products '{"code": "CL"}'
feed=$(send "$admin" POST /machines '{"name": "feed one"}' | field id)
key=$(send "$admin" POST "/machines/$feed/key" '{"password": "try-it-out"}' | field key)
send "$admin" PUT "/products/CL/feeds/$feed"

send "$key" POST /products/CL/quotes '{"instrument": "2027-06", "side": "bid", "price": 100, "size": 10}' | field id
send "$key" POST /products/CL/quotes '{"instrument": "2027-03/2027-06", "side": "bid", "price": 4, "size": 5}' | field id
send "$key" GET '/products/CL/book?month=2027-03'
```

That prints the ids 1 and 2, and then this book on one line. March has an implied bid of 104 for 5 lots, the size of its thinner leg.

```json
{"months": [{"month": "2027-03",
             "bids": [{"price": 104, "size": 5, "real_size": 0, "implied_size": 5, "has_implied": true,
                       "real": [], "implied": [{"price": 104, "size": 5, "legs": [1, 2]}]}],
             "offers": [], "is_complete": true}],
 "quotes": [{"id": 1, "machine": 1, "instrument": "2027-06", "side": "bid", "price": 100, "size": 10},
            {"id": 2, "machine": 1, "instrument": "2027-03/2027-06", "side": "bid", "price": 4, "size": 5}]}
```

## What's proved
`stet prove` checks these for every input, and `--list-claims` prints the claims behind them. They cover calls that finish, and stop at the SQL and at a request's or a reply's JSON.

**Implied quotes.** Whenever a book's quotes change, these hold for what's handed to the database:
- An implied quote's legs are a live outright and live spreads that each lead on to a new month. Its price is exactly their signed sum, and trading them leaves a position in its month alone.
- It's no larger than any leg, and one side of a month never uses more of a quote than that quote's size.
- It never touches or crosses the real quotes on the other side of its month.
- No chain of one spread is missed, unless it would touch or cross them, or other chains have used up one of its legs.

**Reads.** If the database returns a book as it was saved, a screen is sent every live quote, and each quoted month that it asked for with its saved implied quotes. Each price has one level, best first, which adds up its real and implied sizes, is marked just if it has implied size, and names its outrights oldest first.

**Changes.** Once a well-formed call has its turn at the book, and the timers that have run out are dealt with:
- A post or an update is accepted exactly when its machine is assigned the product, each quote that it names is that machine's, its new ids are unused, it isn't too late for its timer, and the book stays within its limits. A withdrawal needs just the quote's own machine, a timer's call needs just an assigned one, and a book never refuses an assignment or its removal.
- Each has just the effect on quotes, their ages, assignments and timers that the reference below describes. A refused one changes nothing.
- A feed acts only as the machine whose key was checked in that transaction. It can't change another machine's quotes, or their order.
- Each handler passes on just what it was sent, and replies with the right ids or count.

**Timers.** Every change first withdraws the quotes of just the timers that have run out, by a time that's read after it asks for the product's lock. A call posts nothing if its machine's timer ran out after the time given for its arrival. A screen is sent a book only after the database has said that none of its timers is due.

## What's only tested
`stet test --scripts` runs the tests. They compare the server with plain models, lose replies, crash it, and race two real copies.
- Finding chains of two or more spreads is only tested, and so is the order in which chains and equal quotes get their lots.
- So are locking, saving, loading and the clocks. That covers a screen seeing all of an update or none, no read listing a timer's quotes late or missing them early, measuring when a call arrived, and ages and timers outlasting a restart.
- So are keys and passwords, who may call each route, which handler it calls, which refusal a call gets, and `/healthz`.
- So are the order of waiting calls, their time limits, and that a busy product doesn't keep other callers from the database.
- So is that the fullest books neither overflow nor run out of time or memory, and that moving a 570-quote strip takes under a second. The longest of those runs, slow/longest_ids.py, is run by hand.

Two things are checked at run time, before a change commits. The book that's read back has to equal the one that was saved, and each quote has to belong to an assigned machine. Otherwise the call gets 500 and nothing is saved.

## Reference
NOTES.md has the rules that must always hold, and the finer points that are left out here.

### Routes
| Route | Who may call it | What it does |
|-|-|-|
| `POST /login`, `/logout`, `/password` | The admin | Login takes `name` and `password`. A new password takes `old_password` and `new_password`. |
| `POST /products`, `POST /machines` | The admin | Adds a product by its `code`, or a machine by its `name`. |
| `GET /machines` | The admin | Lists machines with their products, in the order that they were added. |
| `POST`, `DELETE /machines/:id/key` | The admin | Replaces or revokes the machine's one key. A new key takes the admin's `password`, and is shown once. |
| `PUT`, `DELETE /products/:product/feeds/:machine` | The admin | Assigns the product to the machine, or takes it away along with the machine's quotes and timer there. |
| `POST /products/:product/quotes` | An assigned machine | Posts a quote, and replies with its `id`. |
| `DELETE /products/:product/quotes/:id` | The quote's machine | Withdraws the quote. |
| `POST /products/:product/updates` | An assigned machine | Changes many of its quotes at once. |
| `PUT`, `DELETE /products/:product/timer` | An assigned machine | Sets or stops its timer. |
| `GET /products` | The admin or any machine | Lists products by their codes. |
| `GET /products/:product/book` | The admin or any machine | Returns the book, or with `?month=` one month of it. A screen is a machine with no products. |
| `GET /healthz` | Anyone | Gets 503 within 5 s of the database being cut off, and 200 within 10 s of its return. It also gets 503 while a long computation has held a core for over a second. |

A list has 100 items to a page, and you pass a page's `next` as `?after=` for the rest. Send an `Idempotency-Key` with a change to make a retry safe.

### Books
The spread `A/B` buys A and sells B, so its price is A's less B's. A `side` is `bid` or `offer`. A price is whole ticks within ±10¹², and a size is 1 to 10⁹. A product's feeds share a limit of 1,000 quotes in 36 months, so one that fills it gets the others' posts refused with 409.

In a reply, `real` and `legs` are ids in `quotes`, which is in order of id. Legs start with the outright. A leg's price is added if it's on the implied quote's side, and subtracted if not. On one side of a month, chains that share a leg share its lots, best price first, and a chain that's dropped takes none.

`is_complete` is false if the search for chains gave up. What's shown is still right, but chains of two or more spreads may be missing, even the month's best or only one. That takes quotes that can be traded against each other at no loss. One stale spread among 100 quotes can mark every month, even if little or nothing is missing.

### Updates
An update's body, of up to 256 KiB, has one of two forms. The reply is `{"ids": […]}`, with an id for each entry of `post` or `replace`.

```json
{"withdraw": [2], "amend": [{"id": 1, "price": 101, "size": 8}],
 "post": [{"instrument": "2027-03", "side": "offer", "price": 106, "size": 3}]}
```
Any of these lists may be empty or left out, and an amendment gives a price, a size or both. A quote is the youngest in its book when it's posted, and again when it gets a new price or a larger size. Nothing else changes its age. Amendments count in the order sent, and then posts.

```json
{"replace": [{"instrument": "2027-06", "side": "bid", "price": 101, "size": 8}]}
```
This makes the machine's quotes in the product exactly that list. In order, each entry keeps the oldest equal quote that's left, with its id and age, or else is posted.

An update gets the first of these refusals that applies.

| Refusal | When |
|-|-|
| 400 | It has a bad entry, a `null`, an empty amendment, an id named twice, or `replace` beside another list. |
| 403 `not_assigned` | The machine isn't assigned the product, even if the update is empty. |
| 404 | The id in the message isn't this machine's live quote in this product. |
| 409 `timer_ran_out` | It came too late, as described under Timers. |
| 409 `too_many_quotes`, `too_many_months` | The finished book would be over a limit. |

### Timers
A timer pulls the quotes of a feed that has died. A healthy feed keeps sending `PUT` with a body such as `{"seconds": 5}`, which replaces its one timer in that product. If that runs out, all of its quotes there are withdrawn, and the timer is spent. The machine stays assigned.

- `seconds` is a whole number from 1 to 3,600, or the call gets 400. After that, a machine that isn't assigned gets 403 `not_assigned`.
- The reply is `{"quotes": 3}`, the number of the machine's live quotes there. A feed that was late gets fewer than it expects, and has to post again.
- `DELETE` stops the timer, and gets 204 even if none is running.
- A post, or an update with an entry in `post` or `replace`, gets 409 `timer_ran_out` if its machine's timer in that product ran out while it waited. A feed that's alive can send it again.
- A timer's call takes effect at its turn, so the old timer can run out while it waits, and the seconds count from then. A call that finds any timer's quotes to withdraw also derives the book. In a slow book a short timer can then run out before its reply is sent, and a feed that was late once can stay late. Leave room for both in `seconds`.

Timers go by the database's clock, and keep running while the server is down. If that clock jumps, they end that much sooner or later, but quotes that a read has found gone stay gone.

### Waiting
Changes to one product take turns. A timer's call goes ahead of the others, and waits for at most one of them in each copy of the server. A read takes a turn only to remove the quotes of a timer that has run out, since nothing does that in the background.

- A call that has queued in its own copy for 20 s gets 503 `busy`, and can be sent again.
- The call at the front of that queue then waits for the product's lock, which another copy may hold, and the 20 s doesn't cover that. A change can still succeed until 30 s after it arrived, and then gets 503.
- A read that's still waiting for the lock after 30 s gets 504, by 35 s at the latest.

A copy that freezes in the middle of a change holds the lock for 25 s or more, which is long enough for the other copies' feeds to lose their timers.

### Speed and memory
A change derives its whole book again. That takes about 2 ms for 200 quotes and 50 ms for 1,000, but one stale spread can make it ten times as long. The slowest book that we could construct takes 2 to 2.5 s, and shares a core with other callers meanwhile. A timer's call that withdraws nothing doesn't derive, and takes about 20 ms in the largest book.

Calls on a book have no memory limit but the process's. The largest that we could construct, with 2.2 million legs and ids of 19 digits, takes about 500 MB to change and 300 MB to read, and its reply is over 30 MB. Forty screens reading all of it at once took 1.4 GB, and needed a process limit of over 2 GB.

### Running it in production
Build it with `stet release`, and run the program that it writes to out/. Any number of copies can share one database.

| Setting | What it's for |
|-|-|
| `DATABASE_URL` | This names the database. The server creates its own tables. |
| `ADMIN_NAME`, `ADMIN_PASSWORD` | The admin is added at the first start under that name. A restart never resets a password. |
| `HOST`, `PORT`, `HOSTS` | These say where it listens (127.0.0.1:8080 by default), and the names that it answers to. |

**Replacing the admin.** Restart every copy with an `ADMIN_NAME` that has never been used here, and an `ADMIN_PASSWORD` of at least 8 characters. The old admin's password and sessions then get 401. If the new one can't be added, the log says why, and no admin is admitted. Keep the name set, since a copy with the old name or with none admits the old admin again, sessions and all. Machines' keys go on working, so if the account was stolen, replace or revoke each key that the thief could have made, and unassign any machine that you don't know.

**Upgrading.** Stop the older copies, which still start on a newer database but don't keep its rules. Depending on its age, one may post quotes that count as older than they are, ignore timers, accept a dead feed's waiting post, keep timers' calls waiting, or admit any admin. A quote that it accepts after a timer has run out can then be withdrawn by a newer copy.

**Editing the tables.** The compiler refuses a statement outside src/book_store.stet that writes quotes or assignments, or updates implied quotes, but nothing keeps another program out. If quotes are edited by hand, or a new release derives differently, reads show stale implied quotes, even with legs that are gone, until the book is next derived. Repeating one of the product's assignments does that.
