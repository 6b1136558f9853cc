# Tour operator room blocks

This is an HTTP service for a resort hotel in Antalya that promises rooms to tour operators. It counts each operator's guests against the rooms that it was promised, hands unclaimed rooms back to the hotel on time, and bills the operator. It also shows managers what's unfilled each week. It keeps its data in Postgres.

- A *block* is one operator's rooms of one type on one night. Its *guaranteed* rooms are paid for whether or not they're used, and the rest are *returnable*.
- A block's *cutoff* is the last day on which the operator can claim its returnable rooms. The unclaimed ones are then *released* to the hotel. The operator may also *return* them sooner.
- A *rooming list* is how an operator says who is coming. Each line is a *booking* of one room, under the operator's own *reference*. A later list can add, change or cancel bookings.
- Reception records arrivals, early departures and upgrades. A booking whose guests didn't come is a *no-show*. A block with `charge_no_shows` charges for each no-show that was due on its night, beyond those that its unused guarantees cover.
- A guaranteed room is *resold* when the operator hasn't filled it and the hotel sells it to someone else. The operator then doesn't pay for it.
- An invoice bills past nights, and *closes* their blocks to changes. A *credit note* takes back lines of a wrong invoice, which opens those blocks again.

NOTES.md has the finer rules, and AGENTS.md says how to work on the code.

## Trying it

You need Stet, Postgres, openssl and curl 7.82 or later. Run all of these commands in one shell, from the project's folder.

First, build the server and start it in the background. These commands give it a new, empty database, which the example needs, since it expects its operator, booking and invoice each to get the id 1.

```sh
stet build
unset DATABASE_URL
export ADMIN_TOKEN=$(openssl rand -hex 16)
DATA=$(mktemp -d) kit/bin/with-database tmp/main > tmp/server.log 2>&1 &
server=$!
curl -s --retry 60 --retry-delay 1 --retry-connrefused "127.0.0.1:${PORT:-8080}/healthz"; echo
api() { curl -sS -X "$1" "127.0.0.1:${PORT:-8080}$2" -H "Authorization: Bearer $ADMIN_TOKEN" ${3:+--json "$3"}; echo; }
```

Next, do the service's main job. This guarantees an operator two rooms for three past nights. Its guests stay in one, with a free upgrade, and the hotel resells the other for a night. The last reply is an invoice for 500.00.

```sh
api POST /room-types '{"code": "STD", "name": "Standard", "rank": 1}'
api POST /room-types '{"code": "SEA", "name": "Sea view", "rank": 2}'
api POST /operators '{"name": "Sun Tours", "currency": "EUR"}'
api POST /operators/1/blocks '{"room_type": "STD", "first_night": "2026-07-06", "last_night": "2026-07-08",
  "guaranteed": 2, "returnable": 3, "price": 100, "release_days": 14}'
api POST /operators/1/rooming-lists '{"bookings": [{"reference": "ST-1", "guests": ["Anna Berg"],
  "room_type": "STD", "arrival": "2026-07-06", "departure": "2026-07-09"}]}'
api PUT /bookings/1/arrival '{"date": "2026-07-06"}'
api POST /bookings/1/upgrades '{"room_type": "SEA", "chosen_by": "hotel", "first_night": "2026-07-06"}'
api POST /operators/1/resales '{"reference": "WEB-7", "room_type": "STD", "first_night": "2026-07-07", "last_night": "2026-07-07"}'
api GET '/reports/unfilled?first_night=2026-07-06&last_night=2026-07-12'
api POST /operators/1/invoices '{"first_night": "2026-07-01", "last_night": "2026-07-31"}'
```

To put an invoice right, credit the wrong nights, correct them, and bill them again. This records a second resale, and the statement then shows a net of 400.00. The last line stops the server.

```sh
api POST /invoices/1/credit-notes '{"reason": "A resale was reported late", "first_night": "2026-07-08"}'
api POST /operators/1/resales '{"reference": "WEB-8", "room_type": "STD", "first_night": "2026-07-08", "last_night": "2026-07-08"}'
api POST /operators/1/invoices '{"first_night": "2026-07-01", "last_night": "2026-07-31"}'
api GET '/operators/1/statement?first_night=2026-07-01&last_night=2026-07-31'
kill $server
```

## Running it for a hotel

Run tmp/main with `DATABASE_URL` set to a database on Postgres 14 or later, as in `postgres://USER:PASSWORD@HOST/DATABASE`. Set `ADMIN_TOKEN` to a secret of at least 16 bytes, which is the first manager's token. The server creates its own tables, and listens on `HOST` and `PORT`, which default to 127.0.0.1 and 8080.

Several copies may share a database. If any is an older build, replace it before you make a credit note or set `charge_no_shows`. A build from before credit notes shows no credits and takes a credited block to be closed, and an older build may let an operator cancel a charged no-show.

## Routes

Each account has a bearer token and a role: `operator`, `reception` or `manager`. A role may do all that those before it may, and an operator's account reaches only its own operator's data. `?` marks an optional input.

| Route | Least role | JSON body | Query | Notes |
|-|-|-|-|-|
| `POST /accounts` | manager | `name`, `role`, and for an operator's, `operator_id` | | |
| `GET /accounts` | manager | | | |
| `POST`, `DELETE /accounts/:id/token` | manager | | | Issues a token in place of the last, or revokes it |
| `POST /room-types` | manager | `code`, `name`, `rank` (higher is better) | | |
| `POST /operators` | manager | `name`, `currency` | | |
| `GET /room-types`, `/operators`, `/operators/:id` | operator | | | |
| `POST`, `PUT /operators/:id/blocks` | manager | `room_type`, `first_night`, `last_night`, `guaranteed`, `returnable`, `price`, `release_days`, `charge_no_shows?` | | Contracts or amends |
| `GET /operators/:id/blocks` | operator | | `room_type?`, `first_night?`, `last_night?` | |
| `POST /operators/:id/returns` | operator | `room_type`, `first_night`, `last_night`, `rooms` | | |
| `POST /operators/:id/rooming-lists` | operator | `bookings?` as above, `cancellations?` (a list of references) | | |
| `GET /bookings`, `/bookings/:id` | operator | | `operator_id?`, `reference?`, `arrival?`, `night?`, `status?` (`expected`, `arrived`, `no_show`, `canceled`) | |
| `PUT /bookings/:id/arrival` | reception | `date`, and `left_on?` to record the departure too | | |
| `DELETE /bookings/:id/arrival` | reception | | `no_show?` | Undoes the arrival, and with `?no_show=true` leaves a no-show |
| `PUT /bookings/:id/departure` | reception | `date` | | For an early departure |
| `POST /bookings/:id/no-show` | reception | | | |
| `POST /bookings/:id/upgrades` | reception | `room_type`, `chosen_by` (`hotel`, `operator`), `first_night`, `last_night?` | | |
| `POST /bookings/:id/upgrades/undo` | reception | | | Undoes the latest |
| `POST /operators/:id/resales` | reception | `reference`, `room_type`, `first_night`, `last_night` | | One room |
| `GET /resales` | reception | | `operator_id?` | |
| `DELETE /resales/:id` | reception | | | |
| `POST /operators/:id/invoices` | manager | `first_night`, `last_night` | | Its `amounts` are `for_stays`, `for_unused_guarantees`, `for_no_shows`, `resale_credit` and `total` |
| `GET /invoices`, `/invoices/:id`, `/invoices/:id/lines` | operator | | `operator_id?` | |
| `POST /invoices/:id/credit-notes` | manager | `reason`, `first_night?`, `last_night?`, `room_type?` | | Adds to the invoice's `credited`, and gives each line that it credits a `credit_note_id` |
| `GET /credit-notes`, `/credit-notes/:id`, `/credit-notes/:id/lines` | operator | | `operator_id?`, `invoice_id?` | |
| `GET /operators/:id/statement` | operator | | `first_night`, `last_night` | Gives `currency`, `invoiced`, `credited`, `net` and `blocks_to_rebill` for those nights |
| `GET /reports/released` | reception | | `first_night`, `last_night` | Rooms back on sale each night |
| `GET /reports/unfilled` | manager | | `first_night`, `last_night`, `operator_id?` | Room nights by week, operator and type |
| `GET /healthz` | none | | | Says that the server is running, without asking the database |

A POST, PUT or DELETE that has any other name in its body or its query gets 400, and does nothing. One that reads no body takes none, or `{}`. A GET ignores names that it doesn't read.

A list is `{"items": […], "next": …}`, and takes `limit`, and `after` set to the last page's `next`. A refusal has an `error`, and often a `code` such as `block_full` and a `field`, which names the bad input or the booking's reference. A write that's retried within a day with the same `Idempotency-Key` header is done once, except on the token routes. A retried list shows its bookings as they are by then.

## What's proved and what's only tested

### Proved

The proofs are about the rules, for any blocks and bookings that were read from the database. None covers SQL or a whole route.

- **Blocks.** Each room is just one of booked, unfilled, resold and released, and guaranteed rooms are used first. Only returned rooms are released until the cutoff, and then every unclaimed returnable one is, but never a claimed or guaranteed one. A resale, a return by the cutoff or new terms fit exactly when the block has the rooms. A return releases just its rooms, and new terms keep what's booked and resold, and as many returns as fit.
- **Stays.** A booking takes one room for just the nights that its guests need, and these count as stays once the guests have arrived. Each counts against the type that the operator chose last, so the hotel's upgrades change no count. A no-show belongs to the block of its first booked night. An arrival, an early departure, a no-show or a cancellation is taken exactly when the stay's dates and status allow it. An arrival with a departure restores any stay that had those dates, and a block has room again for as many guests as it had, if nothing else has changed.
- **Rooming lists.** A line that's sent again as it was booked undoes nothing that reception recorded. A list never takes a night from guests who have arrived, or changes their booked type. It can extend their stay unless they've left early, and adds no other night. A line of up to 366 nights never makes a longer booking. A booking loses its upgrades just when it's restored or its type or booked arrival changes.
- **Changes to bookings.** Just the rooms that the bookings gained or lost are saved, and only after they're checked. They're accepted exactly when each block exists, is open and has room, so no guest gets a room that was resold, returned or, where the cutoff applies, released. An operator's token changes no room on a past night, and no no-show in a block that charges for them. Nobody changes how many no-shows a closed block charges for, whether or not its expected guests come. The checks on past nights and no-shows refuse nothing else.
- **Invoices.** Each block has one line, at its price, which bills each stay once and each guaranteed room as a stay or as unused, never both. Guaranteed rooms come first. A line's amount is for the stays, the unused guarantees that weren't resold, and the charged no-shows. One more no-show adds at most the block's price, and nothing without `charge_no_shows`. The amounts are just what the blocks come to, and add up to the total. An invoice is refused exactly when it has no block, or guests are still expected in one.
- **Credit notes.** A credit note takes just the matching lines that aren't credited yet, as they were billed, and its amounts are what they come to. It's refused exactly when there's no such line.

### Checked by the database

Postgres checks these at each commit, whatever the route, and src/database.stet names each rule.

- No block has more guests and resales than rooms, or more resales than guaranteed rooms. This doesn't check the cutoff.
- A saved booking is counted once for each of its nights and no other, in the right block. This doesn't see nights that are changed by hand without their booking. A new reference isn't similar to another of its operator's, as "st-1 " is to "ST-1".
- A block is on at most one invoice line that isn't credited, and that line bills it as it stands. An invoice's lines are its own operator's and in its period, a credit note's are its own invoice's, and each adds up to its lines. None of these is altered or deleted, except that a line may be credited once.

### Only tested

- It's only tested that each route reads the right rows, knows the caller and the hotel's date, applies the rules above in the right order, and saves the answer. That includes finding an invoice's open blocks and their no-shows, counting the no-shows that a change adds or removes, and marking lines as credited.
- Working out the cutoff is only tested, as is applying it to lists and upgrades but not to arrivals and departures. So is taking a line that gives a stay's recorded dates in place of its booked ones.
- Several refusals are only tested. They are those of a resale, a return or new terms in a closed block, a line of over 366 nights, a similar reference, a future arrival, an upgrade's rank or dates, an invoice for nights that aren't past, a credit note's reason or dates, and a stray input.
- The statement and both reports are only tested, against an independent model that makes random changes. So is the rule that invoices less credit notes come to what one invoice would, once every block is billed again. Another test takes back each of reception's slips, and expects the same blocks and bill.
- It's only tested that operators are kept apart, that an ended token writes nothing more, and that an operator's waiting requests don't hold up other callers.
- Races, retries, crashes, data from older builds, the largest requests and the speed of long writes on a new database are only tested.

It isn't proved that the sums are small enough to store. One that's too large gets an error, but that takes over a thousand room types, or billions of no-shows, at the highest price. A statement has the same limit, and counts a block each time that it's billed.
