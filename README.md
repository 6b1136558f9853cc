# Tour operator room blocks

An HTTP service on Postgres for a resort hotel in Antalya. It counts tour operators' rooming lists and actual stays against their contracted blocks, hands unclaimed rooms back at the cutoff, bills for stays, unused guarantees and no-shows less resold rooms, puts wrong invoices right with credit notes, and shows managers what's unfilled each week.

A *block* is one operator's rooms of one type on one night. Some are guaranteed, and are paid for whether or not they're used. The rest are returnable, and go back to the hotel unless they're claimed by the cutoff. A block with `charge_no_shows` also charges for each no-show that was due on its night, beyond those that its unused guarantees cover. NOTES.md has the finer rules, and any open question.

## Running it

Build it with `stet build`, which writes tmp/main. It needs Postgres 14 or later, and creates its own tables. Several copies may share a database.

    export DATABASE_URL=postgres://USER:PASSWORD@HOST/DATABASE
    export ADMIN_TOKEN=$(openssl rand -hex 16)    # the first manager's token
    tmp/main                                      # HOST and PORT default to 127.0.0.1 and 8080

This guarantees two rooms for three past nights, fills one, resells the other for a night, and bills 500.00:

```sh
api() { curl -sS -X "$1" "127.0.0.1:${PORT:-8080}$2" -H "Authorization: Bearer $ADMIN_TOKEN" ${3:+--json "$3"}; echo; }
api POST /room-types '{"code": "STD", "name": "Standard", "rank": 1}'
api POST /room-types '{"code": "SEA", "name": "Sea view", "rank": 2}'
api POST /operators '{"name": "Sun Tours", "currency": "EUR"}'
api POST /operators/1/blocks '{"room_type": "STD", "first_night": "2026-07-06", "last_night": "2026-07-08",
  "guaranteed": 2, "returnable": 3, "price": 100, "release_days": 14}'
api POST /operators/1/rooming-lists '{"bookings": [{"reference": "ST-1", "guests": ["Anna Berg"],
  "room_type": "STD", "arrival": "2026-07-06", "departure": "2026-07-09"}]}'
api PUT /bookings/1/arrival '{"date": "2026-07-06"}'
api POST /bookings/1/upgrades '{"room_type": "SEA", "chosen_by": "hotel", "first_night": "2026-07-06"}'
api POST /operators/1/resales '{"reference": "WEB-7", "room_type": "STD", "first_night": "2026-07-07", "last_night": "2026-07-07"}'
api GET '/reports/unfilled?first_night=2026-07-06&last_night=2026-07-12'
api POST /operators/1/invoices '{"first_night": "2026-07-01", "last_night": "2026-07-31"}'
```

To put an invoice right, credit the wrong nights, correct them, and bill them again. This records a second resale, and leaves a net of 400.00:

```sh
api POST /invoices/1/credit-notes '{"reason": "A resale was reported late", "first_night": "2026-07-08"}'
api POST /operators/1/resales '{"reference": "WEB-8", "room_type": "STD", "first_night": "2026-07-08", "last_night": "2026-07-08"}'
api POST /operators/1/invoices '{"first_night": "2026-07-01", "last_night": "2026-07-31"}'
api GET '/operators/1/statement?first_night=2026-07-01&last_night=2026-07-31'
```

A build from before credit notes shows no credits, and takes a credited block to be closed. So replace every copy before you make one. Do the same before you set `charge_no_shows`, since an older build would let an operator cancel a charged no-show.

To waive a no-show's charge, reception or a manager cancels the booking with a rooming list. If the charge is on an invoice, credit that line first. That's also needed before such guests can arrive on a later night.

## Routes

Each account has a bearer token and a role: `operator`, `reception` or `manager`. A role may do all that those before it may, and an operator's account reaches only its own operator's data. `?` marks an optional input.

| Route | Least role | JSON body | Query | Notes |
|-|-|-|-|-|
| `POST /accounts` | manager | `name`, `role`, and for an operator's, `operator_id` | | |
| `GET /accounts` | manager | | | |
| `POST`, `DELETE /accounts/:id/token` | manager | | | Issues a token in place of the last, or revokes it |
| `POST /room-types` | manager | `code`, `name`, `rank` (higher is better) | | |
| `POST /operators` | manager | `name`, `currency` | | |
| `GET /room-types`, `/operators`, `/operators/:id` | operator | | | |
| `POST`, `PUT /operators/:id/blocks` | manager | `room_type`, `first_night`, `last_night`, `guaranteed`, `returnable`, `price`, `release_days`, `charge_no_shows?` | | Contracts or amends |
| `GET /operators/:id/blocks` | operator | | `room_type?`, `first_night?`, `last_night?` | |
| `POST /operators/:id/returns` | operator | `room_type`, `first_night`, `last_night`, `rooms` | | |
| `POST /operators/:id/rooming-lists` | operator | `bookings?` as above, `cancellations?` (a list of references) | | |
| `GET /bookings`, `/bookings/:id` | operator | | `operator_id?`, `reference?`, `arrival?`, `night?`, `status?` (`expected`, `arrived`, `no_show`, `canceled`) | |
| `PUT /bookings/:id/arrival` | reception | `date`, and `left_on?` to record the departure too | | |
| `DELETE /bookings/:id/arrival` | reception | | `no_show?` | Undoes the arrival, and with `?no_show=true` leaves a no-show |
| `PUT /bookings/:id/departure` | reception | `date` | | For an early departure |
| `POST /bookings/:id/no-show` | reception | | | |
| `POST /bookings/:id/upgrades` | reception | `room_type`, `chosen_by` (`hotel`, `operator`), `first_night`, `last_night?` | | |
| `POST /bookings/:id/upgrades/undo` | reception | | | Undoes the latest |
| `POST /operators/:id/resales` | reception | `reference`, `room_type`, `first_night`, `last_night` | | One room |
| `GET /resales` | reception | | `operator_id?` | |
| `DELETE /resales/:id` | reception | | | |
| `POST /operators/:id/invoices` | manager | `first_night`, `last_night` | | Its `amounts` are `for_stays`, `for_unused_guarantees`, `for_no_shows`, `resale_credit` and `total` |
| `GET /invoices`, `/invoices/:id`, `/invoices/:id/lines` | operator | | `operator_id?` | |
| `POST /invoices/:id/credit-notes` | manager | `reason`, `first_night?`, `last_night?`, `room_type?` | | Adds to the invoice's `credited`, and gives each line that it credits a `credit_note_id` |
| `GET /credit-notes`, `/credit-notes/:id`, `/credit-notes/:id/lines` | operator | | `operator_id?`, `invoice_id?` | |
| `GET /operators/:id/statement` | operator | | `first_night`, `last_night` | Gives `currency`, `invoiced`, `credited`, `net` and `blocks_to_rebill` for those nights |
| `GET /reports/released` | reception | | `first_night`, `last_night` | Rooms back on sale each night |
| `GET /reports/unfilled` | manager | | `first_night`, `last_night`, `operator_id?` | Room nights by week, operator and type |
| `GET /healthz` | none | | | Says that the server is running, without asking the database |

A POST, PUT or DELETE that has any other name in its body or its query gets 400, and does nothing. One that reads no body takes none, or `{}`. A GET ignores names that it doesn't read.

A list is `{"items": […], "next": …}`, and takes `limit`, and `after` set to the last page's `next`. A refusal has an `error`, and often a `code` such as `block_full` and a `field`, which names the bad input or the booking's reference. A write that's retried within a day with the same `Idempotency-Key` header is done once, except on the token routes. A retried list shows its bookings as they are by then.

## What's proved, checked and tested

The proofs are about the rules, given the blocks and bookings that were read from the database. None covers SQL, or a whole route. So for every rule below, it's only tested that a route reads the right rows, knows who is calling and the hotel's date, applies the rule and saves the answer.

**Proved,** for a block with any counts:
- Every room is booked, unfilled, resold or released, and just one of those. Guaranteed rooms are used before returnable ones.
- Until the cutoff only returned rooms are released, and after it every unclaimed returnable one. A claimed or guaranteed room never is.
- A resale, or a return by the cutoff, fits exactly when the block has the rooms for it. A return releases just those rooms.
- When reception corrects a stay, the block has room for as many guests as before, if nothing else has changed. They never get a resold or returned room.
- New terms fit exactly when they cover what's booked and resold, and they keep both. Returned rooms stay returned, up to the new number of returnable ones.

Working out the cutoff from `release_days` is only tested. So is refusing a resale, a return or new terms once an invoice has closed the block.

**Proved,** for a booking:
- It takes a room for just the nights that its guests need one, and once for each. Those count as stays just when the guests have arrived.
- A night counts against the type that the operator chose last, by booking or by an upgrade. An upgrade by the hotel leaves the counted rooms just as they were.
- A no-show belongs to the block in which it had a room for its first booked night. No other booking counts as one.
- A stay takes an arrival, an early departure, a no-show or a cancellation exactly when its dates and status allow it, and is left with the right nights.
- Recording an arrival and a departure together restores the stay that had those dates, whatever reception has recorded since.
- Relisting or canceling never takes a night from guests who have arrived, or changes their booked type. A list can extend their stay up to 366 nights unless they've left early, and adds no other night. Sending a line again as it was booked undoes no arrival, departure or no-show.
- A line of up to 366 nights never makes a booking longer than that, counted from its booked arrival.
- A list that restores a booking, or changes its type or booked arrival, leaves it no upgrades. Any other line keeps them all. So a newly booked night only counts against a better type if it extends the stay.

The checks on an upgrade's rank and dates are only tested. So are refusing a longer line or an arrival in the future, and taking a line that gives the recorded dates in place of the booked ones.

**Proved,** for a change to any number of bookings:
- Its rooms are accepted exactly when each block that it touches exists, isn't closed by an invoice, and has room for what's claimed less what's freed. So no guest gets a room that was resold or returned, nor, where the cutoff applies, one that it released.
- With an operator's token, it takes and frees no room on a night before today. No later night is refused as past.
- Rooms are saved only after those checks. The rooms that are checked and saved are just those that the bookings have gained or lost.
- With an operator's token, it adds and removes no no-show in a block that has `charge_no_shows`. It goes by the block's present terms.
- The no-shows that it adds or removes can't alter how many are charged in a closed block, whether or not the block's expected guests come. These two checks on no-shows refuse nothing else.

Counting the no-shows that a change adds and removes, as by canceling or moving one, is only tested. So is the order of refusals. It's also only tested that the cutoff applies to lists and upgrades, and not to arrivals and departures.

**Proved,** for an invoice of any blocks:
- Each block has one line, at its price. A line counts each stay once, and each guaranteed room as a stay or as unused, never both. Guaranteed rooms come first.
- A block with `charge_no_shows` charges for its no-shows beyond its unused guarantees. One more no-show adds at most the block's price, and nothing in a block without that term. A guaranteed room that it leaves empty is still billed as unused, on every night.
- The amount is the price of the stays, unused guarantees and charged no-shows, less the unused guarantees that were resold. A resale never takes a stay off it.
- The four parts and the total are just what those blocks come to, and the parts add up to the total.
- It's refused exactly when there's no block, or guests are still expected in one.

Finding the period's open blocks and their no-shows is only tested, as is refusing nights that aren't past. It isn't proved that the sums are small enough to store. A sum that's too large gets an error, but that takes over a thousand room types, or billions of no-shows, at the highest price. A statement's sums have the same limit, and count a block each time that it's billed.

**Proved,** for a credit note on any invoice's lines:
- It takes just the lines that match its nights and room type and aren't credited yet, as they were billed. It's refused exactly when there's no such line.
- Its four parts and its total are just what those lines come to.

Marking the lines as credited, which opens their blocks, is only tested. So are the checks on its reason and dates.

**Checked by the database** at each commit, whatever the route:
- No block has more guests and resales than rooms, or more resales than guaranteed rooms. The database doesn't check the cutoff.
- No booking has a night twice. A booking that's saved is counted for just its nights, under its own operator and the type that's paid for. That check doesn't see nights that are changed without their booking, as by hand. In the program, only the code that counts bookings and resales may write them (package.stet).
- A new booking's reference isn't similar to another of its operator's, as "st-1 " is to "ST-1".
- A block is on at most one invoice line that isn't credited, and that line matches its price, guarantee, stays, resales and charged no-shows. Every line puts guaranteed rooms first, and has the right amount.
- An invoice's lines are its own operator's, and in its period. They add up to its total and to each of its parts. Neither an invoice nor a line is altered or deleted, except that a line may be credited, once and for good.
- A credit note's lines are its own invoice's, and add up to its total and to each of its parts. It isn't altered or deleted.

**Only tested,** besides the above:
- The routes, the statement and both reports. An independent model of two operators makes random changes to blocks, bookings, resales, invoices and credit notes, and compares what the server accepts and shows.
- That no write ignores an input. Each route that writes is sent stray names in its query and its body.
- That a list with a similar reference gets `similar_reference`, and that no other list does.
- That once every credited block is billed again, the invoices less the credit notes come to what one invoice would. Each of the model's random runs ends with that check, on all five amounts.
- That an invoice from before there were credit notes can be credited, and that bills from before no-shows were charged keep their totals.
- That taking back a slip at reception leaves the blocks and the bill as they were. Each slip is tried from each state of a three-night stay.
- Keeping operators apart. Each route is tried with another operator's ids. An operator's replies are also compared between two hotels that differ only in another's guests, prices and invoices. Ids do show how much business others have (NOTES.md).
- That a token which has ended writes nothing more, and that an operator's waiting requests don't hold up other callers. The hotel's own requests aren't limited, so many of those that wait for one operator still can.
- Races, retries and crashes, and the largest requests, which test/season.py runs through the built program.
- That long writes don't slow down on a new database. test/new_database.py sends them while its statistics are far out of date, and counts the rows that Postgres reads.
