# Tour operator room blocks

An HTTP service on Postgres for a resort hotel in Antalya. It counts tour operators' rooming lists and actual stays against their contracted blocks, hands unclaimed rooms back at the cutoff, bills for stays and unused guarantees less resold rooms, and shows managers what's unfilled each week.

A *block* is one operator's rooms of one type on one night. Some are guaranteed, and are paid for whether or not they're used. The rest are returnable, and go back to the hotel unless they're claimed by the cutoff. NOTES.md has the finer rules, and the open questions.

## Running it

Build it with `stet build`, which writes tmp/main. It needs Postgres 14 or later, and creates its own tables. Several copies may share a database.

    export DATABASE_URL=postgres://USER:PASSWORD@HOST/DATABASE
    export ADMIN_TOKEN=$(openssl rand -hex 16)    # the first manager's token
    tmp/main                                      # HOST and PORT default to 127.0.0.1 and 8080

This guarantees two rooms for three past nights, fills one, resells the other for a night, and bills 500.00:

```sh
api() { curl -sS -X "$1" "127.0.0.1:${PORT:-8080}$2" -H "Authorization: Bearer $ADMIN_TOKEN" ${3:+--json "$3"}; echo; }
api POST /room-types '{"code": "STD", "name": "Standard", "rank": 1}'
api POST /room-types '{"code": "SEA", "name": "Sea view", "rank": 2}'
api POST /operators '{"name": "Sun Tours", "currency": "EUR"}'
api POST /operators/1/blocks '{"room_type": "STD", "first_night": "2026-07-06", "last_night": "2026-07-08",
  "guaranteed": 2, "returnable": 3, "price": 100, "release_days": 14}'
api POST /operators/1/rooming-lists '{"bookings": [{"reference": "ST-1", "guests": ["Anna Berg"],
  "room_type": "STD", "arrival": "2026-07-06", "departure": "2026-07-09"}]}'
api PUT /bookings/1/arrival '{"date": "2026-07-06"}'
api POST /bookings/1/upgrades '{"room_type": "SEA", "chosen_by": "hotel", "first_night": "2026-07-06"}'
api POST /operators/1/resales '{"reference": "WEB-7", "room_type": "STD", "first_night": "2026-07-07", "last_night": "2026-07-07"}'
api GET '/reports/unfilled?first_night=2026-07-06&last_night=2026-07-12'
api POST /operators/1/invoices '{"first_night": "2026-07-01", "last_night": "2026-07-31"}'
```

## Routes

Each account has a bearer token and a role: `operator`, `reception` or `manager`. A role may do all that those before it may, and an operator's account reaches only its own operator's data. `?` marks an optional input.

| Route | Least role | Body or query |
|-|-|-|
| `POST /accounts`, `GET /accounts` | manager | `name`, `role`, and for an operator's, `operator_id` |
| `POST`, `DELETE /accounts/:id/token` | manager | Issues a token in place of the last, or revokes it |
| `POST /room-types` | manager | `code`, `name`, `rank` (higher is better) |
| `POST /operators` | manager | `name`, `currency` |
| `GET /room-types`, `/operators`, `/operators/:id` | operator | |
| `POST`, `PUT /operators/:id/blocks` | manager | Contracts or amends: `room_type`, `first_night`, `last_night`, `guaranteed`, `returnable`, `price`, `release_days` |
| `GET /operators/:id/blocks` | operator | `room_type?`, `first_night?`, `last_night?` |
| `POST /operators/:id/returns` | operator | `room_type`, `first_night`, `last_night`, `rooms` |
| `POST /operators/:id/rooming-lists` | operator | `bookings?` as above, `cancellations?` (a list of references) |
| `GET /bookings`, `/bookings/:id` | operator | `operator_id?`, `reference?`, `arrival?`, `night?`, `status?` (`expected`, `arrived`, `no_show`, `canceled`) |
| `PUT`, `DELETE /bookings/:id/arrival` | reception | `date`. Deleting undoes the arrival |
| `PUT /bookings/:id/departure` | reception | `date`, for an early departure |
| `POST /bookings/:id/no-show` | reception | |
| `POST /bookings/:id/upgrades` | reception | `room_type`, `chosen_by` (`hotel`, `operator`), `first_night`, `last_night?` |
| `POST /bookings/:id/upgrades/undo` | reception | Undoes the latest |
| `POST /operators/:id/resales` | reception | One room: `reference`, `room_type`, `first_night`, `last_night` |
| `GET /resales`, `DELETE /resales/:id` | reception | `operator_id?` |
| `POST /operators/:id/invoices` | manager | `first_night`, `last_night` |
| `GET /invoices`, `/invoices/:id`, `/invoices/:id/lines` | operator | `operator_id?` |
| `GET /reports/released` | reception | Rooms back on sale each night: `first_night`, `last_night` |
| `GET /reports/unfilled` | manager | Room nights by week, operator and type: `first_night`, `last_night`, `operator_id?` |
| `GET /healthz` | none | |

A list is `{"items": […], "next": …}`, and takes `limit`, and `after` set to the last page's `next`. A refusal has an `error`, and often a `code` such as `block_full` and a `field`, which names the bad input or the booking's reference. A write that's retried with the same `Idempotency-Key` header is done once, except on the token routes.

## What's proved, checked and tested

**Proved,** for one block with any counts and price:
- Its bill counts each stay once, and each guaranteed room as a stay or as unused, never both.
- Guaranteed rooms are used before returnable ones, in the bill and in the block's figures.
- The amount is the price of the stays and unused guarantees, less resold rooms. A resale never takes a stay off it.
- Until the cutoff only returned rooms are released, and after it every unclaimed returnable one. A claimed or guaranteed room never is.
- The test of whether a booking, a return or a resale fits says yes exactly when the block has the rooms for it.

**Proved,** for one booking:
- Each night that's counted goes against the booked type, unless the operator chose another for that night. Which nights are counted, and finding their price, is only tested.
- The rules for relisting and canceling never take a night from guests who have arrived, or change their booked type.

**Checked by the database at each commit:** no block has more guests and resales than rooms, no booking has a night twice, no block is on two invoices, and each invoice matches its blocks, adds up and never changes.

**Only tested:** the routes and the SQL that feed those rules, the hotel's date, reception's changes, amendments, the reports, keeping operators apart, and races, retries and crashes. One test compares the whole server with an independent model, and test/season.py runs the largest requests through the built program.
