// Operators send their guests in installments. Each adds, changes or cancels the bookings that it
// names and leaves the others alone. It's taken whole or not at all.
import error
import json { Json }
import time { Date }
import server/db { Tx }
import server/http
import server/row
import server/verbs { Verbs }
import ./access { Locked, User }
import ./bookings { Booking, BookingView, Reference }
import ./calendar
import ./inputs { NoQuery }
import ./matching
import ./references { InUse }
import ./room_types { Code }
import ./stay { Status, Stay }

pub fn add_routes(edit router: access.Router) {
  // The longest list moves 183,000 room nights, and takes 12.5 MB if all its text is escaped. One
  // that's being uploaded has its operator's turn.
  options = http.Options { max_body: 16 << 20, body_timeout: 1m, cpu: 5s, time_limit: 2m }
  router.with(options, group => {
    group.change_then("POST /operators/:id/rooming-lists", receive, show)
  })
}

type GuestName = Text where 1 <= it.char_count() <= 100
type Guests = List<GuestName> where 1 <= it.size <= 20

data Line is Json {
  reference: Reference,
  guests: Guests,
  room_type: Code,
  arrival: Date,
  departure: Date,
}

const max_lines = 500

data Installment is Json { bookings: List<Line> = [], cancellations: List<Reference> = [] }
data Received is Json { items: List<BookingView> }

// The hotel's staff may send one too, as for a list that came by mail. Only the bookings' ids are
// kept for a repeat, since a short list can have a very long reply.
fn receive(
  user: User,
  edit tx: Tx,
  id: Int,
  list: Installment,
  _: NoQuery,
) -> http.Noted<db.NoNote, List<Int>> {
  named = list.bookings.map(line => line.reference) + list.cancellations
  error.check(named.size <= max_lines, "a list may name {max_lines} bookings", "too_long")
  error.check(
    Set.of(named).size == named.size,
    "a list may name each booking only once",
    "repeated_reference",
  )

  operator = user.lock(edit tx, id)
  known = Map.of(
    tx.all<Booking>("select * from {operator.bookings()} where reference = any({named})"),
    booking => (booking.reference, booking),
  )

  var in_use = references.find_similar(edit tx, operator, list.bookings.map(line => line.reference))
  var changed = List<Booking>()
  for line in list.bookings {
    changed.push(book(edit tx, operator, line, known.get(line.reference), edit in_use) catch e {
      fail error.with_field(e, line.reference)
    })
  }

  for reference in list.cancellations {
    changed.push(cancel(edit tx, operator, known.get(reference)) catch e {
      fail error.with_field(e, reference)
    })
  }

  earlier = named.filter_map(reference => copy known.get(reference))
  matching.recount(edit tx, operator, earlier, changed, cutoff: :applies)
  http.Noted { note: (), reply: changed.map(booking => booking.id) }
}

fn show(user: User, edit tx: Tx, ids: List<Int>) -> Received? {
  found = Map.of(
    tx.all<Booking>("select * from {user.bookings()} where id = any({ids})"),
    booking => (booking.id, booking),
  )

  Received { items: ids.map(id => found[id].view()) }
}

fn book(
  edit tx: Tx,
  operator: Locked,
  line: Line,
  known: read Booking?,
  edit in_use: InUse,
) -> Booking {
  _ = room_types.find(edit tx, line.room_type)
  calendar.check_stay(line.arrival, line.departure)

  if known is none { in_use.add(line.reference) }
  before = known else return row.required(tx.execute_one<Booking>("""
    insert into {operator.bookings()}
      (operator_id, reference, guests, room_type, arrival, departure, status)
    values ({operator.id}, {line.reference}, {line.guests}::text[],
      {line.room_type}, {line.arrival}, {line.departure}, {Status.expected})
    returning *
    """))

  listed = Stay { room_type: line.room_type, arrival: line.arrival, departure: line.departure }
  relisted = before.stay.relisted(listed)
  after = Booking {
    ..copy before,
    guests: line.guests.map(name => name),
    stay: relisted,
    upgrades: json.AsText(before.stay.upgrades_kept(relisted, before.upgrades.value)),
  }

  tx.save(operator.bookings(), before, after)
  after
}

fn cancel(edit tx: Tx, operator: Locked, known: read Booking?) -> Booking {
  before = known else fail error.conflict("no booking has that reference", "unknown_reference")
  after = Booking { ..copy before, stay: before.stay.canceled() }
  tx.save(operator.bookings(), before, after)
  after
}
