// Operators send their guests in installments. Each adds, changes or cancels the bookings that it
// names and leaves the others alone. It's taken whole or not at all.
import error
import json { Json }
import time { Date }
import server/db { Tx }
import server/http
import server/verbs { Verbs }
import ./access { Locked, User }
import ./booking_changes { Batch }
import ./bookings { Booking, BookingView, Guests, Reference }
import ./calendar
import ./inputs { NoQuery }
import ./references { InUse }
import ./room_types { Code }
import ./stay { Stay }

pub fn add_routes(edit router: access.Router) {
  // The longest list moves 183,000 room nights, and takes 12.5 MB if all its text is escaped. One
  // that's being uploaded has its operator's turn.
  options = http.Options { max_body: 16 << 20, body_timeout: 1m, cpu: 5s, time_limit: 2m }
  router.with(options, group => {
    group.change_then("POST /operators/:id/rooming-lists", receive, show)
  })
}

data Line is Json {
  reference: Reference,
  guests: Guests,
  room_type: Code,
  arrival: Date,
  departure: Date,
}

const max_lines = 500

data Installment is Json { bookings: List<Line> = [], cancellations: List<Reference> = [] }

fn Installment.named(self) -> List<Reference> {
  @bookings.map(line => line.reference) + @cancellations
}

// The hotel's staff may send one too, as for a list that came by mail. Only the bookings' ids are
// kept for a repeat, since a short list can have a very long reply.
fn receive(
  user: User,
  edit tx: Tx,
  id: Int,
  list: Installment,
  _: NoQuery,
) -> http.Noted<db.NoNote, List<Int>> {
  named = list.named()
  error.check(named.size <= max_lines, "a list may name {max_lines} bookings", "too_long")
  error.check(
    Set.of(named).size == named.size,
    "a list may name each booking only once",
    "repeated_reference",
  )

  operator = user.lock(edit tx, id)
  saved = booking_changes.save_together(edit tx, operator, cutoff: :applies, (same_tx, batch) => {
    save_lines(edit same_tx, operator, edit batch, list)
  })

  http.Noted { note: (), reply: saved.map(booking => booking.id) }
}

data Received is Json { items: List<BookingView> }

fn show(user: User, edit tx: Tx, ids: List<Int>) -> Received? {
  found = Map.of(
    tx.all<Booking>("select * from {user.bookings()} where id = any({ids})"),
    booking => (booking.id, booking),
  )

  Received { items: ids.map(id => found[id].view()) }
}

fn save_lines(edit tx: Tx, operator: Locked, edit batch: Batch, list: Installment) {
  found = tx.all<Booking>("""
    select * from {operator.view.bookings()} where reference = any({list.named()})
    """)

  known = Map.of(found, booking => (booking.reference, booking))
  var in_use = references.find_similar(edit tx, operator, list.bookings.map(line => line.reference))
  for line in list.bookings {
    book(edit tx, operator, edit batch, line, known.get(line.reference), edit in_use) catch e {
      fail error.with_field(e, line.reference)
    }
  }

  for reference in list.cancellations {
    cancel(edit tx, operator, edit batch, known.get(reference)) catch e {
      fail error.with_field(e, reference)
    }
  }
}

fn book(
  edit tx: Tx,
  operator: Locked,
  edit batch: Batch,
  line: Line,
  known: read Booking?,
  edit in_use: InUse,
) {
  _ = room_types.find(edit tx, line.room_type)
  calendar.check_stay(line.arrival, line.departure)

  listed = Stay { room_type: line.room_type, arrival: line.arrival, departure: line.departure }
  if known is some(before) {
    batch.update(edit tx, operator, before, relisted(before, line.guests, listed))
  } else {
    in_use.add(line.reference)
    batch.insert(edit tx, operator, line.reference, line.guests, listed)
  }
}

fn relisted(before: Booking, guests: Guests, listed: Stay) -> Booking {
  after = before.stay.relisted(listed)
  Booking {
    ..copy before,
    guests: guests.map(name => name),
    stay: after,
    upgrades: json.AsText(before.stay.upgrades_kept(after, before.upgrades.value)),
  }
}

fn cancel(edit tx: Tx, operator: Locked, edit batch: Batch, known: read Booking?) {
  before = known else fail error.conflict("no booking has that reference", "unknown_reference")
  batch.update(edit tx, operator, before, Booking { ..copy before, stay: before.stay.canceled() })
}
