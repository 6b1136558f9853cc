// Reception records what really happened to each booking.
import error
import json { Json }
import time { Date }
import server/db { Tx }
import server/http
import server/verbs { Verbs }
import ./access { Desk }
import ./booking_changes
import ./bookings { Booking, BookingView }
import ./calendar
import ./inputs { NoBody, NoQuery }
import ./stay { Stay }

pub fn add_routes(edit router: access.Router) {
  router.change("PUT /bookings/:id/arrival", record_arrival)
  router.change("DELETE /bookings/:id/arrival", undo_arrival)
  router.change("PUT /bookings/:id/departure", record_departure)
  router.change("POST /bookings/:id/no-show", record_no_show)
}

// The date has no default, since guests who land at 02:00 arrive for the night of the day before.
data Arrival is Json { date: Date, left_on: Date? }

fn record_arrival(desk: Desk, edit tx: Tx, id: Int, when: Arrival, _: NoQuery) -> BookingView {
  error.check(when.date <= calendar.today(), "an arrival can't be in the future", "bad_dates")
  change_stay(desk, edit tx, id, stay => {
    if when.left_on is some(left) { stay.stayed(when.date, left) } else { stay.arrived(when.date) }
  })
}

// Guests who are expected again need all their booked nights back. A no-show needs none.
data Undo is http.Query { no_show: Bool = false }

fn undo_arrival(
  desk: Desk,
  edit tx: Tx,
  id: Int,
  undo: inputs.Query<Undo>,
  _: NoBody,
) -> BookingView {
  today = calendar.today()
  change_stay(desk, edit tx, id, stay => {
    expected = stay.without_arrival()
    if undo.value.no_show { expected.missed(today) } else { expected }
  })
}

data Departure is Json { date: Date }

// The date may be in the future, so that a room is freed as soon as its guests give notice.
fn record_departure(desk: Desk, edit tx: Tx, id: Int, when: Departure, _: NoQuery) -> BookingView {
  change_stay(desk, edit tx, id, stay => stay.departed(when.date))
}

fn record_no_show(desk: Desk, edit tx: Tx, id: Int, _: NoQuery, _: NoBody) -> BookingView {
  today = calendar.today()
  change_stay(desk, edit tx, id, stay => stay.missed(today))
}

fn change_stay(
  desk: Desk,
  edit tx: Tx,
  id: Int,
  change: fn(Stay) -> Stay fails error.Error,
) -> BookingView {
  (operator, before) = bookings.lock(desk.user, edit tx, id)
  after = Booking { ..copy before, stay: change(before.stay) }
  booking_changes.save(edit tx, operator, before, after, cutoff: :waived)
  after.view()
}
