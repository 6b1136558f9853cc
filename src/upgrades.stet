// Reception records moves to better rooms. stay.stet says which block each counts against.
import error
import json
import server/db { Tx }
import server/verbs { Verbs }
import ./access { Desk, Locked }
import ./booking_changes
import ./bookings { Booking, BookingView }
import ./inputs { NoBody, NoQuery }
import ./room_types
import ./stay { Upgrade }

pub fn add_routes(edit router: access.Router) {
  router.change("POST /bookings/:id/upgrades", add_upgrade)
  router.change("POST /bookings/:id/upgrades/undo", undo_latest)
}

const max_upgrades = 50

fn add_upgrade(desk: Desk, edit tx: Tx, id: Int, upgrade: Upgrade, _: NoQuery) -> BookingView {
  (operator, booking) = bookings.lock(desk.user, edit tx, id)
  earlier = booking.upgrades.value
  if earlier.size >= max_upgrades {
    fail error.conflict("a booking may have {max_upgrades} upgrades", "too_many_upgrades")
  }

  covered = booking.stay.room_nights(earlier).filter(room => upgrade.covers(room.night))
  error.check(
    covered.first()?.night == upgrade.first_night
      and (upgrade.last_night is none or covered.last()?.night == upgrade.last_night),
    "an upgrade must be for nights of the stay",
    "bad_dates",
  )

  rank = room_types.find(edit tx, upgrade.room_type).rank
  for code in Set.of(covered.map(room => room.room_type)) {
    error.check(
      rank > room_types.find(edit tx, code).rank,
      "the room type must rank above the one that the operator pays for",
      "not_an_upgrade",
    )
  }

  set_upgrades(edit tx, operator, booking, earlier + [upgrade])
}

fn undo_latest(desk: Desk, edit tx: Tx, id: Int, _: NoQuery, _: NoBody) -> BookingView {
  (operator, booking) = bookings.lock(desk.user, edit tx, id)
  var kept = copy booking.upgrades.value
  if kept.pop() is none {
    fail error.conflict("the booking has no upgrade", "no_upgrade")
  }

  set_upgrades(edit tx, operator, booking, kept)
}

fn set_upgrades(
  edit tx: Tx,
  operator: Locked,
  before: Booking,
  take upgrades: List<Upgrade>,
) -> BookingView {
  after = Booking { ..copy before, upgrades: json.AsText(upgrades) }
  booking_changes.save(edit tx, operator, before, after, cutoff: :applies)
  after.view()
}
