// A booking is one room for one party of guests, which the operator knows by its own reference.
import error
import format
import json { Json }
import sql { Row }
import time { Date }
import server/db { Page, Tx }
import server/http
import server/owned
import server/row_ids { Id }
import server/verbs { Verbs }
import ./access { Bookings, Locked, User }
import ./stay { Status, Stay, Upgrade }

pub fn add_routes(edit router: access.Router) {
  router.query("GET /bookings", list_bookings)
  router.query("GET /bookings/:id", show_booking)
}

pub type Reference = Text where 1 <= it.size <= 100
pub type GuestName = Text where 1 <= it.char_count() <= 100
pub type Guests = List<GuestName> where 1 <= it.size <= 20

pub data Booking is Row {
  id: Int,
  operator_id: Int,
  reference: Text,
  guests: List<Text>,
  stay: Stay,
  upgrades: json.AsText<List<Upgrade>>,  // In the order that they were recorded.
}

pub data BookingView is Json {
  id: Id<Bookings>,
  operator_id: Int,
  reference: Text,
  guests: List<Text>,
  stay: format.Flat<Stay>,
  upgrades: List<Upgrade>,
}

// These are part of the booking's own row.
pub BookingView is row_ids.Searchable {
  skip stay
  skip upgrades
}

pub fn Booking.view(self) -> BookingView {
  BookingView {
    id: Id(@id),
    operator_id: @operator_id,
    reference: @reference,
    guests: @guests,
    stay: format.Flat(@stay),
    upgrades: @upgrades.value,
  }
}

// Fails with 404 unless the user may see this booking.
pub fn find(user: User, edit tx: Tx, id: Int) -> Booking {
  error.found(tx.find<Booking>(user.bookings(), id))
}

// Locks the booking's operator, and returns the booking as it is once that's done.
pub fn lock(user: User, edit tx: Tx, id: Int) -> (Locked, Booking) {
  operator_id = find(user, edit tx, id).operator_id
  operator = user.lock(edit tx, operator_id)
  (operator, find(user, edit tx, id))
}

fn show_booking(user: User, edit tx: Tx, id: Int) -> BookingView { find(user, edit tx, id).view() }

data Filter is http.Query {
  operator_id: Int?,
  reference: Reference?,
  status: Status?,
  arrival: Date?,
  night: Date?,  // Those that take a room on this night, as when checking an invoice.
}

fn list_bookings(
  user: User,
  edit tx: Tx,
  filter: Filter,
  paging: owned.Wanted<500>,
) -> Page<BookingView> {
  var rows = user.bookings()
  if filter.operator_id is some(id) { rows = rows.where("operator_id = {id}") }
  if filter.reference is some(reference) { rows = rows.where("reference = {reference}") }
  if filter.status is some(status) { rows = rows.where("status = {status}") }
  if filter.arrival is some(arrival) { rows = rows.where("arrival = {arrival}") }
  if filter.night is some(night) {
    rows = rows.where("""
      arrival <= {night} and departure > {night} and exists (
        select 1 from {user.room_nights()}
        where room_night.booking_id = booking.id and room_night.night = {night})
      """)
  }

  page = tx.page<Booking>(rows, "id", paging.page())
  Page { items: page.items.map(booking => booking.view()), next: page.next }
}
