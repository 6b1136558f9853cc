// Counts bookings against blocks. Every change to a booking ends by calling `recount`.
import error
import sql { Row }
import server/db { Tx }
import ./access { Locked }
import ./blocks { Block }
import ./bookings { Booking }
import ./calendar
import ./stay { RoomNight }

// A row of room_night: one room that a booking takes from a block. It isn't a stay until the
// guests have arrived.
data Taken is Row { operator_id: Int, booking_id: Int, room: RoomNight, is_stay: Bool }

// Brings the rooms that these bookings take into line with what they now say. They're judged
// together, so one may have a room that another gives up. A refusal names a booking's reference.
pub fn recount(edit tx: Tx, operator: Locked, changed: [Booking]) {
  before = tx.all<Taken>("""
    select * from {operator.room_nights()} where booking_id = any({changed.map(booking => booking.id)})
    """)

  after = changed.flat_map(booking => taken_by(booking))
  (freed, claimed) = (without(before, after), without(after, before))

  var more = Map<RoomNight, Int>()
  for taken in claimed { more.get_or_insert(taken.room, 0) += 1 }
  for taken in freed { more.get_or_insert(taken.room, 0) -= 1 }

  found = find_blocks(edit tx, operator, more.keys())
  references = Map.of(changed, booking => (booking.id, booking.reference))
  for taken in claimed + freed {
    check_room(operator, found.get(taken.room), taken.room, more[taken.room]) catch e {
      fail error.with_field(e, references[taken.booking_id])
    }
  }

  // One join against all of the freed nights can take minutes if Postgres's statistics are stale.
  for booking_id, rooms in freed.group_by(taken => taken.booking_id) {
    tx.execute("""
      delete from {operator.room_nights()}
      where booking_id = {booking_id} and night = any({rooms.map(taken => taken.room.night)}::date[])
      """)
  }

  _ = tx.insert_all(operator.room_nights(), claimed)
}

fn taken_by(booking: Booking) -> List<Taken> {
  booking.stay.room_nights(booking.upgrades.value).map(room => Taken {
    operator_id: booking.operator_id,
    booking_id: booking.id,
    room,
    is_stay: booking.stay.status == :arrived,
  })
}

fn without(all: [Taken], others: [Taken]) -> List<Taken> {
  unwanted = Set.of(others)
  all.filter(taken => not unwanted.has(taken))
}

fn find_blocks(edit tx: Tx, operator: Locked, rooms: [RoomNight]) -> Map<RoomNight, Block> {
  var found = List<Block>()
  for room_type, wanted in rooms.group_by(room => room.room_type) {
    found += tx.all<Block>("""
      select * from {blocks.seen_by(operator.view)} block
      where room_type = {room_type} and night = any({wanted.map(room => room.night)}::date[])
      """)
  }

  Map.of(found, block => (RoomNight { night: block.night, room_type: block.room_type }, block))
}

fn check_room(operator: Locked, found: read Block?, room: RoomNight, more: Int) {
  block = found else fail blocks.no_block(room.night)
  block.check_not_invoiced()
  if not block.allotment.can_book(more, operator.today) {
    fail calendar.conflict_on(room.night, "the block has too few rooms left", "block_full")
  }
}
