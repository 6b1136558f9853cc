// Counts bookings against blocks. booking_changes.stet ends every change by calling `recount`.
import error
import sql { Row }
import time { Date }
import server/db { Tx }
import ./access { Locked }
import ./blocks { Block }
import ./bookings { Booking }
import ./calendar
import ./differences { InBlock, count_in, net_change, without }
import ./no_shows
import ./stay { RoomNight }

// A row of room_night: one room that a booking takes from a block. It isn't a stay until the
// guests have arrived.
data Taken is Row { operator_id: Int, booking_id: Int, room: RoomNight, is_stay: Bool }

Taken is InBlock {
  fn room_night(self) -> read RoomNight { @room }
}

// Whether a change is kept out of the rooms that the cutoff released. It's only waived for what
// reception records of a stay, which never reaches beyond the booking's own nights.
pub type Cutoff = applies | waived

// Brings the rooms that these bookings take into line with what they now say. They're judged
// together, so one may have a room that another gives up. A refusal names a booking's reference.
// `changed` has been saved already, and `earlier` has those that aren't new, as they were before.
pub fn recount(
  edit tx: Tx,
  operator: Locked,
  earlier: [Booking],
  changed: [Booking],
  cutoff: Cutoff,
) {
  // It writes just the rooms that were checked, by the date on which the lock was taken.
  claim before write_rooms(_, _, added, removed) {
    check_rooms(added, removed, _, operator.today, cutoff, _) returned _
  }

  // They're just the difference between what's saved and what the bookings now take.
  claim before write_rooms(_, _, added, removed) {
    any saved_rooms(_, _, asked) returned saved {
      asked == changed and every taken: Taken {
        is_needed = changed.flat_map(booking => taken_by(booking)).has(taken)
        added.has(taken) == (is_needed and not saved.has(taken))
          and removed.has(taken) == (saved.has(taken) and not is_needed)
      }
    }
  }

  // Past nights are the hotel's, so an operator's token adds and removes no room on one.
  claim before write_rooms(_, _, added, removed) {
    operator.is_by_hotel or every taken in added + removed { taken.room.night >= operator.today }
  }

  claim before write_rooms(_, _, _, _) {
    no_shows.check_change(_, operator, earlier, changed) returned _
  }

  claim if succeeds { write_rooms returned _ }

  before = saved_rooms(edit tx, operator, changed)
  after = changed.flat_map(booking => taken_by(booking))
  (added, removed) = (without(after, before), without(before, after))

  moved = added + removed
  references = Map.of(changed, booking => (booking.id, booking.reference))
  if not operator.is_by_hotel { check_not_past(moved, operator.today, references) }
  no_shows.check_change(edit tx, operator, earlier, changed)

  found = blocks.for_rooms(edit tx, operator, moved.map(taken => taken.room))
  check_rooms(added, removed, found, operator.today, cutoff, references)
  write_rooms(edit tx, operator, added, removed)
}

fn saved_rooms(edit tx: Tx, operator: Locked, changed: [Booking]) -> List<Taken> {
  tx.all<Taken>("""
    select * from {operator.room_nights()} where booking_id = any({changed.map(booking => booking.id)})
    """)
}

fn write_rooms(edit tx: Tx, operator: Locked, added: [Taken], removed: [Taken]) {
  // One join against all of the removed nights can take minutes if Postgres's statistics are stale.
  // The `+ 0` keeps it from the index by night, where it would pass every other booking's rooms.
  for booking_id, rooms in removed.group_by(taken => taken.booking_id) {
    tx.execute("""
      delete from {operator.room_nights()}
      where booking_id = {booking_id} and night + 0 = any({rooms.map(taken => taken.room.night)}::date[])
      """)
  }

  _ = tx.insert_all(operator.room_nights(), added)
}

fn taken_by(booking: Booking) -> List<Taken> {
  // Its rooms are its own operator's, and they're only billed as stays once the guests have come.
  claim result.map(taken => taken.room) == booking.stay.room_nights(booking.upgrades.value)
  claim every taken in result {
    taken.operator_id == booking.operator_id
      and taken.booking_id == booking.id
      and taken.is_stay == (booking.stay.arrived_on is not none)
  }

  booking.stay.room_nights(booking.upgrades.value).map(room => Taken {
    operator_id: booking.operator_id,
    booking_id: booking.id,
    room,
    is_stay: booking.stay.status == :arrived,
  })
}

fn check_not_past(moved: [Taken], today: Date, references: Map<Int, Text>) {
  claim succeeds == every taken in moved { taken.room.night >= today }

  past = moved.first_where(taken => taken.room.night < today) else return
  fail error.with_field(
    calendar.conflict_on(past.room.night, "only the hotel can now change the rooms", "past_night"),
    references[past.booking_id],
  )
}

// ## Whether the blocks can take it

// Whether a block can have this many more guests, or fewer if it's negative.
spec fn can_take(block: Block, more: Int, today: Date, cutoff: Cutoff) -> Bool {
  rooms = block.allotment
  held = rooms.guaranteed
    + if today <= rooms.cutoff or cutoff == :waived { rooms.returnable - rooms.returned } else { 0 }
  not block.is_invoiced and (more <= 0 or rooms.booked + rooms.resold + more <= held)
}

fn check_rooms(
  added: [Taken],
  removed: [Taken],
  found: Map<RoomNight, Block>,
  today: Date,
  cutoff: Cutoff,
  references: Map<Int, Text>,
) {
  // A change is taken exactly when each block that it touches can take its net effect.
  claim succeeds == every taken in added + removed {
    found.get(taken.room) is some(block)
      and can_take(
        block,
        count_in(added, taken.room) - count_in(removed, taken.room),
        today,
        cutoff,
      )
  }

  // It leaves no block with more guests than rooms, or with one in a room that was resold or
  // returned. Where the cutoff applies, nobody gets a room that it released either.
  claim if succeeds {
    every room, block in found {
      rooms = block.allotment
      kept: Int = if cutoff == :applies { rooms.standing(today).released } else { rooms.returned }
      rooms.booked + count_in(added, room) - count_in(removed, room) + rooms.resold + kept
        <= rooms.guaranteed + rooms.returnable
    }
  }

  more = net_change(added, removed)
  for taken in added + removed {
    check_room(found.get(taken.room), taken.room, more[taken.room], today, cutoff) catch e {
      fail error.with_field(e, references[taken.booking_id])
    }
  }
}

fn check_room(found: read Block?, room: RoomNight, more: Int, today: Date, cutoff: Cutoff) {
  block = found else fail blocks.no_block(room.night)
  block.check_not_invoiced()
  has_room = match cutoff {
    :applies => block.allotment.can_book(more, today)
    :waived => block.allotment.can_take_back(more)
  }

  if not has_room {
    fail calendar.conflict_on(room.night, "the block has too few rooms left", "block_full")
  }
}
