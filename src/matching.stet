// Counts bookings against blocks. Every change to a booking ends by calling `recount`.
import error
import sql { Row }
import time { Date }
import server/db { Tx }
import ./access { Locked }
import ./billing
import ./blocks { Block }
import ./bookings { Booking }
import ./calendar
import ./no_shows { Tally }
import ./stay { RoomNight }

// A row of room_night: one room that a booking takes from a block. It isn't a stay until the
// guests have arrived.
data Taken is Row { operator_id: Int, booking_id: Int, room: RoomNight, is_stay: Bool }

// Whether a change is kept out of the rooms that the cutoff released. It's only waived for what
// reception records of a stay, which never reaches beyond the booking's own nights.
pub type Cutoff = applies | waived

// Brings the rooms that these bookings take into line with what they now say. They're judged
// together, so one may have a room that another gives up. A refusal names a booking's reference.
// `changed` has been saved already, and `earlier` has those that aren't new, as they were before.
pub fn recount(
  edit tx: Tx,
  operator: Locked,
  earlier: [Booking],
  changed: [Booking],
  cutoff: Cutoff,
) {
  // It writes just the rooms that were checked, by the date on which the lock was taken.
  claim before write_rooms(_, _, added, removed) {
    check_rooms(added, removed, _, operator.today, cutoff, _) returned _
  }

  // They're just the difference between what's saved and what the bookings now take.
  claim before write_rooms(_, _, added, removed) {
    any saved_rooms(_, _, asked) returned saved {
      asked == changed and every taken: Taken {
        is_needed = changed.flat_map(booking => taken_by(booking)).has(taken)
        added.has(taken) == (is_needed and not saved.has(taken))
          and removed.has(taken) == (saved.has(taken) and not is_needed)
      }
    }
  }

  // Past nights are the hotel's, so an operator's token adds and removes no room on one.
  claim before write_rooms(_, _, added, removed) {
    operator.is_by_hotel or every taken in added + removed { taken.room.night >= operator.today }
  }

  claim before write_rooms(_, _, _, _) {
    judge_no_shows(_, operator, earlier, changed, _) returned _
  }

  claim if succeeds { write_rooms returned _ }

  before = saved_rooms(edit tx, operator, changed)
  after = changed.flat_map(booking => taken_by(booking))
  (freed, claimed) = (without(before, after), without(after, before))

  moved = claimed + freed
  references = Map.of(changed, booking => (booking.id, booking.reference))
  if not operator.is_by_hotel { check_not_past(moved, operator.today, references) }
  judge_no_shows(edit tx, operator, earlier, changed, references)

  found = find_blocks(edit tx, operator, moved)
  check_rooms(claimed, freed, found, operator.today, cutoff, references)
  write_rooms(edit tx, operator, claimed, freed)
}

fn saved_rooms(edit tx: Tx, operator: Locked, changed: [Booking]) -> List<Taken> {
  tx.all<Taken>("""
    select * from {operator.room_nights()} where booking_id = any({changed.map(booking => booking.id)})
    """)
}

fn write_rooms(edit tx: Tx, operator: Locked, claimed: [Taken], freed: [Taken]) {
  // One join against all of the freed nights can take minutes if Postgres's statistics are stale.
  // The `+ 0` keeps it from the index by night, where it would pass every other booking's rooms.
  for booking_id, rooms in freed.group_by(taken => taken.booking_id) {
    tx.execute("""
      delete from {operator.room_nights()}
      where booking_id = {booking_id} and night + 0 = any({rooms.map(taken => taken.room.night)}::date[])
      """)
  }

  _ = tx.insert_all(operator.room_nights(), claimed)
}

fn taken_by(booking: Booking) -> List<Taken> {
  // Its rooms are its own operator's, and they're only billed as stays once the guests have come.
  claim result.map(taken => taken.room) == booking.stay.room_nights(booking.upgrades.value)
  claim every taken in result {
    taken.operator_id == booking.operator_id
      and taken.booking_id == booking.id
      and taken.is_stay == (booking.stay.arrived_on is not none)
  }

  booking.stay.room_nights(booking.upgrades.value).map(room => Taken {
    operator_id: booking.operator_id,
    booking_id: booking.id,
    room,
    is_stay: booking.stay.status == :arrived,
  })
}

fn without(all: [Taken], others: [Taken]) -> List<Taken> {
  claim every taken: Taken {
    result.has(taken) == (all.has(taken) and not others.has(taken))
  }

  unwanted = Set.of(others)
  all.filter(taken => not unwanted.has(taken))
}

fn check_not_past(moved: [Taken], today: Date, references: Map<Int, Text>) {
  claim succeeds == every taken in moved { taken.room.night >= today }

  past = moved.first_where(taken => taken.room.night < today) else return
  fail error.with_field(
    calendar.conflict_on(past.room.night, "only the hotel can now change the rooms", "past_night"),
    references[past.booking_id],
  )
}

fn find_blocks(edit tx: Tx, operator: Locked, moved: [Taken]) -> Map<RoomNight, Block> {
  rooms = Set.of(moved.map(taken => taken.room)).keys()
  var found = List<Block>()
  for room_type, wanted in rooms.group_by(room => room.room_type) {
    found += tx.all<Block>("""
      select * from {blocks.seen_by(operator.view)} block
      where room_type = {room_type} and night = any({wanted.map(room => room.night)}::date[])
      """)
  }

  Map.of(found, block => (RoomNight { night: block.night, room_type: block.room_type }, block))
}

// ## Whether the blocks can take it

spec fn count_in(all: [Taken], room: RoomNight) -> Int { all.count(taken => taken.room == room) }

// Whether a block can have this many more guests, or fewer if it's negative.
spec fn can_take(block: Block, more: Int, today: Date, cutoff: Cutoff) -> Bool {
  rooms = block.allotment
  held = rooms.guaranteed
    + if today <= rooms.cutoff or cutoff == :waived { rooms.returnable - rooms.returned } else { 0 }
  not block.is_invoiced and (more <= 0 or rooms.booked + rooms.resold + more <= held)
}

fn check_rooms(
  claimed: [Taken],
  freed: [Taken],
  found: Map<RoomNight, Block>,
  today: Date,
  cutoff: Cutoff,
  references: Map<Int, Text>,
) {
  // A change is taken exactly when each block that it touches can take its net effect.
  claim succeeds == every taken in claimed + freed {
    found.get(taken.room) is some(block)
      and can_take(
        block,
        count_in(claimed, taken.room) - count_in(freed, taken.room),
        today,
        cutoff,
      )
  }

  // It leaves no block with more guests than rooms, or with one in a room that was resold or
  // returned. Where the cutoff applies, nobody gets a room that it released either.
  claim if succeeds {
    every room, block in found {
      rooms = block.allotment
      kept: Int = if cutoff == :applies { rooms.standing(today).released } else { rooms.returned }
      rooms.booked + count_in(claimed, room) - count_in(freed, room) + rooms.resold + kept
        <= rooms.guaranteed + rooms.returnable
    }
  }

  more = net_change(claimed, freed)
  for taken in claimed + freed {
    check_room(found.get(taken.room), taken.room, more[taken.room], today, cutoff) catch e {
      fail error.with_field(e, references[taken.booking_id])
    }
  }
}

fn net_change(claimed: [Taken], freed: [Taken]) -> Map<RoomNight, Int> {
  claim every room: RoomNight {
    (result.get(room) else 0) == count_in(claimed, room) - count_in(freed, room)
  }

  var more = Map<RoomNight, Int>()
  for at, taken in claimed {
    invariant every room: RoomNight { (more.get(room) else 0) == count_in(claimed[..at], room) }

    more.get_or_insert(taken.room, 0) += 1
  }

  for at, taken in freed {
    invariant every room: RoomNight {
      (more.get(room) else 0) == count_in(claimed, room) - count_in(freed[..at], room)
    }

    more.get_or_insert(taken.room, 0) -= 1
  }

  more
}

fn check_room(found: read Block?, room: RoomNight, more: Int, today: Date, cutoff: Cutoff) {
  block = found else fail blocks.no_block(room.night)
  block.check_not_invoiced()
  has_room = match cutoff {
    :applies => block.allotment.can_book(more, today)
    :waived => block.allotment.can_take_back(more)
  }

  if not has_room {
    fail calendar.conflict_on(room.night, "the block has too few rooms left", "block_full")
  }
}

// ## Whether the no-shows may change

// A no-show takes no room, but a change to one can still alter a night's bill.
fn judge_no_shows(
  edit tx: Tx,
  operator: Locked,
  earlier: [Booking],
  changed: [Booking],
  references: Map<Int, Text>,
) {
  // It checks just the no-shows that have come or gone.
  claim if succeeds { check_no_shows(_, _, _, _, operator, _) returned _ }
  claim before check_no_shows(come, gone, _, _, _, _) {
    every taken: Taken {
      was_missed = earlier.filter_map(booking => missed_by(booking)).has(taken)
      is_missed = changed.filter_map(booking => missed_by(booking)).has(taken)
      come.has(taken) == (is_missed and not was_missed)
        and gone.has(taken) == (was_missed and not is_missed)
    }
  }

  before = earlier.filter_map(booking => missed_by(booking))
  after = changed.filter_map(booking => missed_by(booking))
  (removed, added) = (without(before, after), without(after, before))

  found = find_blocks(edit tx, operator, added + removed)
  missed = no_shows.find(edit tx, operator, found.values())
  check_no_shows(added, removed, found, missed, operator, references)
}

// The room that a no-show would have had on its first night.
fn missed_by(booking: Booking) -> Taken? {
  claim result?.room == booking.stay.missed_night(booking.upgrades.value)

  room = try booking.stay.missed_night(booking.upgrades.value)
  Taken { operator_id: booking.operator_id, booking_id: booking.id, room, is_stay: false }
}

// `missed` is as the change leaves it.
fn check_no_shows(
  added: [Taken],
  removed: [Taken],
  found: Map<RoomNight, Block>,
  missed: Tally,
  operator: Locked,
  references: Map<Int, Text>,
) {
  // An operator's token neither adds nor removes a no-show in a block that charges for them.
  claim if succeeds and not operator.is_by_hotel {
    every room, block in found {
      if block.charge_no_shows { count_in(added, room) == 0 and count_in(removed, room) == 0 }
    }
  }

  // However many of its booked guests turn out to have come, a closed block is billed for as many
  // rooms as before.
  claim if succeeds {
    every room, block in found {
      now = missed.of(block)
      was = now - count_in(added, room) + count_in(removed, room)
      if block.charge_no_shows and block.is_invoiced {
        every stays in 0..=block.allotment.booked {
          max(stays + now, block.allotment.guaranteed)
            == max(stays + was, block.allotment.guaranteed)
        }
      }
    }
  }

  // Only a block that charges for no-shows refuses one. It only refuses the hotel if it's closed,
  // and gains or loses a no-show that its guarantee may not cover.
  claim if fails {
    any taken in added + removed {
      found.get(taken.room) is some(block)
        and block.charge_no_shows
        and if operator.is_by_hotel {
          block.is_invoiced
            and count_in(added, taken.room) != count_in(removed, taken.room)
            and block.allotment.booked
                + missed.of(block)
                + max(count_in(removed, taken.room) - count_in(added, taken.room), 0)
              > block.allotment.guaranteed
        }
    }
  }

  if not operator.is_by_hotel { check_not_chargeable(added + removed, found, references) }

  more = net_change(added, removed)
  altering = (added + removed).filter(taken => {
    found.get(taken.room) is some(block) and alters_bill(block, missed.of(block), more[taken.room])
  })

  for taken in altering {
    found[taken.room].check_not_invoiced() catch e {
      fail error.with_field(e, references[taken.booking_id])
    }
  }

  prove every taken in added + removed {
    if found.get(taken.room) is some(block) and block.is_invoiced {
      is_billed_alike(
        block,
        missed.of(block),
        count_in(added, taken.room) - count_in(removed, taken.room),
      )
    }
  }

  prove every room, block in found {
    if block.is_invoiced {
      is_billed_alike(block, missed.of(block), count_in(added, room) - count_in(removed, room))
    }
  }
}

// Such a no-show is the hotel's even while a guarantee covers it, since other guests may yet take
// that room.
fn check_not_chargeable(moved: [Taken], found: Map<RoomNight, Block>, references: Map<Int, Text>) {
  kept = moved.first_where(taken => found.get(taken.room) is some(block) and block.charge_no_shows)
    else return
  fail error.with_field(
    calendar.conflict_on(kept.room.night, "only the hotel can change a no-show", "past_night"),
    references[kept.booking_id],
  )
}

spec fn is_billed_alike(block: Block, now: Int, more: Int) -> Bool {
  not block.charge_no_shows
    or more == 0
    or block.allotment.booked + max(now, now - more) <= block.allotment.guaranteed
}

// It goes by booked rooms and not stays, since guests who are still expected may yet use up the
// guarantee that covers a no-show.
fn alters_bill(block: Block, now: Size, more: Int) -> Bool {
  claim result == not is_billed_alike(block, now, more)

  (guaranteed, booked) = (block.allotment.guaranteed, block.allotment.booked)
  block.charge_no_shows
    and billing.uncovered(guaranteed, booked, now)
      != billing.uncovered(guaranteed, booked, now - more)
}
