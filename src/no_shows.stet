// Counts the no-shows that belong to a block, and says when they may change. They take no room, so
// they aren't in room_night, and are found from the bookings themselves.
import error
import json
import sql { Row }
import server/db { Tx }
import ./access { Locked }
import ./billing
import ./blocks { Block }
import ./bookings { Booking }
import ./calendar
import ./differences { InBlock, count_in, is_difference, net_change, without }
import ./stay { RoomNight, Stay, Upgrade }

// ## Counting them

data Missed is Row { stay: Stay, upgrades: json.AsText<List<Upgrade>> }

// How many no-shows some blocks have.
pub type Tally { counts: Map<RoomNight, Size> }

pub fn Tally.of(self, block: Block) -> Size { @counts.get(block.room_night()) else 0 }

// It's only sure to cover those of these blocks that charge for no-shows.
pub fn find(edit tx: Tx, operator: Locked, wanted: [Block]) -> Tally {
  nights =
    Set.of(wanted.filter_map(block => if block.charge_no_shows { block.night } else { none }))
  if nights.is_empty() { return tally([]) }

  found = tx.all<Missed>("""
    select room_type, arrival, departure, status, arrived_on, left_on, upgrades
    from {operator.view.bookings()}
    where status = 'no_show' and arrival = any({nights.keys()}::date[])
    """)

  tally(found.filter_map(booking => booking.stay.missed_night(booking.upgrades.value)))
}

fn tally(missed: [RoomNight]) -> Tally {
  // This doesn't call `Block.room_night`, so that it can judge it.
  claim every block: Block {
    result.of(block)
      == missed.count(room => room == RoomNight { night: block.night, room_type: block.room_type })
  }

  var counts = Map<RoomNight, Size>()
  for at, room in missed {
    invariant every wanted: RoomNight {
      (counts.get(wanted) else 0) == missed[..at].count(other => other == wanted)
    }

    counts.get_or_insert(room, 0) += 1
  }

  Tally { counts }
}

// ## Whether they may change

// A booking that's a no-show, and the room that it would have had on its first night.
data NoShow { reference: Text, room: RoomNight }

NoShow is InBlock {
  fn room_night(self) -> read RoomNight { @room }
}

fn no_show_of(booking: Booking) -> NoShow? {
  claim result?.room == booking.stay.missed_night(booking.upgrades.value)

  room = try booking.stay.missed_night(booking.upgrades.value)
  NoShow { reference: booking.reference, room }
}

fn no_shows_among(bookings: [Booking]) -> List<NoShow> {
  bookings.filter_map(booking => no_show_of(booking))
}

// A no-show takes no room, but a change to one can still alter a night's bill. `changed` has been
// saved already, and `earlier` has those that aren't new, as they were before.
pub fn check_change(edit tx: Tx, operator: Locked, earlier: [Booking], changed: [Booking]) {
  // The first rule is for an operator's token alone, and the second is for everyone.
  claim if operator.is_by_hotel { check_not_chargeable never called }
  claim if succeeds and not operator.is_by_hotel { check_not_chargeable returned _ }
  claim if succeeds { check_bills_kept returned _ }

  // Each is given just the no-shows that were added or removed.
  claim before check_not_chargeable(added, removed, _) {
    is_difference(added, removed, no_shows_among(earlier), no_shows_among(changed))
  }

  claim before check_bills_kept(added, removed, _, _) {
    is_difference(added, removed, no_shows_among(earlier), no_shows_among(changed))
  }

  (before, after) = (no_shows_among(earlier), no_shows_among(changed))
  (added, removed) = (without(after, before), without(before, after))

  found = blocks.for_rooms(edit tx, operator, (added + removed).map(no_show => no_show.room))
  if not operator.is_by_hotel { check_not_chargeable(added, removed, found) }
  check_bills_kept(added, removed, found, find(edit tx, operator, found.values()))
}

// Only the hotel may change a no-show whose block charges for them. That's so even while a
// guarantee covers it, since other guests may yet take that room.
fn check_not_chargeable(added: [NoShow], removed: [NoShow], found: Map<RoomNight, Block>) {
  // No such block gains or loses one.
  claim if succeeds {
    every room, block in found {
      if block.charge_no_shows { count_in(added, room) == 0 and count_in(removed, room) == 0 }
    }
  }

  // No other block refuses.
  claim if fails {
    any no_show in added + removed {
      found.get(no_show.room) is some(block) and block.charge_no_shows
    }
  }

  for no_show in added + removed {
    if found.get(no_show.room) is some(block) and block.charge_no_shows {
      fail error.with_field(
        calendar.conflict_on(block.night, "only the hotel can change a no-show", "past_night"),
        no_show.reference,
      )
    }
  }
}

// Nobody may change how many no-shows a closed block charges for. `missed` is as the change leaves
// it.
fn check_bills_kept(
  added: [NoShow],
  removed: [NoShow],
  found: Map<RoomNight, Block>,
  missed: Tally,
) {
  // However many of its booked guests turn out to have come, a closed block is billed for as many
  // rooms as before.
  claim if succeeds {
    every room, block in found {
      now = missed.of(block)
      was = now - count_in(added, room) + count_in(removed, room)
      if block.charge_no_shows and block.is_invoiced {
        every stays in 0..=block.allotment.booked {
          max(stays + now, block.allotment.guaranteed)
            == max(stays + was, block.allotment.guaranteed)
        }
      }
    }
  }

  // A block only refuses if it's closed and charges for no-shows, and it gains or loses one that
  // its guarantee may not cover.
  claim if fails {
    any no_show in added + removed {
      fewer = count_in(removed, no_show.room) - count_in(added, no_show.room)
      found.get(no_show.room) is some(block)
        and block.charge_no_shows
        and block.is_invoiced
        and fewer != 0
        and block.allotment.booked + missed.of(block) + max(fewer, 0) > block.allotment.guaranteed
    }
  }

  more = net_change(added, removed)
  moved = added + removed
  for at, no_show in moved {
    // This is said of blocks, as the first claim is, though the loop goes over their no-shows.
    invariant every room, block in found {
      if block.is_invoiced and count_in(moved[..at], room) > 0 {
        is_billed_alike(block, missed.of(block), more.get(room) else 0)
      }
    }

    block = found.get(no_show.room) else continue
    if alters_bill(block, missed.of(block), more[no_show.room]) {
      block.check_not_invoiced() catch e { fail error.with_field(e, no_show.reference) }
    }
  }
}

spec fn is_billed_alike(block: Block, now: Int, more: Int) -> Bool {
  not block.charge_no_shows
    or more == 0
    or block.allotment.booked + max(now, now - more) <= block.allotment.guaranteed
}

// It goes by booked rooms and not stays, since guests who are still expected may yet use up the
// guarantee that covers a no-show.
fn alters_bill(block: Block, now: Size, more: Int) -> Bool {
  claim result == not is_billed_alike(block, now, more)

  (guaranteed, booked) = (block.allotment.guaranteed, block.allotment.booked)
  block.charge_no_shows
    and billing.uncovered(guaranteed, booked, now)
      != billing.uncovered(guaranteed, booked, now - more)
}
