// Counts the no-shows that belong to a block. They take no room, so they aren't in room_night, and
// are found from the bookings themselves.
import json
import sql { Row }
import server/db { Tx }
import ./access { Locked }
import ./blocks { Block }
import ./stay { RoomNight, Stay, Upgrade }

data Missed is Row { stay: Stay, upgrades: json.AsText<List<Upgrade>> }

// How many no-shows some blocks have.
pub type Tally { counts: Map<RoomNight, Size> }

pub fn Tally.of(self, block: Block) -> Size {
  @counts.get(RoomNight { night: block.night, room_type: block.room_type }) else 0
}

// It's only sure to cover those of these blocks that charge for no-shows.
pub fn find(edit tx: Tx, operator: Locked, wanted: [Block]) -> Tally {
  nights =
    Set.of(wanted.filter_map(block => if block.charge_no_shows { block.night } else { none }))
  if nights.is_empty() { return tally([]) }

  found = tx.all<Missed>("""
    select room_type, arrival, departure, status, arrived_on, left_on, upgrades
    from {operator.bookings()} where status = 'no_show' and arrival = any({nights.keys()}::date[])
    """)

  tally(found.filter_map(booking => booking.stay.missed_night(booking.upgrades.value)))
}

fn tally(missed: [RoomNight]) -> Tally {
  claim every block: Block {
    result.of(block)
      == missed.count(room => room == RoomNight { night: block.night, room_type: block.room_type })
  }

  var counts = Map<RoomNight, Size>()
  for at, room in missed {
    invariant every wanted: RoomNight {
      (counts.get(wanted) else 0) == missed[..at].count(other => other == wanted)
    }

    counts.get_or_insert(room, 0) += 1
  }

  Tally { counts }
}
