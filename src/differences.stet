// What a change to some bookings adds to their blocks, and what it removes. Their rooms
// (matching.stet) and their no-shows (no_shows.stet) are both compared this way.
import ./stay { RoomNight }

// Something that counts against one of an operator's blocks.
pub trait InBlock { room_night(self) -> read RoomNight }

// Whether these are just the items that were added and removed between `before` and `after`.
pub spec fn is_difference<T: Equal>(added: [T], removed: [T], before: [T], after: [T]) -> Bool {
  every item: T {
    added.has(item) == (after.has(item) and not before.has(item))
      and removed.has(item) == (before.has(item) and not after.has(item))
  }
}

pub fn without<T: Key + Copy + Owned>(all: [T], others: [T]) -> List<T> {
  claim every item: T { result.has(item) == (all.has(item) and not others.has(item)) }

  unwanted = Set.of(others)
  all.filter(item => not unwanted.has(item))
}

pub spec fn count_in<T: InBlock>(all: [T], room: RoomNight) -> Int {
  all.count(item => item.room_night() == room)
}

// How many more each block has afterward, which is negative if it has fewer.
pub fn net_change<T: InBlock>(added: [T], removed: [T]) -> Map<RoomNight, Int> {
  claim every room: RoomNight {
    (result.get(room) else 0) == count_in(added, room) - count_in(removed, room)
  }

  var more = Map<RoomNight, Int>()
  for at, item in added {
    invariant every room: RoomNight { (more.get(room) else 0) == count_in(added[..at], room) }

    more.get_or_insert(item.room_night(), 0) += 1
  }

  for at, item in removed {
    invariant every room: RoomNight {
      (more.get(room) else 0) == count_in(added, room) - count_in(removed[..at], room)
    }

    more.get_or_insert(item.room_night(), 0) -= 1
  }

  more
}
