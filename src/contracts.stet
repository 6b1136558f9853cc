// The terms of an operator's blocks, which are set for a run of nights at a time.
import error
import json { Json }
import sql { Row }
import time { Date }
import server/db { Tx }
import server/http { Created }
import server/verbs { Verbs }
import ./access { Locked, Manager, User }
import ./allotment { Rooms }
import ./billing { Price }
import ./blocks { Block, BlockView }
import ./calendar
import ./inputs { NoQuery }
import ./room_types { Code }

pub fn add_routes(edit router: access.Router) {
  router.change("POST /operators/:id/blocks", add_blocks)
  router.change("PUT /operators/:id/blocks", amend_blocks)
  router.change("POST /operators/:id/returns", return_rooms)
}

type ReleaseDays = Int where 0 <= it <= 1000

data Terms is Json {
  room_type: Code,
  first_night: Date,
  last_night: Date,
  guaranteed: Rooms,
  returnable: Rooms,
  price: Price,
  release_days: ReleaseDays,  // How long before each night its cutoff is.
  charge_no_shows: Bool?,
}

fn Terms.cutoff(self, night: Date) -> Date {
  error.check_field("release_days", night.plus_days(-@release_days), "goes back before the year 0")
}

data Changed is Json { items: List<BlockView> }

fn show(edit tx: Tx, operator: Locked, room_type: Str, first: Date, last: Date) -> Changed {
  changed = blocks.for_nights(edit tx, operator, room_type, first, last)
  Changed { items: changed.map(block => block.view(operator.today)) }
}

data NewBlock is Row {
  operator_id: Int,
  room_type: Text,
  night: Date,
  price: Price,
  guaranteed: Int,
  returnable: Int,
  cutoff: Date,
  charge_no_shows: Bool,
}

fn add_blocks(
  manager: Manager,
  edit tx: Tx,
  id: Int,
  terms: Terms,
  _: NoQuery,
) -> Created<Changed> {
  operator = manager.user.lock(edit tx, id)
  _ = room_types.find(edit tx, terms.room_type)
  new = calendar.nights(terms.first_night, terms.last_night).map(night => NewBlock {
    operator_id: operator.id,
    room_type: terms.room_type,
    night,
    price: terms.price,
    guaranteed: terms.guaranteed,
    returnable: terms.returnable,
    cutoff: terms.cutoff(night),
    charge_no_shows: terms.charge_no_shows else false,
  })

  added = tx.insert_all(operator.blocks(), new, "(operator_id, night, room_type) do nothing")
  if added < new.size {
    fail error.conflict("some of those nights already have a block", code: "block_exists")
  }

  Created(show(edit tx, operator, terms.room_type, terms.first_night, terms.last_night))
}

// A later cutoff takes released rooms back from the hotel, which is how it accepts a late booking.
fn amend_blocks(manager: Manager, edit tx: Tx, id: Int, terms: Terms, _: NoQuery) -> Changed {
  operator = manager.user.lock(edit tx, id)
  found = blocks.for_nights(edit tx, operator, terms.room_type, terms.first_night, terms.last_night)
  for block in found {
    allotment = block.allotment.amended(
      terms.guaranteed,
      terms.returnable,
      terms.cutoff(block.night),
    ) else fail calendar.conflict_on(block.night, "more rooms are booked or resold", "rooms_in_use")

    charge_no_shows = terms.charge_no_shows else block.charge_no_shows
    blocks.save(edit tx, operator, Block {
      ..block,
      price: terms.price,
      charge_no_shows,
      allotment,
    })
  }

  show(edit tx, operator, terms.room_type, terms.first_night, terms.last_night)
}

type SomeRooms = Rooms where it >= 1
data Return is Json { room_type: Code, first_night: Date, last_night: Date, rooms: SomeRooms }

fn return_rooms(user: User, edit tx: Tx, id: Int, back: Return, _: NoQuery) -> Changed {
  operator = user.lock(edit tx, id)
  found = blocks.for_nights(edit tx, operator, back.room_type, back.first_night, back.last_night)
  for block in found {
    allotment = block.allotment.after_return(back.rooms, operator.today)
      else fail calendar.conflict_on(block.night, "too few rooms can be returned", "not_returnable")

    blocks.save(edit tx, operator, Block { ..block, allotment })
  }

  show(edit tx, operator, back.room_type, back.first_night, back.last_night)
}
