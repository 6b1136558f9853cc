// A resale is one of an operator's unfilled guaranteed rooms, which the hotel has sold to someone
// else for a run of nights. The operator no longer pays for it, and can no longer fill it.
import error
import json { Json }
import sql { Row }
import time { Date }
import server/db { Page, Tx }
import server/http { Created }
import server/owned
import server/row_ids { Id }
import server/verbs { Verbs }
import ./access { Desk, Resales }
import ./blocks
import ./bookings { Reference }
import ./calendar
import ./inputs { NoBody, NoQuery }
import ./room_types { Code }

pub fn add_routes(edit router: access.Router) {
  router.change("POST /operators/:id/resales", resell)
  router.query("GET /resales", list_resales)
  router.change("DELETE /resales/:id", undo)
}

// The reference is the hotel's own. It's unique, so that one sale isn't credited twice.
data NewResale is Json {
  reference: Reference,
  room_type: Code,
  first_night: Date,
  last_night: Date,
}

data Resale is Json, Row {
  id: Id<Resales>,
  operator_id: Int,
  reference: Text,
  room_type: Text,
  first_night: Date,
  last_night: Date,
}

data ResoldNight is Row { operator_id: Int, night: Date, room_type: Text, resale_id: Int }

fn resell(desk: Desk, edit tx: Tx, id: Int, new: NewResale, _: NoQuery) -> Created<Resale> {
  operator = desk.user.lock(edit tx, id)
  sold = blocks.for_nights(edit tx, operator, new.room_type, new.first_night, new.last_night)
  resale = tx.execute_one<Resale>("""
    insert into {operator.resales()} (operator_id, reference, room_type, first_night, last_night)
    values ({operator.id}, {new.reference}, {new.room_type}, {new.first_night}, {new.last_night})
    on conflict (reference) do nothing returning *
    """)
    else fail error.conflict("another resale has that reference", "reference_taken")

  for block in sold {
    if not block.allotment.can_resell() {
      fail calendar.conflict_on(block.night, "no guaranteed room is unfilled", "nothing_to_resell")
    }
  }

  _ = tx.insert_all(
    operator.room_nights(),
    sold.map(block => ResoldNight {
      operator_id: operator.id,
      night: block.night,
      room_type: block.room_type,
      resale_id: resale.id.value,
    }),
  )

  Created(resale)
}

data Filter is http.Query { operator_id: Int? }

fn list_resales(
  desk: Desk,
  edit tx: Tx,
  filter: Filter,
  paging: owned.Wanted<500>,
) -> Page<Resale> {
  var rows = desk.resales()
  if filter.operator_id is some(id) { rows = rows.where("operator_id = {id}") }
  tx.page<Resale>(rows, "id", paging.page())
}

// Its room nights are deleted with it.
fn undo(desk: Desk, edit tx: Tx, id: Int, _: NoQuery, _: NoBody) {
  resale = error.found(tx.find<Resale>(desk.resales(), id))
  operator = desk.user.lock(edit tx, resale.operator_id)

  // This fails if an invoice has closed one of its blocks.
  _ = blocks.for_nights(edit tx, operator, resale.room_type, resale.first_night, resale.last_night)
  tx.must_change("delete from {operator.resales()} where id = {id}")
}
