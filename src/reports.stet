// What the hotel sees across its operators. SQL only groups the blocks, so that the figures come
// from the same `Allotment.standing` that decides bookings.
import json { Json }
import sql { Row }
import time { Date }
import server/db { Page, Tx }
import server/http
import server/owned
import server/verbs { Verbs }
import ./access { Desk, Manager, User }
import ./allotment { Standing }
import ./billing { Money }
import ./blocks { Block }
import ./calendar

pub fn add_routes(edit router: access.Router) {
  router.query("GET /reports/unfilled", list_weeks)
  router.query("GET /reports/released", list_releases)
}

fn blocks_by_id(user: User, edit tx: Tx, ids: [Int]) -> Map<Int, Block> {
  found = tx.all<Block>("select * from {blocks.seen_by(user)} block where id = any({ids})")
  Map.of(found, block => (block.id, block))
}

// ## Unfilled commitments

data WeekFilter is http.Query { first_night: Date, last_night: Date, operator_id: Int? }

data WeekOfBlocks is Row {
  week: Date,
  operator_id: Int,
  operator_name: Text,
  currency: Text,
  room_type: Text,
  block_ids: List<Int>,
}

// One operator's blocks of one type in the week that begins on this Monday, in room nights.
data Week is Json {
  week: Date,
  operator_id: Int,
  operator_name: Text,
  room_type: Text,
  guaranteed: Int,
  returnable: Int,
  rooms: Standing,
  unfilled_guarantee_value: Money,  // What those would be billed at, as things stand.
  currency: Text,
}

// Shows the whole of each week that has one of the nights.
fn list_weeks(
  manager: Manager,
  edit tx: Tx,
  filter: WeekFilter,
  paging: owned.Wanted<500>,
) -> Page<Week> {
  calendar.check_span(filter.first_night, filter.last_night)
  var rows = manager.user.blocks().where(
    "night >= {filter.first_night.monday()} and night < {filter.last_night.monday()}::date + 7"
  )

  if filter.operator_id is some(id) { rows = rows.where("operator_id = {id}") }
  groups: sql.Rows<WeekOfBlocks> = """
    select date_trunc('week', night::timestamp)::date as week, operator_id, name as operator_name,
      currency, room_type, array_agg(block.id) as block_ids
    from {rows} join {manager.user.operators()} on tour_operator.id = block.operator_id
    group by 1, operator_id, name, currency, room_type
    """

  page = tx.page<WeekOfBlocks>(groups, "week, operator_id, room_type", paging.page())
  found = blocks_by_id(manager.user, edit tx, page.items.flat_map(group => group.block_ids))
  today = calendar.today()
  Page { items: page.items.map(group => add_up(group, found, today)), next: page.next }
}

fn add_up(group: WeekOfBlocks, found: Map<Int, Block>, today: Date) -> Week {
  nights = group.block_ids.map(id => found[id])
  standings = nights.map(block => block.allotment.standing(today))
  Week {
    week: group.week,
    operator_id: group.operator_id,
    operator_name: group.operator_name,
    room_type: group.room_type,
    guaranteed: nights.sum(block => block.allotment.guaranteed),
    returnable: nights.sum(block => block.allotment.returnable),
    rooms: Standing {
      booked_guaranteed: standings.sum(rooms => rooms.booked_guaranteed),
      booked_returnable: standings.sum(rooms => rooms.booked_returnable),
      unfilled_guaranteed: standings.sum(rooms => rooms.unfilled_guaranteed),
      unfilled_returnable: standings.sum(rooms => rooms.unfilled_returnable),
      resold: standings.sum(rooms => rooms.resold),
      released: standings.sum(rooms => rooms.released),
    },
    unfilled_guarantee_value: nights.sum(block => {
      block.price * block.allotment.standing(today).unfilled_guaranteed
    }),
    currency: group.currency,
  }
}

// ## Rooms that are back on sale

data NightFilter is http.Query { first_night: Date, last_night: Date }
data NightOfBlocks is Row { night: Date, room_type: Text, block_ids: List<Int> }
data Release is Json { night: Date, room_type: Text, released: Int }

fn list_releases(
  desk: Desk,
  edit tx: Tx,
  filter: NightFilter,
  paging: owned.Wanted<200>,
) -> Page<Release> {
  calendar.check_span(filter.first_night, filter.last_night)
  groups: sql.Rows<NightOfBlocks> = """
    select night, room_type, array_agg(id) as block_ids from {desk.user.blocks()}
    where night between {filter.first_night} and {filter.last_night} group by night, room_type
    """

  page = tx.page<NightOfBlocks>(groups, "night, room_type", paging.page())
  found = blocks_by_id(desk.user, edit tx, page.items.flat_map(group => group.block_ids))
  today = calendar.today()
  items = page.items.map(group => Release {
    night: group.night,
    room_type: group.room_type,
    released: group.block_ids.sum(id => found[id].allotment.standing(today).released),
  })

  Page { items, next: page.next }
}
