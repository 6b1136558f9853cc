// A block is what one operator was promised of one room type on one night.
import error
import json { Json }
import sql { Row }
import time { Date }
import server/db { Page, Tx }
import server/http
import server/owned
import server/row_ids { Id }
import server/verbs { Verbs }
import ./access { Blocks, Locked, User }
import ./allotment { Allotment, Count, Standing }
import ./billing { Money, Price }
import ./calendar
import ./operators
import ./room_types { Code }
import ./stay { RoomNight }

pub fn add_routes(edit router: access.Router) {
  router.query("GET /operators/:id/blocks", list_blocks)
}

pub data Block is Row {
  id: Int,
  operator_id: Int,
  room_type: Text,
  night: Date,
  price: Price,
  charge_no_shows: Bool,
  allotment: Allotment,
  stays: Count,       // The booked rooms whose guests have arrived.
  is_invoiced: Bool,  // Whether it's on an invoice line that isn't credited.
}

// What tells it from its operator's other blocks.
pub fn Block.room_night(self) -> RoomNight { RoomNight { night: @night, room_type: @room_type } }

pub fn Block.check_not_invoiced(self) {
  if @is_invoiced {
    fail calendar.conflict_on(@night, "an invoice has closed the block", "already_invoiced")
  }
}

// The blocks that a user may see.
pub fn seen_by(user: User) -> sql.Rows<Block> {
  """
    select block.*, taken.*, exists (
      select 1 from {user.invoice_lines()}
      where invoice_line.operator_id = block.operator_id and invoice_line.night = block.night
        and invoice_line.room_type = block.room_type and credit_note_id is null) as is_invoiced
    from {user.blocks()} cross join lateral (
      select count(booking_id) as booked, count(resale_id) as resold,
        count(*) filter (where is_stay) as stays
      from {user.room_nights()}
      where room_night.operator_id = block.operator_id and room_night.night = block.night
        and room_night.room_type = block.room_type) taken
    """
}

// Returns the block to change for each of these nights. Fails if one is missing or invoiced.
pub fn for_nights(
  edit tx: Tx,
  operator: Locked,
  room_type: Str,
  first_night: Date,
  last_night: Date,
) -> List<Block> {
  nights = calendar.nights(first_night, last_night)
  found = tx.all<Block>("""
    select * from {seen_by(operator.view)} block
    where room_type = {room_type} and night between {first_night} and {last_night} order by night
    """)

  for at, night in nights {
    if found.get(at)?.night != night { fail no_block(night) }
    found[at].check_not_invoiced()
  }

  found
}

// Returns the blocks that these rooms count against, and leaves out any that's missing.
pub fn for_rooms(edit tx: Tx, operator: Locked, rooms: [RoomNight]) -> Map<RoomNight, Block> {
  var found = List<Block>()
  for room_type, wanted in Set.of(rooms).keys().group_by(room => room.room_type) {
    found += tx.all<Block>("""
      select * from {seen_by(operator.view)} block
      where room_type = {room_type} and night = any({wanted.map(room => room.night)}::date[])
      """)
  }

  Map.of(found, block => (block.room_night(), block))
}

pub fn save(edit tx: Tx, operator: Locked, block: Block) {
  Allotment { guaranteed, returnable, returned, cutoff, .. } = block.allotment
  tx.must_change("""
    update {operator.blocks()} set price = {block.price}, guaranteed = {guaranteed},
      returnable = {returnable}, returned = {returned}, cutoff = {cutoff},
      charge_no_shows = {block.charge_no_shows}
    where id = {block.id}
    """)
}

pub fn no_block(night: Date) -> error.Error {
  calendar.conflict_on(night, "the operator has no block of that room type", "no_block")
}

pub data BlockView is Json {
  id: Id<Blocks>,
  room_type: Text,
  night: Date,
  price: Money,
  guaranteed: Int,
  returnable: Int,
  cutoff: Date,
  charge_no_shows: Bool,
  rooms: Standing,
}

pub fn Block.view(self, today: Date) -> BlockView {
  BlockView {
    id: Id(@id),
    room_type: @room_type,
    night: @night,
    price: @price,
    guaranteed: @allotment.guaranteed,
    returnable: @allotment.returnable,
    cutoff: @allotment.cutoff,
    charge_no_shows: @charge_no_shows,
    rooms: @allotment.standing(today),
  }
}

data Filter is http.Query { room_type: Code?, first_night: Date?, last_night: Date? }

fn list_blocks(
  user: User,
  edit tx: Tx,
  id: Int,
  filter: Filter,
  paging: owned.Wanted<500>,
) -> Page<BlockView> {
  operator = operators.find(user, edit tx, id)
  var rows = seen_by(user).where("operator_id = {operator.id}")
  if filter.room_type is some(code) { rows = rows.where("room_type = {code}") }
  if filter.first_night is some(first) { rows = rows.where("night >= {first}") }
  if filter.last_night is some(last) { rows = rows.where("night <= {last}") }

  page = tx.page<Block>(rows, "night, room_type", paging.page())
  today = calendar.today()
  Page { items: page.items.map(block => block.view(today)), next: page.next }
}
