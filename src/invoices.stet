// An invoice bills an operator's open blocks in a run of past nights. It has a line for each, which
// closes that block to changes and to other invoices, until the line is credited.
import error
import json { Json }
import sql { Row }
import time { Date }
import server/db { Page, Tx }
import server/http { Created }
import server/owned
import server/row
import server/row_ids { Id }
import server/verbs { Verbs }
import ./access { Invoices, Locked, Manager, User }
import ./billing { Charge, Money, Totals }
import ./blocks { Block }
import ./calendar
import ./inputs { NoQuery }
import ./no_shows { Tally }
import ./operators

pub fn add_routes(edit router: access.Router) {
  router.change("POST /operators/:id/invoices", issue)
  router.query("GET /invoices", list_invoices)
  router.query("GET /invoices/:id", find)
  router.query("GET /invoices/:id/lines", list_lines)
}

data Period is Json { first_night: Date, last_night: Date }

pub data Invoice is Json, Row {
  id: Id<Invoices>,
  operator_id: Int,
  first_night: Date,
  last_night: Date,
  issued_on: Date,
  currency: Text,
  amounts: Totals,
  credited: Money,  // The sum of its credit notes' totals.
}

fn seen_by(user: User) -> sql.Rows<Invoice> {
  """
    select invoice.*, coalesce(
      (select sum(credit_note.total) from {user.credit_notes()} where invoice_id = invoice.id),
      0) as credited
    from {user.invoices()}
    """
}

pub data Line is Json, Row {
  night: Date,
  room_type: Text,
  charge: Charge,
  credit_note_id: Int? = none,
}

data NewLine is Row { invoice_id: Int, operator_id: Int, line: Line }

fn issue(manager: Manager, edit tx: Tx, id: Int, period: Period, _: NoQuery) -> Created<Invoice> {
  operator = manager.user.lock(edit tx, id)
  unbilled = unbilled_blocks(edit tx, operator, period)
  Bill { lines, amounts } = bill_for(unbilled, no_shows.find(edit tx, operator, unbilled))
  currency = operators.find(manager.user, edit tx, id).currency
  invoice = row.required(tx.execute_one<Invoice>("""
    insert into {operator.invoices()} (operator_id, first_night, last_night, issued_on, currency,
      for_stays, for_unused_guarantees, for_no_shows, resale_credit, total)
    values ({operator.id}, {period.first_night}, {period.last_night}, {operator.today}, {currency},
      {amounts.for_stays}, {amounts.for_unused_guarantees}, {amounts.for_no_shows},
      {amounts.resale_credit}, {amounts.total})
    returning *, 0.00 as credited
    """))

  _ = tx.insert_all(
    operator.invoice_lines(),
    lines.map(line => NewLine { invoice_id: invoice.id.value, operator_id: operator.id, line }),
  )

  Created(invoice)
}

fn unbilled_blocks(edit tx: Tx, operator: Locked, period: Period) -> List<Block> {
  calendar.check_span(period.first_night, period.last_night)
  error.check(period.last_night < operator.today, "only past nights can be billed", "bad_dates")
  tx.all<Block>("""
    select * from {blocks.seen_by(operator.view)} block
    where night between {period.first_night} and {period.last_night} and not is_invoiced
    order by night, room_type
    """)
}

pub data Bill { lines: List<Line>, amounts: Totals }

spec fn unused_guarantees(block: Block) -> Int { max(block.allotment.guaranteed - block.stays, 0) }

spec fn credited_resales(block: Block) -> Int {
  min(block.allotment.resold, unused_guarantees(block))
}

spec fn charged_no_shows(block: Block, missed: Tally) -> Int {
  if block.charge_no_shows { max(missed.of(block) - unused_guarantees(block), 0) } else { 0 }
}

// Whether the line bills this block's stays, the guaranteed rooms that are left after them, and the
// no-shows that are left after those.
spec fn Line.bills(self, block: Block, missed: Tally) -> Bool {
  @night == block.night
    and @room_type == block.room_type
    and @charge.price == block.price
    and @charge.guaranteed_stays == min(block.stays, block.allotment.guaranteed)
    and @charge.returnable_stays == max(block.stays - block.allotment.guaranteed, 0)
    and @charge.unused_guarantees == unused_guarantees(block)
    and @charge.resold == credited_resales(block)
    and @charge.no_shows == charged_no_shows(block, missed)
    and @charge.amount.units == owed_for(block, missed)
    and @credit_note_id is none
}

// The operator pays for its stays, or if it's more, for the guaranteed rooms that weren't resold.
// Each no-show that's charged adds a night.
spec fn owed_for(block: Block, missed: Tally) -> Int {
  rooms = max(block.stays, block.allotment.guaranteed - block.allotment.resold)
  block.price.units * (rooms + charged_no_shows(block, missed))
}

fn bill_for(unbilled: [Block], missed: Tally) -> Bill {
  claim fails
    == (unbilled.is_empty() or unbilled.any(block => block.stays < block.allotment.booked))

  // Each block has one line.
  claim if succeeds {
    result.lines.size == unbilled.size
      and every at, block in unbilled { result.lines[at].bills(block, missed) }
  }

  // The amounts are just what those blocks come to.
  claim if succeeds {
    result.amounts.for_stays.units == unbilled.sum(block => block.price.units * block.stays)
      and result.amounts.for_unused_guarantees.units
        == unbilled.sum(block => block.price.units * unused_guarantees(block))
      and result.amounts.for_no_shows.units
        == unbilled.sum(block => block.price.units * charged_no_shows(block, missed))
      and result.amounts.resale_credit.units
        == unbilled.sum(block => block.price.units * credited_resales(block))
      and result.amounts.total.units == unbilled.sum(block => owed_for(block, missed))
  }

  claim if succeeds {
    result.amounts.total.units
      == result.amounts.for_stays.units
        + result.amounts.for_unused_guarantees.units
        + result.amounts.for_no_shows.units
        - result.amounts.resale_credit.units
  }

  lines = unbilled.map(block => line_for(block, missed))
  if lines.is_empty() {
    fail error.conflict("no block is left to bill", "nothing_to_bill")
  }

  amounts = billing.totals(lines.map(line => line.charge))
  Bill { lines, amounts }
}

// An arrival that reception has yet to record would have its stay billed as an unused guarantee.
fn line_for(block: Block, missed: Tally) -> Line {
  claim fails == (block.stays < block.allotment.booked)
  claim if succeeds { result.bills(block, missed) and result.charge.adds_up() }

  if block.stays < block.allotment.booked {
    fail calendar.conflict_on(block.night, "guests are still expected", "guests_expected")
  }

  chargeable = if block.charge_no_shows { missed.of(block) } else { 0 }
  Line {
    night: block.night,
    room_type: block.room_type,
    charge: billing.charge(
      block.allotment.guaranteed, block.stays, chargeable, block.allotment.resold, block.price,
    ),
  }
}

// A no-show adds at most one night's price, and nothing where its block doesn't charge for them.
pub proof fn no_show_costs_a_night_at_most(block: Block, before: Tally, after: Tally) {
  require block.stays >= block.allotment.booked and after.of(block) == before.of(block) + 1

  claim 0
    <= line_for(block, after).charge.amount.units - line_for(block, before).charge.amount.units
    <= if block.charge_no_shows { block.price.units } else { 0 }
}

data Filter is http.Query { operator_id: Int? }

fn list_invoices(
  user: User,
  edit tx: Tx,
  filter: Filter,
  paging: owned.Wanted<500>,
) -> Page<Invoice> {
  var rows = seen_by(user)
  if filter.operator_id is some(id) { rows = rows.where("operator_id = {id}") }
  tx.page<Invoice>(rows, "id", paging.page())
}

pub fn find(user: User, edit tx: Tx, id: Int) -> Invoice {
  error.found(tx.find<Invoice>(seen_by(user), id))
}

fn list_lines(user: User, edit tx: Tx, id: Int, paging: owned.Wanted<500>) -> Page<Line> {
  invoice = find(user, edit tx, id)
  tx.page<Line>(
    user.invoice_lines().where("invoice_id = {invoice.id}"),
    "night, room_type",
    paging.page(),
  )
}
