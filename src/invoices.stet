// An invoice bills an operator's open blocks in a run of past nights. It has a line for each, which
// closes that block to changes and to other invoices, until the line is credited.
import error
import json { Json }
import sql { Row }
import time { Date }
import server/db { Page, Tx }
import server/http { Created }
import server/owned
import server/row
import server/row_ids { Id }
import server/verbs { Verbs }
import ./access { InvoiceLines, Invoices, Locked, Manager, User }
import ./billing { Bill, Line, Money, Totals }
import ./blocks { Block }
import ./calendar
import ./inputs { NoQuery }
import ./no_shows
import ./operators

pub fn add_routes(edit router: access.Router) {
  router.change("POST /operators/:id/invoices", issue)
  router.query("GET /invoices", list_invoices)
  router.query("GET /invoices/:id", find)
  router.query("GET /invoices/:id/lines", list_lines)
}

data Period is Json { first_night: Date, last_night: Date }

pub data Invoice is Json, Row {
  id: Id<Invoices>,
  operator_id: Int,
  first_night: Date,
  last_night: Date,
  issued_on: Date,
  currency: Text,
  amounts: Totals,
  credited: Money,  // The sum of its credit notes' totals.
}

fn seen_by(user: User) -> sql.Rows<Invoice> {
  """
    select invoice.*, coalesce(
      (select sum(credit_note.total) from {user.credit_notes()} where invoice_id = invoice.id),
      0) as credited
    from {user.invoices()}
    """
}

data NewLine is Row { invoice_id: Int, operator_id: Int, line: Line }

fn issue(manager: Manager, edit tx: Tx, id: Int, period: Period, _: NoQuery) -> Created<Invoice> {
  operator = manager.user.lock(edit tx, id)
  unbilled = unbilled_blocks(edit tx, operator, period)
  Bill { lines, amounts } = billing.bill_for(unbilled, no_shows.find(edit tx, operator, unbilled))
  currency = operators.find(manager.user, edit tx, id).currency
  invoice = row.required(tx.execute_one<Invoice>("""
    insert into {operator.invoices()} (operator_id, first_night, last_night, issued_on, currency,
      for_stays, for_unused_guarantees, for_no_shows, resale_credit, total)
    values ({operator.id}, {period.first_night}, {period.last_night}, {operator.today}, {currency},
      {amounts.for_stays}, {amounts.for_unused_guarantees}, {amounts.for_no_shows},
      {amounts.resale_credit}, {amounts.total})
    returning *, 0.00 as credited
    """))

  _ = tx.insert_all(
    operator.invoice_lines(),
    lines.map(line => NewLine { invoice_id: invoice.id.value, operator_id: operator.id, line }),
  )

  Created(invoice)
}

fn unbilled_blocks(edit tx: Tx, operator: Locked, period: Period) -> List<Block> {
  calendar.check_span(period.first_night, period.last_night)
  error.check(period.last_night < operator.today, "only past nights can be billed", "bad_dates")
  tx.all<Block>("""
    select * from {blocks.seen_by(operator.view)} block
    where night between {period.first_night} and {period.last_night} and not is_invoiced
    order by night, room_type
    """)
}

data Filter is http.Query { operator_id: Int? }

fn list_invoices(
  user: User,
  edit tx: Tx,
  filter: Filter,
  paging: owned.Wanted<500>,
) -> Page<Invoice> {
  var rows = seen_by(user)
  if filter.operator_id is some(id) { rows = rows.where("operator_id = {id}") }
  tx.page<Invoice>(rows, "id", paging.page())
}

pub fn find(user: User, edit tx: Tx, id: Int) -> Invoice {
  error.found(tx.find<Invoice>(seen_by(user), id))
}

fn list_lines(user: User, edit tx: Tx, id: Int, paging: owned.Wanted<500>) -> Page<Line> {
  invoice = find(user, edit tx, id)
  page_of_lines(user, edit tx, "invoice_id = {invoice.id}", paging)
}

// An invoice and a credit note show their lines in the same order.
pub fn page_of_lines(
  user: User,
  edit tx: Tx,
  which: sql.Where<InvoiceLines>,
  paging: owned.Wanted<500>,
) -> Page<Line> {
  tx.page<Line>(user.invoice_lines().where(which), "night, room_type", paging.page())
}
