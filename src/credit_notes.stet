// A credit note takes back lines of one invoice, whole and as they were billed. That opens their
// blocks, which can then be corrected and billed again.
import error
import json { Json }
import sql { Row }
import time { Date }
import server/db { Page, Tx }
import server/http { Created }
import server/owned
import server/row
import server/row_ids { Id }
import server/verbs { Verbs }
import ./access { CreditNotes, Locked, Manager, User }
import ./billing { Bill, Line, Selection, Totals }
import ./calendar
import ./inputs { NoQuery }
import ./invoices
import ./room_types { Code }

pub fn add_routes(edit router: access.Router) {
  router.change("POST /invoices/:id/credit-notes", issue)
  router.query("GET /credit-notes", list_credit_notes)
  router.query("GET /credit-notes/:id", find)
  router.query("GET /credit-notes/:id/lines", list_lines)
}

type Reason = Text
  where 1 <= it.char_count() <= 200 and not it.is_blank(),
    "must be 1 to 200 characters, and not only spaces"

data NewCreditNote is Json {
  reason: Reason,
  first_night: Date?,
  last_night: Date?,
  room_type: Code?,
}

data CreditNote is Json, Row {
  id: Id<CreditNotes>,
  invoice_id: Int,
  operator_id: Int,
  issued_on: Date,
  currency: Text,
  reason: Text,
  amounts: Totals,
}

fn issue(
  manager: Manager,
  edit tx: Tx,
  id: Int,
  new: NewCreditNote,
  _: NoQuery,
) -> Created<CreditNote> {
  invoice = invoices.find(manager.user, edit tx, id)
  if new.first_night is some(first) and new.last_night is some(last) {
    calendar.check_span(first, last)
  }

  operator = manager.user.lock(edit tx, invoice.operator_id)
  billed = tx.all<Line>("select * from {operator.invoice_lines()} where invoice_id = {id}")
  wanted = Selection {
    first_night: new.first_night,
    last_night: new.last_night,
    room_type: new.room_type,
  }

  Bill { lines, amounts } = billing.credit_for(billed, wanted)
  note = row.required(tx.execute_one<CreditNote>("""
    insert into {operator.credit_notes()} (invoice_id, operator_id, issued_on, currency, reason,
      for_stays, for_unused_guarantees, for_no_shows, resale_credit, total)
    values ({id}, {operator.id}, {operator.today}, {invoice.currency}, {new.reason},
      {amounts.for_stays}, {amounts.for_unused_guarantees}, {amounts.for_no_shows},
      {amounts.resale_credit}, {amounts.total})
    returning *
    """))

  mark_credited(edit tx, operator, note, lines)
  Created(note)
}

fn mark_credited(edit tx: Tx, operator: Locked, note: CreditNote, lines: [Line]) {
  for room_type, of_type in lines.group_by(line => line.room_type) {
    tx.must_change("""
      update {operator.invoice_lines()} set credit_note_id = {note.id}
      where invoice_id = {note.invoice_id} and room_type = {room_type}
        and night = any({of_type.map(line => line.night)}::date[])
      """)
  }
}

data Filter is http.Query { operator_id: Int?, invoice_id: Int? }

fn list_credit_notes(
  user: User,
  edit tx: Tx,
  filter: Filter,
  paging: owned.Wanted<500>,
) -> Page<CreditNote> {
  var rows = user.credit_notes()
  if filter.operator_id is some(id) { rows = rows.where("operator_id = {id}") }
  if filter.invoice_id is some(id) { rows = rows.where("invoice_id = {id}") }
  tx.page<CreditNote>(rows, "id", paging.page())
}

fn find(user: User, edit tx: Tx, id: Int) -> CreditNote {
  error.found(tx.find<CreditNote>(user.credit_notes(), id))
}

fn list_lines(user: User, edit tx: Tx, id: Int, paging: owned.Wanted<500>) -> Page<Line> {
  note = find(user, edit tx, id)
  invoices.page_of_lines(user, edit tx, "credit_note_id = {note.id}", paging)
}
