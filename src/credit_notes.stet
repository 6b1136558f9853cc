// A credit note takes back lines of one invoice, whole and as they were billed. That opens their
// blocks, which can then be corrected and billed again.
import error
import json { Json }
import sql { Row }
import time { Date }
import server/db { Page, Tx }
import server/http { Created }
import server/owned
import server/row
import server/row_ids { Id }
import server/verbs { Verbs }
import ./access { CreditNotes, Locked, Manager, User }
import ./billing { Totals }
import ./calendar
import ./inputs { NoQuery }
import ./invoices { Bill, Line }
import ./room_types { Code }

pub fn add_routes(edit router: access.Router) {
  router.change("POST /invoices/:id/credit-notes", issue)
  router.query("GET /credit-notes", list_credit_notes)
  router.query("GET /credit-notes/:id", find)
  router.query("GET /credit-notes/:id/lines", list_lines)
}

type Reason = Text
  where 1 <= it.char_count() <= 200 and not it.is_blank(),
    "must be 1 to 200 characters, and not only spaces"

// A limit that's left out lets every line through.
data NewCreditNote is Json {
  reason: Reason,
  first_night: Date?,
  last_night: Date?,
  room_type: Code?,
}

data CreditNote is Json, Row {
  id: Id<CreditNotes>,
  invoice_id: Int,
  operator_id: Int,
  issued_on: Date,
  currency: Text,
  reason: Text,
  amounts: Totals,
}

fn issue(
  manager: Manager,
  edit tx: Tx,
  id: Int,
  new: NewCreditNote,
  _: NoQuery,
) -> Created<CreditNote> {
  invoice = invoices.find(manager.user, edit tx, id)
  if new.first_night is some(first) and new.last_night is some(last) {
    calendar.check_span(first, last)
  }

  operator = manager.user.lock(edit tx, invoice.operator_id)
  billed = tx.all<Line>("select * from {operator.invoice_lines()} where invoice_id = {id}")
  Bill { lines, amounts } = credit_for(billed, new)
  note = row.required(tx.execute_one<CreditNote>("""
    insert into {operator.credit_notes()} (invoice_id, operator_id, issued_on, currency, reason,
      for_stays, for_unused_guarantees, for_no_shows, resale_credit, total)
    values ({id}, {operator.id}, {operator.today}, {invoice.currency}, {new.reason},
      {amounts.for_stays}, {amounts.for_unused_guarantees}, {amounts.for_no_shows},
      {amounts.resale_credit}, {amounts.total})
    returning *
    """))

  mark_credited(edit tx, operator, note, lines)
  Created(note)
}

// This is for claims. It's written apart from `covers`, so that it can judge it.
spec fn NewCreditNote.takes(self, line: Line) -> Bool {
  line.credit_note_id is none
    and not (@first_night is some(first) and line.night < first)
    and not (@last_night is some(last) and line.night > last)
    and not (@room_type is some(code) and line.room_type != code)
}

// Returns the part of an invoice that's to be credited.
fn credit_for(billed: [Line], new: NewCreditNote) -> Bill {
  // It has each line that matches and isn't credited yet, just as it was billed.
  claim succeeds == billed.any(line => new.takes(line))
  claim if succeeds { result.lines == billed.filter(line => new.takes(line)) }

  // The hotel never gives back what it didn't bill, or what it has given back already.
  claim if succeeds {
    every line in result.lines { billed.has(line) and line.credit_note_id is none }
  }

  // The amounts are just what those lines come to.
  claim if succeeds {
    charges = result.lines.map(line => line.charge)
    result.amounts.for_stays.units == charges.sum(
      charge => charge.price.units * (charge.guaranteed_stays + charge.returnable_stays)
    )
      and result.amounts.for_unused_guarantees.units
        == charges.sum(charge => charge.price.units * charge.unused_guarantees)
      and result.amounts.for_no_shows.units
        == charges.sum(charge => charge.price.units * charge.no_shows)
      and result.amounts.resale_credit.units
        == charges.sum(charge => charge.price.units * charge.resold)
      and result.amounts.total.units == charges.sum(charge => charge.amount.units)
  }

  lines = billed.filter(line => line.credit_note_id is none and new.covers(line))
  if lines.is_empty() {
    fail error.conflict("no such line is left to credit", "nothing_to_credit")
  }

  amounts = billing.totals(lines.map(line => line.charge))
  Bill { lines, amounts }
}

fn NewCreditNote.covers(self, line: Line) -> Bool {
  (@first_night else line.night) <= line.night <= (@last_night else line.night)
    and (@room_type is none or @room_type == line.room_type)
}

fn mark_credited(edit tx: Tx, operator: Locked, note: CreditNote, lines: [Line]) {
  for room_type, of_type in lines.group_by(line => line.room_type) {
    tx.must_change("""
      update {operator.invoice_lines()} set credit_note_id = {note.id}
      where invoice_id = {note.invoice_id} and room_type = {room_type}
        and night = any({of_type.map(line => line.night)}::date[])
      """)
  }
}

data Filter is http.Query { operator_id: Int?, invoice_id: Int? }

fn list_credit_notes(
  user: User,
  edit tx: Tx,
  filter: Filter,
  paging: owned.Wanted<500>,
) -> Page<CreditNote> {
  var rows = user.credit_notes()
  if filter.operator_id is some(id) { rows = rows.where("operator_id = {id}") }
  if filter.invoice_id is some(id) { rows = rows.where("invoice_id = {id}") }
  tx.page<CreditNote>(rows, "id", paging.page())
}

fn find(user: User, edit tx: Tx, id: Int) -> CreditNote {
  error.found(tx.find<CreditNote>(user.credit_notes(), id))
}

fn list_lines(user: User, edit tx: Tx, id: Int, paging: owned.Wanted<500>) -> Page<Line> {
  note = find(user, edit tx, id)
  tx.page<Line>(
    user.invoice_lines().where("credit_note_id = {note.id}"),
    "night, room_type",
    paging.page(),
  )
}
