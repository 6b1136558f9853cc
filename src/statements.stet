// What an operator has been billed and credited for a run of nights, whenever that was done.
import json { Json }
import sql { Row }
import time { Date }
import server/db { Tx }
import server/http
import server/row
import server/verbs { Verbs }
import ./access { User }
import ./billing { Money }
import ./calendar
import ./operators

pub fn add_routes(edit router: access.Router) { router.query("GET /operators/:id/statement", show) }

data Period is http.Query { first_night: Date, last_night: Date }

data Statement is Json {
  currency: Text,
  invoiced: Money,
  credited: Money,
  net: Money,
  blocks_to_rebill: Int,  // Those that were credited and are still open.
}

data Sums is Row { invoiced: Money, credited: Money, blocks_to_rebill: Int }

fn show(user: User, edit tx: Tx, id: Int, period: Period) -> Statement {
  operator = operators.find(user, edit tx, id)
  calendar.check_span(period.first_night, period.last_night)
  Sums { invoiced, credited, blocks_to_rebill } = row.required(tx.one<Sums>("""
    select coalesce(sum(invoiced), 0) as invoiced, coalesce(sum(credited), 0) as credited,
      count(*) filter (where is_open) as blocks_to_rebill
    from (
      select sum(amount) as invoiced,
        sum(amount) filter (where credit_note_id is not null) as credited,
        bool_and(credit_note_id is not null) as is_open
      from {user.invoice_lines()}
      where operator_id = {operator.id} and night between {period.first_night} and {period.last_night}
      group by night, room_type) by_block
    """))

  Statement {
    currency: operator.currency,
    invoiced,
    credited,
    net: invoiced - credited,
    blocks_to_rebill,
  }
}
