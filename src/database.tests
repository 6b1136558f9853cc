// The database has to refuse what no route should ever ask of it.
import keys { KeyChecks }
import sql
import server/scenarios
import server/test_db
import ./scenes {
  Deal, check_in, date_of, manager, move_up, new_operator, open_hotel, party, skip_to, test_keys,
  with_server,
}

with scenarios
with Keys, KeyChecks = test_keys()

// Returns why the database refused the statement, or none if it's committed.
fn objection_to(statement: Sql) -> Text? {
  with db.Pool = db.new_pool(), db.Db = test_db.of_scene() {
    db.transaction(tx => tx.execute(db.unchecked(statement))) catch e {
      return e.operator_message()
    }
  }

  none
}

fn breaks(rule: Str, statement: Sql) -> Bool {
  objection_to(statement) is some(message) and message.contains(rule)
}

test "the database refuses to overfill a block, to bill a night twice or to alter a bill" {
  with_server(() => {
    sun = open_hotel()
    _ = (sun.contract(Deal {}), sun.contract(Deal { room_type: "SEA" }))
    booking = sun.book(party("a"))
    skip_to(12)
    _ = (check_in(manager(), booking, 10), sun.resell("walk-in", 10, 10), sun.bill(10, 11))

    expect breaks(
      "block_holds_guests_and_resales",
      "update block set guaranteed = 0, returned = 2 where night = '2027-03-12'",
    )
    expect breaks(
      "night_counted_once",
      """
        insert into room_night (operator_id, night, room_type, booking_id)
        values (1, '2027-03-12', 'SEA', 1)
        """,
    )
    expect breaks("line_by_invoice", "insert into invoice_line select * from invoice_line")
    expect breaks("billed_once", ForgedInvoice {}.statement())
    expect breaks("uncredited_line_bills_its_block", "delete from room_night where is_stay")
    expect breaks("uncredited_line_bills_its_block", "delete from resale")
    expect breaks("uncredited_line_bills_its_block", "update block set price = 1")
    expect breaks("uncredited_line_bills_its_block", "update block set guaranteed = 3")
    expect breaks(
      "invoice_adds_up",
      "insert into invoice_line values (1, 1, '2027-03-12', 'STD', 100, 1, 0, 1, 0, 200)",
    )
    expect breaks("invoice_is_final", "update invoice set currency = 'TRY'")
    expect breaks("line_is_credited_once_as_billed", "update invoice_line set price = price")
    expect breaks("line_is_kept", "with lines as (delete from invoice_line) delete from invoice")
  })
}

test "the database refuses a resale of a room that isn't guaranteed" {
  with_server(() => {
    sun = open_hotel()
    _ = (sun.contract(Deal { guaranteed: 1 }), sun.resell("a", 10, 10), sun.resell("b", 11, 11))

    expect breaks("block_holds_guests_and_resales", "update block set guaranteed = 0")
    expect breaks("block_holds_guests_and_resales", "update room_night set night = '2027-03-10'")
  })
}

// An invoice whose one line is for the 10th, at 100 a room. As it stands, it's right for a stay in
// one of two guaranteed rooms.
data ForgedInvoice {
  operator_id: Int = 1,
  first_night: Int = 1,
  last_night: Int = 10,
  for_stays: Int = 100,
  for_unused_guarantees: Int = 100,
  for_no_shows: Int = 0,
  resale_credit: Int = 0,
  total: Int = 200,  // This is the line's amount too.

  // The rest of the line.
  room_type: Text = "STD",
  guaranteed_stays: Int = 1,
  returnable_stays: Int = 0,
  unused_guarantees: Int = 1,
  no_shows: Int = 0,
}

fn ForgedInvoice.statement(self) -> Sql {
  """
    with added as (
      insert into invoice (operator_id, first_night, last_night, issued_on, currency,
        for_stays, for_unused_guarantees, for_no_shows, resale_credit, total)
      values ({@operator_id}, {date_of(@first_night)}, {date_of(@last_night)}, '2027-03-20', 'EUR',
        {@for_stays}, {@for_unused_guarantees}, {@for_no_shows}, {@resale_credit}, {@total})
      returning id)
    insert into invoice_line (invoice_id, operator_id, night, room_type, price,
      guaranteed_stays, returnable_stays, unused_guarantees, resold, no_shows, amount)
    select id, 1, '2027-03-10', {@room_type}, 100,
      {@guaranteed_stays}, {@returnable_stays}, {@unused_guarantees}, 0, {@no_shows}, {@total}
    from added
    """
}

test "the database refuses an invoice that's wrong, even if its total adds up" {
  with_server(() => {
    (sun, sea) = (open_hotel(), new_operator("Sea"))
    _ = sun.contract(Deal {})
    booking = sun.book(party("a", 10, 11))
    skip_to(12)
    _ = check_in(manager(), booking, 10)

    overbilled = ForgedInvoice { for_unused_guarantees: 200, total: 300 }
    underbilled = ForgedInvoice { for_unused_guarantees: 0, total: 100, unused_guarantees: 0 }
    for (rule, forged) in [
      ("amount_is_priced", overbilled),
      // The stay is billed in a returnable room, and its guaranteed one as unused.
      (
        "guarantees_come_first",
        ForgedInvoice {
          ..copy overbilled,
          guaranteed_stays: 0,
          returnable_stays: 1,
          unused_guarantees: 2,
        },
      ),
      (
        "counts_are_not_negative",
        ForgedInvoice { ..underbilled, guaranteed_stays: 2, returnable_stays: -1 },
      ),
      ("invoice_parts_match_its_lines", ForgedInvoice { for_stays: 200, for_unused_guarantees: 0 }),
      (
        "invoice_parts_match_its_lines",
        ForgedInvoice { for_unused_guarantees: 200, resale_credit: 100 },
      ),
      ("line_belongs_to_its_invoice", ForgedInvoice { operator_id: sea.id }),
      ("line_belongs_to_its_invoice", ForgedInvoice { last_night: 9 }),
    ] {
      expect breaks(rule, forged.statement())
    }

    expect objection_to(ForgedInvoice {}.statement()) is none
  })
}

// A credit note for the first invoice's line for the 10th. As it stands, it's right.
data ForgedCredit {
  invoice_id: Int = 1,
  operator_id: Int = 1,
  for_stays: Int = 0,
  for_unused_guarantees: Int = 200,
  resale_credit: Int = 0,
  total: Int = 200,
  night: Int = 10,
  change: Sql = "price = price",
}

fn ForgedCredit.statement(self) -> Sql {
  """
    with added as (
      insert into credit_note (invoice_id, operator_id, issued_on, currency, reason,
        for_stays, for_unused_guarantees, resale_credit, total)
      values ({@invoice_id}, {@operator_id}, '2027-03-20', 'EUR', 'Wrong',
        {@for_stays}, {@for_unused_guarantees}, {@resale_credit}, {@total})
      returning id)
    update invoice_line set credit_note_id = (select id from added), {@change}
    where invoice_id = 1 and night = {date_of(@night)}
    """
}

// The first is for the 10th and the 11th, and the second for the 12th. Each line is for 200.00.
fn with_two_invoices(scene: fn()) {
  with_server(() => {
    sun = open_hotel()
    _ = sun.contract(Deal {})
    skip_to(13)
    _ = (sun.bill(10, 11), sun.bill(12, 12))
    scene()
  })
}

test "the database refuses a credit note that isn't for its own invoice's lines, as billed" {
  with_two_invoices(() => {
    for (rule, forged) in [
      ("credited_on_its_own_invoice", ForgedCredit { invoice_id: 2 }),
      ("credited_on_its_own_invoice", ForgedCredit { operator_id: new_operator("Sea").id }),
      ("credit_note_matches_its_lines", ForgedCredit { for_stays: 1 }),
      ("credit_note_matches_its_lines", ForgedCredit { for_unused_guarantees: 201 }),
      ("credit_note_matches_its_lines", ForgedCredit { resale_credit: 1 }),
      ("credit_note_matches_its_lines", ForgedCredit { total: 201 }),
      (
        "credit_note_matches_its_lines",
        ForgedCredit { for_unused_guarantees: 0, total: 0, night: 9 },
      ),
      (
        "line_is_credited_once_as_billed",
        ForgedCredit { change: "price = 200, unused_guarantees = 1" },
      ),
    ] {
      expect breaks(rule, forged.statement())
    }

    expect objection_to(ForgedCredit {}.statement()) is none
  })
}

test "the database keeps a credit for good, and lets only the credited block change" {
  with_two_invoices(() => {
    expect objection_to(ForgedCredit {}.statement()) is none

    // Crediting the line again leaves the first credit note with none, unless it's given another.
    expect breaks("credit_note_matches_its_lines", ForgedCredit {}.statement())
    expect breaks(
      "line_is_credited_once_as_billed",
      """
        with added as (
          insert into credit_note values (9, 1, 1, '2027-03-20', 'EUR', 'Again', 0, 200, 0, 200))
        update invoice_line set credit_note_id = case when credit_note_id = 1 then 9 else 1 end
        where invoice_id = 1
        """,
    )

    expect breaks("credit_note_is_final", "update credit_note set reason = 'Right'")
    expect breaks("credited_on_its_own_invoice", "delete from credit_note")
    expect breaks(
      "line_is_credited_once_as_billed",
      """
        with undone as (update invoice_line set credit_note_id = null where credit_note_id = 1)
        delete from credit_note
        """,
    )

    expect objection_to("update block set price = 1 where night = '2027-03-10'") is none
    expect breaks(
      "uncredited_line_bills_its_block",
      "update block set price = 1 where night = '2027-03-11'",
    )
  })
}

test "the database refuses a booking that isn't counted as it stands" {
  with_server(() => {
    (sun, sea) = (open_hotel(), new_operator("Sea"))
    _ = (sun.contract(Deal {}), sun.contract(Deal { room_type: "SEA" }), sea.contract(Deal {}))
    booking = sun.book(party("a"))
    _ = move_up(manager(), booking, "SEA", "operator", 11, 11)
    _ = move_up(manager(), booking, "SUITE", "hotel", 10)

    changes: List<Sql> = [
      "status = 'canceled'",
      "status = 'arrived', arrived_on = arrival",
      "departure = departure + 1",
      "arrival = arrival + 1, departure = departure + 1",
      "arrival = arrival - 1, departure = departure - 1",
      "operator_id = {sea.id}",
      "room_type = 'SEA'",
      "upgrades = '[]'",
      "upgrades = replace(upgrades::text, 'hotel', 'operator')::jsonb",
      "upgrades = replace(upgrades::text, 'operator', 'hotel')::jsonb",
    ]

    for change in changes {
      expect breaks("booking_is_counted", "update booking set {change}")
    }

    expect breaks(
      "booking_is_counted",
      """
        insert into booking (operator_id, reference, guests, room_type, arrival, departure, status)
        select operator_id, 'b', guests, room_type, arrival, departure, status from booking
        """,
    )

    expect objection_to("update booking set upgrades = upgrades - 1") is none
  })
}

// It's right for two no-shows and one unused guarantee.
const no_show_invoice = ForgedInvoice {
  first_night: 10,
  for_stays: 0,
  for_no_shows: 100,
  room_type: "SEA",
  guaranteed_stays: 0,
  no_shows: 1,
}

// Both are in SEA on the 10th: "a" as it was booked, and "b" by the operator's upgrade.
fn with_two_no_shows(scene: fn()) {
  with_server(() => {
    sun = open_hotel()
    _ = sun.contract(Deal {})
    _ = sun.contract(Deal { room_type: "SEA", guaranteed: 1, charge_no_shows: true })
    missing = [sun.book(party("a", room_type: "SEA")), sun.book(party("b"))]
    _ = move_up(manager(), missing[1], "SEA", "operator", 10)
    skip_to(11)
    for booking in missing { _ = manager().post("{booking}/no-show", "") }
    scene()
  })
}

test "the database refuses a wrong charge for no-shows" {
  with_two_no_shows(() => {
    miscounted = "uncredited_line_bills_its_block"
    for (rule, forged) in [
      (miscounted, ForgedInvoice { ..no_show_invoice, no_shows: 0, for_no_shows: 0, total: 100 }),
      (miscounted, ForgedInvoice { ..no_show_invoice, no_shows: 2, for_no_shows: 200, total: 300 }),
      ("amount_is_priced", ForgedInvoice { ..no_show_invoice, for_no_shows: 200, total: 300 }),
      ("invoice_parts_add_up", ForgedInvoice { ..no_show_invoice, for_no_shows: 0 }),
    ] {
      expect breaks(rule, forged.statement())
    }

    expect objection_to(no_show_invoice.statement()) is none
  })
}

test "the database keeps no-shows as they were billed" {
  with_two_no_shows(() => {
    expect objection_to(no_show_invoice.statement()) is none
    changes: List<Sql> = [
      "update block set charge_no_shows = false",
      "update booking set status = 'canceled' where reference = 'a'",
      "update booking set arrival = arrival + 1",
      "update booking set upgrades = replace(upgrades::text, 'operator', 'hotel')::jsonb",
      "update booking set upgrades = replace(upgrades::text, '03-10', '03-11')::jsonb",
      "delete from booking",
    ]

    for change in changes { expect breaks("uncredited_line_bills_its_block", change) }

    without_no_shows = ForgedCredit { for_unused_guarantees: 100 }
    expect breaks("credit_note_parts_add_up", without_no_shows.statement())
  })
}

test "the database keeps a line's no-shows as it's credited, even at a price of zero" {
  with_server(() => {
    sun = open_hotel()
    _ = sun.contract(Deal { price: 0 })
    skip_to(11)
    _ = sun.bill(10, 10)
    forged = ForgedCredit { for_unused_guarantees: 0, total: 0, change: "no_shows = 1" }
    expect breaks("line_is_credited_once_as_billed", forged.statement())
  })
}

fn booking_by_hand(reference: Str) -> Sql {
  """
    insert into booking (operator_id, reference, guests, room_type, arrival, departure, status)
    values (1, {reference}, array['Anna'], 'STD', '2027-03-10', '2027-03-13', 'canceled')
    """
}

test "the database refuses a new reference that's similar to another of its operator's" {
  with_server(() => {
    _ = open_hotel()
    for reference in ["ST-1", "ST 1"] { expect objection_to(booking_by_hand(reference)) is none }
    for reference in ["st-1", " ST-1 "] {
      expect breaks("new_reference_is_not_similar", booking_by_hand(reference))
    }
  })
}
