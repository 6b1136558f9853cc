// The database has to refuse what no route should ever ask of it.
import keys { KeyChecks }
import sql
import server/scenarios
import server/test_db
import ./scenes { Deal, check_in, manager, open_hotel, party, skip_to, test_keys, with_server }

with scenarios
with Keys, KeyChecks = test_keys()

fn breaks(rule: Str, statement: Sql) -> Bool {
  with db.Pool = db.new_pool(), db.Db = test_db.of_scene() {
    db.transaction(tx => tx.execute(db.unchecked(statement))) catch e {
      return e.operator_message().contains(rule)
    }
  }

  false
}

test "the database refuses to overfill a block, to bill a night twice or to alter a bill" {
  with_server(() => {
    sun = open_hotel()
    _ = (sun.contract(Deal {}), sun.contract(Deal { room_type: "SEA" }))
    booking = sun.book(party("a"))
    skip_to(12)
    _ = (check_in(manager(), booking, 10), sun.resell("walk-in", 10, 10), sun.bill(10, 11))

    expect breaks(
      "block_holds_guests_and_resales",
      "update block set guaranteed = 0, returned = 2 where night = '2027-03-12'",
    )
    expect breaks(
      "night_counted_once",
      """
        insert into room_night (operator_id, night, room_type, booking_id)
        values (1, '2027-03-12', 'SEA', 1)
        """,
    )
    expect breaks("billed_once", "insert into invoice_line select * from invoice_line")
    expect breaks("line_matches_its_block", "delete from room_night where is_stay")
    expect breaks("line_matches_its_block", "delete from resale")
    expect breaks("line_matches_its_block", "update block set price = 1")
    expect breaks("line_matches_its_block", "update block set guaranteed = 3")
    expect breaks(
      "invoice_adds_up",
      "insert into invoice_line values (1, 1, '2027-03-12', 'STD', 100, 1, 0, 1, 0, 200)",
    )
    expect breaks("invoice_is_final", "update invoice set currency = 'TRY'")
    expect breaks("line_is_final", "update invoice_line set price = price")
    expect breaks("line_is_kept", "with lines as (delete from invoice_line) delete from invoice")
  })
}

test "the database refuses a resale of a room that isn't guaranteed" {
  with_server(() => {
    sun = open_hotel()
    _ = (sun.contract(Deal { guaranteed: 1 }), sun.resell("a", 10, 10), sun.resell("b", 11, 11))

    expect breaks("block_holds_guests_and_resales", "update block set guaranteed = 0")
    expect breaks("block_holds_guests_and_resales", "update room_night set night = '2027-03-10'")
  })
}
