import keys { KeyChecks }
import tasks
import server/scenarios { TestClient }
import ./billing { Charge, Money }
import ./scenes {
  Deal, Listed, TestOperator, amounts, august, check_in, credit, july, july_deal, july_party,
  lines_at, move_up, new_operator, party, refusal, skip_to, test_keys, total_of,
  with_database_before, with_july_booking,
}

with scenarios
with Keys, KeyChecks = test_keys()

const charging = july_deal(charge_no_shows: true)

// As `with_july_booking`, but on 10 July, once reception has recorded that A is a no-show.
fn with_no_show(deal: Deal, scene: fn(TestOperator, TestClient, Str)) {
  with_july_booking(deal, (sun, desk, a) => {
    skip_to(july(10))
    give_up_on(desk, a)
    scene(sun, desk, a)
  })
}

fn give_up_on(desk: TestClient, booking: Str) {
  expect desk.post("{booking}/no-show", "").status() == 200
}

// Each night has its SEA line first, and then its STD one.
fn no_shows_at(path: Str) -> List<Int> { lines_at(path).map(line => line.charge.no_shows) }

// ## What's charged

test "a no-show frees all of its rooms, and is charged for its first night" {
  with_no_show(charging, (sun, _, _) => {
    for day in 10..=12 {
      expect sun.rooms(july(day), "released") == 3
      expect sun.rooms(july(day), "booked_returnable") == 0
    }

    expect amounts(sun.bill_july()) == [0, 0, 100, 0, 100]
    expect no_shows_at("/invoices/1") == [0, 1, 0, 0, 0, 0]
    expect lines_at("/invoices/1")[1].charge
      is Charge { guaranteed_stays: 0, returnable_stays: 0, .. }
    expect lines_at("/invoices/1")[1].charge.amount == 100
  })
}

test "a no-show is free where the contract doesn't charge for it" {
  with_no_show(july_deal(charge_no_shows: none), (sun, _, _) => {
    expect sun.block(july(10)).json_at("items.0.charge_no_shows") == "false"
    expect total_of(sun.bill_july()) == "0.00"
  })
}

test "a no-show is charged by its own block's terms, as they are when it's billed" {
  with_no_show(charging, (sun, _, _) => {
    (terms, charged): (Deal, Money) = each(
      (Deal { ..july_deal(charge_no_shows: none), price: 120 }, 120),
      (Deal { ..july_deal(charge_no_shows: false), last: july(10) }, 0),
      (Deal { ..july_deal(charge_no_shows: false), first: july(11) }, 100),
    )

    expect sun.amend(terms).status() == 200
    expect amounts(sun.bill_july()) == [0, 0, charged, 0, charged]
  })
}

test "unused guarantees cover no-shows first" {
  with_july_booking(july_deal(guaranteed: 2, charge_no_shows: true), (sun, desk, a) => {
    missing = ["B", "C"][..each(1, 2)].map(reference => sun.book(july_party(reference)))
    skip_to(july(10))
    _ = check_in(desk, a, july(10))
    for booking in missing { give_up_on(desk, booking) }
    if missing.size == 1 {
      expect amounts(sun.bill_july()) == [300, 300, 0, 0, 600]
    } else {
      expect amounts(sun.bill_july()) == [300, 300, 100, 0, 700]
      charge = lines_at("/invoices/1")[1].charge
      expect charge is Charge { guaranteed_stays: 1, unused_guarantees: 1, no_shows: 1, .. }
      expect charge.amount == 300
    }
  })
}

test "a no-show's guaranteed room costs nothing once the hotel has resold it" {
  with_no_show(july_deal(guaranteed: 1, charge_no_shows: true), (sun, _, _) => {
    expect sun.resell("walk-in", july(10), july(12)).status() == 201
    expect amounts(sun.bill_july()) == [0, 300, 0, 300, 0]
  })
}

test "a returnable room is charged for each no-show, though it then goes to other guests" {
  one_room = Deal { ..charging, returnable: 1, release_days: 0 }
  with_no_show(one_room, (sun, desk, _) => {
    give_up_on(desk, sun.book(party("B", july(10), july(11))))
    _ = check_in(desk, sun.book(party("C", july(10), july(11))), july(10))
    expect amounts(sun.bill_july()) == [100, 0, 200, 0, 300]
  })
}

test "an upgraded no-show is charged in the type that the operator pays for on its first night" {
  with_july_booking(charging, (sun, desk, a) => {
    _ = sun.amend(july_deal("SEA", rooms: 1))
    b = sun.book(july_party("B"))
    from = each(10, 11)
    expect move_up(desk, a, "SEA", "hotel", july(10)).status() == 200
    expect move_up(desk, b, "SEA", "operator", july(from)).status() == 200
    skip_to(july(10))
    for booking in [a, b] { give_up_on(desk, booking) }

    if from == 10 {
      expect amounts(sun.bill_july()) == [0, 0, 250, 0, 250]
      expect no_shows_at("/invoices/1") == [1, 1, 0, 0, 0, 0]
    } else {
      expect amounts(sun.bill_july()) == [0, 0, 200, 0, 200]
    }
  })
}

test "a booking that's no longer a no-show isn't charged, and nor is a late cancellation" {
  with_july_booking(charging, (sun, desk, a) => {
    (_, c) = (sun.book(july_party("B")), sun.book(july_party("C")))
    skip_to(july(9))
    expect sun.send([], ["B"]).status() == 200
    skip_to(july(10))
    for booking in [a, c] { give_up_on(desk, booking) }
    skip_to(july(11))
    expect check_in(desk, a, july(11)).status() == 200
    skip_to(july(20))
    expect sun.through(desk).send([], ["C"]).status() == 200
    expect amounts(sun.bill_july()) == [200, 0, 0, 0, 200]
  })
}

test "an operator isn't charged for another's no-show" {
  with_no_show(charging, (_, _, _) => {
    sea = new_operator("Sea")
    _ = sea.contract(charging)
    expect total_of(sea.bill_july()) == "0.00"
  })
}

test "a no-show that was charged by mistake is credited, and billed again as a stay" {
  with_no_show(charging, (sun, desk, a) => {
    expect total_of(sun.bill_july()) == "100.00"
    expect amounts(credit(1)) == [0, 0, 100, 0, 100]
    expect check_in(desk, a, july(10)).status() == 200
    expect amounts(sun.bill_july()) == [300, 0, 0, 0, 300]
    for path in ["/invoices/1", "/credit-notes/1"] {
      expect no_shows_at(path) == [0, 1, 0, 0, 0, 0]
    }

    expect sun.statement() == [400, 100, 300, 0]
  })
}

// ## Who may change the charge

test "an operator can't cancel or move a no-show that's charged for a past night" {
  with_no_show(charging, (sun, _, _) => {
    _ = sun.contract(Deal { first: july(25), last: july(27), guaranteed: 0 })
    skip_to(july(11), "00:00")
    if each(false, true) { expect sun.bill(july(10), july(10)).status() == 201 }

    for reply in [
      sun.send([], ["A"]),
      sun.send([party("A", july(25), july(28))]),
      sun.send([party("no block", july(20), july(21))], ["A"]),
    ] {
      expect refusal(reply) == "409 past_night" and reply.text_at("field") == "A"
    }

    expect sun.send([july_party("A")]).text_at("items.0.status") == "no_show"
    _ = sun.bill_july()
    expect sun.statement() == [100, 0, 100, 0]
  })
}

test "an operator can only rename a no-show, even on the day" {
  with_no_show(Deal { ..charging, last: july(31) }, (sun, _, _) => {
    for reply in [
      sun.send([], ["A"]),
      sun.send([party("A", july(25), july(28))]),
      sun.send([party("A", july(10), july(12))]),
      sun.send([party("A", july(10), july(13), "SEA")]),
    ] {
      expect refusal(reply) == "409 past_night" and reply.text_at("field") == "A"
    }

    renamed = sun.send([Listed { ..july_party("A"), guests: ["Ayşe"] }])
    expect renamed.text_at("items.0.guests.0") == "Ayşe"
    expect renamed.text_at("items.0.status") == "no_show"
    expect total_of(sun.bill_july()) == "100.00"
  })
}

test "on the day, reception may cancel a no-show, and an operator guests who are still expected" {
  with_july_booking(charging, (sun, desk, a) => {
    _ = sun.book(july_party("B"))
    skip_to(july(10))
    give_up_on(desk, a)
    expect sun.send([], ["B"]).status() == 200
    expect sun.through(desk).send([], ["A"]).status() == 200
    expect total_of(sun.bill_july()) == "0.00"
  })
}

test "an operator can't cancel a no-show that a guarantee covers, if its block charges for them" {
  charges = each(true, false)
  with_july_booking(july_deal(charge_no_shows: charges), (sun, desk, a) => {
    covered = Deal { ..july_deal(guaranteed: 1, charge_no_shows: charges), last: july(10) }
    expect sun.amend(covered).status() == 200
    skip_to(july(10))
    give_up_on(desk, a)
    skip_to(july(11))
    reply = sun.send([], ["A"])
    if charges { expect refusal(reply) == "409 past_night" } else { expect reply.status() == 200 }

    _ = check_in(desk, sun.through(desk).book(party("B", july(10), july(11))), july(10))
    expect total_of(sun.bill_july()) == if charges { "200.00" } else { "100.00" }
  })
}

test "an operator may cancel a no-show whose block doesn't charge for them" {
  with_no_show(july_deal(charge_no_shows: false), (sun, _, _) => {
    skip_to(july(each(10, 11)), "23:59")
    expect sun.send([], ["A"]).status() == 200
    expect amounts(sun.bill_july())[2] == 0
  })
}

test "an operator can't cancel a no-show whose guarantee another booking may need" {
  with_july_booking(july_deal(guaranteed: 1, charge_no_shows: true), (sun, desk, a) => {
    b = sun.book(july_party("B"))
    skip_to(july(10))
    give_up_on(desk, a)
    skip_to(july(11))
    expect refusal(sun.send([], ["A"])) == "409 past_night"

    give_up_on(desk, b)
    expect refusal(sun.send([], ["A"])) == "409 past_night"
    expect refusal(sun.send([], ["A", "B"])) == "409 past_night"
    expect sun.send([], ["B", "A"]).text_at("field") == "B"
    expect amounts(sun.bill_july()) == [0, 300, 100, 0, 400]
  })
}

test "a no-show that's on an invoice is waived or let in only once its line is credited" {
  with_no_show(charging, (sun, desk, a) => {
    skip_to(july(11))
    _ = sun.bill(july(10), july(10))
    for reply in [sun.through(desk).send([], ["A"]), check_in(desk, a, july(11))] {
      expect refusal(reply) == "409 already_invoiced" and reply.text_at("field") == "A"
    }

    expect credit(1, room_type: "STD").status() == 201
    expect check_in(desk, a, july(11)).status() == 200
    expect total_of(sun.bill_july()) == "200.00" and sun.statement() == [300, 100, 200, 0]
  })
}

test "a closed block gains or loses a no-show only if that costs nothing" {
  (deal, is_free) = each(
    (charging, false),
    (july_deal(charge_no_shows: false), true),
    (july_deal(guaranteed: 1, charge_no_shows: true), true),
  )

  with_no_show(deal, (sun, desk, a) => {
    skip_to(july(11))
    _ = (check_in(desk, a, july(11)), sun.bill(july(10), july(10)))
    undone = desk.delete("{a}/arrival?no_show=true")
    if is_free {
      expect undone.status() == 200 and check_in(desk, a, july(11)).status() == 200
    } else {
      expect refusal(undone) == "409 already_invoiced"
    }
  })
}

test "undoing an upgrade moves a no-show's charge, unless either block is closed" {
  with_july_booking(charging, (sun, desk, a) => {
    _ = move_up(desk, a, "SEA", "operator", july(10))
    skip_to(july(10))
    give_up_on(desk, a)
    expect total_of(sun.bill_july()) == "150.00"

    expect credit(1, room_type: each("STD", "SEA")).status() == 201
    expect refusal(desk.post("{a}/upgrades/undo", "")) == "409 already_invoiced"
    expect credit(1).status() == 201
    expect desk.post("{a}/upgrades/undo", "").status() == 200
    expect amounts(sun.bill_july()) == [0, 0, 100, 0, 100]
  })
}

test "a waiver that races an invoice is either left off it or refused" {
  with_no_show(charging, (sun, desk, _) => {
    skip_to(august(1))
    simulate(only: [], () => {
      (invoice, waiver) = tasks.all(() => sun.bill_july(), () => sun.through(desk).send([], ["A"]))
      is_waived = waiver.status() == 200
      expect is_waived or refusal(waiver) == "409 already_invoiced"
      expect total_of(invoice) == if is_waived { "0.00" } else { "100.00" }
    })
  })
}

test "of a no-show and an operator's cancellation that come at once, only one is taken" {
  with_july_booking(charging, (sun, desk, a) => {
    skip_to(july(10))
    simulate(only: [], () => {
      (missed, canceled) = tasks.all(() => desk.post("{a}/no-show", ""), () => sun.send([], ["A"]))
      expect [missed.status(), canceled.status()].sorted() == [200, 409]
      expect desk.get(a).text_at("status")
        == if missed.status() == 200 { "no_show" } else { "canceled" }
    })
  })
}

// ## Earlier data

// A is a no-show, and July is invoiced. The lines for its guaranteed SEA room are credited.
const earlier_rows: Sql = """
  with room_types as (insert into room_type values ('STD', 'Standard', 0), ('SEA', 'Sea view', 1)),
    operators as (insert into tour_operator (name, currency) values ('Sun', 'EUR')),
    blocks as (
      insert into block (operator_id, room_type, night, price, guaranteed, returnable, cutoff)
      select 1, code, date '2027-07-10' + day, price, guaranteed, returnable, date '2027-07-03' + day
      from generate_series(0, 2) day,
        (values ('STD', 100, 0, 3), ('SEA', 150, 1, 0)) terms (code, price, guaranteed, returnable)
      returning *),
    bookings as (
      insert into booking values
        (default, 1, 'A', array['Guest A'], 'STD', '2027-07-10', '2027-07-13', 'no_show')),
    invoices as (
      insert into invoice values
        (default, 1, '2027-07-01', '2027-07-31', '2027-08-01', 'EUR', 0, 450, 0, 450)),
    credit_notes as (
      insert into credit_note values (default, 1, 1, '2027-08-01', 'EUR', 'Disputed', 0, 450, 0, 450))
  insert into invoice_line
  select 1, 1, night, room_type, price, 0, 0, guaranteed, 0, price * guaranteed,
    case when room_type = 'SEA' then 1 end
  from blocks
  """

test "earlier bills show no no-shows, and an earlier no-show is only charged under new terms" {
  with_database_before(:no_show_charges, earlier_rows, sun => {
    skip_to(august(1))
    expect sun.client.get("{sun.path}/blocks").body.count(`"charge_no_shows":false`) == 6
    for (path, lines) in [("/invoices/1", 6), ("/credit-notes/1", 3)] {
      expect amounts(sun.client.get(path)) == [0, 450, 0, 0, 450]
      expect sun.client.get(path).json_at("amounts.for_no_shows") == "0.00"
      expect no_shows_at(path) == List.filled(lines, 0)
    }

    expect credit(1).status() == 201 and sun.amend(charging).status() == 200
    expect amounts(sun.bill_july()) == [0, 450, 100, 0, 550]
  })
}
