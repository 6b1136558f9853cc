import keys { KeyChecks }
import tasks
import server/scenarios { TestClient }
import ./scenes {
  Deal, TestOperator, check_in, check_out, move_up, new_operator, new_receptionist, open_hotel,
  party, refusal, skip_to, test_keys, total_of, with_server,
}

with scenarios
with Keys, KeyChecks = test_keys()

// Runs a scene on the 14th. Two STD rooms a night are guaranteed at 100. The guests of "a" came on
// the 10th and are booked until the 15th, and the other room was resold for the night of the 10th.
fn with_guests(scene: fn(TestOperator, TestClient, Str)) {
  with_server(() => {
    (sun, desk) = (open_hotel(), new_receptionist())
    _ = sun.contract(Deal {})
    booking = sun.book(party("a", 10, 15))
    skip_to(14)
    _ = (check_in(desk, booking, 10), sun.resell("walk-in", 10, 10))
    scene(sun, desk, booking)
  })
}

test "an invoice bills stays and unused guarantees, less resold rooms" {
  with_guests((sun, desk, booking) => {
    _ = check_out(desk, booking, 12)
    invoice = sun.bill(1, 12)
    expect invoice.status() == 201 and invoice.text_at("currency") == "EUR"
    expect invoice.json_at("amounts")
      == `{"for_stays":200.00,"for_unused_guarantees":400.00,"for_no_shows":0.00,`
        + `"resale_credit":100.00,"total":500.00}`

    lines = sun.client.get("/invoices/1/lines")
    expect [0, 1, 2].map(at => lines.int_at("items.{at}.charge.unused_guarantees")) == [1, 1, 2]
    expect sun.client.get("/invoices/1").body == invoice.body

    rival = new_operator("Sea").client
    for path in ["/invoices/1", "/invoices/1/lines", "{sun.path}/blocks", booking] {
      expect rival.get(path).status() == 404
    }

    expect rival.get("/invoices?operator_id={sun.id}").int_at("items.size") == 0
  })
}

test "an upgrade is at the booked type's price only if the hotel chose it" {
  with_guests((sun, desk, booking) => {
    _ = sun.amend(Deal { first: 14, guaranteed: 0 })
    _ = sun.contract(Deal { room_type: "SEA", guaranteed: 0, price: 150, release_days: 0 })
    (chosen_by, total) = each(("hotel", "100.00"), ("operator", "150.00"))
    expect move_up(desk, booking, "SEA", chosen_by, 14).status() == 200
    skip_to(15)
    expect total_of(sun.bill(14, 14)) == total
  })
}

test "a night is billed once it's past and nobody is still expected for it" {
  with_guests((sun, desk, _) => {
    expect refusal(sun.bill(10, 14)) == "400 bad_dates"
    missing = sun.through(desk).book(party("b", 12, 14))
    expect refusal(sun.bill(12, 13)) == "409 guests_expected"
    expect desk.get("/bookings?night=2027-03-11").int_at("items.size") == 1
    expect desk.get("/bookings?status=expected&night=2027-03-12").text_at("items.0.reference")
      == "b"

    _ = desk.post("{missing}/no-show", "")
    expect sun.bill(12, 13).json_at("amounts.for_unused_guarantees") == "200.00"
  })
}

test "no night is on two invoices, even if they overlap or are asked for at once" {
  with_guests((sun, _, _) => {
    expect tasks.map_index(3, _ => sun.bill(10, 12).status()).sorted() == [201, 409, 409]
    expect total_of(sun.bill(11, 13)) == "200.00"
    expect refusal(sun.bill(10, 13)) == "409 nothing_to_bill"
    expect sun.client.get("/invoices").int_at("items.size") == 2
  })
}

test "invoiced nights can't change, though the rest of a stay can" {
  with_guests((sun, desk, booking) => {
    _ = (sun.contract(Deal { room_type: "SEA" }), sun.bill(10, 12))
    for reply in [
      sun.through(desk).send([party("b", 12, 14)]),
      check_in(desk, booking, 11),
      check_out(desk, booking, 12),
      desk.delete("{booking}/arrival"),
      move_up(desk, booking, "SEA", "operator", 12),
      sun.resell("web", 12, 13),
      desk.delete("/resales/1"),
      sun.amend(Deal { price: 1 }),
    ] {
      expect refusal(reply) == "409 already_invoiced"
    }

    expect move_up(desk, booking, "SEA", "operator", 13).status() == 200
    expect check_out(desk, booking, 13).status() == 200
  })
}

test "a change that races an invoice is either on it or refused" {
  with_guests((sun, desk, _) => {
    // Each would take the invoice from 500.00 to this.
    (change, total) = each(("undo", "600.00"), ("resell", "400.00"), ("amend", "250.00"))
    simulate(only: [], () => {
      replies = tasks.map_index(2, at => match (at, change) {
        (0, _) => sun.bill(10, 12)
        (_, "undo") => desk.delete("/resales/1")
        (_, "resell") => sun.resell("web", 12, 12)
        else => sun.amend(Deal { price: 50 })
      })

      is_on_it = replies[1].status() < 300
      expect is_on_it or refusal(replies[1]) == "409 already_invoiced"
      expect total_of(replies[0]) == if is_on_it { total } else { "500.00" }
    })
  })
}

test "a no-show that's checked in by mistake isn't billed as a stay, even after an invoice" {
  with_server(() => {
    (sun, desk) = (open_hotel(), new_receptionist())
    _ = sun.contract(Deal {})
    booking = sun.book(party("a", 10, 15))
    skip_to(12)
    _ = (desk.post("{booking}/no-show", ""), sun.bill(10, 11), check_in(desk, booking, 12))

    expect refusal(desk.delete("{booking}/arrival")) == "409 already_invoiced"
    expect desk.delete("{booking}/arrival?no_show=true").status() == 200
    skip_to(15)
    expect sun.bill(12, 14).json_at("amounts.for_stays") == "0.00"
  })
}
