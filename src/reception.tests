import keys { KeyChecks }
import tasks
import server/scenarios { TestClient }
import ./scenes {
  Deal, TestOperator, check_in, check_out, new_receptionist, open_hotel, party, refusal, skip_to,
  test_keys, with_server,
}

with scenarios
with Keys, KeyChecks = test_keys()

// Runs a scene on the 11th, with a booking "a" for the nights of the 10th to the 12th.
fn with_booking(scene: fn(TestOperator, TestClient, Str)) {
  with_server(() => {
    (sun, desk) = (open_hotel(), new_receptionist())
    _ = sun.contract(Deal {})
    booking = sun.book(party("a"))
    skip_to(11)
    scene(sun, desk, booking)
  })
}

fn booked(operator: TestOperator) -> List<Int> {
  [10, 11, 12, 13].map(day => operator.rooms(day, "booked_guaranteed"))
}

test "a late arrival and an early departure free their nights, and can be corrected" {
  with_booking((sun, desk, booking) => {
    expect check_in(desk, booking, 11).text_at("status") == "arrived"
    expect booked(sun) == [0, 1, 1, 0]
    expect check_out(desk, booking, 12).text_at("left_on") == "2027-03-12"
    expect booked(sun) == [0, 1, 0, 0]

    expect check_out(desk, booking, 13).status() == 200 and booked(sun) == [0, 1, 1, 0]
    expect desk.delete("{booking}/arrival").text_at("status") == "expected"
    expect booked(sun) == [1, 1, 1, 0]
  })
}

test "only the hotel records a stay, and only on dates that fit it" {
  with_booking((sun, desk, booking) => {
    expect check_in(sun.client, booking, 10).status() == 403
    expect refusal(check_out(desk, booking, 12)) == "409 not_arrived"
    expect refusal(desk.post("{sun.book(party("b", 12, 13))}/no-show", "")) == "409 not_due"
    for day in [9, 12] {
      expect refusal(check_in(desk, booking, day)) == "400 bad_dates"
    }

    _ = check_in(desk, booking, 10)
    for day in [10, 14] {
      expect refusal(check_out(desk, booking, day)) == "400 bad_dates"
    }

    _ = check_out(desk, booking, 11)
    expect refusal(check_in(desk, booking, 11)) == "400 bad_dates"
    expect refusal(desk.post("{booking}/no-show", "")) == "409 already_arrived"
  })
}

test "a no-show frees its rooms until the guests turn up, even if its line is sent again" {
  with_booking((sun, desk, booking) => {
    expect desk.post("{booking}/no-show", "").text_at("status") == "no_show"
    expect sun.send([party("a")]).text_at("items.0.status") == "no_show"
    expect booked(sun) == [0, 0, 0, 0]
    expect check_in(desk, booking, 11).status() == 200 and booked(sun) == [0, 1, 1, 0]
  })
}

test "once guests have arrived, their operator can only extend the stay" {
  with_booking((sun, desk, booking) => {
    _ = check_in(desk, booking, 10)
    expect refusal(sun.send([], ["a"])) == "409 already_arrived"
    for line in [party("a", 10, 12), party("a", 11, 14), party("a", room_type: "SEA")] {
      expect refusal(sun.send([line])) == "409 already_arrived"
    }

    expect sun.send([party("a", 10, 14)]).text_at("items.0.status") == "arrived"
    expect booked(sun) == [1, 1, 1, 1]

    _ = check_out(desk, booking, 12)
    for departure in [12, 14] { expect sun.send([party("a", 10, departure)]).status() == 200 }
    expect refusal(sun.send([party("a", 10, 15)])) == "409 already_arrived"
    expect booked(sun) == [1, 1, 0, 0]
  })
}

test "of an arrival and a cancellation that come at once, only one is taken" {
  with_booking((sun, desk, booking) => {
    statuses = tasks.map_index(2, at => {
      if at == 0 { check_in(desk, booking, 10).status() } else { sun.send([], ["a"]).status() }
    })

    expect statuses.sorted() == [200, 409]
    expect booked(sun) == if statuses[0] == 200 { [1, 1, 1, 0] } else { [0, 0, 0, 0] }
  })
}

test "whatever became of their other nights, guests who never came can be taken off the bill" {
  with_server(() => {
    (sun, desk) = (open_hotel(), new_receptionist())
    first_night = each("unfilled", "released", "resold", "rebooked", "invoiced")
    guaranteed = if first_night == "released" { 0 } else { 1 }
    _ = sun.contract(Deal { guaranteed, returnable: 1 })
    booking = sun.book(party("a"))
    skip_to(13)
    expect check_in(desk, booking, 11).status() == 200
    expect check_out(desk, booking, each(12, 13)).status() == 200

    match first_night {
      "resold" => expect sun.resell("web", 10, 10).status() == 201
      "rebooked" => expect sun.send([party("b", 10, 11)]).status() == 200
      "invoiced" => expect sun.bill(10, 10).status() == 201
      else => {}
    }

    _ = desk.delete("{booking}/arrival?no_show=true")
    expect desk.get(booking).text_at("status") == "no_show"
    expect sun.bill(11, 12).json_at("amounts.for_stays") == "0.00"
  })
}
