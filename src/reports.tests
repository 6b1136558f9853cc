import keys { KeyChecks }
import server/scenarios
import ./scenes {
  Deal, date_of, items, manager, new_operator, new_receptionist, open_hotel, party, skip_to,
  test_keys, with_server,
}

with scenarios
with Keys, KeyChecks = test_keys()

// The blocks run from Wednesday the 10th to Tuesday the 16th. By the 7th, two cutoffs have passed.
fn with_two_operators(scene: fn()) {
  with_server(() => {
    (sun, sea) = (open_hotel(), new_operator("Sea"))
    _ = (sun.contract(Deal { last: 13 }), sun.contract(Deal { first: 14, price: 120 }))
    _ = sea.contract(Deal { returnable: 5 })
    _ = (sun.send([party("a"), party("b", 10, 11), party("c", 10, 11)]), sun.resell("web", 14, 15))
    _ = sun.give_back(1, 13, 13)
    skip_to(7)
    scene()
  })
}

test "managers see what's unfilled in each week, from Monday to Sunday" {
  with_two_operators(() => {
    path = "/reports/unfilled?first_night=2027-03-12&last_night=2027-03-15"
    report = manager().get(path)
    expect report.int_at("items.size") == 4
    expect json.decode<Week>(report.json_at("items.0")) == Week {
      week: date_of(8),
      operator_id: 1,
      operator_name: "Sun",
      room_type: "STD",
      guaranteed: 10,
      returnable: 10,
      rooms: Standing {
        booked_guaranteed: 4,
        booked_returnable: 1,
        unfilled_guaranteed: 5,
        unfilled_returnable: 5,
        resold: 1,
        released: 4,
      },
      unfilled_guarantee_value: 520,
      currency: "EUR",
    }

    later = manager().get("{path}&after={manager().get("{path}&limit=2").text_at("next")}")
    expect later.text_at("items.0.week") == "2027-03-15"
    expect later.int_at("items.0.rooms.unfilled_guaranteed") == 3
    expect manager().get("{path}&operator_id=2").text_at("items.0.operator_name") == "Sea"
    expect new_receptionist().get(path).status() == 403
  })
}

test "the hotel sees how many rooms have come back for each night, from all operators" {
  with_two_operators(() => {
    report =
      new_receptionist().get("/reports/released?first_night=2027-03-10&last_night=2027-03-13")
    releases = items<Release>(report)
    expect releases.map(release => release.released) == [6, 7, 0, 1]
  })
}
