import keys { KeyChecks }
import server/scenarios
import ./scenes {
  Deal, check_in, check_out, july, july_deal, move_up, party, refusal, skip_to, test_keys, total_of,
  with_july_booking, with_march_booking,
}

with scenarios
with Keys, KeyChecks = test_keys()

const both_types: List<Deal> = [Deal {}, Deal { room_type: "SEA", guaranteed: 1, returnable: 0 }]

test "the hotel's upgrade counts against the booked type, and needs no block of its own" {
  with_march_booking(both_types, (sun, desk, booking) => {
    better = each("SEA", "SUITE")
    expect move_up(desk, booking, better, "hotel", 10).text_at("upgrades.0.room_type") == better
    expect sun.booked("STD") == [1, 1, 1, 0] and sun.booked("SEA") == [0, 0, 0, 0]
  })
}

test "the operator's upgrade moves its nights, even under one of the hotel's, until it's undone" {
  with_march_booking(both_types, (sun, desk, booking) => {
    expect move_up(desk, booking, "SEA", "operator", 11, 11).status() == 200
    expect move_up(desk, booking, "SUITE", "hotel", 10).status() == 200
    expect sun.send([party("a")]).int_at("items.0.upgrades.size") == 2
    expect sun.booked("STD") == [1, 0, 1, 0] and sun.booked("SEA") == [0, 1, 0, 0]

    for _ in 0..2 {
      expect desk.post("{booking}/upgrades/undo", "").status() == 200
    }

    expect refusal(desk.post("{booking}/upgrades/undo", "")) == "409 no_upgrade"
    expect sun.booked("STD") == [1, 1, 1, 0] and sun.booked("SEA") == [0, 0, 0, 0]
  })
}

test "an upgrade needs a better type, nights of the stay, and room if the operator chose it" {
  with_march_booking(both_types, (sun, desk, booking) => {
    expect move_up(sun.client, booking, "SEA", "hotel", 10).status() == 403
    expect refusal(move_up(desk, booking, "STD", "hotel", 10)) == "400 not_an_upgrade"
    for (first, last) in [(9, 11), (11, 13), (12, 11)] {
      expect refusal(move_up(desk, booking, "SEA", "hotel", first, last)) == "400 bad_dates"
    }

    expect refusal(move_up(desk, booking, "SUITE", "operator", 10)) == "409 no_block"
    _ = sun.book(party("b", room_type: "SEA"))
    expect refusal(move_up(desk, booking, "SEA", "operator", 10)) == "409 block_full"
  })
}

test "a booking that's changed to another type loses its upgrades" {
  with_march_booking(both_types, (sun, desk, booking) => {
    _ = move_up(desk, booking, "SEA", "hotel", 10)
    expect sun.send([party("a", room_type: "SEA")]).int_at("items.0.upgrades.size") == 0
  })
}

test "a booking that's moved loses its upgrades, and one that's extended keeps them" {
  with_july_booking((sun, desk, booking) => {
    expect move_up(desk, booking, "SEA", "operator", july(12)).status() == 200
    (arrival, departure, kept, total) = each((17, 20, 0, "300.00"), (10, 15, 1, "650.00"))
    reply = sun.send([party("A", july(arrival), july(departure))])
    skip_to(july(arrival))
    _ = check_in(desk, booking, july(arrival))
    expect total_of(sun.bill_july()) == total and reply.int_at("items.0.upgrades.size") == kept
  })
}

test "a booking that's moved needs rooms of its booked type, or else stays as it was" {
  with_july_booking((sun, desk, booking) => {
    upgraded = move_up(desk, booking, "SEA", "operator", july(12))
    expect sun.send(["B", "C"].map(name => party(name, july(12), july(13)))).status() == 200
    reply = sun.send([party("A", july(11), july(14))])
    expect desk.get(booking).body == upgraded.body
    expect refusal(reply) == "409 block_full"
  })
}

test "a line that gives the recorded arrival doesn't move the booking, and keeps its upgrades" {
  with_march_booking(both_types, (sun, desk, booking) => {
    _ = move_up(desk, booking, "SEA", "operator", 12)
    skip_to(11)
    _ = check_in(desk, booking, 11)
    expect sun.send([party("a", 11, each(13, 14))]).int_at("items.0.upgrades.size") == 1
  })
}

test "nights that reception takes back count against the type that's paid for by then" {
  with_march_booking(both_types, (sun, desk, booking) => {
    _ = sun.amend(Deal { room_type: "SEA", first: 11, guaranteed: 0 })
    skip_to(10)
    _ = check_in(desk, booking, 10, left_on: 11)
    expect move_up(desk, booking, "SEA", "operator", 10).status() == 200
    expect check_out(desk, booking, 13).status() == 200
    expect [11, 12].map(day => sun.rooms(day, "booked_returnable", "SEA")) == [1, 1]
  })
}

test "an upgrade has to beat the operator's latest choice on each night, which is what's billed" {
  with_july_booking((sun, desk, booking) => {
    _ = sun.contract(july_deal("SUITE", rooms: 2).all_july())
    expect move_up(desk, booking, "SEA", "operator", july(10)).status() == 200
    expect move_up(desk, booking, "SUITE", "operator", july(11), july(11)).status() == 200
    expect refusal(move_up(desk, booking, "SUITE", "hotel", july(10))) == "400 not_an_upgrade"

    (is_undone, total) = each((false, "550.00"), (true, "450.00"))
    if is_undone {
      expect desk.post("{booking}/upgrades/undo", "").status() == 200
    }

    skip_to(july(10))
    _ = check_in(desk, booking, july(10))
    expect total_of(sun.bill_july()) == total
  })
}

test "a booking has up to 50 upgrades at a time" {
  with_july_booking((sun, desk, booking) => {
    for _ in 0..50 {
      expect move_up(desk, booking, "SEA", "hotel", july(10)).status() == 200
    }

    expect refusal(move_up(desk, booking, "SEA", "hotel", july(10))) == "409 too_many_upgrades"
    expect desk.post("{booking}/upgrades/undo", "").status() == 200
    expect move_up(desk, booking, "SEA", "hotel", july(10)).status() == 200
    expect desk.get(booking).int_at("upgrades.size") == 50

    skip_to(july(10))
    _ = check_in(desk, booking, july(10))
    expect total_of(sun.bill_july()) == "300.00"
  })
}
