import keys { KeyChecks }
import server/scenarios { Reply }
import ./scenes {
  Deal, july, june, manager, open_hotel, party, refusal, skip_to, test_keys, with_july_booking,
  with_server,
}

with scenarios
with Keys, KeyChecks = test_keys()

test "a contract makes a block for each night, and can't overlap another" {
  with_server(() => {
    sun = open_hotel()
    added = sun.contract(Deal { first: 10, last: 12 })
    expect added.status() == 201 and added.int_at("items.size") == 3
    expect added.text_at("items.2.cutoff") == "2027-03-07"
    expect sun.block(11).json_at("items.0.price") == "100.00"

    expect refusal(sun.contract(Deal { first: 12, last: 14 })) == "409 block_exists"
    expect sun.client.get("{sun.path}/blocks").int_at("items.size") == 3
    expect sun.contract(Deal { room_type: "SEA", first: 12, last: 14 }).status() == 201
  })
}

test "bad terms are refused" {
  with_server(() => {
    sun = open_hotel()
    expect refusal(sun.contract(Deal { first: 12, last: 11 })) == "400 bad_dates"
    expect refusal(sun.contract(Deal { first: 1, last: 367 })) == "400 bad_dates"
    expect refusal(sun.contract(Deal { room_type: "TENT" })) == "400 unknown_room_type"
    expect sun.contract(Deal { guaranteed: -1 }).status() == 400
    expect sun.contract(Deal { price: -0.01 }).status() == 400
    expect sun.client.post("{sun.path}/blocks", Deal {}.body()).status() == 403
  })
}

test "a block charges for no-shows only if its terms say so, and until they say otherwise" {
  with_server(() => {
    sun = open_hotel()
    expect charging(sun.contract(Deal { last: 10 })) == ["false"]
    expect charging(sun.contract(Deal { first: 11, last: 12, charge_no_shows: true }))
      == ["true", "true"]

    expect charging(sun.amend(Deal { last: 12, price: 120 })) == ["false", "true", "true"]
    expect charging(sun.give_back(1, 10, 12)) == ["false", "true", "true"]

    _ = sun.amend(Deal { last: 10, charge_no_shows: true })
    _ = sun.amend(Deal { first: 12, last: 12, charge_no_shows: false })
    expect charging(sun.client.get("{sun.path}/blocks")) == ["true", "true", "false"]

    (path, terms) = ("{sun.path}/blocks", Deal { last: 12, charge_no_shows: true }.body())
    expect charging(manager().put(path, terms.replace("true", "null"))) == ["true", "true", "false"]
    unsure = terms.replace("true", `"maybe"`)
    expect manager().post(path, unsure).status() == 400
    expect manager().put(path, unsure).status() == 400
  })
}

fn charging(blocks: Reply) -> List<Text> {
  List.filled_by(blocks.int_at("items.size"), at => blocks.json_at("items.{at}.charge_no_shows"))
}

test "unclaimed rooms go back at midnight in Antalya, even if the server was down" {
  with_server(() => {
    sun = open_hotel()
    _ = sun.contract(Deal {})
    skip_to(5, "23:59")
    expect sun.rooms(10, "released") == 0 and sun.rooms(10, "unfilled_returnable") == 2
    skip_to(6, "00:00")
    expect sun.rooms(10, "released") == 2 and sun.rooms(10, "unfilled_guaranteed") == 2
    expect sun.rooms(11, "released") == 0
  })
}

test "an operator returns only unclaimed returnable rooms, before the cutoff and for good" {
  with_server(() => {
    sun = open_hotel()
    _ = (sun.contract(Deal {}), sun.send([party("a"), party("b"), party("c")]))
    expect refusal(sun.give_back(3, 14, 14)) == "409 not_returnable"
    expect refusal(sun.give_back(2, 12, 13)) == "409 not_returnable"
    expect sun.give_back(1, 12, 13).int_at("items.1.rooms.released") == 1
    expect refusal(sun.send([party("d")])) == "409 block_full"

    skip_to(10)
    expect refusal(sun.give_back(1, 14, 14)) == "409 not_returnable"
    expect sun.give_back(1, 15, 15).status() == 200
  })
}

test "a return that's repeated with its idempotency key is done once, until a day has passed" {
  with_july_booking((sun, _, _) => {
    keyed = sun.with_key("k")
    expect keyed.give_back(1, july(20), july(20)).status() == 200
    for (clock, released) in [("11:00", 1), ("13:00", 2)] {
      skip_to(june(2), clock)
      expect keyed.give_back(1, july(20), july(20)).status() == 200
      expect sun.rooms(july(20), "released") == released
    }
  })
}

test "new terms have to cover the rooms that are booked or resold" {
  with_server(() => {
    sun = open_hotel()
    _ = (sun.contract(Deal {}), sun.book(party("a")), sun.resell("walk-in", 10, 10))
    expect refusal(sun.amend(Deal { guaranteed: 1, returnable: 0 })) == "409 rooms_in_use"
    expect refusal(sun.amend(Deal { guaranteed: 0 })) == "409 rooms_in_use"
    expect refusal(sun.amend(Deal { first: 9 })) == "409 no_block"

    amended = sun.amend(Deal { guaranteed: 1, returnable: 1, price: 80.5 })
    expect amended.json_at("items.6.price") == "80.50" and amended.int_at("items.6.guaranteed") == 1
  })
}

test "a manager lets in a late booking by moving the cutoff" {
  with_server(() => {
    sun = open_hotel()
    _ = sun.contract(Deal { guaranteed: 0 })
    skip_to(9)
    expect refusal(sun.send([party("a")])) == "409 block_full"
    expect sun.amend(Deal { guaranteed: 0, release_days: 0 }).status() == 200
    expect sun.send([party("a")]).status() == 200
  })
}
