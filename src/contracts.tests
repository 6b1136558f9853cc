import keys { KeyChecks }
import server/scenarios
import ./scenes { Deal, manager, open_hotel, refusal, skip_to, test_keys, with_server }

with scenarios
with Keys, KeyChecks = test_keys()

test "a contract makes a block for each night, and can't overlap another" {
  with_server(() => {
    sun = open_hotel()
    added = sun.contract(Deal { first: 10, last: 12 })
    expect added.status() == 201 and added.int_at("items.size") == 3
    expect added.text_at("items.2.cutoff") == "2027-03-07"
    expect sun.block(11).json_at("items.0.price") == "100.00"

    expect refusal(sun.contract(Deal { first: 12, last: 14 })) == "409 block_exists"
    expect sun.client.get("{sun.path}/blocks").int_at("items.size") == 3
    expect sun.contract(Deal { room_type: "SEA", first: 12, last: 14 }).status() == 201
  })
}

test "bad terms are refused" {
  with_server(() => {
    sun = open_hotel()
    expect refusal(sun.contract(Deal { first: 12, last: 11 })) == "400 bad_dates"
    expect refusal(sun.contract(Deal { first: 1, last: 367 })) == "400 bad_dates"
    expect refusal(sun.contract(Deal { room_type: "TENT" })) == "400 unknown_room_type"
    expect sun.contract(Deal { guaranteed: -1 }).status() == 400
    expect sun.contract(Deal { price: -0.01 }).status() == 400
    expect sun.client.post("{sun.path}/blocks", Deal {}.body()).status() == 403
  })
}

test "unclaimed rooms go back at midnight in Antalya, even if the server was down" {
  with_server(() => {
    sun = open_hotel()
    _ = sun.contract(Deal {})
    skip_to(5, "23:59")
    expect sun.rooms(10, "released") == 0 and sun.rooms(10, "unfilled_returnable") == 2
    skip_to(6, "00:00")
    expect sun.rooms(10, "released") == 2 and sun.rooms(10, "unfilled_guaranteed") == 2
    expect sun.rooms(11, "released") == 0
  })
}
