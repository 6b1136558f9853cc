import keys { KeyChecks }
import tasks
import server/scenarios
import server/test_db
import ./scenes {
  Deal, Listed, august, check_in, july, july_deal, july_party, manager, new_operator, open_hotel,
  party, refusal, skip_to, test_keys, with_july_booking, with_server,
}

with scenarios
with Keys, KeyChecks = test_keys()

test "installments add up, and each night counts against its own operator's block of that type" {
  with_server(() => {
    (sun, sea) = (open_hotel(), new_operator("Sea"))
    _ = (sun.contract(Deal {}), sun.contract(Deal { room_type: "SEA" }), sea.contract(Deal {}))
    expect sun.send([party("a"), party("b", 11, 12)]).int_at("items.size") == 2
    expect sun.send([party("a"), party("c", 11, 12), party("d", room_type: "SEA")]).status() == 200

    expect sun.booked() == [1, 2, 1, 0]
    expect [10, 11, 12, 13].map(day => sun.rooms(day, "booked_returnable")) == [0, 1, 0, 0]
    expect sun.rooms(11, "booked_guaranteed", "SEA") == 1
    expect sea.rooms(11, "booked_guaranteed") == 0
    expect sun.client.get("/bookings?arrival=2027-03-11").int_at("items.size") == 2
    expect sea.client.get("/bookings").int_at("items.size") == 0
  })
}

test "a later installment moves, renames, cancels or restores a booking" {
  with_server(() => {
    sun = open_hotel()
    _ = (sun.contract(Deal {}), sun.send([party("a")]))
    _ = sun.send([Listed { ..party("a", 12, 14), guests: ["Ayşe", "O'Neil, \"Jo\""] }])
    expect [10, 13].map(day => sun.rooms(day, "booked_guaranteed")) == [0, 1]
    expect sun.client.get("/bookings?reference=a").text_at("items.0.guests.1") == "O'Neil, \"Jo\""

    expect sun.send([], ["a"]).text_at("items.0.status") == "canceled"
    expect sun.rooms(13, "booked_guaranteed") == 0
    expect sun.send([party("a", 12, 14)]).text_at("items.0.status") == "expected"
    expect sun.rooms(13, "booked_guaranteed") == 1
  })
}

test "a list with a bad line changes nothing, and says which line" {
  with_server(() => {
    sun = open_hotel()
    _ = sun.contract(Deal {})
    outside = sun.send([party("a"), party("b", 15, 18)])
    expect outside.text_at("error")
      == "b: the operator has no block of that room type on 2027-03-17"
    expect refusal(sun.send(["a", "b", "c", "d", "e"].map(name => party(name)))) == "409 block_full"
    expect refusal(sun.send([party("a"), party("b", 12, 12)])) == "400 bad_dates"
    expect refusal(sun.send([party("a", 10, 377)])) == "400 bad_dates"
    expect refusal(sun.send([party("a", room_type: "TENT")])) == "400 unknown_room_type"
    expect refusal(sun.send([party("a")], ["a"])) == "400 repeated_reference"
    expect refusal(sun.send([party("a")], ["z"])) == "409 unknown_reference"
    expect refusal(sun.send(List.filled_by(501, at => party("{at}")))) == "400 too_long"
    expect sun.client.get("/bookings").int_at("items.size") == 0
  })
}

test "a list is refused for its first bad line, even if that has a name that can't be stored" {
  with_server(() => {
    sun = open_hotel()
    _ = (sun.contract(Deal {}), sun.send([party("known")]))
    for (reference, message) in [
      ("known", "a value is invalid"),
      ("new", "new: a value is invalid"),
    ] {
      unstorable = Listed { ..party(reference), guests: ["a\u{0}"] }
      reply = sun.send([unstorable, party("later", 12, 12)], ["unknown"])
      expect reply.status() == 400 and reply.text_at("error") == message
    }
  })
}

test "after the cutoff a claimed room can change guests, but once given up it's the hotel's" {
  with_server(() => {
    sun = open_hotel()
    _ = (sun.contract(Deal {}), sun.send([party("a"), party("b"), party("c")]))
    skip_to(8)
    expect sun.rooms(10, "released") == 1
    expect refusal(sun.send([party("d")])) == "409 block_full"
    expect sun.send([party("d")], ["c"]).status() == 200

    expect sun.send([], ["a", "b"]).status() == 200 and sun.rooms(10, "released") == 2
    expect sun.send([party("e")]).status() == 200
    expect refusal(sun.send([party("f")])) == "409 block_full"
  })
}

test "lists that come at once can't overfill a block" {
  with_server(() => {
    sun = open_hotel()
    _ = sun.contract(Deal {})
    is_late = each(false, true)
    if is_late { skip_to(8) }
    held = if is_late { 2 } else { 4 }

    // The operator's own lists take turns before they reach its lock, and the hotel's don't.
    sender = if each(false, true) { sun.through(manager()) } else { copy sun }
    statuses = tasks.map_index(6, at => sender.send([party("{at}")]).status())
    expect statuses.count(status => status == 200) == held
    expect statuses.count(status => status == 409) == 6 - held
  })
}

test "an operator can't cancel, move or retype guests who were due last night" {
  with_july_booking((sun, _, _) => {
    skip_to(july(11), "00:00")
    for reply in [
      sun.send([party("B", july(25), july(27))], ["A"]),
      sun.send([party("A", july(25), july(28))]),
      sun.send([party("A", july(10), july(13), "SEA")]),
    ] {
      expect refusal(reply) == "409 past_night" and reply.text_at("field") == "A"
    }

    expect sun.client.get("/bookings?reference=B").int_at("items.size") == 0
    expect sun.rooms(july(10), "booked_returnable") == 1
  })
}

test "an operator may cancel a night until midnight, and the hotel afterward" {
  with_july_booking((sun, desk, _) => {
    (sender, day) = each((sun.client, 10), (desk, 11), (manager(), 11))
    skip_to(july(day), "23:59")
    expect sun.through(sender).send([party("B", july(25), july(27))], ["A"]).status() == 200
    expect sun.rooms(july(10), "booked_returnable") == 0
  })
}

test "an operator's line is taken if it leaves past nights as they are" {
  with_july_booking((sun, desk, booking) => {
    skip_to(july(11))
    expect sun.send([july_party("A")]).status() == 200
    shorter = Listed { ..party("A", july(10), july(12)), guests: ["Ayşe"] }
    expect sun.send([shorter]).text_at("items.0.guests.0") == "Ayşe"
    expect [10, 11, 12].map(day => sun.rooms(july(day), "booked_returnable")) == [1, 1, 0]

    // New dates would have a no-show expected again, from last night.
    _ = desk.post("{booking}/no-show", "")
    expect refusal(sun.send([july_party("A")])) == "409 past_night"
    expect sun.send([], ["A"]).text_at("items.0.status") == "canceled"
  })
}

test "a past night is refused before its block is looked at, but after an arrival is" {
  with_server(() => {
    sun = open_hotel()
    _ = sun.contract(Deal { guaranteed: 1 })
    (arrived, _) = (sun.book(party("a", 10, 12)), sun.book(party("b", 12, 13)))
    skip_to(14)
    _ = (check_in(manager(), arrived, 10), sun.bill(10, 10))

    // These nights have no block, an invoiced one, a full one, and one with a room.
    for night in [9, 10, 11, 13] {
      reply = sun.send([party("no block", 20, 21), party("c", night, night + 1)])
      expect refusal(reply) == "409 past_night" and reply.text_at("field") == "c"
    }

    expect refusal(sun.send([party("c", 12, 13)], ["b"])) == "409 past_night"
    expect refusal(sun.send([party("c", 13, 14)], ["a"])) == "409 already_arrived"
  })
}

test "a list that's repeated with its idempotency key shows a cancellation, and doesn't undo it" {
  with_july_booking((sun, _, _) => {
    (keyed, line) = (sun.with_key("k"), party("B", july(20), july(22)))
    expect keyed.send([line]).status() == 200 and sun.send([], ["B"]).status() == 200

    repeated = keyed.send([line])
    expect repeated.status() == 200 and repeated.text_at("items.0.status") == "canceled"
    expect sun.rooms(july(20), "booked_returnable") == 0

    expect sun.send([line]).text_at("items.0.status") == "expected"
    expect sun.rooms(july(20), "booked_returnable") == 1
  })
}

fn bytes_kept_for_repeats() -> Int {
  rows = test_db.rows("select body, encode(response, 'base64'), outcome, stood from acted_once")
  rows.sum(row => row.sum(cell => cell?.size else 0))
}

test "a short list doesn't store its long reply under its idempotency key" {
  with_server(() => {
    sun = open_hotel()
    _ = sun.contract(Deal {})
    _ = sun.send([Listed { ..party("a"), guests: List.filled(20, "x".repeat(100)) }])
    expect sun.with_key("k").send([], ["a"]).status() == 200
    expect bytes_kept_for_repeats() < 1000
  })
}

type UpTo20 = Int where 1 <= it <= 20
type NameSize = Int where 1 <= it <= 100

test "a list keeps a few bytes for each booking that it names, and can be repeated" (
  bookings: UpTo20,
  guests: UpTo20,
  name_size: NameSize,
  cancels: Bool,
) {
  with_server(() => {
    sun = open_hotel()
    _ = sun.contract(Deal { guaranteed: 20 })
    names = List.filled(guests, "x".repeat(name_size))
    lines = List.filled_by(bookings, at => Listed { ..party("{at}"), guests: names })
    _ = sun.send(lines)

    keyed = sun.with_key("k")
    replies = List.filled_by(2, _ => {
      if cancels {
        keyed.send([], lines.map(line => line.reference[..]))
      } else {
        keyed.send(lines)
      }
    })

    expect replies[0].int_at("items.size") == bookings and replies[1].body == replies[0].body
    expect 0 < bytes_kept_for_repeats() <= 200 + 20 * bookings
  })
}

test "a late arrival's stay can be extended to 366 nights from the booked arrival, and no further" {
  with_july_booking((sun, desk, booking) => {
    _ = sun.amend(july_deal(guaranteed: 1).all_july())
    _ = sun.contract(Deal { first: august(1), last: july(20) + 366, guaranteed: 1 })
    skip_to(july(12))
    _ = check_in(desk, booking, july(12))

    too_long = sun.send([party("A", july(12), july(11) + 366)])
    expect refusal(too_long) == "400 bad_dates" and too_long.text_at("field") == "A"
    expect desk.get(booking).text_at("departure") == "2027-07-13"

    longest = sun.send([party("A", july(12), july(10) + 366)])
    expect longest.text_at("items.0.departure") == "2028-07-10"
    expect check_in(desk, booking, july(10)).status() == 200
    renamed = Listed { ..party("A", july(10), july(10) + 366), guests: ["Ayşe"] }
    expect sun.send([renamed]).text_at("items.0.guests.0") == "Ayşe"
  })
}
