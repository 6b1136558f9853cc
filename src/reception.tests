import keys { KeyChecks }
import tasks
import server/scenarios { TestClient }
import ./billing { Money }
import ./scenes {
  Deal, TestOperator, check_in, check_out, july, july_deal, move_up, new_receptionist, open_hotel,
  party, refusal, skip_to, test_keys, total_of, with_july_booking, with_march_booking, with_server,
}

with scenarios
with Keys, KeyChecks = test_keys()

test "a late arrival and an early departure free their nights, and can be corrected" {
  with_march_booking(today: 11, (sun, desk, booking) => {
    expect check_in(desk, booking, 11).text_at("status") == "arrived"
    expect sun.booked() == [0, 1, 1, 0]
    expect check_out(desk, booking, 12).text_at("left_on") == "2027-03-12"
    expect sun.booked() == [0, 1, 0, 0]

    expect check_out(desk, booking, 13).status() == 200 and sun.booked() == [0, 1, 1, 0]
    expect desk.delete("{booking}/arrival").text_at("status") == "expected"
    expect sun.booked() == [1, 1, 1, 0]
  })
}

test "only the hotel records a stay, and only on dates that fit it" {
  with_march_booking(today: 11, (sun, desk, booking) => {
    expect check_in(sun.client, booking, 10).status() == 403
    expect refusal(check_out(desk, booking, 12)) == "409 not_arrived"
    expect refusal(desk.post("{sun.book(party("b", 12, 13))}/no-show", "")) == "409 not_due"
    for day in [9, 12] {
      expect refusal(check_in(desk, booking, day)) == "400 bad_dates"
    }

    _ = check_in(desk, booking, 10)
    for day in [10, 14] {
      expect refusal(check_out(desk, booking, day)) == "400 bad_dates"
      expect refusal(check_in(desk, booking, 10, left_on: day)) == "400 bad_dates"
    }

    _ = check_out(desk, booking, 11)
    expect refusal(check_in(desk, booking, 11)) == "400 bad_dates"
    expect refusal(desk.post("{booking}/no-show", "")) == "409 already_arrived"
  })
}

test "a no-show frees its rooms until the guests turn up, even if its line is sent again" {
  with_march_booking(today: 11, (sun, desk, booking) => {
    expect desk.post("{booking}/no-show", "").text_at("status") == "no_show"
    expect sun.send([party("a")]).text_at("items.0.status") == "no_show"
    expect sun.booked() == [0, 0, 0, 0]
    expect check_in(desk, booking, 11).status() == 200 and sun.booked() == [0, 1, 1, 0]
  })
}

test "once guests have arrived, their operator can only extend the stay" {
  with_march_booking(today: 11, (sun, desk, booking) => {
    _ = check_in(desk, booking, 10)
    expect refusal(sun.send([], ["a"])) == "409 already_arrived"
    for line in [party("a", 10, 12), party("a", 11, 14), party("a", room_type: "SEA")] {
      expect refusal(sun.send([line])) == "409 already_arrived"
    }

    expect sun.send([party("a", 10, 14)]).text_at("items.0.status") == "arrived"
    expect sun.booked() == [1, 1, 1, 1]

    _ = check_out(desk, booking, 12)
    for departure in [12, 14] { expect sun.send([party("a", 10, departure)]).status() == 200 }
    expect refusal(sun.send([party("a", 10, 15)])) == "409 already_arrived"
    expect sun.booked() == [1, 1, 0, 0]
  })
}

test "of an arrival and a cancellation that come at once, only one is taken" {
  with_march_booking(today: 11, (sun, desk, booking) => {
    statuses = tasks.map_index(2, at => {
      if at == 0 { check_in(desk, booking, 10).status() } else { sun.send([], ["a"]).status() }
    })

    expect statuses.sorted() == [200, 409]
    expect sun.booked() == if statuses[0] == 200 { [1, 1, 1, 0] } else { [0, 0, 0, 0] }
  })
}

test "whatever became of their other nights, guests who never came can be taken off the bill" {
  with_server(() => {
    (sun, desk) = (open_hotel(), new_receptionist())
    first_night = each("unfilled", "released", "resold", "rebooked", "invoiced")
    guaranteed = if first_night == "released" { 0 } else { 1 }
    _ = sun.contract(Deal { guaranteed, returnable: 1 })
    booking = sun.book(party("a"))
    skip_to(13)
    expect check_in(desk, booking, 11).status() == 200
    expect check_out(desk, booking, each(12, 13)).status() == 200

    match first_night {
      "resold" => expect sun.resell("web", 10, 10).status() == 201
      "rebooked" => expect sun.through(desk).send([party("b", 10, 11)]).status() == 200
      "invoiced" => expect sun.bill(10, 10).status() == 201
      else => {}
    }

    _ = desk.delete("{booking}/arrival?no_show=true")
    expect desk.get(booking).text_at("status") == "no_show"
    expect sun.bill(11, 12).json_at("amounts.for_stays") == "0.00"
  })
}

test "guests who were marked a no-show by mistake get their returnable room back" {
  with_july_booking((sun, desk, booking) => {
    skip_to(july(10))
    expect desk.post("{booking}/no-show", "").status() == 200
    skip_to(july(11))
    expect_released(sun, desk, 2)
    expect check_in(desk, booking, july(10)).status() == 200
    expect_released(sun, desk, 1)
    expect total_of(sun.bill_july()) == "300.00"
  })
}

// Looks at STD for 10 to 12 July. The report has it after each night's SEA.
fn expect_released(operator: TestOperator, desk: TestClient, rooms: Int) {
  report = desk.get("/reports/released?first_night=2027-07-10&last_night=2027-07-12")
  for at in 0..3 {
    expect operator.rooms(july(10 + at), "released") == rooms
    expect report.int_at("items.{2 * at + 1}.released") == rooms
  }
}

test "a mistyped departure from a returnable room can be corrected until it's invoiced" {
  with_july_booking((sun, desk, booking) => {
    skip_to(july(10))
    _ = check_in(desk, booking, july(10))
    expect check_out(desk, booking, july(11)).status() == 200
    skip_to(july(12))
    is_invoiced = each(false, true)
    if is_invoiced {
      expect sun.bill(july(10), july(11)).status() == 201
      expect refusal(check_out(desk, booking, july(13))) == "409 already_invoiced"
    } else {
      expect check_out(desk, booking, july(13)).status() == 200
      expect total_of(sun.bill_july()) == "300.00"
    }
  })
}

test "a no-show can't arrive into a room that was returned" {
  with_july_booking((sun, desk, booking) => {
    expect sun.give_back(1, july(11), july(11)).status() == 200
    skip_to(july(10))
    _ = desk.post("{booking}/no-show", "")
    fewer = Deal { ..july_deal(rooms: 1), first: july(11), last: july(11) }
    expect sun.amend(fewer).status() == 200
    expect refusal(check_in(desk, booking, july(10))) == "409 block_full"
    expect desk.get(booking).text_at("status") == "no_show"
  })
}

test "reception's lists and upgrades get no room that the cutoff released" {
  with_july_booking((sun, desk, booking) => {
    upgraded = sun.book(party("C", july(13), july(14)))
    expect move_up(desk, upgraded, "SEA", "operator", july(13)).status() == 200
    skip_to(july(10))
    for reply in [
      sun.through(desk).send([party("B", july(10), july(11))]),
      move_up(desk, booking, "SEA", "operator", july(10)),
      desk.post("{upgraded}/upgrades/undo", ""),
    ] {
      expect refusal(reply) == "409 block_full"
    }
  })
}

test "a canceled booking has no stay to record or upgrade, and isn't billed" {
  with_july_booking((sun, desk, booking) => {
    expect sun.send([], ["A"]).status() == 200
    skip_to(july(10))
    expect refusal(check_in(desk, booking, july(10))) == "409 canceled"
    expect refusal(desk.post("{booking}/no-show", "")) == "409 canceled"

    skip_to(july(11))
    expect refusal(check_out(desk, booking, july(11))) == "409 not_arrived"
    expect refusal(move_up(desk, booking, "SEA", "hotel", july(10))) == "400 bad_dates"
    expect sun.send([], ["A"]).status() == 200
    expect total_of(sun.bill_july()) == "0.00"
  })
}

// ## Taking back a slip

test "a short stay that's undone into a no-show can be put back, though its last night was resold" {
  with_server(() => {
    (sun, desk) = (open_hotel(), new_receptionist())
    _ = sun.contract(Deal { last: 11, guaranteed: 0 })
    _ = sun.contract(Deal { first: 12, guaranteed: 1, returnable: 0 })
    booking = sun.book(party("a"))
    skip_to(13)
    _ = (check_in(desk, booking, 10), check_out(desk, booking, 12), sun.resell("web", 12, 12))

    expect desk.delete("{booking}/arrival?no_show=true").status() == 200
    expect refusal(check_in(desk, booking, 10)) == "409 block_full"
    expect check_in(desk, booking, 10, left_on: 12).status() == 200
    expect total_of(sun.bill(10, 12)) == "200.00"
  })
}

// What reception has on record. Guests who leave on the booked date haven't left early.
type Record = expected | no_show | stayed(came: Int, left: Int)

// For a booking from the 10th to the 13th.
const records: List<Record> = [
  :expected,
  :no_show,
  :stayed(10, 13),
  :stayed(11, 13),
  :stayed(10, 11),
  :stayed(11, 12),
]

type Slip = arrive(Int) | leave(Int) | undo_arrival | never_came | no_show

const slips: List<Slip> = [
  :arrive(10),
  :arrive(11),
  :leave(11),
  :leave(12),
  :leave(13),
  :undo_arrival,
  :never_came,
  :no_show,
]

fn Slip.make(self, desk: TestClient, booking: Str) {
  _ = match self {
    :arrive(day) => check_in(desk, booking, day)
    :leave(day) => check_out(desk, booking, day)
    :undo_arrival => desk.delete("{booking}/arrival")
    :never_came => desk.delete("{booking}/arrival?no_show=true")
    :no_show => desk.post("{booking}/no-show", "")
  }
}

fn Record.takes(self, night: Int) -> Bool {
  self == :expected or (self is :stayed(came, left) and came <= night < left)
}

// With `at_once`, it gives a stay's two dates in one request.
fn Record.enter(self, desk: TestClient, booking: Str, at_once: Bool) {
  status = desk.get(booking).text_at("status")
  match self {
    :expected => {
      if status == "no_show" { expect check_in(desk, booking, 10).status() == 200 }
      if status != "expected" { expect desk.delete("{booking}/arrival").status() == 200 }
    }
    :no_show if status == "arrived" =>
      expect desk.delete("{booking}/arrival?no_show=true").status() == 200
    :no_show => expect desk.post("{booking}/no-show", "").status() == 200
    :stayed(came, left) if at_once => expect check_in(desk, booking, came, left).status() == 200
    :stayed(came, left) => {
      expect check_in(desk, booking, came).status() == 200
      expect check_out(desk, booking, left).status() == 200
    }
  }
}

test "any slip can be taken back, and leaves no trace in the booking, the blocks or the bill" {
  set_time_limit(5m)
  with_server(() => {
    (sun, desk) = (open_hotel(), new_receptionist())
    charges = each(false, true)
    deal = Deal { guaranteed: 0, returnable: 1, charge_no_shows: charges }
    _ = (sun.contract(deal), sun.contract(Deal { ..copy deal, room_type: "SEA", price: 150 }))
    booking = sun.book(party("a"))
    (room_type, price): (Str, Money) = each(("STD", 100), ("SEA", 150))
    if room_type == "SEA" {
      expect move_up(desk, booking, "SEA", "operator", 10).status() == 200
    }

    other_nights = each("released", "resold", "withdrawn", "invoiced")
    at_once = other_nights != "released"
    skip_to(if other_nights == "invoiced" { 13 } else { 11 })
    record = each(records)
    record.enter(desk, booking, at_once)

    for night in [10, 11, 12].filter(day => not record.takes(day)) {
      no_rooms = Deal { room_type, first: night, last: night, guaranteed: 0, returnable: 0, price }
      match other_nights {
        "resold" => {
          _ = sun.amend(Deal { ..no_rooms, guaranteed: 1 })
          expect sun.resell("web {night}", night, night, room_type).status() == 201
        }
        "withdrawn" => expect sun.amend(no_rooms).status() == 200
        "invoiced" => expect sun.bill(night, night).status() == 201
        else => {}
      }
    }

    shown = [booking, "{sun.path}/blocks"]
    before = shown.map(path => desk.get(path).body)
    for slip in slips {
      slip.make(desk, booking)
      record.enter(desk, booking, at_once)
      expect shown.map(path => desk.get(path).body) == before
    }

    skip_to(14)
    invoice = sun.bill(10, 13)
    match record {
      :expected => expect refusal(invoice) == "409 guests_expected"
      :no_show if charges and other_nights != "resold" =>
        expect sun.statement(10, 13) == [price, 0, price, 0]
      :no_show => expect total_of(invoice) == "0.00"
      :stayed(came, left) => expect total_of(invoice) == "{price * (left - came)}"
    }
  })
}
