// Tests that cover every route, or the whole server under faults.
import json
import keys { KeyChecks }
import sql
import tasks
import server/access_test { Customer }
import server/request_search
import server/scenarios { anonymous, wait }
import server/test_db
import ./scenes {
  Deal, Listed, add_room_types, amounts, check_in, check_out, credit, manager, move_up,
  new_operator, new_receptionist, open_hotel, party, post_room_type, test_keys, while_locked,
  with_july_invoice, with_key, with_server,
}

with scenarios
with Keys, KeyChecks = test_keys()

fn with_room_types(scene: fn()) {
  with_server(() => {
    add_room_types()
    scene()
  })
}

// The nights before the 1st are in the past, so that they can be invoiced.
fn set_up_operator(name: Str) -> Customer {
  (operator, desk) = (new_operator(name), new_receptionist())
  deal = Deal { first: -2, last: 8, release_days: 1 }
  _ = (operator.contract(deal), operator.amend(deal), operator.give_back(1, 8, 8))

  booking = operator.through(desk).book(party("{name}-1", -1, 4))
  _ = (check_in(desk, booking, -1), check_out(desk, booking, 3))
  _ = (move_up(desk, booking, "SEA", "hotel", 1), desk.post("{booking}/upgrades/undo", ""))
  _ = desk.post("{operator.book(party("{name}-2", 1, 3))}/no-show", "")
  mistaken = operator.book(party("{name}-3", 1, 3))
  _ = (check_in(desk, mistaken, 1), desk.delete("{mistaken}/arrival"))
  couples = ["{name}-5", "{name}-6"]
  _ = operator.send(couples.map(reference => Listed {
    ..party(reference, 7, 8),
    guests: ["Mr {name}", "Ms {name}"],
  }))

  _ = operator.send([], couples.map(reference => reference[..]))
  _ = manager()
    .post("/accounts", json.object().put("name", "deputy").put("role", "manager").finish())

  // An invoice has no text of its own, so the test knows whose its lines are by this room type. It
  // begins a night early, or both operators would get one cursor, which the test takes for a leak.
  villa = "{name} villa"
  _ = post_room_type(villa, 9)
  _ = operator.contract(Deal { ..copy deal, room_type: villa, first: -3 })
  _ = (move_up(desk, booking, villa, "operator", 2), desk.post("{booking}/upgrades/undo", ""))
  _ = (operator.resell("resold for {name}", 5, 6), operator.bill(-3, -1), operator.bill(0, 0))

  invoice = operator.client.get("/invoices").int_at("items.0.id")
  note = credit(invoice, -3, -2, villa, reason: "{name} disputes it").int_at("id")
  _ = (credit(invoice, last: -2, reason: "{name} disputes more"), operator.statement(-3, 0))
  _ = operator.amend(Deal { ..copy deal, room_type: villa, first: -3, last: -2, price: 90 })
  for list in [
    "/bookings",
    "/invoices",
    "/invoices/{invoice}/lines",
    "/credit-notes",
    "/credit-notes/{note}/lines",
    "{operator.path}/blocks",
  ] {
    _ = operator.client.get("{list}?after={operator.client.get("{list}?limit=1").text_at("next")}")
  }

  Customer {
    people: [operator.client],
    staff: [manager(), desk],
    staff_only: [
      "/accounts/*",
      "/reports/*",
      "/resales/*",
      "POST /room-types",
      "POST /operators",
      "POST PUT /operators/:id/blocks",
      "/operators/:id/resales",
      "/operators/:id/invoices",
      "/invoices/:id/credit-notes",
      "POST PUT DELETE /bookings/*",
    ],
    refused: [
      (desk, "/accounts/*"),
      (desk, "/reports/unfilled"),
      (desk, "POST /room-types"),
      (desk, "POST /operators"),
      (desk, "POST PUT /operators/:id/blocks"),
      (desk, "/operators/:id/invoices"),
      (desk, "/invoices/:id/credit-notes"),
    ],
    never_changes: [
      ([operator.client], "select id, guaranteed, price, cutoff, charge_no_shows from block"),
      ([operator.client], "select * from invoice"),
      ([operator.client], "select * from invoice_line"),
      ([operator.client], "select * from credit_note"),
      ([operator.client], "select * from resale"),
      ([operator.client], "select * from room_night where is_stay and night <= '2027-03-02'"),
    ],
    never_sees: [([operator.client], "select reference from resale")],
  }
}

test "each route keeps operators apart, and each role to its own work" {
  set_time_limit(10m)
  access_test.run(
    with_room_types,
    set_up_operator,
    [:shared("GET /room-types")],
    read_rows: test_db.rows,
  )
}

test "no run of requests panics or breaks a rule of the database" (seed: request_search.Seed) {
  set_time_limit(10m)
  request_search.run(with_room_types, seed, set_up_operator, requests: 150)
}

test "whatever fails, a retried return or invoice is done once" {
  set_time_limit(10m)
  with_server(() => {
    sun = open_hotel()
    _ = sun.contract(Deal { first: -1, last: 10 })
    _ = check_in(manager(), sun.through(manager()).book(party("a", -1, 2)), -1)
    retrying = sun.with_key("k")

    simulate(() => { _ = (retrying.give_back(1, 10, 10), sun.bill(-1, 0)) })
    expect retrying.give_back(1, 10, 10).status() == 200
    _ = sun.bill(-1, 0)

    expect sun.rooms(10, "released") == 1
    issued = sun.client.get("/invoices")
    expect issued.int_at("items.size") == 1 and issued.json_at("items.0.amounts.total") == "400.00"
  })
}

test "whatever fails, a retried credit note is made once, and its blocks are billed again once" {
  set_time_limit(10m)
  with_july_invoice((sun, _, _) => {
    retrying = with_key(manager(), "k")

    simulate(() => { _ = (credit(1, sender: retrying), sun.bill_july()) })
    expect amounts(credit(1, sender: retrying)) == [300, 750, 0, 0, 1050]
    _ = sun.bill_july()

    expect sun.client.get("/credit-notes").int_at("items.size") == 1
    expect sun.statement() == [2100, 1050, 1050, 0]
  })
}

test "the health check needs no token" {
  with_server(() => { expect anonymous().get("/healthz").status() == 200 })
}

test "dates at the ends of the calendar are served or refused" {
  with_server(() => {
    sun = open_hotel()
    for (date, status) in [("0000-01-01", 400), ("0001-01-01", 200), ("9999-12-31", 200)] {
      for path in [
        "/reports/unfilled",
        "/reports/released",
        "{sun.path}/blocks",
        "{sun.path}/statement",
      ] {
        expect manager().get("{path}?first_night={date}&last_night={date}").status() == status
      }
    }
  })
}

test "an operator's waiting lists don't hold up a check-in for another's guests" {
  with_server(() => {
    (sun, sea, desk) = (open_hotel(), new_operator("Sea"), new_receptionist())
    _ = sea.contract(Deal { first: 1 })
    booking = sea.book(party("a", 1, 3))

    sun.while_busy(() => {
      (statuses, _) = tasks.all(
        () => tasks.map_index(20, _ => sun.send([]).status()),
        () => {
          wait(500ms)
          began = Clock.now()
          expect check_in(desk, booking, 1).status() == 200
          expect Clock.now() - began < 500ms
        },
      )

      expect statuses.all(status => status == 200)
    })
  })
}

test "whatever an operator has waiting, from however many accounts, others are served at once" {
  with_server(() => {
    (sun, sea) = (open_hotel(), new_operator("Sea"))
    _ = (sun.contract(Deal { returnable: 20 }), sea.contract(Deal {}))
    colleagues = List.filled_by(each(1, 20), at => sun.new_colleague("Sun {at}"))
    request = each("list", "return", "read")
    lock: Sql = if request == "read" { "lock table invoice" } else { sun.lock_statement() }

    while_locked(lock, () => {
      (replies, _) = tasks.all(
        () => tasks.map_index(20, at => {
          sender = colleagues[at % colleagues.size]
          match request {
            "list" => sender.send([party("{at}")])
            "return" => sender.give_back(1, 10, 10)
            else => sender.client.get("/invoices")
          }
        }),
        () => {
          wait(500ms)
          began = Clock.now()
          expect sea.send([party("a")]).status() == 200
          expect manager().get("/bookings").status() == 200
          expect Clock.now() - began < 500ms
        },
      )

      expect replies.all(reply => reply.status() == 200)
    })
  })
}
