// An operator must learn nothing about another's guests, prices or invoices, even from a count or
// a refusal. The access test in main.tests only knows a leak by a name, which an invoice lacks.
import keys { KeyChecks }
import server/scenarios { Reply }
import server/two_worlds
import ./billing { Money }
import ./scenes {
  Deal, Listed, TestOperator, check_in, credit, manager, move_up, new_operator, open_hotel, party,
  test_keys, with_server,
}

with scenarios
with Keys, KeyChecks = test_keys()

// Gives an operator guests, a resale and a credit note. Returns its last invoice, for the one past
// night.
fn trade(operator: TestOperator, guest: Str, price: Money, guaranteed: Int) -> Reply {
  _ = operator.contract(Deal { first: 0, last: 1, guaranteed, price, release_days: 0 })
  booking = operator.through(manager()).book(Listed { ..party(guest, 0, 2), guests: [guest] })
  _ = (check_in(manager(), booking, 0), move_up(manager(), booking, "SEA", "hotel", 1))
  expect operator.resell("next to {guest}", 0, 1).status() == 201
  expect credit(operator.bill(0, 0).int_at("id"), reason: "{guest} disputes it").status() == 201
  operator.bill(0, 0)
}

test "an operator's replies are the same whatever another's guests, prices and invoices are" {
  set_time_limit(10m)
  two_worlds.run(with_server, worlds => {
    (sun, sea) = (open_hotel(), new_operator("Sea"))
    _ = worlds.secretly_either(
      owner: sun.client,
      outsiders: [sea.client],
      () => trade(sun, "Anna", 71.50, guaranteed: 2),
      () => trade(sun, "Boris", 230, guaranteed: 3),
    )

    expect trade(sea, "Clara", 100, guaranteed: 2).status() == 201
    expect sea.statement(0, 1) == [200, 100, 100, 0]

    // Sea guesses a reference, and tries it in its own lists and in Sun's.
    for operator in [sea, sun.through(sea.client)] {
      _ = operator.client.get("/bookings?reference=Anna&operator_id={operator.id}")
      _ = (
        operator.send([], ["Anna"]),
        operator.send([party("Anna", 1, 2)]),
        operator.give_back(1, 1, 1),
      )
    }
  })
}

// A new booking's id comes from a counter that all operators share (NOTES.md), so lists are left
// out.
test "an operator's other replies don't show whether another has any business at all" {
  set_time_limit(10m)
  two_worlds.run(
    with_server,
    worlds => {
      (sun, sea) = (open_hotel(), new_operator("Sea"))
      expect trade(sea, "Clara", 100, guaranteed: 2).status() == 201
      _ = worlds.secretly(
        owner: sun.client,
        outsiders: [sea.client],
        () => trade(sun, "Anna", 71.50, guaranteed: 2),
      )

      expect sea.statement(0, 1) == [200, 100, 100, 0]
      expect sea.give_back(1, 1, 1).status() == 200
      _ = sun.through(sea.client).give_back(1, 1, 1)
    },
    except: ["POST /operators/:id/rooming-lists"],
  )
}

test "an operator isn't sent another's reply by repeating its idempotency key" {
  with_server(() => {
    (sun, sea) = (open_hotel(), new_operator("Sea"))
    _ = sun.contract(Deal {})
    for (caller, status) in [(sun, 200), (sea, 404)] {
      keyed = sun.through(caller.client).with_key("k")
      expect keyed.send([party("a")]).status() == status
    }
  })
}

// The access test may not try these two against its queries, since each only works once.
test "no operator can undo an arrival or issue an invoice, even its own" {
  with_server(() => {
    (sun, sea) = (open_hotel(), new_operator("Sea"))
    _ = sun.contract(Deal { first: -1, last: 2 })
    booking = sun.book(party("a", 1, 3))
    _ = check_in(manager(), booking, 1)
    period = `{"first_night":"2027-02-27","last_night":"2027-02-28"}`

    for operator in [sun, sea] {
      expect operator.client.delete("{booking}/arrival").status() == 403
      expect operator.client.post("{sun.path}/invoices", period).status() == 403
    }

    expect sun.client.get(booking).text_at("status") == "arrived"
    expect manager().get("/invoices").int_at("items.size") == 0
    expect manager().delete("{booking}/arrival").status() == 200
    expect manager().post("{sun.path}/invoices", period).status() == 201
  })
}
