import keys { KeyChecks }
import server/db { Schema }
import server/scenarios { Reply }
import server/test_db
import ./database
import ./main
import ./scenes {
  Listed, TestOperator, july, july_deal, manager, new_operator, party, refusal, skip_to, test_keys,
  with_july_booking,
}

with scenarios
with Keys, KeyChecks = test_keys()

fn line(reference: Str) -> Listed { party(reference, july(10), july(13)) }

fn expect_similar(reply: Reply, reference: Str) {
  expect reply.status() == 409
  expect reply.text_at("code") == "similar_reference" and reply.text_at("field") == reference
}

test "a retyped reference makes no second booking" {
  with_july_booking((sun, desk, _) => {
    _ = sun.amend(scenes.Deal { ..july_deal(), returnable: 3 })
    expect sun.send([line("ST-1")], ["A"]).status() == 200
    if each(false, true) { expect sun.send([], ["ST-1"]).status() == 200 }

    for retyped in ["st-1", "ST-1 ", " st-1"] {
      for sender in [sun, sun.through(desk)] {
        expect_similar(sender.send([line("ST-2"), line(retyped)]), retyped)
      }
    }

    expect_similar(sun.send([line("K-9"), line("k-9")]), "k-9")
    expect sun.client.get("/bookings").int_at("items.size") == 2
    expect sun.send([line("ST 1")]).status() == 200

    sea = new_operator("Sea")
    _ = sea.contract(july_deal())
    expect sea.send([line("st-1")]).status() == 200
  })
}

// ## Earlier data

// The migrations that had run while references could be similar.
const earlier_steps = 44

const earlier_rows: Sql = """
  with room_types as (insert into room_type values ('STD', 'Standard', 0)),
    operators as (insert into tour_operator (name, currency) values ('Sun', 'EUR')),
    blocks as (
      insert into block (operator_id, room_type, night, price, guaranteed, returnable, cutoff)
      select 1, 'STD', date '2027-07-10' + day, 100, 0, 3, date '2027-07-03' + day
      from generate_series(0, 2) day
      returning night),
    bookings as (
      insert into booking (operator_id, reference, guests, room_type, arrival, departure, status)
      select 1, reference, array['Anna'], 'STD', '2027-07-10', '2027-07-13', 'expected'
      from unnest(array['ST-1', 'st-1']) reference
      returning id)
  insert into room_night (operator_id, night, room_type, booking_id)
  select 1, night, 'STD', id from blocks, bookings
  """

test "similar references from an earlier build go on working, each by its exact spelling" {
  steps = database.Migrations.steps[..earlier_steps]
  test_db.run(main.main, steps, inserts: [earlier_rows], () => {
    skip_to(july(1) - 29)
    sun = TestOperator { id: 1, path: "/operators/1", client: manager() }.new_colleague("Sun")
    shown = ["items.0.guests.0", "items.0.status", "items.1.guests.0", "items.1.status"]
    renamed = Listed { ..line("st-1"), guests: ["Ayşe"] }

    expect sun.send([renamed]).text_at("items.0.reference") == "st-1"
    expect refusal(sun.send([], ["St-1"])) == "409 unknown_reference"
    expect sun.send([], ["st-1"]).status() == 200
    expect shown.map(path => sun.client.get("/bookings").text_at(path))
      == ["Anna", "expected", "Ayşe", "canceled"]

    expect sun.send([line("ST-1"), renamed]).text_at("items.1.status") == "expected"
    expect_similar(sun.send([line("St-1")]), "St-1")
  })
}
