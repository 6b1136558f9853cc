import keys { KeyChecks }
import sql
import tasks
import server/scenarios { Reply }
import ./scenes {
  Deal, Listed, july_deal, july_party, june, manager, new_operator, open_hotel, party, refusal,
  skip_to, test_keys, with_database_before, with_july_booking, with_server,
}

with scenarios
with Keys, KeyChecks = test_keys()

fn expect_similar(reply: Reply, reference: Str) {
  expect refusal(reply) == "409 similar_reference" and reply.text_at("field") == reference
}

test "a retyped reference makes no second booking" {
  with_july_booking((sun, desk, _) => {
    _ = sun.amend(july_deal(rooms: 3).all_july())
    expect sun.send([july_party("ST-1")], ["A"]).status() == 200
    if each(false, true) { expect sun.send([], ["ST-1"]).status() == 200 }

    for retyped in ["st-1", "ST-1 ", " st-1"] {
      for sender in [sun, sun.through(desk)] {
        expect_similar(sender.send([july_party("ST-2"), july_party(retyped)]), retyped)
      }
    }

    expect_similar(sun.send([july_party("K-9"), july_party("k-9")]), "k-9")
    expect sun.client.get("/bookings").int_at("items.size") == 2
    expect sun.send([july_party("ST 1")]).status() == 200

    sea = new_operator("Sea")
    _ = sea.contract(july_deal(rooms: 2).all_july())
    expect sea.send([july_party("st-1")]).status() == 200
  })
}

test "of similar references that come at once, only one is taken" {
  with_server(() => {
    sun = open_hotel()
    _ = sun.contract(Deal {})
    statuses =
      tasks.map_index(4, at => sun.through(manager()).send([party("a".pad_end(at + 1))]).status())
    expect statuses.sorted() == [200, 409, 409, 409]
  })
}

// ## Any spellings

// No two of these are similar, since only spaces at the ends, and the case of A to Z, are ignored.
table Stem        | letters: Str {
  blank           | ""
  plain           | "aiz"
  spaced          | "a iz"
  tabbed          | "aiz\t"
  small_cedilla   | "aşz"
  capital_cedilla | "aŞz"
}

type Spaces = Int where 0 <= it <= 2
data Spelling { stem: Stem, is_in_capitals: Bool, before: Spaces, after: Spaces }

fn Spelling.reference(self) -> Text {
  letters = if @is_in_capitals { @stem.letters.upper_ascii() } else { copy @stem.letters }
  "{" ".repeat(@before)}{letters}{" ".repeat(@after)}".pad_end(1)
}

type Spellings = List<Spelling> where 1 <= it.size <= 3
data Sending { is_by_sun: Bool, spellings: Spellings, then_cancels: Bool }
type Sendings = List<Sending> where 20 <= it.size <= 30

test "a list is refused just if it has a new spelling of an operator's reference" (
  lists: Sendings,
) {
  with_server(() => {
    (sun, sea) = (open_hotel(), new_operator("Sea"))
    for operator in [sun, sea] { _ = operator.contract(Deal { guaranteed: 50 }) }

    // Each operator's one spelling of each stem.
    var booked = Map<(Int, Stem), Text>()
    for list in lists {
      operator = if list.is_by_sun { sun } else { sea }
      var next = copy booked, retyped = List<Text>()
      for spelling in list.spellings {
        reference = spelling.reference()
        if next.get_or_insert((operator.id, spelling.stem), reference) != reference {
          retyped.push(reference)
        }
      }

      references = list.spellings.map(spelling => spelling.reference())
      reply = operator.send(references.map(reference => party(reference)))
      if Set.of(references).size < references.size {
        expect refusal(reply) == "400 repeated_reference"
      } else if retyped.first() is some(reference) {
        expect_similar(reply, reference)
      } else {
        expect reply.status() == 200
        booked = next
        if list.then_cancels {
          _ = operator.send([], references.map(reference => reference[..]))
        }
      }
    }

    all = manager().get("/bookings")
    expect List.filled_by(all.int_at("items.size"), at => all.text_at("items.{at}.reference"))
      == booked.values()
  })
}

// ## Earlier data

const earlier_rows: Sql = """
  with room_types as (insert into room_type values ('STD', 'Standard', 0)),
    operators as (insert into tour_operator (name, currency) values ('Sun', 'EUR')),
    blocks as (
      insert into block (operator_id, room_type, night, price, guaranteed, returnable, cutoff)
      select 1, 'STD', date '2027-07-10' + day, 100, 0, 3, date '2027-07-03' + day
      from generate_series(0, 2) day
      returning night),
    bookings as (
      insert into booking (operator_id, reference, guests, room_type, arrival, departure, status)
      select 1, reference, array['Anna'], 'STD', '2027-07-10', '2027-07-13', 'expected'
      from unnest(array['ST-1', 'st-1']) reference
      returning id)
  insert into room_night (operator_id, night, room_type, booking_id)
  select 1, night, 'STD', id from blocks, bookings
  """

test "similar references from an earlier build go on working, each by its exact spelling" {
  with_database_before(:reference_checks, earlier_rows, operator => {
    skip_to(june(2))
    sun = operator.new_colleague("Sun")
    shown = ["items.0.guests.0", "items.0.status", "items.1.guests.0", "items.1.status"]
    renamed = Listed { ..july_party("st-1"), guests: ["Ayşe"] }

    expect sun.send([renamed]).text_at("items.0.reference") == "st-1"
    expect refusal(sun.send([], ["St-1"])) == "409 unknown_reference"
    expect sun.send([], ["st-1"]).status() == 200
    expect shown.map(path => sun.client.get("/bookings").text_at(path))
      == ["Anna", "expected", "Ayşe", "canceled"]

    expect sun.send([july_party("ST-1"), renamed]).text_at("items.1.status") == "expected"
    expect_similar(sun.send([july_party("St-1")]), "St-1")
  })
}
