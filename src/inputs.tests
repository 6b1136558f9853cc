import keys { KeyChecks }
import server/scenarios
import ./scenes { check_in, credit, july, manager, skip_to, test_keys, with_july_booking }

with scenarios
with Keys, KeyChecks = test_keys()

test "a credit note whose dates are in the query is refused" {
  with_july_booking((sun, desk, booking) => {
    skip_to(july(10))
    _ = check_in(desk, booking, july(10))
    expect sun.bill_july() == "300.00"

    path = "/invoices/1/credit-notes?first_night=2027-07-12&last_night=2027-07-12"
    expect manager().post(path, `{"reason":"Disputed"}`).status() == 400
    expect manager().get("/credit-notes").int_at("items.size") == 0
    expect credit(1, july(12), july(12)).json_at("amounts.total") == "100.00"
  })
}

test "an arrival isn't recorded or undone with a misplaced or misspelled input" {
  with_july_booking((_, desk, booking) => {
    skip_to(july(11))
    arrival = "{booking}/arrival"
    expect desk.put("{arrival}?left_on=2027-07-11", `{"date":"2027-07-10"}`).status() == 400
    expect desk.get(booking).text_at("status") == "expected"
    expect check_in(desk, booking, july(10), left_on: july(11)).status() == 200

    expect desk.call("DELETE", arrival, `{"no_show":true}`).status() == 400
    for query in ["noshow=true", "no_show=true&x", "no_show", "no_show=false&no_show=true"] {
      expect desk.delete("{arrival}?{query}").status() == 400
    }

    expect desk.get(booking).text_at("status") == "arrived"
    undone = desk.delete("{arrival}?{each("no_show", "no%5Fshow")}=true")
    expect undone.text_at("status") == "no_show"
  })
}
