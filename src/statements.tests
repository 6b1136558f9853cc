// credit_notes.tests follows the statement through each kind of correction.
import keys { KeyChecks }
import server/scenarios
import ./scenes {
  credit, july, july_deal, manager, new_operator, refusal, test_keys, with_july_invoice,
}

with scenarios
with Keys, KeyChecks = test_keys()

test "a statement has only its own operator's lines, and no other operator reads it" {
  with_july_invoice((sun, desk, _) => {
    sea = new_operator("Sea")
    _ = (sea.contract(july_deal("SEA", rooms: 1, guaranteed: 1)), sea.bill_july(), credit(1))

    path = "{sun.path}/statement?first_night=2027-07-01&last_night=2027-07-31"
    for reader in [sun.client, desk, manager()] {
      expect reader.get(path).body
        == `{"currency":"EUR","invoiced":1050.00,"credited":1050.00,"net":0.00,"blocks_to_rebill":6}`
    }

    expect sea.client.get(path).status() == 404
    expect sea.statement() == [450, 0, 450, 0]
  })
}

test "a block is to be billed again once, however often it's credited" {
  with_july_invoice((sun, _, _) => {
    total: Money = 1050
    for round in 1..=4 {
      _ = credit(round)
      expect sun.statement() == [total * round, total * round, 0, 6]
      _ = sun.bill_july()
      expect sun.statement() == [total * (round + 1), total * round, total, 0]
    }
  })
}

test "a statement needs a span of 1 to 366 nights" {
  with_july_invoice((sun, _, _) => {
    path = "{sun.path}/statement?first_night=2027-07-12"
    expect sun.client.get(path).status() == 400
    for last in ["2027-07-11", "2028-07-12"] {
      expect refusal(sun.client.get("{path}&last_night={last}")) == "400 bad_dates"
    }

    expect sun.statement(july(12), july(12) + 365) == [350, 0, 350, 0]
  })
}
