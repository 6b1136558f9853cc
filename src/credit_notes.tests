import keys { KeyChecks }
import tasks
import server/scenarios
import ./scenes {
  Deal, amounts, check_in, check_out, credit, july, july_deal, june, lines_at, manager, new_manager,
  new_operator, party, refusal, test_keys, with_database_before, with_july_invoice, with_key,
}

with scenarios
with Keys, KeyChecks = test_keys()

// The first invoice has this room at 150.
const cheaper_sea_view = Deal { ..july_deal("SEA", rooms: 1, guaranteed: 1), price: 120 }

test "a whole invoice is credited once, and can then be billed again" {
  with_july_invoice((sun, _, _) => {
    (before, billed) = (sun.client.get("/invoices/1"), lines_at("/invoices/1"))
    blocks = sun.client.get("{sun.path}/blocks").body
    expect before.json_at("credited") == "0.00" and billed.size == 6
    expect not sun.client.get("/invoices/1/lines").contains("credit_note_id")

    note = credit(1)
    expect note.status() == 201
    expect note.body
      == `{"id":1,"invoice_id":1,"operator_id":1,"issued_on":"2027-08-01","currency":"EUR",`
        + `"reason":"Disputed","amounts":{"for_stays":300.00,"for_unused_guarantees":750.00,`
        + `"for_no_shows":0.00,"resale_credit":0.00,"total":1050.00}}`

    expect sun.client.get("/invoices/1").body
      == before.body.replace(`"credited":0.00`, `"credited":1050.00`)
    expect lines_at("/invoices/1") == billed.map(line => Line { ..copy line, credit_note_id: 1 })
    expect lines_at("/credit-notes/1") == lines_at("/invoices/1")
    expect sun.client.get("{sun.path}/blocks").body == blocks
    expect sun.statement() == [1050, 1050, 0, 6]

    expect refusal(credit(1)) == "409 nothing_to_credit"
    expect amounts(sun.bill_july()) == [300, 750, 0, 0, 1050]
    expect sun.statement() == [2100, 1050, 1050, 0]
  })
}

test "a wrong price is put right for one room type" {
  with_july_invoice((sun, _, _) => {
    expect amounts(credit(1, room_type: "SEA")) == [0, 450, 0, 0, 450]
    expect refusal(sun.amend(july_deal(guaranteed: 2))) == "409 already_invoiced"
    expect sun.amend(cheaper_sea_view).status() == 200

    credited = lines_at("/credit-notes/1")
    expect credited.size == 3 and credited.all(line => line.charge.price == 150)
    expect lines_at("/invoices/1").filter(line => line.room_type == "SEA") == credited

    expect amounts(sun.bill_july()) == [0, 360, 0, 0, 360] and lines_at("/invoices/2").size == 3
    expect sun.statement() == [1410, 450, 960, 0]
    expect sun.statement(july(11), july(11)) == [470, 150, 320, 0]
    expect sun.statement(june(1), june(30)) == [0, 0, 0, 0]
  })
}

test "a late resale is billed on a new invoice, which the first one's credit notes leave alone" {
  with_july_invoice((sun, desk, _) => {
    expect amounts(credit(1, july(11), july(11), "STD")) == [100, 100, 0, 0, 200]
    expect refusal(sun.resell("late", july(11), july(12))) == "409 already_invoiced"
    expect sun.resell("late", july(11), july(11)).status() == 201
    expect amounts(sun.bill_july()) == [100, 100, 0, 100, 100]
    expect sun.statement() == [1150, 200, 950, 0]

    expect amounts(credit(1)) == [200, 650, 0, 0, 850] and lines_at("/credit-notes/2").size == 5
    expect refusal(desk.delete("/resales/1")) == "409 already_invoiced"
    issued = sun.client.get("/invoices")
    expect [0, 1].map(at => issued.json_at("items.{at}.credited")) == ["1050.00", "0.00"]
    expect sun.statement() == [1150, 1050, 100, 5]

    expect amounts(credit(2)) == [100, 100, 0, 100, 100]
    expect sun.statement() == [1150, 1150, 0, 6]
    expect desk.delete("/resales/1").status() == 204
  })
}

test "an early departure that's reported late can only give up credited nights" {
  with_july_invoice((sun, desk, booking) => {
    expect amounts(credit(1, first: july(12))) == [100, 250, 0, 0, 350]
    expect lines_at("/credit-notes/1").size == 2
    expect refusal(check_out(desk, booking, july(11))) == "409 already_invoiced"
    expect check_out(desk, booking, july(12)).status() == 200
    expect amounts(sun.bill_july()) == [0, 350, 0, 0, 350]
  })
}

test "a credited block is still past, and past its cutoff" {
  with_july_invoice((sun, desk, _) => {
    _ = credit(1)
    late = party("B", july(10), july(11))
    expect refusal(sun.send([late])) == "409 past_night"
    booking = sun.through(desk).book(late)
    expect refusal(sun.through(desk).send([party("C", july(10), july(11))])) == "409 block_full"

    expect refusal(sun.bill_july()) == "409 guests_expected"
    expect check_in(desk, booking, july(10)).status() == 200
    expect amounts(sun.bill_july()) == [400, 650, 0, 0, 1050]
  })
}

test "a line of 0.00 is credited like any other" {
  with_july_invoice((sun, _, _) => {
    spare = Deal { ..july_deal(rooms: 1), first: july(20), last: july(20) }
    _ = sun.contract(spare)
    expect sun.statement() == [1050, 0, 1050, 0]
    expect amounts(sun.bill_july()) == [0, 0, 0, 0, 0] and lines_at("/invoices/2").size == 1
    expect amounts(credit(2)) == [0, 0, 0, 0, 0]
    expect sun.statement() == [1050, 0, 1050, 1]

    expect sun.amend(Deal { ..spare, guaranteed: 1 }).status() == 200
    expect amounts(sun.bill_july()) == [0, 100, 0, 0, 100]
    expect sun.statement() == [1150, 0, 1150, 0]
  })
}

test "a credit note needs a reason, a valid span and a line that matches" {
  with_july_invoice((_, _, _) => {
    for reason in ["", " ", "\t\u{a0}\n", "a\u{0}", "ş".repeat(201)] {
      expect credit(1, reason: reason).status() == 400
    }

    expect refusal(credit(1, july(12), july(10))) == "400 bad_dates"
    expect refusal(credit(1, july(12), july(12) + 366)) == "400 bad_dates"
    for reply in [
      credit(1, july(20), july(25)),
      credit(1, first: july(13)),
      credit(1, last: july(9)),
      credit(1, room_type: "CAVE"),
    ] {
      expect refusal(reply) == "409 nothing_to_credit"
    }

    expect credit(2).status() == 404
    expect amounts(credit(1, july(12), july(12) + 365)) == [100, 250, 0, 0, 350]
    expect amounts(credit(1, last: july(10), reason: "ş".repeat(200))) == [100, 250, 0, 0, 350]
    expect amounts(credit(1, first: -1000)) == [100, 250, 0, 0, 350]
  })
}

test "only a manager credits, and no other operator reads the credit note" {
  with_july_invoice((sun, desk, _) => {
    for sender in [desk, sun.client] { expect credit(1, sender: sender).status() == 403 }

    (note, rival) = (credit(1), new_operator("Sea").client)
    expect sun.client.get("/credit-notes/1").body == note.body
    for path in ["/credit-notes/1", "/credit-notes/1/lines"] {
      expect [sun.client, desk, rival].map(reader => reader.get(path).status()) == [200, 200, 404]
    }

    for filter in ["", "invoice_id=1", "operator_id={sun.id}"] {
      expect sun.client.get("/credit-notes?{filter}").json_at("items") == "[{note.body}]"
      expect rival.get("/credit-notes?{filter}").json_at("items") == "[]"
    }
  })
}

test "credit notes are filtered, and they and their lines are paged in order" {
  with_july_invoice((sun, desk, _) => {
    sea = new_operator("Sea")
    _ = (sea.contract(july_deal("SEA", rooms: 1, guaranteed: 1)), sea.bill_july())
    _ = (credit(1, first: july(11)), credit(2), credit(1))

    for (filter, second) in [("", 2), ("invoice_id=1", 3), ("operator_id={sun.id}", 3)] {
      page = desk.get("/credit-notes?limit=1&{filter}")
      expect page.int_at("items.0.id") == 1
      expect desk.get("/credit-notes?after={page.text_at("next")}&{filter}").int_at("items.0.id")
        == second
    }

    expect desk.get("/credit-notes?invoice_id=1&operator_id={sea.id}").json_at("items") == "[]"

    next = desk.get("/credit-notes/1/lines?limit=3").text_at("next")
    rest = desk.get("/credit-notes/1/lines?after={next}")
    expect rest.json_at("items") == "[{desk.get("/invoices/1/lines").json_at("items.5")}]"
  })
}

test "of two managers who credit at once, one gets the credit note, and again when it retries" {
  with_july_invoice((sun, _, _) => {
    managers = [with_key(manager(), "one"), with_key(new_manager(), "other")]
    simulate(only: [], () => {
      replies = tasks.map_index(2, at => credit(1, sender: managers[at]))
      winner = if replies[0].status() == 201 { 0 } else { 1 }
      expect replies[winner].status() == 201
      expect refusal(replies[1 - winner]) == "409 nothing_to_credit"

      retried = credit(1, sender: managers[winner])
      expect retried.status() == 201 and retried.body == replies[winner].body
    })

    expect sun.client.get("/credit-notes").int_at("items.size") == 1
    expect sun.client.get("/invoices/1").json_at("credited") == "1050.00"
  })
}

test "credit notes that overlap, and wait together for the operator, share out its lines" {
  with_july_invoice((sun, _, _) => {
    sun.while_busy(() => {
      totals = tasks.map_index(2, at => amounts(credit(1, july(10 + at), july(11 + at)))[4])
      expect totals.sorted() == [350, 700]
    })

    expect sun.statement() == [1050, 1050, 0, 6]
  })
}

test "a correction that races a credit note and an invoice is either billed or refused" {
  with_july_invoice((sun, _, _) => {
    simulate(only: [], () => {
      replies = tasks.map_index(3, at => match at {
        0 => credit(1)
        1 => sun.amend(cheaper_sea_view)
        else => sun.bill_july()
      })

      expect amounts(replies[0]) == [300, 750, 0, 0, 1050]
      if replies[2].status() != 201 {
        expect refusal(replies[2]) == "409 nothing_to_bill" and sun.bill_july().status() == 201
      }

      if replies[1].status() == 200 {
        expect sun.statement() == [2010, 1050, 960, 0]
      } else {
        expect refusal(replies[1]) == "409 already_invoiced"
        expect sun.statement() == [2100, 1050, 1050, 0]
      }
    })
  })
}

const earlier_invoice: Sql = """
  with room_types as (insert into room_type values ('STD', 'Standard', 0)),
    operators as (insert into tour_operator (name, currency) values ('Sun', 'TRY')),
    blocks as (
      insert into block (operator_id, room_type, night, price, guaranteed, returnable, cutoff)
      select 1, 'STD', date '2027-02-10' + day, 1000, 2, 0, '2027-02-01' from generate_series(0, 6) day),
    invoices as (
      insert into invoice values
        (default, 1, '2027-02-10', '2027-02-16', '2027-02-20', 'TRY', 0, 14000, 0, 14000))
  insert into invoice_line
  select 1, 1, date '2027-02-10' + day, 'STD', 1000, 0, 0, 2, 0, 2000 from generate_series(0, 6) day
  """

test "an invoice from before there were credit notes is put right" {
  with_database_before(:credit_notes, earlier_invoice, sun => {
    week = Deal { first: -18, last: -12, price: 100 }
    expect sun.client.get("/invoices/1").json_at("credited") == "0.00"
    expect refusal(sun.amend(week)) == "409 already_invoiced"

    note = credit(1)
    expect amounts(note) == [0, 14_000, 0, 0, 14_000] and note.text_at("currency") == "TRY"
    expect sun.amend(week).status() == 200
    expect amounts(sun.bill(week.first, week.last)) == [0, 1400, 0, 0, 1400]
    expect sun.statement(week.first, week.last) == [15_400, 14_000, 1400, 0]
  })
}
