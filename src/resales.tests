import keys { KeyChecks }
import tasks
import server/scenarios
import ./scenes {
  Deal, august, manager, new_operator, new_receptionist, open_hotel, party, refusal, test_keys,
  with_july_booking, with_server,
}

with scenarios
with Keys, KeyChecks = test_keys()

test "only an unfilled guaranteed room can be resold, and each sale only once" {
  with_server(() => {
    sun = open_hotel()
    _ = (sun.contract(Deal {}), sun.book(party("a")))
    expect sun.resell("walk-in", 12, 13).status() == 201
    expect [11, 12, 13, 14].map(day => sun.rooms(day, "unfilled_guaranteed")) == [1, 0, 1, 2]

    expect refusal(sun.resell("walk-in", 14, 14)) == "409 reference_taken"
    expect refusal(sun.resell("web", 11, 12)) == "409 nothing_to_resell"
    expect refusal(sun.resell("web", 16, 17)) == "409 no_block"
    expect new_receptionist().get("/resales").int_at("items.size") == 1
    expect sun.client.get("/resales").status() == 403
  })
}

test "the operator can't fill a resold room until the resale is undone" {
  with_server(() => {
    sun = open_hotel()
    _ = sun.contract(Deal { guaranteed: 1, returnable: 0 })
    id = sun.resell("walk-in", 10, 10).int_at("id")
    expect refusal(sun.send([party("a")])) == "409 block_full"
    expect manager().delete("/resales/{id}").status() == 204
    expect sun.send([party("a")]).status() == 200
  })
}

test "a resale's reference is taken for every operator, until the resale is undone" {
  with_july_booking((sun, desk, _) => {
    (sea, night) = (new_operator("Sea"), august(1))
    for operator in [sun, sea] {
      _ = operator.contract(Deal { first: night, last: night, guaranteed: 1, returnable: 0 })
    }

    resale = "/resales/{sun.resell("WEB-7", night, night).int_at("id")}"
    expect refusal(sea.resell("WEB-7", night, night)) == "409 reference_taken"
    for status in [204, 404] { expect desk.delete(resale).status() == status }
    expect sea.resell("WEB-7", night, night).status() == 201

    listed = desk.get("/resales")
    expect listed.int_at("items.size") == 1 and listed.int_at("items.0.operator_id") == sea.id
  })
}

test "when the hotel and the operator want the last room at once, only one gets it" {
  with_server(() => {
    sun = open_hotel()
    _ = sun.contract(Deal { guaranteed: 1, returnable: 0 })
    statuses = tasks.map_index(4, at => {
      if at % 2 == 0 {
        sun.resell("{at}", 10, 12).status()
      } else {
        sun.send([party("{at}")]).status()
      }
    })

    expect statuses.count(status => status < 300) == 1
    expect statuses.count(status => status == 409) == 3
  })
}

test "of a resale and an amendment that drops its guarantee, only one is taken" {
  with_server(() => {
    sun = open_hotel()
    _ = sun.contract(Deal {})
    simulate(only: [], () => {
      statuses = tasks.map_index(2, at => {
        if at == 0 {
          sun.resell("web", 10, 10).status()
        } else {
          sun.amend(Deal { guaranteed: 0 }).status()
        }
      })

      expect statuses == [201, 409] or statuses == [409, 200]
    })
  })
}
