import keys { KeyChecks }
import tasks
import server/scenarios { Reply, TestClient, wait }
import server/test_db
import ./scenes {
  Deal, all_rows, manager, new_manager, new_operator, new_receptionist, open_hotel, party, refusal,
  test_keys, while_locked, with_server, with_token,
}

with scenarios
with Keys, KeyChecks = test_keys()

test "only managers hand out tokens, and a token ends when it's replaced or revoked" {
  with_server(() => {
    desk = new_receptionist()
    expect desk.get("/operators").status() == 200
    expect desk.post("/accounts/2/token", "").status() == 403
    expect manager().get("/accounts").text_at("items.1.role") == "reception"

    renewed = with_token("desk", manager().post("/accounts/2/token", "").text_at("token"))
    expect desk.get("/operators").status() == 401 and renewed.get("/operators").status() == 200
    expect manager().delete("/accounts/2/token").status() == 204
    expect renewed.get("/operators").status() == 401
  })
}

test "an operator's account belongs to one operator, and sees no other" {
  with_server(() => {
    (sun, sea) = (new_operator("Sun"), new_operator("Sea"))
    expect sun.client.get("/operators").int_at("items.size") == 1
    expect sun.client.get(sun.path).text_at("name") == "Sun"
    expect sun.client.get(sea.path).status() == 404
    expect manager().get("/operators").int_at("items.size") == 2

    for (body, status) in [
      (`{"name":"x","role":"operator"}`, 400),
      (`{"name":"x","role":"reception","operator_id":1}`, 400),
      (`{"name":"x","role":"operator","operator_id":99}`, 404),
    ] {
      expect manager().post("/accounts", body).status() == status
    }
  })
}

test "an operator has a name of its own and a currency" {
  with_server(() => {
    expect manager().post("/operators", `{"name":"Sun","currency":"eur"}`).status() == 400
    sun = `{"name":"Sun","currency":"EUR"}`
    expect manager().post("/operators", sun).status() == 201
    expect refusal(manager().post("/operators", sun)) == "409 name_taken"
  })
}

test "revoking the admin's token isn't reported as done, since only its setting can end it" {
  with_server(() => {
    expect manager().delete("/accounts/1/token").status() == 409
    expect refusal(manager().post("/accounts/1/token", "")) == "409 token_is_a_setting"
  })
}

table Holder | id: Int {
  admin      | 1
  desk       | 2
  operator   | 3
}

type TokenAction = replace | revoke
type TokenActions = List<(Holder, TokenAction)> where it.size <= 8

fn TokenAction.send(self, client: TestClient, account_id: Int) -> Reply {
  path = "/accounts/{account_id}/token"
  if self == :replace { client.post(path, "") } else { client.delete(path) }
}

test "an account's earlier tokens end just when a manager is told so" (actions: TokenActions) {
  with_server(() => {
    // Each token so far, with whether it should still work.
    var tokens: List<(Holder, TestClient, Bool)> = [
      (:admin, manager(), true),
      (:desk, new_receptionist(), true),
      (:operator, new_operator("Sun").client, true),
    ]

    deputy = new_manager()
    for (holder, action) in actions {
      reply = action.send(deputy, holder.id)
      is_done = reply.status() < 300
      expect is_done or holder == :admin

      for edit token in tokens {
        if is_done and token.0 == holder { token.2 = false }
      }

      if is_done and action == :replace {
        tokens.push((holder, with_token(holder.name, reply.text_at("token")), true))
      }

      for (_, client, works) in tokens {
        expect client.get("/operators").status() == if works { 200 } else { 401 }
      }
    }
  })
}

test "a list that's still waiting when its token is revoked cancels nothing" {
  with_server(() => {
    sun = open_hotel()
    _ = sun.contract(Deal {})
    booking = sun.book(party("a"))

    sun.while_busy(() => {
      (sent, revoked) = tasks.all(
        () => sun.send([], ["a"]),
        () => {
          wait(500ms)
          manager().delete("/accounts/2/token")
        },
      )

      expect revoked.status() == 204 and sent.status() == 401
    })

    expect manager().get(booking).text_at("status") == "expected"
  })
}

test "whatever a token was writing, no row changes once a manager is told that it has ended" {
  with_server(() => {
    (deputy, sun) = (new_manager(), open_hotel())
    _ = sun.contract(Deal { first: -1 })
    booking = sun.book(party("a", 1, 3))
    (path, body) = each([
      ("/accounts", `{"name":"x","role":"operator","operator_id":1}`),
      ("/room-types", `{"code":"TENT","name":"Tent","rank":0}`),
      ("/operators", `{"name":"Sea","currency":"EUR"}`),
      ("{sun.path}/blocks", Deal { room_type: "SEA" }.body()),
      ("{sun.path}/rooming-lists", `{"cancellations":["a"]}`),
      ("{sun.path}/invoices", `{"first_night":"2027-02-27","last_night":"2027-02-28"}`),
      ("{booking}/no-show", ""),
    ])

    action = each(TokenAction.all)
    while_locked("lock table tour_operator, room_type in exclusive mode", () => {
      (written, rows) = tasks.all(
        () => deputy.post(path, body),
        () => {
          wait(500ms)
          expect action.send(manager(), 2).status() < 300
          all_rows()
        },
      )

      expect written.status() < 300 or written.status() == 401
      expect all_rows() == rows
    })
  })
}

test "a manager can't outlast a revocation by replacing their own token at the same time" {
  with_server(() => {
    deputy = new_manager()
    simulate(only: [], () => {
      _ = tasks.all(
        () => deputy.post("/accounts/2/token", ""),
        () => { expect manager().delete("/accounts/2/token").status() == 204 },
      )
    })

    expect test_db.rows("select id from account where token_hash is not null").is_empty()
  })
}

test "a token's later writes can't get ahead of its end, and so put that off" {
  with_server(() => {
    (deputy, action) = (new_manager(), each(TokenAction.all))
    while_locked("lock table room_type in exclusive mode", () => {
      statuses = tasks.map_index(3, at => {
        wait(500ms * at)
        match at {
          0 => deputy.post("/room-types", `{"code":"TENT","name":"Tent","rank":0}`).status()
          1 => action.send(manager(), 2).status()
          else => deputy.post("/operators", `{"name":"Sea","currency":"EUR"}`).status()
        }
      })

      expect statuses == [201, if action == :replace { 201 } else { 204 }, 401]
    })
  })
}
