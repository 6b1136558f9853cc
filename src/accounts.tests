import keys { KeyChecks }
import server/scenarios
import ./scenes {
  manager, new_operator, new_receptionist, refusal, test_keys, with_server, with_token,
}

with scenarios
with Keys, KeyChecks = test_keys()

test "only managers hand out tokens, and a token ends when it's replaced or revoked" {
  with_server(() => {
    desk = new_receptionist()
    expect desk.get("/operators").status() == 200
    expect desk.post("/accounts/2/token", "").status() == 403
    expect manager().get("/accounts").text_at("items.1.role") == "reception"

    renewed = with_token("desk", manager().post("/accounts/2/token", "").text_at("token"))
    expect desk.get("/operators").status() == 401 and renewed.get("/operators").status() == 200
    expect manager().delete("/accounts/2/token").status() == 204
    expect renewed.get("/operators").status() == 401
  })
}

test "an operator's account belongs to one operator, and sees no other" {
  with_server(() => {
    (sun, sea) = (new_operator("Sun"), new_operator("Sea"))
    expect sun.client.get("/operators").int_at("items.size") == 1
    expect sun.client.get(sun.path).text_at("name") == "Sun"
    expect sun.client.get(sea.path).status() == 404
    expect manager().get("/operators").int_at("items.size") == 2

    for (body, status) in [
      (`{"name":"x","role":"operator"}`, 400),
      (`{"name":"x","role":"reception","operator_id":1}`, 400),
      (`{"name":"x","role":"operator","operator_id":99}`, 404),
    ] {
      expect manager().post("/accounts", body).status() == status
    }
  })
}

test "an operator has a name of its own and a currency" {
  with_server(() => {
    expect manager().post("/operators", `{"name":"Sun","currency":"eur"}`).status() == 400
    sun = `{"name":"Sun","currency":"EUR"}`
    expect manager().post("/operators", sun).status() == 201
    expect refusal(manager().post("/operators", sun)) == "409 name_taken"
  })
}

test "revoking the admin's token isn't reported as done, since only its setting can end it" {
  with_server(() => {
    expect manager().delete("/accounts/1/token").status() == 409
    expect refusal(manager().post("/accounts/1/token", "")) == "409 token_is_a_setting"
  })
}
