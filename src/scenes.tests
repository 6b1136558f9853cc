// Helpers for tests that run the real server beside an empty database, on a simulated network and
// clock. A scene begins on Monday 2027-03-01, just after noon in Antalya.
import json
import keys { FakeKeys }
import server/db { Schema }
import server/scenarios { Reply, TestClient, as_user }
import server/test_db
import ./database
import ./main

const admin_token: Str = "the admin's token for tests"

// The test database accepts any client, so its password is empty.
pub fn test_keys() -> FakeKeys {
  FakeKeys.with_keys([("DATABASE_URL", "".bytes), ("ADMIN_TOKEN", admin_token.bytes)])
}

pub fn with_server(scene: fn()) { test_db.run(main.main, database.Migrations.steps, scene) }

pub fn with_token(name: Str, token: Str) -> TestClient {
  as_user(name).with_header("authorization", "Bearer {token}")
}

pub fn manager() -> TestClient { with_token("admin", admin_token) }

pub fn post_room_type(code: Str, rank: Int) -> Reply {
  body = json.object().put("code", code).put("name", "A {code} room").put("rank", rank)
  manager().post("/room-types", body.finish())
}

// Returns a refusal's status and code, as in "409 block_full".
pub fn refusal(reply: Reply) -> Text { "{reply.status()} {reply.text_at("code")}" }

fn new_account(name: Str, body: Str) -> TestClient {
  id = manager().post("/accounts", body).int_at("id")
  with_token(name, manager().post("/accounts/{id}/token", "").text_at("token"))
}

pub fn new_receptionist() -> TestClient {
  new_account("desk", `{"name":"desk","role":"reception"}`)
}

// A tour operator, and someone who works for it.
pub data TestOperator { id: Int, path: Text, client: TestClient }

pub fn new_operator(name: Str) -> TestOperator {
  operator = json.object().put("name", name).put("currency", "EUR")
  id = manager().post("/operators", operator.finish()).int_at("id")
  account = json.object().put("name", name).put("role", "operator").put("operator_id", id)
  TestOperator { id, path: "/operators/{id}", client: new_account(name, account.finish()) }
}
