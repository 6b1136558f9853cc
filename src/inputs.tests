import json
import keys { KeyChecks }
import server/scenarios { anonymous, served_routes }
import ./scenes {
  Deal, all_rows, check_in, credit, july, manager, open_hotel, party, refusal, skip_to, test_keys,
  total_of, with_july_booking, with_server,
}

with scenarios
with Keys, KeyChecks = test_keys()

test "a credit note whose dates are in the query is refused" {
  with_july_booking((sun, desk, booking) => {
    skip_to(july(10))
    _ = check_in(desk, booking, july(10))
    expect total_of(sun.bill_july()) == "300.00"

    path = "/invoices/1/credit-notes?first_night=2027-07-12&last_night=2027-07-12"
    reply = manager().post(path, `{"reason":"Disputed"}`)
    expect refusal(reply) == "400 unknown_name" and reply.text_at("field") == "first_night"
    expect manager().get("/credit-notes").int_at("items.size") == 0
    expect total_of(credit(1, july(12), july(12))) == "100.00"
  })
}

test "an arrival isn't recorded or undone with a misplaced or misspelled input" {
  with_july_booking((_, desk, booking) => {
    skip_to(july(11))
    arrival = "{booking}/arrival"
    expect desk.put("{arrival}?left_on=2027-07-11", `{"date":"2027-07-10"}`).status() == 400
    expect desk.get(booking).text_at("status") == "expected"
    expect check_in(desk, booking, july(10), left_on: july(11)).status() == 200

    expect desk.call("DELETE", arrival, `{"no_show":true}`).status() == 400
    for query in ["noshow=true", "no_show=true&x", "no_show", "no_show=false&no_show=true"] {
      expect desk.delete("{arrival}?{query}").status() == 400
    }

    expect desk.get(booking).text_at("status") == "arrived"
    undone = desk.delete("{arrival}?{each("no_show", "no%5Fshow")}=true")
    expect undone.text_at("status") == "no_show"
  })
}

test "a write that reads no body refuses null, but a read ignores a stray name" {
  with_july_booking((_, desk, booking) => {
    skip_to(july(10))
    expect desk.post("{booking}/no-show", "null").status() == 400
    expect desk.get(booking).text_at("status") == "expected"

    with_stray = desk.get("/bookings?stray=1")
    expect with_stray.status() == 200 and with_stray.body == desk.get("/bookings").body
  })
}

// ## Every route that writes

data Write { method: Text, route: Text, body: Text = "", query: Text = "" }

fn post(route: Str, body: Str = "") -> Write { Write { method: "POST", route, body } }
fn put(route: Str, body: Str) -> Write { Write { method: "PUT", route, body } }
fn delete(route: Str, query: Str = "") -> Write { Write { method: "DELETE", route, query } }

// A request for each route. They all work in this order, in a hotel that has just opened.
fn writes() -> List<Write> {
  terms = Deal { first: -1, last: 10 }.body()
  list = json.object().put("bookings", [party("a", 1, 3)]).finish()
  tenth = `{"room_type":"STD","first_night":"2027-03-10","last_night":"2027-03-10"}`
  [
    post("/room-types", `{"code":"VILLA","name":"Villa","rank":9}`),
    post("/operators", `{"name":"Sea","currency":"EUR"}`),
    post("/accounts", `{"name":"desk","role":"reception"}`),
    post("/accounts/:id/token"),
    delete("/accounts/:id/token"),
    post("/operators/:id/blocks", terms),
    put("/operators/:id/blocks", with_member(terms, "charge_no_shows", "true")),
    post("/operators/:id/returns", with_member(tenth, "rooms", "1")),
    post("/operators/:id/rooming-lists", list),
    post("/bookings/:id/no-show"),
    put("/bookings/:id/arrival", `{"date":"2027-03-01"}`),
    put("/bookings/:id/departure", `{"date":"2027-03-02"}`),
    post(
      "/bookings/:id/upgrades",
      `{"room_type":"SEA","chosen_by":"hotel","first_night":"2027-03-01"}`,
    ),
    post("/bookings/:id/upgrades/undo"),
    delete("/bookings/:id/arrival", "no_show=true"),
    post("/operators/:id/resales", with_member(tenth, "reference", `"web"`)),
    delete("/resales/:id"),
    post("/operators/:id/invoices", `{"first_night":"2027-02-27","last_night":"2027-02-28"}`),
    post("/invoices/:id/credit-notes", `{"reason":"Disputed"}`),
  ]
}

fn with_member(object: Str, name: Str, value: Str) -> Text {
  rest = if object.is_empty() { "}" } else { ",{object[1..]}" }
  "\{{json.quote(name)}:{value}{rest}"
}

// Returns the reply's status.
fn Write.send(self, sender: scenarios.TestClient = manager()) -> Int {
  // The first account is the admin's, whose token isn't stored.
  path = @route.replace(":id", if @route.starts_with("/accounts") { "2" } else { "1" })
  sender.call(@method, if @query.is_empty() { path } else { "{path}?{@query}" }, @body).status()
}

// The same request, with each kind of input that it has no use for.
fn Write.with_strays(self) -> List<Write> {
  var pairs: List<Text> = ["stray=1", "stray=", "stray", "=1", "id=1", "limit=1", "NO_SHOW=true"]
  if @query.is_empty() { pairs.push("no_show=true") }

  var bodies: List<Text> = [
    with_member(@body, "no_show", "true"),
    with_member(@body, "stray", "null"),
  ]
  if @body.is_empty() {
    bodies += ["no_show=true", `[{"stray":1}]`, `{}{"stray":1}`]
  } else {
    for name, _ in json.decode<Map<Text, json.RawJson>>(@body) { pairs.push("{name}=1") }
    if @body.contains(`[{`) { bodies.push(@body.replace(`[{`, `[{"stray":1,`)) }
  }

  pairs.map(pair => Write { ..copy self, query: "{@query}&{pair}".trim_prefix("&") })
    + bodies.map(body => Write { ..copy self, body })
}

test "no route writes anything with one of its inputs ignored" {
  with_server(() => {
    _ = open_hotel()
    expect Set.of(writes().map(write => (write.method, write.route)))
      == Set.of(served_routes().filter(((method, _)) => method is not "GET" | "HEAD"))

    no_body = each("", `{}`, "\{ }\n")
    for write in writes() {
      before = all_rows()
      expect write.with_strays().filter(wrong => wrong.send() != 400) == []
      expect all_rows() == before

      right = Write { ..copy write, body: if write.body.is_empty() { no_body } else { write.body } }
      expect right.send() / 100 == 2 and all_rows() != before
    }
  })
}

test "a stray input doesn't hide that its sender may not use the route" {
  with_server(() => {
    sun = open_hotel()
    for wrong in post("/bookings/:id/no-show").with_strays() {
      expect wrong.send(anonymous()) == 401 and wrong.send(sun.client) == 403
    }
  })
}
