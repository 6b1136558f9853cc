// Helpers for tests that run the real server beside an empty database, on a simulated network and
// clock. A scene begins on Monday 2027-03-01, just after noon in Antalya.
import json { Json }
import keys { FakeKeys }
import sql
import tasks
import time { Date }
import server/db { Schema }
import server/scenarios { Reply, TestClient, as_user, kill, start, wait }
import server/test_db
import ./billing { Line, Money }
import ./database
import ./main

// ## The server and its database

const admin_token: Str = "the admin's token for tests"

// The test database accepts any client, so its password is empty.
pub fn test_keys() -> FakeKeys {
  FakeKeys.with_keys([("DATABASE_URL", "".bytes), ("ADMIN_TOKEN", admin_token.bytes)])
}

pub fn with_server(scene: fn()) { test_db.run(main.main, database.Migrations.steps, scene) }

// What a build added, and how many migrations had run before it.
pub table Feature  | earlier_steps: Size {
  credit_notes     | 26
  no_show_charges  | 34
  reference_checks | 44
}

// Runs a scene on a database that an older build left with these rows, which the server migrates as
// it starts. The scene gets operator 1, with a manager sending its requests.
pub fn with_database_before(feature: Feature, rows: Sql, scene: fn(TestOperator)) {
  steps = database.Migrations.steps[..feature.earlier_steps]
  test_db.run(main.main, steps, inserts: [rows], () => {
    scene(TestOperator { id: 1, path: "/operators/1", client: manager() })
  })
}

// Everything that the database holds.
pub fn all_rows() -> List<List<Text?>> {
  test_db.rows("""
    select query_to_xml('table ' || tablename, false, true, '')::text from pg_tables
    where schemaname = current_schema() order by tablename
    """)
}

// Holds the operator's lock, as a long list would.
pub fn TestOperator.while_busy(self, scene: fn()) { while_locked(@lock_statement(), scene) }

pub fn TestOperator.lock_statement(self) -> Sql {
  "select from tour_operator where id = {@id} for update"
}

// Holds the statement's locks for two seconds, and runs the scene meanwhile.
pub fn while_locked(statement: Sql, scene: fn()) {
  _ = tasks.all(
    () => {
      wait(100ms)
      scene()
    },
    () => with db.Pool = db.new_pool(), db.Db = patient_database() {
      db.transaction_no_retry(tx => {
        _ = tx.execute_and_count(db.unchecked(statement))
        wait(2s)
      })
    },
  )
}

// Postgres's own timeouts follow the real clock, and not the test's.
fn patient_database() -> db.Database {
  var opened = test_db.of_scene()
  opened.idle_transaction_timeout = none
  opened
}

// ## Days

// Tests give each date as the number of its day. A bare number is that day of March 2027, and may
// run past either end of the month.
pub fn june(day: Int) -> Int { 92 + day }
pub fn july(day: Int) -> Int { june(30) + day }
pub fn august(day: Int) -> Int { july(31) + day }

pub fn date_of(day: Int) -> Date {
  Date { year: 2027, month: 3, day: 1 }.plus_days(day - 1) else panic("tests stay near 2027")
}

fn moment_of(day: Int, clock: Str) -> Moment {
  time.parse("{date_of(day)}T{clock}:00+03:00") else panic("that's a time")
}

// Moves the clock to a time in Antalya. Time passes quickest while the server is off.
pub fn skip_to(day: Int, clock: Str = "12:00") {
  kill()
  wait(moment_of(day, clock) - Clock.now())
  start([])
}

// ## Callers

pub fn with_token(name: Str, token: Str) -> TestClient {
  as_user(name).with_header("authorization", "Bearer {token}")
}

pub fn with_key(client: TestClient, key: Str) -> TestClient {
  client.with_header("idempotency-key", key)
}

pub fn manager() -> TestClient { with_token("admin", admin_token) }

fn new_account(name: Str, body: Str) -> TestClient {
  id = manager().post("/accounts", body).int_at("id")
  with_token(name, manager().post("/accounts/{id}/token", "").text_at("token"))
}

pub fn new_receptionist() -> TestClient {
  new_account("desk", `{"name":"desk","role":"reception"}`)
}

pub fn new_manager() -> TestClient { new_account("deputy", `{"name":"deputy","role":"manager"}`) }

// A tour operator, and someone who works for it.
pub data TestOperator { id: Int, path: Text, client: TestClient }

pub fn new_operator(name: Str) -> TestOperator {
  operator = json.object().put("name", name).put("currency", "EUR")
  id = manager().post("/operators", operator.finish()).int_at("id")
  new_employee(name, id)
}

pub fn TestOperator.new_colleague(self, name: Str) -> TestOperator { new_employee(name, @id) }

fn new_employee(name: Str, id: Int) -> TestOperator {
  account = json.object().put("name", name).put("role", "operator").put("operator_id", id)
  TestOperator { id, path: "/operators/{id}", client: new_account(name, account.finish()) }
}

// The same operator, with someone else sending its requests.
pub fn TestOperator.through(self, client: TestClient) -> TestOperator {
  TestOperator { ..copy self, client }
}

pub fn TestOperator.with_key(self, key: Str) -> TestOperator { @through(with_key(@client, key)) }

// ## Room types and contracts

pub fn post_room_type(code: Str, rank: Int) -> Reply {
  body = json.object().put("code", code).put("name", "A {code} room").put("rank", rank)
  manager().post("/room-types", body.finish())
}

pub fn add_room_types() {
  for rank, code in ["STD", "SEA", "SUITE"] { expect post_room_type(code, rank).status() == 201 }
}

// Returns the hotel's first operator.
pub fn open_hotel() -> TestOperator {
  add_room_types()
  new_operator("Sun")
}

// A contract's terms. As they stand, the night of the 10th has its cutoff on the 5th.
pub data Deal {
  room_type: Text = "STD",
  first: Int = 10,
  last: Int = 16,
  guaranteed: Int = 2,
  returnable: Int = 2,
  price: Money = 100,
  release_days: Int = 5,
  charge_no_shows: Bool? = none,
}

pub fn Deal.body(self) -> Text {
  var body = json.object()
    .put("room_type", @room_type)
    .put("first_night", date_of(@first))
    .put("last_night", date_of(@last))
    .put("guaranteed", @guaranteed)
    .put("returnable", @returnable)
    .put("price", @price)
    .put("release_days", @release_days)

  if @charge_no_shows is some(charges) { body = body.put("charge_no_shows", charges) }
  body.finish()
}

// A deal for the nights of 10 to 12 July, with a week's cutoff. Those of its rooms that aren't
// guaranteed are returnable.
pub fn july_deal(
  room_type: Str = "STD",
  rooms: Int = 3,
  guaranteed: Int = 0,
  charge_no_shows: Bool? = none,
) -> Deal {
  Deal {
    room_type,
    first: july(10),
    last: july(12),
    guaranteed,
    returnable: rooms - guaranteed,
    price: july_price(room_type),
    release_days: 7,
    charge_no_shows,
  }
}

table july_price(room_type: Str) -> Money {
  "SUITE" => 250
  "SEA"   => 150
  else    => 100
}

pub fn Deal.all_july(self) -> Deal { Deal { ..copy self, first: july(1), last: july(31) } }

pub fn TestOperator.contract(self, deal: Deal) -> Reply {
  manager().post("{@path}/blocks", deal.body())
}

pub fn TestOperator.amend(self, deal: Deal) -> Reply {
  manager().put("{@path}/blocks", deal.body())
}

pub fn TestOperator.give_back(
  self,
  rooms: Int,
  first: Int,
  last: Int,
  room_type: Str = "STD",
) -> Reply {
  body = json.object()
    .put("rooms", rooms)
    .put("room_type", room_type)
    .put("first_night", date_of(first))
    .put("last_night", date_of(last))

  @client.post("{@path}/returns", body.finish())
}

pub fn TestOperator.resell(
  self,
  reference: Str,
  first: Int,
  last: Int,
  room_type: Str = "STD",
) -> Reply {
  body = json.object()
    .put("reference", reference)
    .put("room_type", room_type)
    .put("first_night", date_of(first))
    .put("last_night", date_of(last))

  manager().post("{@path}/resales", body.finish())
}

// ## Bookings

// A line of a rooming list.
pub data Listed is Json {
  reference: Text,
  guests: List<Text>,
  room_type: Text,
  arrival: Date,
  departure: Date,
}

pub fn party(
  reference: Str,
  arrival: Int = 10,
  departure: Int = 13,
  room_type: Str = "STD",
) -> Listed {
  Listed {
    reference,
    guests: ["Guest {reference}"],
    room_type,
    arrival: date_of(arrival),
    departure: date_of(departure),
  }
}

// A line in STD for the nights of 10 to 12 July.
pub fn july_party(reference: Str) -> Listed { party(reference, july(10), july(13)) }

pub fn TestOperator.send(self, lines: [Listed], cancellations: [Str] = []) -> Reply {
  body = json.object().put("bookings", lines).put("cancellations", cancellations)
  @client.post("{@path}/rooming-lists", body.finish())
}

// Sends a list of one line, and returns the booking's path.
pub fn TestOperator.book(self, line: Listed) -> Text {
  "/bookings/{@send([line]).int_at("items.0.id")}"
}

pub fn check_in(desk: TestClient, booking: Str, day: Int, left_on: Int? = none) -> Reply {
  var body = json.object().put("date", date_of(day))
  if left_on is some(left) { body = body.put("left_on", date_of(left)) }
  desk.put("{booking}/arrival", body.finish())
}

pub fn check_out(desk: TestClient, booking: Str, day: Int) -> Reply {
  desk.put("{booking}/departure", json.object().put("date", date_of(day)).finish())
}

pub fn move_up(
  desk: TestClient,
  booking: Str,
  room_type: Str,
  chosen_by: Str,
  first: Int,
  last: Int? = none,
) -> Reply {
  body = json.object()
    .put("room_type", room_type)
    .put("chosen_by", chosen_by)
    .put("first_night", date_of(first))
    .put("last_night", last.map(day => date_of(day)))

  desk.post("{booking}/upgrades", body.finish())
}

// ## Invoices and credit notes

pub fn TestOperator.bill(self, first: Int, last: Int) -> Reply {
  body = json.object().put("first_night", date_of(first)).put("last_night", date_of(last))
  manager().post("{@path}/invoices", body.finish())
}

// Asks for an invoice for all of July, and waits until 1 August first if July isn't over.
pub fn TestOperator.bill_july(self) -> Reply {
  if Clock.now() < moment_of(august(1), "00:00") { skip_to(august(1)) }
  @bill(july(1), july(31))
}

pub fn credit(
  invoice_id: Int,
  first: Int? = none,
  last: Int? = none,
  room_type: Str? = none,
  reason: Str = "Disputed",
  sender: TestClient = manager(),
) -> Reply {
  var body = json.object().put("reason", reason)
  if first is some(day) { body = body.put("first_night", date_of(day)) }
  if last is some(day) { body = body.put("last_night", date_of(day)) }
  if room_type is some(code) { body = body.put("room_type", code) }
  sender.post("/invoices/{invoice_id}/credit-notes", body.finish())
}

// ## What the server shows

// Returns a refusal's status and code, as in "409 block_full".
pub fn refusal(reply: Reply) -> Text { "{reply.status()} {reply.text_at("code")}" }

// The items of one page of a list.
pub fn items<T: Json + Owned>(page: Reply) -> List<T> {
  json.decode<List<T>>(page.json_at("items"))
}

pub fn TestOperator.block(self, day: Int, room_type: Str = "STD") -> Reply {
  @client.get(
    "{@path}/blocks?room_type={room_type}&first_night={date_of(day)}&last_night={date_of(day)}"
  )
}

// Returns how many of a block's rooms stand in one way, such as "released".
pub fn TestOperator.rooms(self, day: Int, standing: Str, room_type: Str = "STD") -> Int {
  @block(day, room_type).int_at("items.0.rooms.{standing}")
}

// Returns how many guaranteed rooms are booked on each night from the 10th to the 13th.
pub fn TestOperator.booked(self, room_type: Str = "STD") -> List<Int> {
  [10, 11, 12, 13].map(day => @rooms(day, "booked_guaranteed", room_type))
}

fn number_at(reply: Reply, path: Str) -> Money {
  json.try_decode<Money>(reply.json_at(path)) else panic("the reply has a number there")
}

// Those of an invoice or a credit note, with the total last.
pub fn amounts(reply: Reply) -> List<Money> {
  ["for_stays", "for_unused_guarantees", "for_no_shows", "resale_credit", "total"].map(
    name => number_at(reply, "amounts.{name}")
  )
}

pub fn total_of(reply: Reply) -> Text { reply.json_at("amounts.total") }

// The lines of the invoice or the credit note at this path.
pub fn lines_at(path: Str) -> List<Line> { items<Line>(manager().get("{path}/lines")) }

// Returns its four figures, for all of July unless other nights are given.
pub fn TestOperator.statement(self, first: Int = july(1), last: Int = july(31)) -> List<Money> {
  reply = @client.get("{@path}/statement?first_night={date_of(first)}&last_night={date_of(last)}")
  ["invoiced", "credited", "net", "blocks_to_rebill"].map(name => number_at(reply, name))
}

// ## Scenes to start from

// Runs a scene on a day of March. The operator has these deals, and listed `party("a")` on the 1st.
pub fn with_march_booking(
  deals: [Deal] = [Deal {}],
  today: Int = 1,
  scene: fn(TestOperator, TestClient, Str),
) {
  with_server(() => {
    (sun, desk) = (open_hotel(), new_receptionist())
    for deal in deals { _ = sun.contract(deal) }
    booking = sun.book(party("a"))
    if today > 1 { skip_to(today) }
    scene(sun, desk, booking)
  })
}

// Runs a scene on 1 June. The operator has this deal for STD, and two returnable SEA rooms at 150
// on the same nights and terms. It has listed `july_party("A")`.
pub fn with_july_booking(
  deal: Deal = july_deal(rooms: 2).all_july(),
  scene: fn(TestOperator, TestClient, Str),
) {
  with_server(() => {
    skip_to(june(1))
    (sun, desk) = (open_hotel(), new_receptionist())
    sea_view = Deal { ..copy deal, room_type: "SEA", guaranteed: 0, returnable: 2, price: 150 }
    _ = (sun.contract(deal), sun.contract(sea_view))
    scene(sun, desk, sun.book(july_party("A")))
  })
}

// Runs a scene on 1 August. The guests of "A" stayed in STD for their three nights, and invoice 1
// has billed all six of the operator's blocks.
pub fn with_july_invoice(scene: fn(TestOperator, TestClient, Str)) {
  with_server(() => {
    skip_to(august(1))
    (sun, desk) = (open_hotel(), new_receptionist())
    _ = (
      sun.contract(july_deal(guaranteed: 2)),
      sun.contract(july_deal("SEA", rooms: 1, guaranteed: 1)),
    )
    booking = sun.through(desk).book(july_party("A"))
    _ = check_in(desk, booking, july(10))
    expect amounts(sun.bill_july()) == [300, 750, 0, 0, 1050]
    scene(sun, desk, booking)
  })
}
