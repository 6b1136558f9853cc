// Runs generated actions on the server and on a plain model, which is written from the words of
// SPEC.md and NOTES.md and calls none of the server's code. They have to accept the same actions,
// and show the same blocks, reports and invoices.
import json { Json }
import keys { KeyChecks }
import time { Date }
import server/scenarios { Reply }
import ./billing { Money }
import ./scenes {
  Deal, TestOperator, check_in, check_out, manager, march, move_up, new_operator, open_hotel, party,
  skip_to, test_keys, with_server,
}

with scenarios
with Keys, KeyChecks = test_keys()

// ## The model

// In the order of their codes, as the server lists them.
table Kind | code: Str {
  sea_view | "SEA"
  standard | "STD"
}

// A scene begins on Monday the 1st, so the first night is past, and is in another week.
type Night = Int where 0 <= it <= 3

data Terms { guaranteed: Int, returnable: Int, price: Money, release_days: Int = 0 }

data Block {
  night: Int,
  kind: Kind,
  terms: Terms,
  returned: Int = 0,
  lapsed: Int = 0,  // Rooms that the hotel has taken back since the cutoff.
}

fn Block.cutoff(self) -> Int { @night - @terms.release_days }
fn Block.held(self) -> Int { @terms.guaranteed + @terms.returnable - @returned - @lapsed }

data Party {
  reference: Text,
  kind: Kind,
  nights: List<Int>,  // Those for which they need a room.
  has_arrived: Bool = false,
  paid_upgrades: List<Int> = [],
}

fn Party.is_in(self, night: Int, kind: Kind) -> Bool {
  @nights.has(night) and kind == if @paid_upgrades.has(night) { Kind.sea_view } else { @kind }
}

fn span(first: Int, last: Int) -> List<Int> {
  List.filled_by(max(last - first + 1, 0), at => first + at)
}

data Resale { kind: Kind, nights: List<Int> }

// All that the hotel has with one operator.
data Account { blocks: List<Block>, parties: List<Party> = [], resales: List<Resale> = [] }

fn Account.guests_in(self, block: Block) -> List<Party> {
  @parties.filter(guests => guests.is_in(block.night, block.kind))
}

fn Account.resold_in(self, block: Block) -> Int {
  @resales.count(resale => resale.kind == block.kind and resale.nights.has(block.night))
}

fn Account.taken_in(self, block: Block) -> Int { @guests_in(block).size + @resold_in(block) }

fn Account.has_room_for_all(self) -> Bool { @blocks.all(block => @taken_in(block) <= block.held()) }

fn Account.release_on_schedule(edit self, today: Int) {
  for at in 0..@blocks.size {
    taken = @taken_in(@blocks[at])
    edit block = @blocks[at]
    while today > block.cutoff() and block.held() > max(taken, block.terms.guaranteed) {
      block.lapsed += 1
    }
  }
}

// ## What the server should show

data Rooms is Json {
  booked_guaranteed: Int = 0,
  booked_returnable: Int = 0,
  resold: Int = 0,
  unfilled_guaranteed: Int = 0,
  unfilled_returnable: Int = 0,
  released: Int = 0,
}

// Goes through each block a room at a time. Guests fill it from the guaranteed end.
fn Account.rooms_of(self, blocks: [Block]) -> Rooms {
  var rooms = Rooms {}
  for block in blocks {
    for room in 1..=block.terms.guaranteed + block.terms.returnable {
      is_guaranteed = room <= block.terms.guaranteed
      if room <= @guests_in(block).size {
        if is_guaranteed { rooms.booked_guaranteed += 1 } else { rooms.booked_returnable += 1 }
      } else if room <= @taken_in(block) {
        rooms.resold += 1
      } else if room <= block.held() {
        if is_guaranteed { rooms.unfilled_guaranteed += 1 } else { rooms.unfilled_returnable += 1 }
      } else {
        rooms.released += 1
      }
    }
  }

  rooms
}

data ShownBlock is Json { night: Date, room_type: Text, price: Money, cutoff: Date, rooms: Rooms }

fn Account.shown_blocks(self) -> List<ShownBlock> {
  @blocks.map(block => ShownBlock {
    night: march(block.night),
    room_type: block.kind.code,
    price: block.terms.price,
    cutoff: march(block.cutoff()),
    rooms: @rooms_of([block]),
  })
}

data Week is Json {
  week: Date,
  operator_id: Int,
  room_type: Text,
  guaranteed: Int,
  returnable: Int,
  rooms: Rooms,
  unfilled_guarantee_value: Money,
}

fn Account.week(self, operator_id: Int, monday: Int, kind: Kind) -> Week {
  blocks = @blocks.filter(block => block.kind == kind and monday <= block.night < monday + 7)
  Week {
    week: march(monday),
    operator_id,
    room_type: kind.code,
    guaranteed: blocks.sum(block => block.terms.guaranteed),
    returnable: blocks.sum(block => block.terms.returnable),
    rooms: @rooms_of(blocks),
    unfilled_guarantee_value: blocks.sum(
      block => block.terms.price * @rooms_of([block]).unfilled_guaranteed
    ),
  }
}

data Release is Json { night: Date, room_type: Text, released: Int }

data Charge is Json {
  price: Money,
  guaranteed_stays: Int = 0,
  returnable_stays: Int = 0,
  unused_guarantees: Int = 0,
  resold: Int = 0,
  amount: Money = 0,
}

data Line is Json { night: Date, room_type: Text, charge: Charge }

data Amounts is Json {
  for_stays: Money = 0,
  for_unused_guarantees: Money = 0,
  resale_credit: Money = 0,
  total: Money = 0,
}

data Invoice { lines: List<Line> = [], amounts: Amounts = Amounts {} }

fn Account.invoice_for(self, blocks: [Block]) -> Invoice {
  var lines = List<Line>(), amounts = Amounts {}
  for block in blocks {
    Terms { guaranteed, returnable, price, .. } = block.terms
    stays = @guests_in(block).count(guests => guests.has_arrived)
    var charge = Charge { price }
    for room in 1..=guaranteed + returnable {
      if room <= stays {
        if room <= guaranteed { charge.guaranteed_stays += 1 } else { charge.returnable_stays += 1 }
        amounts.for_stays += price
        charge.amount += price
      } else if room <= guaranteed {
        charge.unused_guarantees += 1
        amounts.for_unused_guarantees += price
        if room <= stays + @resold_in(block) {
          charge.resold += 1
          amounts.resale_credit += price
        } else {
          charge.amount += price
        }
      }
    }

    amounts.total += charge.amount
    lines.push(Line { night: march(block.night), room_type: block.kind.code, charge })
  }

  Invoice { lines, amounts }
}

// ## Taking each action in both

// Both operators use the same few references.
type Reference = a | b | c

type Action =
  | book(Reference, Kind, Night)
  | cancel(Reference)
  | arrive(Reference, Night)
  | leave_after(Reference, Night)
  | hotel_upgrade(Reference, Night)
  | operator_upgrade(Reference, Night)
  | resell(Kind, Night)
  | give_back(Kind, Night)
  | next_day
  | switch_operator

data Side { operator: TestOperator, account: Account }
data Hotel { sides: List<Side>, today: Int = 1, current: Int = 0, steps: Int = 0 }

fn TestOperator.path_of(self, reference: Str) -> Text {
  "/bookings/{@client.get("/bookings?reference={reference}").int_at("items.0.id")}"
}

fn Account.party(self, reference: Reference) -> edit Party? {
  @parties.first_where(guests => guests.reference == reference.name)
}

// Returns the reply, and whether the action is allowed if there's room. Returns none if it's about
// something that isn't there.
fn Side.act(edit self, action: Action, today: Int, name: Str) -> (Reply, Bool)? {
  (operator, desk) = (copy @operator, manager())
  edit account = @account
  match action {
    :book(reference, kind, first) => {
      if account.party(reference) is not none { return none }
      account.parties.push(Party { reference: reference.name, kind, nights: span(first, 3) })
      (operator.send([party(reference.name, first, 4, kind.code)]), true)
    }
    :cancel(reference) => {
      edit guests = try account.party(reference)
      guests.nights = []
      (operator.send([], [guests.reference]), not guests.has_arrived)
    }
    :arrive(reference, night) => {
      edit guests = try account.party(reference)
      if guests.has_arrived { return none }
      is_allowed = guests.nights.has(night) and night <= today
      guests.nights.retain(each => each >= night)
      guests.has_arrived = true
      (check_in(desk, operator.path_of(guests.reference), night), is_allowed)
    }
    :leave_after(reference, last) => {
      edit guests = try account.party(reference)
      is_allowed = guests.has_arrived and guests.nights[0] <= last
      guests.nights = span(guests.nights.first() else 0, last)
      (check_out(desk, operator.path_of(guests.reference), last + 1), is_allowed)
    }
    :hotel_upgrade(reference, night) => {
      guests = try account.party(reference)
      reply = move_up(desk, operator.path_of(guests.reference), "SEA", "hotel", night, night)
      (reply, guests.is_in(night, :standard))
    }
    :operator_upgrade(reference, night) => {
      edit guests = try account.party(reference)
      is_allowed = guests.is_in(night, :standard)
      guests.paid_upgrades.push(night)
      (
        move_up(desk, operator.path_of(guests.reference), "SEA", "operator", night, night),
        is_allowed,
      )
    }
    :resell(kind, night) => {
      account.resales.push(Resale { kind, nights: [night] })
      is_allowed = account.blocks.all(block => {
        block.kind != kind
          or block.night != night
          or account.taken_in(block) <= block.terms.guaranteed
      })

      (operator.resell(name, night, night, kind.code), is_allowed)
    }
    :give_back(kind, night) => {
      edit block =
        try account.blocks.first_where(block => block.kind == kind and block.night == night)
      block.returned += 1
      is_allowed = today <= block.cutoff() and block.returned <= block.terms.returnable
      (operator.give_back(1, night, night, kind.code), is_allowed)
    }
    :next_day | :switch_operator => none
  }
}

// Returns whether the action was taken.
fn Hotel.take_step(edit self, action: Action) -> Bool {
  @steps += 1
  if action == :switch_operator { @current = 1 - @current }
  if action == :next_day {
    @check_reports()
    @today += 1
    skip_to(@today)
  }

  var next = copy @sides[@current], is_taken = action is :next_day | :switch_operator
  if next.act(action, @today, "step {@steps}") is some((reply, is_allowed)) {
    is_taken = is_allowed and next.account.has_room_for_all()
    expect reply.status() / 100 == if is_taken { 2 } else { 4 }
    if is_taken { @sides[@current] = next }
  }

  today = @today
  for edit side in @sides { side.account.release_on_schedule(today) }
  @sides[@current].check_blocks()
  is_taken
}

// ## Comparing them

fn items<T: Json + Owned>(reply: Reply) -> List<T> { json.decode<List<T>>(reply.json_at("items")) }

fn Side.check_blocks(self) {
  expect items<ShownBlock>(@operator.client.get("{@operator.path}/blocks"))
    == @account.shown_blocks()
}

fn Hotel.check_reports(self) {
  nights = "first_night={march(0)}&last_night={march(3)}"
  var weeks = List<Week>()
  for monday in [-6, 1] {
    for side in @sides {
      weeks += Kind.all.map(kind => side.account.week(side.operator.id, monday, kind))
    }
  }

  expect items<Week>(manager().get("/reports/unfilled?{nights}")) == weeks

  var releases = @sides[0].account.blocks.map(block => Release {
    night: march(block.night),
    room_type: block.kind.code,
    released: 0,
  })

  for side in @sides {
    for at, block in side.account.blocks { releases[at].released += block.returned + block.lapsed }
  }

  expect items<Release>(manager().get("/reports/released?{nights}")) == releases
}

// Lets every night pass, gives up on those who never came, and bills each operator.
fn Hotel.close(edit self) {
  @check_reports()
  for side in @sides { side.check_blocks() }
  skip_to(@today + 3)
  for side in @sides {
    for guests in side.account.parties {
      if not guests.has_arrived and not guests.nights.is_empty() {
        expect manager().post("{side.operator.path_of(guests.reference)}/no-show", "").status()
          == 200
      }
    }

    (invoice, issued) = (side.account.invoice_for(side.account.blocks), side.operator.bill(0, 3))
    expect json.decode<Amounts>(issued.json_at("amounts")) == invoice.amounts
    expect items<Line>(side.operator.client.get("/invoices/{issued.int_at("id")}/lines"))
      == invoice.lines
  }
}

fn Terms.deal(self, kind: Kind, first: Int, last: Int) -> Deal {
  Deal {
    room_type: kind.code,
    first,
    last,
    guaranteed: @guaranteed,
    returnable: @returnable,
    price: @price,
    release_days: @release_days,
  }
}

fn open_side(take operator: TestOperator, sea_view: Terms, standard: Terms) -> Side {
  _ = operator.contract(sea_view.deal(:sea_view, 0, 3))
  _ = operator.contract(standard.deal(:standard, 0, 3))
  var account = Account {
    blocks: span(0, 3).flat_map(night => [
      Block { night, kind: :sea_view, terms: sea_view },
      Block { night, kind: :standard, terms: standard },
    ]),
  }

  account.release_on_schedule(1)
  Side { operator, account }
}

fn Hotel.open() -> Hotel {
  sun = open_side(
    open_hotel(),
    sea_view: Terms { guaranteed: 1, returnable: 1, price: 157 },
    standard: Terms { guaranteed: 2, returnable: 1, price: 100 },
  )

  sea = open_side(
    new_operator("Sea"),
    sea_view: Terms { guaranteed: 0, returnable: 2, price: 131.25 },
    standard: Terms { guaranteed: 1, returnable: 2, price: 89.99, release_days: 1 },
  )

  Hotel { sides: [sun, sea] }
}

type Actions = List<Action> where it.size <= 24

test "the server agrees with a plain model of the hotel" (actions: Actions) {
  set_time_limit(5m)
  with_server(() => {
    var hotel = Hotel.open()
    opening: List<Action> = [
      :switch_operator,
      :book(:a, :standard, 1),
      :switch_operator,
      :book(:a, :standard, 0),
      :arrive(:a, 0),
      :book(:b, :standard, 1),
    ]

    for action in opening { expect hotel.take_step(action) }
    for action in actions { _ = hotel.take_step(action) }
    hotel.close()
  })
}
