// Runs generated actions on the server and on a plain model, which is written from the words of
// SPEC.md and NOTES.md and calls none of the server's code. They have to accept the same actions,
// and show the same blocks, bookings, reports and invoices.
import json { Json }
import keys { KeyChecks }
import time { Date }
import server/scenarios { Reply }
import ./billing { Money }
import ./scenes {
  Deal, Listed, TestOperator, check_in, check_out, manager, march, move_up, new_operator,
  open_hotel, party, skip_to, test_keys, with_server,
}

with scenarios
with Keys, KeyChecks = test_keys()

// ## The model

// In the order of their codes, as the server lists them.
table Kind | code: Str {
  sea_view | "SEA"
  standard | "STD"
}

// A scene begins on Monday the 1st, so the first night is past, and is in another week.
type Night = Int where 0 <= it <= 3

data Terms { guaranteed: Int, returnable: Int, price: Money, release_days: Int = 0 }

data Block {
  night: Int,
  kind: Kind,
  terms: Terms,
  returned: Int = 0,
  lapsed: Int = 0,  // Rooms that the hotel has taken back since the cutoff.
}

fn Block.cutoff(self) -> Int { @night - @terms.release_days }
fn Block.held(self) -> Int { @terms.guaranteed + @terms.returnable - @returned - @lapsed }

type Status = expected | arrived | canceled

// Every upgrade is to a sea view.
data Upgrade { is_paid: Bool, night: Int }

data Party {
  reference: Text,
  guest: Text,

  // As booked.
  kind: Kind,
  first: Int,
  last: Int,

  status: Status = :expected,
  came: Int? = none,
  left_after: Int? = none,
  upgrades: List<Upgrade> = [],
}

// The nights for which they need a room.
fn Party.nights(self) -> List<Int> {
  match @status {
    :expected | :arrived => span(@came else @first, @left_after else @last)
    :canceled => []
  }
}

fn Party.is_in(self, night: Int, kind: Kind) -> Bool {
  is_upgraded = @upgrades.any(upgrade => upgrade.is_paid and upgrade.night == night)
  @nights().has(night) and kind == if is_upgraded { Kind.sea_view } else { @kind }
}

// Takes a line that names them again. Returns whether that's allowed.
fn Party.relist(edit self, take line: Party) -> Bool {
  @guest = line.guest
  has_same_start = line.kind == @kind and (line.first == @first or line.first == @came)
  is_repeat = has_same_start and (line.last == @last or line.last == @left_after)
  if @status == :canceled or (line.kind != @kind and @status != :arrived) {
    self = line
  } else if @status == :arrived and not is_repeat {
    if not has_same_start or line.last < @last or @left_after is not none { return false }
    @last = line.last
  } else if not is_repeat {
    self = Party { ..line, upgrades: @upgrades }
  }

  true
}

fn span(first: Int, last: Int) -> List<Int> {
  List.filled_by(max(last - first + 1, 0), at => first + at)
}

data Resale { kind: Kind, nights: List<Int> }

// All that the hotel has with one operator.
data Account { blocks: List<Block>, parties: List<Party> = [], resales: List<Resale> = [] }

fn Account.guests_in(self, block: Block) -> List<Party> {
  @parties.filter(guests => guests.is_in(block.night, block.kind))
}

fn Account.resold_in(self, block: Block) -> Int {
  @resales.count(resale => resale.kind == block.kind and resale.nights.has(block.night))
}

fn Account.taken_in(self, block: Block) -> Int { @guests_in(block).size + @resold_in(block) }

fn Account.has_room_for_all(self) -> Bool {
  @parties.all(guests => guests.nights().all(night => @blocks.any(block => block.night == night)))
    and @blocks.all(block => @taken_in(block) <= block.held())
}

fn Account.release_on_schedule(edit self, today: Int) {
  for at in 0..@blocks.size {
    taken = @taken_in(@blocks[at])
    edit block = @blocks[at]
    while today > block.cutoff() and block.held() > max(taken, block.terms.guaranteed) {
      block.lapsed += 1
    }
  }
}

// ## What the server should show

data Rooms is Json {
  booked_guaranteed: Int = 0,
  booked_returnable: Int = 0,
  resold: Int = 0,
  unfilled_guaranteed: Int = 0,
  unfilled_returnable: Int = 0,
  released: Int = 0,
}

// Goes through each block a room at a time. Guests fill it from the guaranteed end.
fn Account.rooms_of(self, blocks: [Block]) -> Rooms {
  var rooms = Rooms {}
  for block in blocks {
    for room in 1..=block.terms.guaranteed + block.terms.returnable {
      is_guaranteed = room <= block.terms.guaranteed
      if room <= @guests_in(block).size {
        if is_guaranteed { rooms.booked_guaranteed += 1 } else { rooms.booked_returnable += 1 }
      } else if room <= @taken_in(block) {
        rooms.resold += 1
      } else if room <= block.held() {
        if is_guaranteed { rooms.unfilled_guaranteed += 1 } else { rooms.unfilled_returnable += 1 }
      } else {
        rooms.released += 1
      }
    }
  }

  rooms
}

data ShownBlock is Json { night: Date, room_type: Text, price: Money, cutoff: Date, rooms: Rooms }

fn Account.shown_blocks(self) -> List<ShownBlock> {
  @blocks.map(block => ShownBlock {
    night: march(block.night),
    room_type: block.kind.code,
    price: block.terms.price,
    cutoff: march(block.cutoff()),
    rooms: @rooms_of([block]),
  })
}

data ShownBooking is Json {
  reference: Text,
  guests: List<Text>,
  status: Text,
  room_type: Text,
  arrival: Date,
  departure: Date,
  arrived_on: Date?,
  left_on: Date?,
  upgrades: List<ShownUpgrade>,
}

data ShownUpgrade is Json { first_night: Date }

fn Party.shown(self) -> ShownBooking {
  ShownBooking {
    reference: @reference,
    guests: [@guest],
    status: @status.name,
    room_type: @kind.code,
    arrival: march(@first),
    departure: march(@last + 1),
    arrived_on: @came.map(night => march(night)),
    left_on: @left_after.map(night => march(night + 1)),
    upgrades: @upgrades.map(upgrade => ShownUpgrade { first_night: march(upgrade.night) }),
  }
}

data Week is Json {
  week: Date,
  operator_id: Int,
  room_type: Text,
  guaranteed: Int,
  returnable: Int,
  rooms: Rooms,
  unfilled_guarantee_value: Money,
}

fn Account.week(self, operator_id: Int, monday: Int, kind: Kind) -> Week {
  blocks = @blocks.filter(block => block.kind == kind and monday <= block.night < monday + 7)
  Week {
    week: march(monday),
    operator_id,
    room_type: kind.code,
    guaranteed: blocks.sum(block => block.terms.guaranteed),
    returnable: blocks.sum(block => block.terms.returnable),
    rooms: @rooms_of(blocks),
    unfilled_guarantee_value: blocks.sum(
      block => block.terms.price * @rooms_of([block]).unfilled_guaranteed
    ),
  }
}

data Release is Json { night: Date, room_type: Text, released: Int }

data Charge is Json {
  price: Money,
  guaranteed_stays: Int = 0,
  returnable_stays: Int = 0,
  unused_guarantees: Int = 0,
  resold: Int = 0,
  amount: Money = 0,
}

data Line is Json { night: Date, room_type: Text, charge: Charge }

data Amounts is Json {
  for_stays: Money = 0,
  for_unused_guarantees: Money = 0,
  resale_credit: Money = 0,
  total: Money = 0,
}

data Invoice { lines: List<Line> = [], amounts: Amounts = Amounts {} }

fn Account.invoice_for(self, blocks: [Block]) -> Invoice {
  var lines = List<Line>(), amounts = Amounts {}
  for block in blocks {
    Terms { guaranteed, returnable, price, .. } = block.terms
    stays = @guests_in(block).count(guests => guests.status == :arrived)
    var charge = Charge { price }
    for room in 1..=guaranteed + returnable {
      if room <= stays {
        if room <= guaranteed { charge.guaranteed_stays += 1 } else { charge.returnable_stays += 1 }
        amounts.for_stays += price
        charge.amount += price
      } else if room <= guaranteed {
        charge.unused_guarantees += 1
        amounts.for_unused_guarantees += price
        if room <= stays + @resold_in(block) {
          charge.resold += 1
          amounts.resale_credit += price
        } else {
          charge.amount += price
        }
      }
    }

    amounts.total += charge.amount
    lines.push(Line { night: march(block.night), room_type: block.kind.code, charge })
  }

  Invoice { lines, amounts }
}

// ## Taking each action in both

// Both operators use the same few references.
type Reference = a | b | c
type Chooser = operator | hotel

// What a list says about one booking. A stay's two nights may be in either order.
type Entry = stay(Kind, Night, Night) | repeat | extend | cancel | omit

type Action =
  | send(Reference, Entry)
  | send_all(Entry, Entry, Entry)
  | arrive(Reference, Night)
  | leave_after(Reference, Night)
  | upgrade(Reference, Chooser, Night)
  | resell(Kind, Night)
  | give_back(Kind, Night)
  | next_day
  | switch_operator

data Side { operator: TestOperator, account: Account }
data Hotel { sides: List<Side>, today: Int = 1, current: Int = 0, steps: Int = 0 }

fn TestOperator.path_of(self, reference: Str) -> Text {
  "/bookings/{@client.get("/bookings?reference={reference}").int_at("items.0.id")}"
}

fn Account.party(self, reference: Reference) -> edit Party? {
  @parties.first_where(guests => guests.reference == reference.name)
}

// Sends one list, with `guest` in each of its lines. Returns the reply, and whether the list is
// allowed if there's room.
fn Side.send(edit self, entries: [(Reference, Entry)], guest: Str) -> (Reply, Bool) {
  var lines = List<Listed>(), cancellations = List<Str>(), is_allowed = true
  for (reference, entry) in entries {
    known = copy @account.party(reference)
    (kind, first, last) = match entry {
      :stay(kind, one, other) => (kind, min(one, other), max(one, other))
      :repeat | :extend => {
        guests = known else continue
        (guests.kind, guests.first, if entry == :extend { guests.last + 1 } else { guests.last })
      }
      :cancel => {
        cancellations.push(reference.name)
        if known is none or known?.status == :arrived { is_allowed = false }
        if edit @account.party(reference) is some(guests) { guests.status = :canceled }
        continue
      }
      :omit => continue
    }

    lines.push(Listed { ..party(reference.name, first, last + 1, kind.code), guests: [guest] })
    line = Party { reference: reference.name, guest, kind, first, last }
    if edit @account.party(reference) is some(guests) {
      if not guests.relist(line) { is_allowed = false }
    } else {
      @account.parties.push(line)
    }
  }

  (@operator.send(lines, cancellations), is_allowed)
}

// Returns the reply, and whether the action is allowed if there's room. Returns none if it's about
// something that isn't there.
fn Side.act(edit self, action: Action, today: Int, name: Str) -> (Reply, Bool)? {
  (operator, desk) = (copy @operator, manager())
  match action {
    :send(reference, entry) => @send([(reference, entry)], name)
    :send_all(a, b, c) => @send([(:a, a), (:b, b), (:c, c)], name)
    :arrive(reference, night) => {
      edit guests = try @account.party(reference)
      is_allowed = guests.status != :canceled
        and guests.first <= night <= min(today, guests.left_after else guests.last)
      guests.status = :arrived
      guests.came = night
      (check_in(desk, operator.path_of(reference.name), night), is_allowed)
    }
    :leave_after(reference, last) => {
      edit guests = try @account.party(reference)
      is_allowed = guests.came is some(first) and first <= last <= guests.last
      guests.left_after = if last == guests.last { none } else { last }
      (check_out(desk, operator.path_of(reference.name), last + 1), is_allowed)
    }
    :upgrade(reference, chooser, night) => {
      edit guests = try @account.party(reference)
      is_allowed = guests.is_in(night, :standard)
      guests.upgrades.push(Upgrade { is_paid: chooser == :operator, night })
      (
        move_up(desk, operator.path_of(reference.name), "SEA", chooser.name, night, night),
        is_allowed,
      )
    }
    :resell(kind, night) => {
      @account.resales.push(Resale { kind, nights: [night] })
      is_allowed = @account.blocks.all(block => {
        block.kind != kind
          or block.night != night
          or @account.taken_in(block) <= block.terms.guaranteed
      })

      (operator.resell(name, night, night, kind.code), is_allowed)
    }
    :give_back(kind, night) => {
      edit block =
        try @account.blocks.first_where(block => block.kind == kind and block.night == night)
      block.returned += 1
      is_allowed = today <= block.cutoff() and block.returned <= block.terms.returnable
      (operator.give_back(1, night, night, kind.code), is_allowed)
    }
    :next_day | :switch_operator => none
  }
}

// Returns whether the action was taken.
fn Hotel.take_step(edit self, action: Action) -> Bool {
  @steps += 1
  if action == :switch_operator { @current = 1 - @current }
  if action == :next_day {
    @compare_reports()
    @today += 1
    skip_to(@today)
  }

  var next = copy @sides[@current], is_taken = action is :next_day | :switch_operator
  if next.act(action, @today, "step {@steps}") is some((reply, is_allowed)) {
    is_taken = is_allowed and next.account.has_room_for_all()
    expect reply.status() / 100 == if is_taken { 2 } else { 4 }
    if is_taken { @sides[@current] = next }
  }

  today = @today
  for edit side in @sides { side.account.release_on_schedule(today) }
  @sides[@current].compare()
  is_taken
}

// ## Comparing them

fn items<T: Json + Owned>(reply: Reply) -> List<T> { json.decode<List<T>>(reply.json_at("items")) }

fn Side.compare(self) {
  expect items<ShownBlock>(@operator.client.get("{@operator.path}/blocks"))
    == @account.shown_blocks()
  expect items<ShownBooking>(@operator.client.get("/bookings"))
    == @account.parties.map(guests => guests.shown())
}

fn Hotel.compare_reports(self) {
  nights = "first_night={march(0)}&last_night={march(3)}"
  var weeks = List<Week>()
  for monday in [-6, 1] {
    for side in @sides {
      weeks += Kind.all.map(kind => side.account.week(side.operator.id, monday, kind))
    }
  }

  expect items<Week>(manager().get("/reports/unfilled?{nights}")) == weeks

  var releases = @sides[0].account.blocks.map(block => Release {
    night: march(block.night),
    room_type: block.kind.code,
    released: 0,
  })

  for side in @sides {
    for at, block in side.account.blocks { releases[at].released += block.returned + block.lapsed }
  }

  expect items<Release>(manager().get("/reports/released?{nights}")) == releases
}

// Lets every night pass, gives up on those who never came, and bills each operator.
fn Hotel.close(edit self) {
  @compare_reports()
  for side in @sides { side.compare() }
  skip_to(@today + 3)
  for side in @sides {
    for guests in side.account.parties {
      if guests.status == :expected {
        expect manager().post("{side.operator.path_of(guests.reference)}/no-show", "").status()
          == 200
      }
    }

    (invoice, issued) = (side.account.invoice_for(side.account.blocks), side.operator.bill(0, 3))
    expect json.decode<Amounts>(issued.json_at("amounts")) == invoice.amounts
    expect items<Line>(side.operator.client.get("/invoices/{issued.int_at("id")}/lines"))
      == invoice.lines
  }
}

fn Terms.deal(self, kind: Kind, first: Int, last: Int) -> Deal {
  Deal {
    room_type: kind.code,
    first,
    last,
    guaranteed: @guaranteed,
    returnable: @returnable,
    price: @price,
    release_days: @release_days,
  }
}

fn open_side(take operator: TestOperator, sea_view: Terms, standard: Terms) -> Side {
  _ = operator.contract(sea_view.deal(:sea_view, 0, 3))
  _ = operator.contract(standard.deal(:standard, 0, 3))
  var account = Account {
    blocks: span(0, 3).flat_map(night => [
      Block { night, kind: :sea_view, terms: sea_view },
      Block { night, kind: :standard, terms: standard },
    ]),
  }

  account.release_on_schedule(1)
  Side { operator, account }
}

fn Hotel.open() -> Hotel {
  sun = open_side(
    open_hotel(),
    sea_view: Terms { guaranteed: 1, returnable: 1, price: 157 },
    standard: Terms { guaranteed: 2, returnable: 1, price: 100 },
  )

  sea = open_side(
    new_operator("Sea"),
    sea_view: Terms { guaranteed: 0, returnable: 2, price: 131.25 },
    standard: Terms { guaranteed: 1, returnable: 2, price: 89.99, release_days: 1 },
  )

  Hotel { sides: [sun, sea] }
}

type Actions = List<Action> where it.size <= 24

test "the server agrees with a plain model of the hotel" (actions: Actions) {
  set_time_limit(5m)
  with_server(() => {
    var hotel = Hotel.open()
    opening: List<Action> = [
      :switch_operator,
      :send(:a, :stay(:standard, 1, 3)),
      :switch_operator,
      :send(:a, :stay(:standard, 0, 2)),
      :arrive(:a, 0),
      :send(:b, :stay(:standard, 1, 3)),
    ]

    for action in opening { expect hotel.take_step(action) }
    for action in actions { _ = hotel.take_step(action) }
    hotel.close()
  })
}
