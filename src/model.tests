// Runs generated actions on the server and on a plain model, which is written from the words of
// SPEC.md and NOTES.md and calls none of the server's code. They have to accept the same actions,
// and show the same blocks, bookings, reports, invoices, credit notes and statements.
import json { Json }
import keys { KeyChecks }
import time { Date }
import server/scenarios { Reply, TestClient }
import ./billing { Money }
import ./scenes {
  Deal, Listed, TestOperator, check_in, check_out, credit, date_of, items, manager, move_up,
  new_operator, open_hotel, party, skip_to, test_keys, with_server,
}

with scenarios
with Keys, KeyChecks = test_keys()

// ## The model

// In the order of their codes, as the server lists them.
table Kind | code: Str {
  sea_view | "SEA"
  standard | "STD"
}

// A scene begins on Monday the 1st, so the first night is past, and is in another week.
type Night = Int where 0 <= it <= 3

data Terms {
  guaranteed: Int,
  returnable: Int,
  price: Money,
  release_days: Int = 0,
  charge_no_shows: Bool = false,
}

data Block {
  night: Int,
  kind: Kind,
  terms: Terms,
  returned: Int = 0,
  lapsed: Int = 0,  // Rooms that the hotel has taken back since the cutoff.
  is_invoiced: Bool = false,
  was_credited: Bool = false,
}

fn Block.cutoff(self) -> Int { @night - @terms.release_days }
fn Block.held(self) -> Int { @terms.guaranteed + @terms.returnable - @returned - @lapsed }

type Status = expected | arrived | no_show | canceled

// Every upgrade is to a sea view.
data Upgrade { is_paid: Bool, first: Int, last: Int? }

fn Upgrade.includes(self, night: Int) -> Bool { @first <= night <= (@last else night) }

data Party {
  reference: Text,
  guest: Text,

  // As booked.
  kind: Kind,
  first: Int,
  last: Int,

  status: Status = :expected,
  came: Int? = none,
  left_after: Int? = none,
  upgrades: List<Upgrade> = [],
}

// The nights for which they need a room.
fn Party.nights(self) -> List<Int> {
  match @status {
    :expected | :arrived => span(@came else @first, @left_after else @last)
    :no_show | :canceled => []
  }
}

fn Party.is_in(self, night: Int, kind: Kind) -> Bool {
  is_upgraded = @upgrades.any(upgrade => upgrade.is_paid and upgrade.includes(night))
  @nights().has(night) and kind == if is_upgraded { Kind.sea_view } else { @kind }
}

// Whether they're a no-show who would have spent their first night in this block.
fn Party.missed(self, block: Block) -> Bool {
  @status == :no_show
    and block.night == @first
    and Party { ..copy self, status: :expected }.is_in(block.night, block.kind)
}

// Takes a line that names them again. Returns whether that's allowed.
fn Party.relist(edit self, take line: Party) -> Bool {
  @guest = line.guest
  has_same_start = line.kind == @kind and (line.first == @first or line.first == @came)
  is_repeat = has_same_start and (line.last == @last or line.last == @left_after)
  if @status == :canceled or (line.kind != @kind and @status != :arrived) {
    self = line
  } else if @status == :arrived and not is_repeat {
    if not has_same_start or line.last < @last or @left_after is not none { return false }
    @last = line.last
  } else if not is_repeat {
    self = Party { ..line, upgrades: if line.first == @first { copy @upgrades } else { [] } }
  }

  true
}

fn span(first: Int, last: Int) -> List<Int> {
  List.filled_by(max(last - first + 1, 0), at => first + at)
}

data Resale { id: Int, kind: Kind, nights: List<Int> }

// All that the hotel has with one operator.
data Ledger {
  blocks: List<Block>,
  parties: List<Party> = [],
  resales: List<Resale> = [],
  invoices: List<Invoice> = [],
  credit_notes: List<CreditNote> = [],
}

fn Ledger.guests_in(self, block: Block) -> List<Party> {
  @parties.filter(guests => guests.is_in(block.night, block.kind))
}

fn Ledger.resold_in(self, block: Block) -> Int {
  @resales.count(resale => resale.kind == block.kind and resale.nights.has(block.night))
}

fn Ledger.taken_in(self, block: Block) -> Int { @guests_in(block).size + @resold_in(block) }

fn Ledger.has_room_for_all(self) -> Bool {
  @parties.all(guests => guests.nights().all(night => @blocks.any(block => block.night == night)))
    and @blocks.all(block => {
      @taken_in(block) <= block.held() and @resold_in(block) <= block.terms.guaranteed
    })
}

// Hands out the guaranteed rooms that no guests have, and counts the no-shows who don't get one.
fn Ledger.no_shows_charged_in(self, block: Block) -> Int {
  var spare = block.terms.guaranteed - @guests_in(block).size, charged = 0
  for guests in @parties {
    if not guests.missed(block) { continue }
    if spare > 0 { spare -= 1 } else if block.terms.charge_no_shows { charged += 1 }
  }

  charged
}

// All that an invoice for this block rests on.
fn Ledger.grounds_for(self, block: Block) -> (Terms, List<(Text, Status)>, Int, Int) {
  (
    block.terms,
    @guests_in(block).map(guests => (guests.reference, guests.status)),
    @resold_in(block),
    @no_shows_charged_in(block),
  )
}

fn Ledger.keeps_grounds_of(self, earlier: Ledger, is_closed: fn(Block) -> Bool) -> Bool {
  for at, block in earlier.blocks {
    if is_closed(block) and @grounds_for(@blocks[at]) != earlier.grounds_for(block) { return false }
  }

  true
}

// Whether each no-show in a block that charges for them is as it was, but for the guest's name.
fn Ledger.keeps_no_shows_of(self, earlier: Ledger) -> Bool {
  for at, was in earlier.parties {
    is_hotels = earlier.blocks.any(block => block.terms.charge_no_shows and was.missed(block))
    if is_hotels and Party { ..copy @parties[at], guest: was.guest } != was { return false }
  }

  true
}

fn Ledger.release_on_schedule(edit self, today: Int) {
  for at in 0..@blocks.size {
    taken = @taken_in(@blocks[at])
    edit block = @blocks[at]
    while today > block.cutoff() and block.held() > max(taken, block.terms.guaranteed) {
      block.lapsed += 1
    }
  }
}

// The hotel hands back rooms that it got at the cutoff, as far as guests now need them.
fn Ledger.take_back_lapsed(edit self) {
  for at in 0..@blocks.size {
    taken = @taken_in(@blocks[at])
    edit block = @blocks[at]
    while block.lapsed > 0 and block.held() < taken { block.lapsed -= 1 }
  }
}

// ## What the server should show

data Rooms is Json {
  booked_guaranteed: Int = 0,
  booked_returnable: Int = 0,
  resold: Int = 0,
  unfilled_guaranteed: Int = 0,
  unfilled_returnable: Int = 0,
  released: Int = 0,
}

// Goes through each block a room at a time. Guests fill it from the guaranteed end.
fn Ledger.rooms_of(self, blocks: [Block]) -> Rooms {
  var rooms = Rooms {}
  for block in blocks {
    for room in 1..=block.terms.guaranteed + block.terms.returnable {
      is_guaranteed = room <= block.terms.guaranteed
      if room <= @guests_in(block).size {
        if is_guaranteed { rooms.booked_guaranteed += 1 } else { rooms.booked_returnable += 1 }
      } else if room <= @taken_in(block) {
        rooms.resold += 1
      } else if room <= block.held() {
        if is_guaranteed { rooms.unfilled_guaranteed += 1 } else { rooms.unfilled_returnable += 1 }
      } else {
        rooms.released += 1
      }
    }
  }

  rooms
}

data ShownBlock is Json {
  night: Date,
  room_type: Text,
  price: Money,
  cutoff: Date,
  charge_no_shows: Bool,
  rooms: Rooms,
}

fn Ledger.shown_blocks(self) -> List<ShownBlock> {
  @blocks.map(block => ShownBlock {
    night: date_of(block.night),
    room_type: block.kind.code,
    price: block.terms.price,
    cutoff: date_of(block.cutoff()),
    charge_no_shows: block.terms.charge_no_shows,
    rooms: @rooms_of([block]),
  })
}

data ShownBooking is Json {
  reference: Text,
  guests: List<Text>,
  status: Text,
  room_type: Text,
  arrival: Date,
  departure: Date,
  arrived_on: Date?,
  left_on: Date?,
  upgrades: List<ShownUpgrade>,
}

data ShownUpgrade is Json { first_night: Date }

fn Party.shown(self) -> ShownBooking {
  ShownBooking {
    reference: @reference,
    guests: [@guest],
    status: @status.name,
    room_type: @kind.code,
    arrival: date_of(@first),
    departure: date_of(@last + 1),
    arrived_on: @came.map(night => date_of(night)),
    left_on: @left_after.map(night => date_of(night + 1)),
    upgrades: @upgrades.map(upgrade => ShownUpgrade { first_night: date_of(upgrade.first) }),
  }
}

data Week is Json {
  week: Date,
  operator_id: Int,
  room_type: Text,
  guaranteed: Int,
  returnable: Int,
  rooms: Rooms,
  unfilled_guarantee_value: Money,
}

fn Ledger.week(self, operator_id: Int, monday: Int, kind: Kind) -> Week {
  blocks = @blocks.filter(block => block.kind == kind and monday <= block.night < monday + 7)
  Week {
    week: date_of(monday),
    operator_id,
    room_type: kind.code,
    guaranteed: blocks.sum(block => block.terms.guaranteed),
    returnable: blocks.sum(block => block.terms.returnable),
    rooms: @rooms_of(blocks),
    unfilled_guarantee_value: blocks.sum(
      block => block.terms.price * @rooms_of([block]).unfilled_guaranteed
    ),
  }
}

data Release is Json { night: Date, room_type: Text, released: Int }

data Charge is Json {
  price: Money,
  guaranteed_stays: Int = 0,
  returnable_stays: Int = 0,
  unused_guarantees: Int = 0,
  resold: Int = 0,
  no_shows: Int = 0,
  amount: Money = 0,
}

data Line is Json { night: Date, room_type: Text, charge: Charge, credit_note_id: Int? = none }

data Amounts is Json {
  for_stays: Money = 0,
  for_unused_guarantees: Money = 0,
  for_no_shows: Money = 0,
  resale_credit: Money = 0,
  total: Money = 0,
}

fn Amounts.add(edit self, other: Amounts, sign: Int) {
  @for_stays += other.for_stays * sign
  @for_unused_guarantees += other.for_unused_guarantees * sign
  @for_no_shows += other.for_no_shows * sign
  @resale_credit += other.resale_credit * sign
  @total += other.total * sign
}

data Bill { lines: List<Line>, amounts: Amounts }

// The server shows their lines separately.
data Invoice is Json { id: Int, amounts: Amounts, credited: Money, lines: List<Line> = [] }
data CreditNote is Json { id: Int, invoice_id: Int, amounts: Amounts, lines: List<Line> = [] }

fn Ledger.bill_for(self, blocks: [Block]) -> Bill {
  var lines = List<Line>(), amounts = Amounts {}
  for block in blocks {
    Terms { guaranteed, returnable, price, .. } = block.terms
    stays = @guests_in(block).count(guests => guests.status == :arrived)
    var charge = Charge { price }
    for room in 1..=guaranteed + returnable {
      if room <= stays {
        if room <= guaranteed { charge.guaranteed_stays += 1 } else { charge.returnable_stays += 1 }
        amounts.for_stays += price
        charge.amount += price
      } else if room <= guaranteed {
        charge.unused_guarantees += 1
        amounts.for_unused_guarantees += price
        if room <= stays + @resold_in(block) {
          charge.resold += 1
          amounts.resale_credit += price
        } else {
          charge.amount += price
        }
      }
    }

    for _ in 0..@no_shows_charged_in(block) {
      charge.no_shows += 1
      amounts.for_no_shows += price
      charge.amount += price
    }

    amounts.total += charge.amount
    lines.push(Line { night: date_of(block.night), room_type: block.kind.code, charge })
  }

  Bill { lines, amounts }
}

data Statement is Json { invoiced: Money, credited: Money, net: Money, blocks_to_rebill: Int }

// Its net comes from the closed blocks as they stand, and not from what was billed and credited.
fn Ledger.statement(self, nights: Run) -> Statement {
  blocks = @blocks.filter(block => nights.has(block.night))
  lines = @invoices.flat_map(invoice => {
    invoice.lines.filter(line => date_of(nights.first()) <= line.night <= date_of(nights.last()))
  })

  Statement {
    invoiced: lines.sum(line => line.charge.amount),
    credited: lines.filter(line => line.credit_note_id is not none).sum(line => line.charge.amount),
    net: @bill_for(blocks.filter(block => block.is_invoiced)).amounts.total,
    blocks_to_rebill: blocks.count(block => block.was_credited and not block.is_invoiced),
  }
}

// ## The actions

// Both operators use the same few references.
type Reference = a | b | c
type Chooser = operator | hotel

type Few = Int where 0 <= it <= 2

// The nights from one to the other, whichever is earlier.
data Run { one: Night, other: Night }

fn run(one: Night, other: Night) -> Run { Run { one, other } }
fn Run.first(self) -> Int { min(@one, @other) }
fn Run.last(self) -> Int { max(@one, @other) }
fn Run.has(self, night: Int) -> Bool { @first() <= night <= @last() }

// What a list says about one booking.
type Entry = stay(Kind, Run) | repeat | extend | cancel | omit

type StayAction =
  | arrive(Night)
  | stay_for(first: Night, last: Night)
  | undo_arrival
  | never_came
  | leave_after(Night)
  | no_show
  | upgrade(Chooser, first: Night, last: Night?)
  | undo_upgrade

type BlockAction =
  | resell
  | give_back
  | amend(guaranteed: Few, returnable: Few, release_days: Few, charge_no_shows: Bool?)

type Action =
  | send(Reference, Entry)
  | send_all(Entry, Entry, Entry)
  | hotel_sends(Entry, Entry, Entry)
  | record(Reference, StayAction)
  | change(Kind, Run, BlockAction)
  | undo_oldest_resale
  | bill(Run)
  | credit(invoices_back: Few, first: Night?, last: Night?, kind: Kind?)
  | next_day
  | switch_operator

fn Action.is_operators(self) -> Bool {
  self is :send(_, _) | :send_all(_, _, _) | :change(_, _, :give_back)
}

// What it says about each booking, if it's a rooming list.
fn Action.entries(self) -> List<(Reference, Entry)> {
  match self {
    :send(reference, entry) => [(reference, entry)]
    :send_all(a, b, c) | :hotel_sends(a, b, c) => [(:a, a), (:b, b), (:c, c)]
    else => []
  }
}

// When an action is taken. Each has a guest's name and a price of its own, so that it shows whether
// they were saved.
data Step { number: Int, today: Int }

fn Step.guest(self) -> Text { "Guest {@number}" }
fn Step.price(self) -> Money { Money.units(7001 + @number) }

// ## What each action does

// Returns the ledger as the action leaves it, or none if the action is refused. `new_id` is for the
// resale, invoice or credit note that it makes.
fn Ledger.after(self, action: Action, step: Step, new_id: Int) -> Ledger? {
  var next = copy self
  if not next.apply(action, step, new_id) { return none }

  // Reception may take back a booking's own nights, even after the cutoff.
  if action is :record(_, :arrive(_) | :stay_for(_, _) | :undo_arrival | :leave_after(_)) {
    next.take_back_lapsed()
  }

  if not next.has_room_for_all() { return none }

  // Nobody changes a closed block.
  if not next.keeps_grounds_of(self, block => block.is_invoiced) { return none }

  // An operator changes no past night, and no no-show whose block charges for them.
  if action.is_operators() {
    if not next.keeps_grounds_of(self, block => block.night < step.today) { return none }
    if not next.keeps_no_shows_of(self) { return none }
  }

  next.release_on_schedule(step.today)
  next
}

// This and the methods that it calls return whether the action's own rules allow it. If they don't,
// what it has changed is thrown away.
fn Ledger.apply(edit self, action: Action, step: Step, new_id: Int) -> Bool {
  match action {
    :send(_, _) | :send_all(_, _, _) | :hotel_sends(_, _, _) =>
      @take_list(action.entries(), step.guest())
    :record(reference, what) => {
      edit guests = @party(reference) else return false
      guests.record(what, step.today)
    }
    :change(kind, nights, :resell) => @resell(kind, nights, new_id)
    :change(kind, nights, :give_back) => @give_back(kind, nights, step.today)
    :change(kind, nights, :amend(guaranteed, returnable, release_days, charge_no_shows)) => {
      terms = Terms { guaranteed, returnable, price: step.price(), release_days }
      @amend(kind, nights, terms, charge_no_shows)
      true
    }
    :undo_oldest_resale => @undo_oldest_resale()
    :bill(nights) => @bill(nights, step.today, new_id)
    :credit(back, first, last, kind) =>
      @credit(@find_invoice(back) else return false, first, last, kind, new_id)
    :next_day | :switch_operator => true
  }
}

fn Ledger.party(self, reference: Reference) -> edit Party? {
  @parties.first_where(guests => guests.reference == reference.name)
}

// The line that an entry puts on a list, if it puts any.
fn Ledger.line_for(self, reference: Reference, entry: Entry, guest: Str) -> Party? {
  (kind, first, last) = match entry {
    :stay(kind, nights) => (kind, nights.first(), nights.last())
    :repeat | :extend => {
      known = try @party(reference)
      (known.kind, known.first, if entry == :extend { known.last + 1 } else { known.last })
    }
    :cancel | :omit => return none
  }

  Party { reference: reference.name, guest, kind, first, last }
}

fn Ledger.take_list(edit self, entries: [(Reference, Entry)], guest: Str) -> Bool {
  for (reference, entry) in entries {
    if entry == :cancel {
      edit guests = @party(reference) else return false
      if guests.status == :arrived { return false }
      guests.status = :canceled
    } else if @line_for(reference, entry, guest) is some(line) {
      if edit @party(reference) is some(guests) {
        if not guests.relist(line) { return false }
      } else {
        @parties.push(line)
      }
    }
  }

  true
}

// Takes what reception says of them. Returns whether that's allowed.
fn Party.record(edit self, action: StayAction, today: Int) -> Bool {
  before = copy self
  match action {
    :arrive(night) => {
      @status = :arrived
      @came = night
      before.status != :canceled and @first <= night <= min(today, @left_after else @last)
    }
    :stay_for(first, last) => {
      @status = :arrived
      @came = first
      @left_after = if last == @last { none } else { last }
      before.status != :canceled and @first <= first <= min(today, last) and last <= @last
    }
    :undo_arrival => {
      self = Party { ..self, status: :expected, came: none, left_after: none }
      before.status == :arrived
    }
    :never_came => {
      self = Party { ..self, status: :no_show, came: none, left_after: none }
      before.status == :arrived
    }
    :leave_after(last) => {
      @left_after = if last == @last { none } else { last }
      @came is some(first) and first <= last <= @last
    }
    :no_show => {
      @status = :no_show
      @first <= today and before.status is :expected | :no_show
    }
    :upgrade(chooser, first, last) => {
      @upgrades.push(Upgrade { is_paid: chooser == :operator, first, last })
      nights = span(first, last else (@nights().last() else -1))
      not nights.is_empty() and nights.all(night => before.is_in(night, :standard))
    }
    :undo_upgrade => @upgrades.pop() is not none
  }
}

fn Block.is_among(self, kind: Kind, nights: Run) -> Bool { @kind == kind and nights.has(@night) }

// Each night needs a guaranteed room that's unfilled.
fn Ledger.resell(edit self, kind: Kind, nights: Run, id: Int) -> Bool {
  for block in @blocks {
    if block.is_among(kind, nights) and @taken_in(block) >= block.terms.guaranteed { return false }
  }

  @resales.push(Resale { id, kind, nights: span(nights.first(), nights.last()) })
  true
}

fn Ledger.undo_oldest_resale(edit self) -> Bool {
  if @resales.is_empty() { return false }
  _ = @resales.remove(0)
  true
}

// Returns one room for each night.
fn Ledger.give_back(edit self, kind: Kind, nights: Run, today: Int) -> Bool {
  for edit block in @blocks {
    if not block.is_among(kind, nights) { continue }
    block.returned += 1
    if today > block.cutoff() or block.returned > block.terms.returnable { return false }
  }

  true
}

// Each block keeps its own `charge_no_shows`, unless one is given here.
fn Ledger.amend(edit self, kind: Kind, nights: Run, terms: Terms, charge_no_shows: Bool?) {
  for edit block in @blocks {
    if not block.is_among(kind, nights) { continue }
    block.terms = Terms {
      ..terms,
      charge_no_shows: charge_no_shows else block.terms.charge_no_shows,
    }

    block.returned = min(block.returned, terms.returnable)
    block.lapsed = 0
  }
}

fn Ledger.bill(edit self, nights: Run, today: Int, id: Int) -> Bool {
  unbilled = @blocks.filter(block => nights.has(block.night) and not block.is_invoiced)
  is_settled = unbilled.all(block => @guests_in(block).all(guests => guests.status == :arrived))
  Bill { lines, amounts } = @bill_for(unbilled)
  @invoices.push(Invoice { id, amounts, credited: 0, lines })
  for edit block in @blocks {
    if nights.has(block.night) { block.is_invoiced = true }
  }

  nights.last() < today and not unbilled.is_empty() and is_settled
}

// Returns the position of the invoice that's this many before the latest, going round if need be.
fn Ledger.find_invoice(self, back: Int) -> Int? {
  if @invoices.is_empty() { none } else { (-1 - back).floor_mod(@invoices.size) }
}

// The amounts come from the blocks as they stand, which have to be as they were billed.
fn Ledger.credit(edit self, at: Int, first: Int?, last: Int?, kind: Kind?, id: Int) -> Bool {
  var invoice = copy @invoices[at], opened = List<Block>(), lines = List<Line>()
  for edit block in @blocks {
    if first is some(night) and block.night < night { continue }
    if last is some(night) and block.night > night { continue }
    if kind is some(wanted) and block.kind != wanted { continue }
    for edit line in invoice.lines {
      is_its_line = line.night == date_of(block.night) and line.room_type == block.kind.code
      if not is_its_line or line.credit_note_id is not none { continue }
      line.credit_note_id = id
      block = Block { ..block, is_invoiced: false, was_credited: true }
      opened.push(block)
      lines.push(line)
    }
  }

  amounts = @bill_for(opened).amounts
  @credit_notes.push(CreditNote { id, invoice_id: invoice.id, amounts, lines })
  invoice.credited += amounts.total
  @invoices[at] = invoice
  not opened.is_empty()
}

// ## Sending each action to the server

// One operator, on the server and in the model.
data Side { operator: TestOperator, ledger: Ledger }

// Returns none if there's no request to send, as for a booking that isn't there.
fn Side.request(self, action: Action, step: Step) -> Reply? {
  match action {
    :send(_, _) | :send_all(_, _, _) => @send_list(@operator.client, action.entries(), step)
    :hotel_sends(_, _, _) => @send_list(manager(), action.entries(), step)
    :record(reference, what) => record_stay(try @path_of(reference), what)
    :change(kind, nights, what) => @change_blocks(kind, nights, what, step)
    :undo_oldest_resale => manager().delete("/resales/{(try @ledger.resales.first()).id}")
    :bill(nights) => @operator.bill(nights.first(), nights.last())
    :credit(back, first, last, kind) =>
      credit(@ledger.invoices[try @ledger.find_invoice(back)].id, first, last, kind?.code)
    :next_day | :switch_operator => none
  }
}

fn Side.send_list(self, sender: TestClient, entries: [(Reference, Entry)], step: Step) -> Reply {
  var lines = List<Listed>(), cancellations = List<Str>()
  for (reference, entry) in entries {
    if entry == :cancel { cancellations.push(reference.name) }
    line = @ledger.line_for(reference, entry, step.guest()) else continue
    booked = party(line.reference, line.first, line.last + 1, line.kind.code)
    lines.push(Listed { ..booked, guests: [line.guest] })
  }

  @operator.through(sender).send(lines, cancellations)
}

fn Side.path_of(self, reference: Reference) -> Text? {
  if @ledger.party(reference) is none { return none }
  found = @operator.client.get("/bookings?reference={reference.name}")
  "/bookings/{found.int_at("items.0.id")}"
}

fn record_stay(path: Str, action: StayAction) -> Reply {
  desk = manager()
  match action {
    :arrive(night) => check_in(desk, path, night)
    :stay_for(first, last) => check_in(desk, path, first, left_on: last + 1)
    :undo_arrival => desk.delete("{path}/arrival")
    :never_came => desk.delete("{path}/arrival?no_show=true")
    :leave_after(last) => check_out(desk, path, last + 1)
    :no_show => desk.post("{path}/no-show", "")
    :upgrade(chooser, first, last) => move_up(desk, path, "SEA", chooser.name, first, last)
    :undo_upgrade => desk.post("{path}/upgrades/undo", "")
  }
}

fn Side.change_blocks(self, kind: Kind, nights: Run, action: BlockAction, step: Step) -> Reply {
  (first, last) = (nights.first(), nights.last())
  match action {
    :resell => @operator.resell("sale {step.number}", first, last, kind.code)
    :give_back => @operator.give_back(1, first, last, kind.code)
    :amend(guaranteed, returnable, release_days, charge_no_shows) => {
      terms = Terms { guaranteed, returnable, price: step.price(), release_days }
      @operator.amend(Deal { ..terms.deal(kind, first, last), charge_no_shows })
    }
  }
}

// ## Taking each action in both

data Hotel { sides: List<Side>, today: Int = 1, current: Int = 0, steps: Int = 0 }

fn Hotel.let_days_pass(edit self, days: Int) {
  @compare_reports()
  today = @today + days
  skip_to(today)
  @today = today
  for edit side in @sides { side.ledger.release_on_schedule(today) }
}

// Returns whether the action was taken.
fn Hotel.take_step(edit self, action: Action) -> Bool {
  @steps += 1
  if action == :switch_operator { @current = 1 - @current }
  if action == :next_day { @let_days_pass(1) }

  step = Step { number: @steps, today: @today }
  edit side = @sides[@current]
  var is_taken = action is :next_day | :switch_operator
  if side.request(action, step) is some(reply) {
    next = side.ledger.after(action, step, new_id(reply))
    is_taken = next is not none
    expect reply.status() / 100 == if is_taken { 2 } else { 4 }
    if next is some(ledger) { side.ledger = ledger }
  }

  side.compare()
  is_taken
}

// If the request was refused, the model has to refuse it too, so any id will do.
fn new_id(reply: Reply) -> Int {
  if reply.status() == 201 { reply.int_at("id") } else { 0 }
}

// ## Comparing them

fn Side.compare(self) {
  expect items<ShownBlock>(@operator.client.get("{@operator.path}/blocks"))
    == @ledger.shown_blocks()
  expect items<ShownBooking>(@operator.client.get("/bookings"))
    == @ledger.parties.map(guests => guests.shown())

  for nights in [run(0, 3), run(1, 1)] {
    period = "first_night={date_of(nights.first())}&last_night={date_of(nights.last())}"
    expect json.decode<Statement>(@operator.client.get("{@operator.path}/statement?{period}").body)
      == @ledger.statement(nights)
  }
}

fn Hotel.compare_reports(self) {
  nights = "first_night={date_of(0)}&last_night={date_of(3)}"
  var weeks = List<Week>()
  for monday in [-6, 1] {
    for side in @sides {
      weeks += Kind.all.map(kind => side.ledger.week(side.operator.id, monday, kind))
    }
  }

  expect items<Week>(manager().get("/reports/unfilled?{nights}")) == weeks

  var releases = @sides[0].ledger.blocks.map(block => Release {
    night: date_of(block.night),
    room_type: block.kind.code,
    released: 0,
  })

  for side in @sides {
    for at, block in side.ledger.blocks { releases[at].released += block.returned + block.lapsed }
  }

  expect items<Release>(manager().get("/reports/released?{nights}")) == releases
}

fn Side.compare_invoices(self) {
  client = @operator.client
  issued = items<Invoice>(client.get("/invoices")).map(invoice => Invoice {
    ..invoice,
    lines: items<Line>(client.get("/invoices/{invoice.id}/lines")),
  })

  notes = items<CreditNote>(client.get("/credit-notes")).map(note => CreditNote {
    ..note,
    lines: items<Line>(client.get("/credit-notes/{note.id}/lines")),
  })

  expect issued == @ledger.invoices
  expect notes == @ledger.credit_notes

  // Every block is closed by now, so they come to just what one invoice would.
  var net = Amounts {}
  for invoice in issued { net.add(invoice.amounts, 1) }
  for note in notes { net.add(note.amounts, -1) }
  expect net == @ledger.bill_for(@ledger.blocks).amounts
}

// Lets every night pass, gives up on those who never came, and bills each operator for the rest.
fn Hotel.close(edit self) {
  @let_days_pass(3)
  for _ in 0..2 {
    _ = @take_step(:switch_operator)
    for reference in Reference.all {
      if @sides[@current].ledger.party(reference)?.status == :expected {
        expect @take_step(:record(reference, :no_show))
      }
    }

    _ = @take_step(:bill(run(0, 3)))
    expect @sides[@current].ledger.blocks.all(block => block.is_invoiced)
  }

  for side in @sides { side.compare_invoices() }
}

fn Terms.deal(self, kind: Kind, first: Int, last: Int) -> Deal {
  Deal {
    room_type: kind.code,
    first,
    last,
    guaranteed: @guaranteed,
    returnable: @returnable,
    price: @price,
    release_days: @release_days,
    charge_no_shows: @charge_no_shows,
  }
}

fn open_side(take operator: TestOperator, sea_view: Terms, standard: Terms) -> Side {
  _ = operator.contract(sea_view.deal(:sea_view, 0, 3))
  _ = operator.contract(standard.deal(:standard, 0, 3))
  var ledger = Ledger {
    blocks: span(0, 3).flat_map(night => [
      Block { night, kind: :sea_view, terms: sea_view },
      Block { night, kind: :standard, terms: standard },
    ]),
  }

  ledger.release_on_schedule(1)
  Side { operator, ledger }
}

fn Hotel.open() -> Hotel {
  sun = open_side(
    open_hotel(),
    sea_view: Terms { guaranteed: 1, returnable: 1, price: 157 },
    standard: Terms { guaranteed: 2, returnable: 1, price: 100, charge_no_shows: true },
  )

  sea = open_side(
    new_operator("Sea"),
    sea_view: Terms { guaranteed: 0, returnable: 2, price: 131.25, charge_no_shows: true },
    standard: Terms { guaranteed: 1, returnable: 2, price: 89.99, release_days: 1 },
  )

  Hotel { sides: [sun, sea] }
}

type Actions = List<Action> where it.size <= 60

test "the server agrees with a plain model of the hotel" (actions: Actions) {
  set_time_limit(5m)
  with_server(() => {
    var hotel = Hotel.open()
    opening: List<Action> = [
      :switch_operator,
      :send(:a, :stay(:standard, run(1, 3))),
      :switch_operator,
      :hotel_sends(:stay(:standard, run(0, 2)), :omit, :omit),
      :record(:a, :arrive(0)),
      :send(:b, :stay(:standard, run(1, 3))),
    ]

    for action in opening { expect hotel.take_step(action) }
    for action in actions { _ = hotel.take_step(action) }
    hotel.close()
  })
}

// Reception has recorded two stays and a resale, and all four nights are past and invoiced.
fn Hotel.invoiced() -> Hotel {
  var hotel = Hotel.open()
  expect hotel.take_step(
    :hotel_sends(:stay(:standard, run(0, 2)), :stay(:standard, run(1, 3)), :omit)
  )
  hotel.let_days_pass(3)
  history: List<Action> = [
    :record(:a, :arrive(0)),
    :record(:b, :arrive(1)),
    :change(:sea_view, run(0, 1), :resell),
    :bill(run(0, 3)),
  ]

  for action in history { expect hotel.take_step(action) }
  hotel
}

// A credit note, some tries at a correction, and a new invoice.
data Dispute {
  invoices_back: Few,
  first: Night?,
  last: Night?,
  kind: Kind?,
  corrections: Corrections,
  billed: Run,
}

type Corrections = List<Action> where it.size <= 8
type Disputes = List<Dispute> where it.size <= 5

test "the server agrees with the model through any run of disputes" (disputes: Disputes) {
  set_time_limit(5m)
  with_server(() => {
    var hotel = Hotel.invoiced()
    for dispute in disputes {
      _ = hotel.take_step(:credit(dispute.invoices_back, dispute.first, dispute.last, dispute.kind))
      for action in dispute.corrections { _ = hotel.take_step(action) }
      _ = hotel.take_step(:bill(dispute.billed))
    }

    hotel.close()
  })
}

test "the server and the model take each correction just once its blocks are credited" {
  set_time_limit(5m)
  corrections: List<Action> = [
    :change(:standard, run(0, 3), :amend(2, 2, 1, none)),
    :undo_oldest_resale,
    :record(:a, :upgrade(:operator, 0, none)),
    :change(:standard, run(0, 3), :resell),
    :record(:b, :leave_after(1)),
    :record(:b, :never_came),
    :record(:a, :undo_upgrade),
    :record(:b, :stay_for(1, 3)),
    :record(:a, :arrive(2)),
  ]

  with_server(() => {
    var hotel = Hotel.invoiced()
    for correction in corrections {
      expect not hotel.take_step(correction)
      expect hotel.take_step(:credit(0, 3, none, :standard))
      expect not hotel.take_step(correction)
      expect hotel.take_step(:credit(0, none, none, none))
      expect hotel.take_step(correction)
      expect hotel.take_step(:bill(run(0, 3)))
    }

    hotel.close()
  })
}

// A model that refused an action every time would never show what it leads to.
test "the server and the model both take each kind of action" {
  actions: List<Action> = [
    :hotel_sends(
      :stay(:standard, run(0, 2)),
      :stay(:standard, run(1, 3)),
      :stay(:standard, run(1, 2)),
    ),
    :record(:a, :arrive(0)),
    :record(:a, :upgrade(:operator, 2, none)),
    :record(:a, :upgrade(:hotel, 1, 1)),
    :change(:sea_view, run(0, 1), :resell),
    :bill(run(0, 0)),
    :send_all(:extend, :repeat, :omit),
    :record(:b, :upgrade(:operator, 3, 3)),
    :record(:b, :upgrade(:hotel, 1, 2)),
    :record(:b, :undo_upgrade),
    :send(:b, :cancel),
    :send(:b, :repeat),
    :change(:sea_view, run(2, 3), :give_back),
    :change(:sea_view, run(1, 3), :amend(2, 2, 2, true)),
    :next_day,
    :record(:b, :arrive(1)),
    :record(:b, :undo_arrival),
    :record(:c, :no_show),
    :record(:c, :arrive(2)),
    :record(:c, :never_came),
    :record(:b, :arrive(2)),
    :record(:a, :leave_after(2)),
    :switch_operator,
    :send(:a, :stay(:standard, run(2, 3))),
    :record(:a, :upgrade(:hotel, 2, none)),
    :send_all(:stay(:sea_view, run(2, 3)), :stay(:sea_view, run(2, 2)), :omit),
    :change(:standard, run(1, 3), :resell),
    :undo_oldest_resale,
    :next_day,
    :hotel_sends(:omit, :cancel, :stay(:sea_view, run(2, 3))),
    :record(:c, :arrive(2)),

    // Reception gives up a returnable room and takes it back after the cutoff, in four ways.
    :record(:c, :arrive(3)),
    :record(:c, :undo_arrival),
    :record(:c, :no_show),
    :record(:c, :arrive(2)),
    :record(:c, :leave_after(2)),
    :next_day,
    :record(:c, :leave_after(3)),
    :record(:c, :never_came),
    :record(:c, :stay_for(2, 2)),
  ]

  with_server(() => {
    var hotel = Hotel.open()
    for action in actions { expect hotel.take_step(action) }
    hotel.close()
  })
}

// Generated actions seldom get this far.
test "the server and the model both refuse a change that's partly on an invoice" {
  opening: List<Action> = [
    :hotel_sends(:stay(:standard, run(0, 2)), :omit, :omit),
    :record(:a, :arrive(0)),
    :record(:a, :upgrade(:operator, 0, 1)),
    :change(:standard, run(0, 1), :resell),
    :bill(run(0, 0)),
  ]

  refused: List<Action> = [
    :undo_oldest_resale,
    :record(:a, :undo_upgrade),
    :record(:a, :undo_arrival),
    :change(:standard, run(0, 1), :resell),
    :change(:sea_view, run(0, 1), :amend(2, 2, 0, none)),
    :hotel_sends(:omit, :stay(:standard, run(2, 3)), :stay(:standard, run(0, 1))),
  ]

  with_server(() => {
    var hotel = Hotel.open()
    for action in opening { expect hotel.take_step(action) }
    for action in refused { expect not hotel.take_step(action) }
    hotel.close()
  })
}

// Generated actions seldom change a booking whose nights have begun, or that has upgrades.
test "the server and the model agree on each line for a booking that's begun or upgraded" {
  set_time_limit(5m)
  entry = each(every_entry())
  history: List<Action> = each([
    [:send(:a, :cancel), :next_day],
    [:next_day],
    [:record(:a, :upgrade(:operator, 2, 2)), :next_day, :record(:a, :no_show)],
    [:next_day, :record(:a, :arrive(2)), :record(:a, :upgrade(:operator, 2, none))],
    [:record(:a, :upgrade(:hotel, 1, 1)), :record(:a, :upgrade(:operator, 2, none))],
  ])

  with_server(() => {
    var hotel = Hotel.open()
    expect hotel.take_step(:send(:a, :stay(:standard, run(1, 2))))
    for action in history { expect hotel.take_step(action) }
    if not hotel.take_step(:send(:a, entry)) {
      _ = hotel.take_step(:hotel_sends(entry, :omit, :omit))
    }
  })
}

fn every_entry() -> List<Entry> {
  var entries: List<Entry> = [:cancel]
  for kind in Kind.all {
    for first in 0..=3 {
      for last in first..=3 { entries.push(:stay(kind, run(first, last))) }
    }
  }

  entries
}

// Generated actions seldom leave a block with more no-shows than unused guarantees.
test "the server and the model agree on each change to a no-show, charged or not" {
  set_time_limit(5m)
  (guaranteed, charges): (Few, Bool) = each((0, true), (1, true), (2, true), (0, false))
  history: List<Action> = [
    :change(:standard, run(1, 3), :amend(0, 2, 0, charges)),
    :change(:sea_view, run(1, 3), :amend(guaranteed, 2, 0, charges)),
    :send_all(:stay(:standard, run(1, 2)), :stay(:sea_view, run(1, 1)), :omit),
    :record(:a, :upgrade(:operator, 1, 1)),
    :record(:a, :no_show),
  ]

  since: List<Action> = each([
    [],
    [:next_day],
    [:record(:b, :arrive(1)), :next_day, :bill(run(0, 1))],
    [:record(:b, :no_show), :next_day, :bill(run(0, 1))],
  ])

  change: Action = each(
    :send(:a, :cancel),
    :send(:a, :extend),
    :send(:a, :stay(:standard, run(2, 3))),
    :hotel_sends(:cancel, :omit, :omit),
    :hotel_sends(:stay(:standard, run(2, 3)), :omit, :omit),
    :record(:a, :arrive(2)),
    :record(:a, :undo_upgrade),
  )

  with_server(() => {
    var hotel = Hotel.open()
    for action in history + since { expect hotel.take_step(action) }
    _ = hotel.take_step(change)
    hotel.close()
  })
}
