// A plain model of the hotel's business with one operator, to be read against SPEC.md and NOTES.md.
// It's written from their words, calls none of the server's code, and sends no request.
import json { Json }
import time { Date }
import ../billing { Money }
import ../scenes { credit, date_of, party }
import ./actions { Action, Entry, Kind, Reference, Run, StayAction, Step }

// ## What the hotel has on record

pub data Terms {
  guaranteed: Int,
  returnable: Int,
  price: Money,
  release_days: Int = 0,
  charge_no_shows: Bool = false,
}

pub data Block {
  night: Int,
  kind: Kind,
  terms: Terms,
  returned: Int = 0,
  lapsed: Int = 0,  // Rooms that the hotel has taken back since the cutoff.
  is_invoiced: Bool = false,
  was_credited: Bool = false,
}

pub fn Block.cutoff(self) -> Int { @night - @terms.release_days }
pub fn Block.held(self) -> Int { @terms.guaranteed + @terms.returnable - @returned - @lapsed }

fn Block.is_among(self, kind: Kind, nights: Run) -> Bool { @kind == kind and nights.has(@night) }

pub type Status = expected | arrived | no_show | canceled

// Every upgrade is to a sea view.
pub data Upgrade { is_paid: Bool, first: Int, last: Int? }

fn Upgrade.includes(self, night: Int) -> Bool { @first <= night <= (@last else night) }

pub data Party {
  reference: Text,
  guest: Text,

  // As booked.
  kind: Kind,
  first: Int,
  last: Int,

  status: Status = :expected,
  came: Int? = none,
  left_after: Int? = none,
  upgrades: List<Upgrade> = [],
}

// The nights for which they need a room.
fn Party.nights(self) -> List<Int> {
  match @status {
    :expected | :arrived => span(@came else @first, @left_after else @last)
    :no_show | :canceled => []
  }
}

fn Party.is_in(self, night: Int, kind: Kind) -> Bool {
  is_upgraded = @upgrades.any(upgrade => upgrade.is_paid and upgrade.includes(night))
  @nights().has(night) and kind == if is_upgraded { Kind.sea_view } else { @kind }
}

// Whether they're a no-show who would have spent their first night in this block.
fn Party.missed(self, block: Block) -> Bool {
  @status == :no_show
    and block.night == @first
    and Party { ..copy self, status: :expected }.is_in(block.night, block.kind)
}

pub fn span(first: Int, last: Int) -> List<Int> {
  List.filled_by(max(last - first + 1, 0), at => first + at)
}

pub data Resale { id: Int, kind: Kind, nights: List<Int> }

// All that the hotel has with one operator.
pub data Ledger {
  blocks: List<Block>,
  parties: List<Party> = [],
  resales: List<Resale> = [],
  invoices: List<Invoice> = [],
  credit_notes: List<CreditNote> = [],
}

pub fn Ledger.party(self, reference: Reference) -> edit Party? {
  @parties.first_where(guests => guests.reference == reference.name)
}

pub fn Ledger.guests_in(self, block: Block) -> List<Party> {
  @parties.filter(guests => guests.is_in(block.night, block.kind))
}

fn Ledger.resold_in(self, block: Block) -> Int {
  @resales.count(resale => resale.kind == block.kind and resale.nights.has(block.night))
}

pub fn Ledger.taken_in(self, block: Block) -> Int { @guests_in(block).size + @resold_in(block) }

// ## Rules for every action

// Returns the ledger as the action leaves it, or none if the action is refused. `new_id` is for the
// resale, invoice or credit note that it makes.
pub fn Ledger.after(self, action: Action, step: Step, new_id: Int) -> Ledger? {
  var next = copy self
  if not next.apply(action, step, new_id) { return none }

  // Reception may take back a booking's own nights, even after the cutoff.
  if action is :record(_, :arrive(_) | :stay_for(_, _) | :undo_arrival | :leave_after(_)) {
    next.take_back_lapsed()
  }

  if not next.has_room_for_all() { return none }

  // Nobody changes a closed block.
  if not next.keeps_grounds_of(self, block => block.is_invoiced) { return none }

  // An operator changes no past night, and no no-show whose block charges for them.
  if action.is_operators() {
    if not next.keeps_grounds_of(self, block => block.night < step.today) { return none }
    if not next.keeps_no_shows_of(self) { return none }
  }

  next.release_on_schedule(step.today)
  next
}

// This and the methods that it calls return whether the action's own rules allow it. If they don't,
// what it has changed is thrown away.
fn Ledger.apply(edit self, action: Action, step: Step, new_id: Int) -> Bool {
  match action {
    :send(_, _) | :send_all(_, _, _) | :hotel_sends(_, _, _) =>
      @take_list(action.entries(), step.guest())
    :record(reference, what) => {
      edit guests = @party(reference) else return false
      guests.record(what, step.today)
    }
    :change(kind, nights, :resell) => @resell(kind, nights, new_id)
    :change(kind, nights, :give_back) => @give_back(kind, nights, step.today)
    :change(kind, nights, :amend(guaranteed, returnable, release_days, charge_no_shows)) => {
      terms = Terms { guaranteed, returnable, price: step.price(), release_days }
      @amend(kind, nights, terms, charge_no_shows)
      true
    }
    :undo_oldest_resale => @undo_oldest_resale()
    :bill(nights) => @bill(nights, step.today, new_id)
    :credit(back, first, last, kind) =>
      @credit(@find_invoice(back) else return false, first, last, kind, new_id)
    :next_day | :switch_operator => true
  }
}

fn Ledger.has_room_for_all(self) -> Bool {
  @parties.all(guests => guests.nights().all(night => @blocks.any(block => block.night == night)))
    and @blocks.all(block => {
      @taken_in(block) <= block.held() and @resold_in(block) <= block.terms.guaranteed
    })
}

// All that an invoice for this block rests on.
fn Ledger.grounds_for(self, block: Block) -> (Terms, List<(Text, Status)>, Int, Int) {
  (
    block.terms,
    @guests_in(block).map(guests => (guests.reference, guests.status)),
    @resold_in(block),
    @no_shows_charged_in(block),
  )
}

fn Ledger.keeps_grounds_of(self, earlier: Ledger, is_closed: fn(Block) -> Bool) -> Bool {
  for at, block in earlier.blocks {
    if is_closed(block) and @grounds_for(@blocks[at]) != earlier.grounds_for(block) { return false }
  }

  true
}

// Whether each no-show in a block that charges for them is as it was, but for the guest's name.
fn Ledger.keeps_no_shows_of(self, earlier: Ledger) -> Bool {
  for at, was in earlier.parties {
    is_hotels = earlier.blocks.any(block => block.terms.charge_no_shows and was.missed(block))
    if is_hotels and Party { ..copy @parties[at], guest: was.guest } != was { return false }
  }

  true
}

pub fn Ledger.release_on_schedule(edit self, today: Int) {
  for at in 0..@blocks.size {
    taken = @taken_in(@blocks[at])
    edit block = @blocks[at]
    while today > block.cutoff() and block.held() > max(taken, block.terms.guaranteed) {
      block.lapsed += 1
    }
  }
}

// The hotel hands back rooms that it got at the cutoff, as far as guests now need them.
fn Ledger.take_back_lapsed(edit self) {
  for at in 0..@blocks.size {
    taken = @taken_in(@blocks[at])
    edit block = @blocks[at]
    while block.lapsed > 0 and block.held() < taken { block.lapsed -= 1 }
  }
}

// ## Contracts and returns

// Each block keeps its own `charge_no_shows`, unless one is given here.
fn Ledger.amend(edit self, kind: Kind, nights: Run, terms: Terms, charge_no_shows: Bool?) {
  for edit block in @blocks {
    if not block.is_among(kind, nights) { continue }
    block.terms = Terms {
      ..terms,
      charge_no_shows: charge_no_shows else block.terms.charge_no_shows,
    }

    block.returned = min(block.returned, terms.returnable)
    block.lapsed = 0
  }
}

// Returns one room for each night.
fn Ledger.give_back(edit self, kind: Kind, nights: Run, today: Int) -> Bool {
  for edit block in @blocks {
    if not block.is_among(kind, nights) { continue }
    block.returned += 1
    if today > block.cutoff() or block.returned > block.terms.returnable { return false }
  }

  true
}

// ## Rooming lists

// The line that an entry puts on a list, if it puts any.
pub fn Ledger.line_for(self, reference: Reference, entry: Entry, guest: Str) -> Party? {
  (kind, first, last) = match entry {
    :stay(kind, nights) => (kind, nights.first(), nights.last())
    :repeat | :extend => {
      known = try @party(reference)
      (known.kind, known.first, if entry == :extend { known.last + 1 } else { known.last })
    }
    :cancel | :omit => return none
  }

  Party { reference: reference.name, guest, kind, first, last }
}

fn Ledger.take_list(edit self, entries: [(Reference, Entry)], guest: Str) -> Bool {
  for (reference, entry) in entries {
    if entry == :cancel {
      edit guests = @party(reference) else return false
      if guests.status == :arrived { return false }
      guests.status = :canceled
    } else if @line_for(reference, entry, guest) is some(line) {
      if edit @party(reference) is some(guests) {
        if not guests.relist(line) { return false }
      } else {
        @parties.push(line)
      }
    }
  }

  true
}

// Takes a line that names them again. Returns whether that's allowed.
fn Party.relist(edit self, take line: Party) -> Bool {
  @guest = line.guest
  has_same_start = line.kind == @kind and (line.first == @first or line.first == @came)
  is_repeat = has_same_start and (line.last == @last or line.last == @left_after)
  if @status == :canceled or (line.kind != @kind and @status != :arrived) {
    self = line
  } else if @status == :arrived and not is_repeat {
    if not has_same_start or line.last < @last or @left_after is not none { return false }
    @last = line.last
  } else if not is_repeat {
    self = Party { ..line, upgrades: if line.first == @first { copy @upgrades } else { [] } }
  }

  true
}

// ## Reception and upgrades

// Takes what reception says of them. Returns whether that's allowed.
fn Party.record(edit self, action: StayAction, today: Int) -> Bool {
  before = copy self
  match action {
    :arrive(night) => {
      @status = :arrived
      @came = night
      before.status != :canceled and @first <= night <= min(today, @left_after else @last)
    }
    :stay_for(first, last) => {
      @status = :arrived
      @came = first
      @left_after = if last == @last { none } else { last }
      before.status != :canceled and @first <= first <= min(today, last) and last <= @last
    }
    :undo_arrival => {
      self = Party { ..self, status: :expected, came: none, left_after: none }
      before.status == :arrived
    }
    :never_came => {
      self = Party { ..self, status: :no_show, came: none, left_after: none }
      before.status == :arrived
    }
    :leave_after(last) => {
      @left_after = if last == @last { none } else { last }
      @came is some(first) and first <= last <= @last
    }
    :no_show => {
      @status = :no_show
      @first <= today and before.status is :expected | :no_show
    }
    :upgrade(chooser, first, last) => {
      @upgrades.push(Upgrade { is_paid: chooser == :operator, first, last })
      nights = span(first, last else (@nights().last() else -1))
      not nights.is_empty() and nights.all(night => before.is_in(night, :standard))
    }
    :undo_upgrade => @upgrades.pop() is not none
  }
}

// ## No-shows

// Hands out the guaranteed rooms that no guests have, and counts the no-shows who don't get one.
fn Ledger.no_shows_charged_in(self, block: Block) -> Int {
  var spare = block.terms.guaranteed - @guests_in(block).size, charged = 0
  for guests in @parties {
    if not guests.missed(block) { continue }
    if spare > 0 { spare -= 1 } else if block.terms.charge_no_shows { charged += 1 }
  }

  charged
}

// ## Resales

// Each night needs a guaranteed room that's unfilled.
fn Ledger.resell(edit self, kind: Kind, nights: Run, id: Int) -> Bool {
  for block in @blocks {
    if block.is_among(kind, nights) and @taken_in(block) >= block.terms.guaranteed { return false }
  }

  @resales.push(Resale { id, kind, nights: span(nights.first(), nights.last()) })
  true
}

fn Ledger.undo_oldest_resale(edit self) -> Bool {
  if @resales.is_empty() { return false }
  _ = @resales.remove(0)
  true
}

// ## Invoices and credit notes

pub data Charge is Json {
  price: Money,
  guaranteed_stays: Int = 0,
  returnable_stays: Int = 0,
  unused_guarantees: Int = 0,
  resold: Int = 0,
  no_shows: Int = 0,
  amount: Money = 0,
}

pub data Line is Json { night: Date, room_type: Text, charge: Charge, credit_note_id: Int? = none }

pub data Amounts is Json {
  for_stays: Money = 0,
  for_unused_guarantees: Money = 0,
  for_no_shows: Money = 0,
  resale_credit: Money = 0,
  total: Money = 0,
}

pub data Bill { lines: List<Line>, amounts: Amounts }

// The server shows their lines separately.
pub data Invoice is Json { id: Int, amounts: Amounts, credited: Money, lines: List<Line> = [] }
pub data CreditNote is Json { id: Int, invoice_id: Int, amounts: Amounts, lines: List<Line> = [] }

pub fn Ledger.bill_for(self, blocks: [Block]) -> Bill {
  var lines = List<Line>(), amounts = Amounts {}
  for block in blocks {
    Terms { guaranteed, returnable, price, .. } = block.terms
    stays = @guests_in(block).count(guests => guests.status == :arrived)
    var charge = Charge { price }
    for room in 1..=guaranteed + returnable {
      if room <= stays {
        if room <= guaranteed { charge.guaranteed_stays += 1 } else { charge.returnable_stays += 1 }
        amounts.for_stays += price
        charge.amount += price
      } else if room <= guaranteed {
        charge.unused_guarantees += 1
        amounts.for_unused_guarantees += price
        if room <= stays + @resold_in(block) {
          charge.resold += 1
          amounts.resale_credit += price
        } else {
          charge.amount += price
        }
      }
    }

    for _ in 0..@no_shows_charged_in(block) {
      charge.no_shows += 1
      amounts.for_no_shows += price
      charge.amount += price
    }

    amounts.total += charge.amount
    lines.push(Line { night: date_of(block.night), room_type: block.kind.code, charge })
  }

  Bill { lines, amounts }
}

fn Ledger.bill(edit self, nights: Run, today: Int, id: Int) -> Bool {
  unbilled = @blocks.filter(block => nights.has(block.night) and not block.is_invoiced)
  is_settled = unbilled.all(block => @guests_in(block).all(guests => guests.status == :arrived))
  Bill { lines, amounts } = @bill_for(unbilled)
  @invoices.push(Invoice { id, amounts, credited: 0, lines })
  for edit block in @blocks {
    if nights.has(block.night) { block.is_invoiced = true }
  }

  nights.last() < today and not unbilled.is_empty() and is_settled
}

// Returns the position of the invoice that's this many before the latest, going round if need be.
pub fn Ledger.find_invoice(self, back: Int) -> Int? {
  if @invoices.is_empty() { none } else { (-1 - back).floor_mod(@invoices.size) }
}

// The amounts come from the blocks as they stand, which have to be as they were billed.
fn Ledger.credit(edit self, at: Int, first: Int?, last: Int?, kind: Kind?, id: Int) -> Bool {
  var invoice = copy @invoices[at], opened = List<Block>(), lines = List<Line>()
  for edit block in @blocks {
    if first is some(night) and block.night < night { continue }
    if last is some(night) and block.night > night { continue }
    if kind is some(wanted) and block.kind != wanted { continue }
    for edit line in invoice.lines {
      is_its_line = line.night == date_of(block.night) and line.room_type == block.kind.code
      if not is_its_line or line.credit_note_id is not none { continue }
      line.credit_note_id = id
      block = Block { ..block, is_invoiced: false, was_credited: true }
      opened.push(block)
      lines.push(line)
    }
  }

  amounts = @bill_for(opened).amounts
  @credit_notes.push(CreditNote { id, invoice_id: invoice.id, amounts, lines })
  invoice.credited += amounts.total
  @invoices[at] = invoice
  not opened.is_empty()
}
