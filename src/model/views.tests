// What the server should show, by the model, and the checks that it does.
import json { Json }
import time { Date }
import ../billing { Money }
import ../scenes { TestOperator, date_of, items, manager }
import ./actions { Kind, Run, run }
import ./rules { Amounts, Block, CreditNote, Invoice, Ledger, Line, Party }

// ## What the server should show

data Rooms is Json {
  booked_guaranteed: Int = 0,
  booked_returnable: Int = 0,
  resold: Int = 0,
  unfilled_guaranteed: Int = 0,
  unfilled_returnable: Int = 0,
  released: Int = 0,
}

// Goes through each block a room at a time. Guests fill it from the guaranteed end.
fn Ledger.rooms_of(self, blocks: [Block]) -> Rooms {
  var rooms = Rooms {}
  for block in blocks {
    for room in 1..=block.terms.guaranteed + block.terms.returnable {
      is_guaranteed = room <= block.terms.guaranteed
      if room <= @guests_in(block).size {
        if is_guaranteed { rooms.booked_guaranteed += 1 } else { rooms.booked_returnable += 1 }
      } else if room <= @taken_in(block) {
        rooms.resold += 1
      } else if room <= block.held() {
        if is_guaranteed { rooms.unfilled_guaranteed += 1 } else { rooms.unfilled_returnable += 1 }
      } else {
        rooms.released += 1
      }
    }
  }

  rooms
}

data ShownBlock is Json {
  night: Date,
  room_type: Text,
  price: Money,
  cutoff: Date,
  charge_no_shows: Bool,
  rooms: Rooms,
}

fn Ledger.shown_blocks(self) -> List<ShownBlock> {
  @blocks.map(block => ShownBlock {
    night: date_of(block.night),
    room_type: block.kind.code,
    price: block.terms.price,
    cutoff: date_of(block.cutoff()),
    charge_no_shows: block.terms.charge_no_shows,
    rooms: @rooms_of([block]),
  })
}

data ShownBooking is Json {
  reference: Text,
  guests: List<Text>,
  status: Text,
  room_type: Text,
  arrival: Date,
  departure: Date,
  arrived_on: Date?,
  left_on: Date?,
  upgrades: List<ShownUpgrade>,
}

data ShownUpgrade is Json { first_night: Date }

fn Party.shown(self) -> ShownBooking {
  ShownBooking {
    reference: @reference,
    guests: [@guest],
    status: @status.name,
    room_type: @kind.code,
    arrival: date_of(@first),
    departure: date_of(@last + 1),
    arrived_on: @came.map(night => date_of(night)),
    left_on: @left_after.map(night => date_of(night + 1)),
    upgrades: @upgrades.map(upgrade => ShownUpgrade { first_night: date_of(upgrade.first) }),
  }
}

data Week is Json {
  week: Date,
  operator_id: Int,
  room_type: Text,
  guaranteed: Int,
  returnable: Int,
  rooms: Rooms,
  unfilled_guarantee_value: Money,
}

fn Ledger.week(self, operator_id: Int, monday: Int, kind: Kind) -> Week {
  blocks = @blocks.filter(block => block.kind == kind and monday <= block.night < monday + 7)
  Week {
    week: date_of(monday),
    operator_id,
    room_type: kind.code,
    guaranteed: blocks.sum(block => block.terms.guaranteed),
    returnable: blocks.sum(block => block.terms.returnable),
    rooms: @rooms_of(blocks),
    unfilled_guarantee_value: blocks.sum(
      block => block.terms.price * @rooms_of([block]).unfilled_guaranteed
    ),
  }
}

data Release is Json { night: Date, room_type: Text, released: Int }

data Statement is Json { invoiced: Money, credited: Money, net: Money, blocks_to_rebill: Int }

// Its net comes from the closed blocks as they stand, and not from what was billed and credited.
fn Ledger.statement(self, nights: Run) -> Statement {
  blocks = @blocks.filter(block => nights.has(block.night))
  lines = @invoices.flat_map(invoice => {
    invoice.lines.filter(line => date_of(nights.first()) <= line.night <= date_of(nights.last()))
  })

  Statement {
    invoiced: lines.sum(line => line.charge.amount),
    credited: lines.filter(line => line.credit_note_id is not none).sum(line => line.charge.amount),
    net: @bill_for(blocks.filter(block => block.is_invoiced)).amounts.total,
    blocks_to_rebill: blocks.count(block => block.was_credited and not block.is_invoiced),
  }
}

// ## Comparing them

// One operator, on the server and in the model.
pub data Side { operator: TestOperator, ledger: Ledger }

pub fn Side.compare(self) {
  expect items<ShownBlock>(@operator.client.get("{@operator.path}/blocks"))
    == @ledger.shown_blocks()
  expect items<ShownBooking>(@operator.client.get("/bookings"))
    == @ledger.parties.map(guests => guests.shown())

  for nights in [run(0, 3), run(1, 1)] {
    period = "first_night={date_of(nights.first())}&last_night={date_of(nights.last())}"
    expect json.decode<Statement>(@operator.client.get("{@operator.path}/statement?{period}").body)
      == @ledger.statement(nights)
  }
}

pub fn compare_reports(sides: [Side]) {
  nights = "first_night={date_of(0)}&last_night={date_of(3)}"
  var weeks = List<Week>()
  for monday in [-6, 1] {
    for side in sides {
      weeks += Kind.all.map(kind => side.ledger.week(side.operator.id, monday, kind))
    }
  }

  expect items<Week>(manager().get("/reports/unfilled?{nights}")) == weeks

  var releases = sides[0].ledger.blocks.map(block => Release {
    night: date_of(block.night),
    room_type: block.kind.code,
    released: 0,
  })

  for side in sides {
    for at, block in side.ledger.blocks { releases[at].released += block.returned + block.lapsed }
  }

  expect items<Release>(manager().get("/reports/released?{nights}")) == releases
}

pub fn Side.compare_invoices(self) {
  client = @operator.client
  issued = items<Invoice>(client.get("/invoices")).map(invoice => Invoice {
    ..invoice,
    lines: items<Line>(client.get("/invoices/{invoice.id}/lines")),
  })

  notes = items<CreditNote>(client.get("/credit-notes")).map(note => CreditNote {
    ..note,
    lines: items<Line>(client.get("/credit-notes/{note.id}/lines")),
  })

  expect issued == @ledger.invoices
  expect notes == @ledger.credit_notes

  // Every block is closed by now, so they come to just what one invoice would.
  var net = Amounts {}
  for invoice in issued { net.add(invoice.amounts, 1) }
  for note in notes { net.add(note.amounts, -1) }
  expect net == @ledger.bill_for(@ledger.blocks).amounts
}

fn Amounts.add(edit self, other: Amounts, sign: Int) {
  @for_stays += other.for_stays * sign
  @for_unused_guarantees += other.for_unused_guarantees * sign
  @for_no_shows += other.for_no_shows * sign
  @resale_credit += other.resale_credit * sign
  @total += other.total * sign
}
