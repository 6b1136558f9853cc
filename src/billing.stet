// What an operator owes for its blocks, and what a credit note gives back. Nothing here touches the
// database.
import error
import json { Json }
import sql { Row }
import time { Date }
import ./allotment { Count, Rooms }
import ./blocks { Block }
import ./calendar
import ./no_shows { Tally }

pub type Money = Decimal(2)

// For one room and one night.
pub type Price = Money where 0 <= it <= 10_000_000

// ## Each block's charge, and their totals

// The bill for one block. All but the price and the amount are numbers of rooms.
pub data Charge {
  price: Price,
  guaranteed_stays: Rooms,
  returnable_stays: Count,
  unused_guarantees: Rooms,
  resold: Rooms,   // Those of the unused guarantees that are credited.
  no_shows: Size,  // Those that are charged. One room can have several, if it's booked again.
  amount: Money,
}

pub Charge is Json
pub Charge is Row

// Unused guarantees cover no-shows first, whether or not they're resold.
pub fn uncovered(guaranteed: Rooms, stays: Count, no_shows: Size) -> Size {
  max(no_shows - max(guaranteed - stays, 0), 0)
}

// `no_shows` is zero for a block that doesn't charge for them.
pub fn charge(
  guaranteed: Rooms,
  stays: Count,
  no_shows: Size,
  resold: Rooms,
  price: Price,
) -> Charge {
  // Each stay is billed once, and each guaranteed room is either a stay or unused, but never both.
  claim result.guaranteed_stays + result.returnable_stays == stays
  claim result.guaranteed_stays + result.unused_guarantees == guaranteed

  // Nobody pays for an unused guarantee while their guests are in a returnable room.
  claim result.returnable_stays == 0 or result.unused_guarantees == 0

  // The bill is for stays, unused guarantees and the no-shows beyond those, less resold rooms.
  claim result.no_shows == max(no_shows - result.unused_guarantees, 0)
  claim result.price == price and result.resold == min(resold, result.unused_guarantees)
  claim result.amount.units
    == price.units * (stays + result.unused_guarantees + result.no_shows - result.resold)

  // Every stay is paid for, however much was resold. Beyond its stays and no-shows, the operator
  // pays only up to what the hotel couldn't resell of the guarantee.
  claim result.amount.units >= price.units * stays
  claim result.amount.units <= price.units * max(stays + no_shows, guaranteed - resold)

  guaranteed_stays = min(stays, guaranteed)
  unused_guarantees = guaranteed - guaranteed_stays
  credited = min(resold, unused_guarantees)
  charged = uncovered(guaranteed, stays, no_shows)
  Charge {
    price,
    guaranteed_stays,
    returnable_stays: stays - guaranteed_stays,
    unused_guarantees,
    resold: credited,
    no_shows: charged,
    amount: price * (stays + unused_guarantees + charged - credited),
  }
}

pub spec fn Charge.adds_up(self) -> Bool {
  @amount.units
    == @price.units
      * (@guaranteed_stays + @returnable_stays + @unused_guarantees + @no_shows - @resold)
}

pub data Totals {
  for_stays: Money,
  for_unused_guarantees: Money,
  for_no_shows: Money,
  resale_credit: Money,
  total: Money,
}

pub Totals is Json
pub Totals is Row

pub fn totals(charges: [Charge]) -> Totals {
  claim result.for_stays.units
    == charges.sum(line => line.price.units * (line.guaranteed_stays + line.returnable_stays))
  claim result.for_unused_guarantees.units
    == charges.sum(line => line.price.units * line.unused_guarantees)
  claim result.for_no_shows.units == charges.sum(line => line.price.units * line.no_shows)
  claim result.resale_credit.units == charges.sum(line => line.price.units * line.resold)
  claim result.total.units == charges.sum(line => line.amount.units)

  // If each line adds up, so do the four parts.
  claim if charges.all(line => line.adds_up()) {
    result.total.units
      == result.for_stays.units
        + result.for_unused_guarantees.units
        + result.for_no_shows.units
        - result.resale_credit.units
  }

  Totals {
    for_stays: charges.sum(line => line.price * (line.guaranteed_stays + line.returnable_stays)),
    for_unused_guarantees: charges.sum(line => line.price * line.unused_guarantees),
    for_no_shows: charges.sum(line => line.price * line.no_shows),
    resale_credit: charges.sum(line => line.price * line.resold),
    total: charges.sum(line => line.amount),
  }
}

// ## An invoice

pub data Line is Json, Row {
  night: Date,
  room_type: Text,
  charge: Charge,
  credit_note_id: Int? = none,
}

pub data Bill { lines: List<Line>, amounts: Totals }

spec fn unused_guarantees(block: Block) -> Int { max(block.allotment.guaranteed - block.stays, 0) }

spec fn credited_resales(block: Block) -> Int {
  min(block.allotment.resold, unused_guarantees(block))
}

spec fn charged_no_shows(block: Block, missed: Tally) -> Int {
  if block.charge_no_shows { max(missed.of(block) - unused_guarantees(block), 0) } else { 0 }
}

// Whether the line bills this block's stays, the guaranteed rooms that are left after them, and the
// no-shows that are left after those.
spec fn Line.bills(self, block: Block, missed: Tally) -> Bool {
  @night == block.night
    and @room_type == block.room_type
    and @charge.price == block.price
    and @charge.guaranteed_stays == min(block.stays, block.allotment.guaranteed)
    and @charge.returnable_stays == max(block.stays - block.allotment.guaranteed, 0)
    and @charge.unused_guarantees == unused_guarantees(block)
    and @charge.resold == credited_resales(block)
    and @charge.no_shows == charged_no_shows(block, missed)
    and @charge.amount.units == owed_for(block, missed)
    and @credit_note_id is none
}

// The operator pays for its stays, or if it's more, for the guaranteed rooms that weren't resold.
// Each no-show that's charged adds a night.
spec fn owed_for(block: Block, missed: Tally) -> Int {
  rooms = max(block.stays, block.allotment.guaranteed - block.allotment.resold)
  block.price.units * (rooms + charged_no_shows(block, missed))
}

pub fn bill_for(unbilled: [Block], missed: Tally) -> Bill {
  claim fails
    == (unbilled.is_empty() or unbilled.any(block => block.stays < block.allotment.booked))

  // Each block has one line.
  claim if succeeds {
    result.lines.size == unbilled.size
      and every at, block in unbilled { result.lines[at].bills(block, missed) }
  }

  // The amounts are just what those blocks come to.
  claim if succeeds {
    result.amounts.for_stays.units == unbilled.sum(block => block.price.units * block.stays)
      and result.amounts.for_unused_guarantees.units
        == unbilled.sum(block => block.price.units * unused_guarantees(block))
      and result.amounts.for_no_shows.units
        == unbilled.sum(block => block.price.units * charged_no_shows(block, missed))
      and result.amounts.resale_credit.units
        == unbilled.sum(block => block.price.units * credited_resales(block))
      and result.amounts.total.units == unbilled.sum(block => owed_for(block, missed))
  }

  claim if succeeds {
    result.amounts.total.units
      == result.amounts.for_stays.units
        + result.amounts.for_unused_guarantees.units
        + result.amounts.for_no_shows.units
        - result.amounts.resale_credit.units
  }

  lines = unbilled.map(block => line_for(block, missed))
  if lines.is_empty() {
    fail error.conflict("no block is left to bill", "nothing_to_bill")
  }

  amounts = totals(lines.map(line => line.charge))
  Bill { lines, amounts }
}

// An arrival that reception has yet to record would have its stay billed as an unused guarantee.
fn line_for(block: Block, missed: Tally) -> Line {
  claim fails == (block.stays < block.allotment.booked)
  claim if succeeds { result.bills(block, missed) and result.charge.adds_up() }

  if block.stays < block.allotment.booked {
    fail calendar.conflict_on(block.night, "guests are still expected", "guests_expected")
  }

  chargeable = if block.charge_no_shows { missed.of(block) } else { 0 }
  Line {
    night: block.night,
    room_type: block.room_type,
    charge: charge(
      block.allotment.guaranteed, block.stays, chargeable, block.allotment.resold, block.price,
    ),
  }
}

// A no-show adds at most one night's price, and nothing where its block doesn't charge for them.
pub proof fn no_show_costs_a_night_at_most(block: Block, before: Tally, after: Tally) {
  require block.stays >= block.allotment.booked and after.of(block) == before.of(block) + 1

  claim 0
    <= line_for(block, after).charge.amount.units - line_for(block, before).charge.amount.units
    <= if block.charge_no_shows { block.price.units } else { 0 }
}

// ## A credit note

// Which of an invoice's lines to credit. A limit that's left out lets every line through.
pub data Selection { first_night: Date?, last_night: Date?, room_type: Text? }

// This is for claims. It's written apart from `covers`, so that it can judge it.
spec fn Selection.takes(self, line: Line) -> Bool {
  line.credit_note_id is none
    and not (@first_night is some(first) and line.night < first)
    and not (@last_night is some(last) and line.night > last)
    and not (@room_type is some(code) and line.room_type != code)
}

// Returns the part of an invoice that's to be credited.
pub fn credit_for(billed: [Line], wanted: Selection) -> Bill {
  // It has each line that matches and isn't credited yet, just as it was billed.
  claim succeeds == billed.any(line => wanted.takes(line))
  claim if succeeds { result.lines == billed.filter(line => wanted.takes(line)) }

  // The hotel never gives back what it didn't bill, or what it has given back already.
  claim if succeeds {
    every line in result.lines { billed.has(line) and line.credit_note_id is none }
  }

  // The amounts are just what those lines come to.
  claim if succeeds {
    charges = result.lines.map(line => line.charge)
    result.amounts.for_stays.units == charges.sum(
      charge => charge.price.units * (charge.guaranteed_stays + charge.returnable_stays)
    )
      and result.amounts.for_unused_guarantees.units
        == charges.sum(charge => charge.price.units * charge.unused_guarantees)
      and result.amounts.for_no_shows.units
        == charges.sum(charge => charge.price.units * charge.no_shows)
      and result.amounts.resale_credit.units
        == charges.sum(charge => charge.price.units * charge.resold)
      and result.amounts.total.units == charges.sum(charge => charge.amount.units)
  }

  lines = billed.filter(line => line.credit_note_id is none and wanted.covers(line))
  if lines.is_empty() {
    fail error.conflict("no such line is left to credit", "nothing_to_credit")
  }

  amounts = totals(lines.map(line => line.charge))
  Bill { lines, amounts }
}

fn Selection.covers(self, line: Line) -> Bool {
  (@first_night else line.night) <= line.night <= (@last_night else line.night)
    and (@room_type is none or @room_type == line.room_type)
}
