// What an operator owes for its blocks. Nothing here touches the database.
import json { Json }
import sql { Row }
import ./allotment { Count, Rooms }

pub type Money = Decimal(2)

// For one room and one night.
pub type Price = Money where 0 <= it <= 10_000_000

// The bill for one block. All but the price and the amount are numbers of rooms.
pub data Charge {
  price: Price,
  guaranteed_stays: Rooms,
  returnable_stays: Count,
  unused_guarantees: Rooms,
  resold: Rooms,   // Those of the unused guarantees that are credited.
  no_shows: Size,  // Those that are charged. One room can have several, if it's booked again.
  amount: Money,
}

pub Charge is Json
pub Charge is Row

// Unused guarantees cover no-shows first, whether or not they're resold.
pub fn uncovered(guaranteed: Rooms, stays: Count, no_shows: Size) -> Size {
  max(no_shows - max(guaranteed - stays, 0), 0)
}

// `no_shows` is zero for a block that doesn't charge for them.
pub fn charge(
  guaranteed: Rooms,
  stays: Count,
  no_shows: Size,
  resold: Rooms,
  price: Price,
) -> Charge {
  // Each stay is billed once, and each guaranteed room is either a stay or unused, but never both.
  claim result.guaranteed_stays + result.returnable_stays == stays
  claim result.guaranteed_stays + result.unused_guarantees == guaranteed

  // Nobody pays for an unused guarantee while their guests are in a returnable room.
  claim result.returnable_stays == 0 or result.unused_guarantees == 0

  // The bill is for stays, unused guarantees and the no-shows beyond those, less resold rooms.
  claim result.no_shows == max(no_shows - result.unused_guarantees, 0)
  claim result.price == price and result.resold == min(resold, result.unused_guarantees)
  claim result.amount.units
    == price.units * (stays + result.unused_guarantees + result.no_shows - result.resold)

  // Every stay is paid for, however much was resold. Beyond its stays and no-shows, the operator
  // pays only up to what the hotel couldn't resell of the guarantee.
  claim result.amount.units >= price.units * stays
  claim result.amount.units <= price.units * max(stays + no_shows, guaranteed - resold)

  guaranteed_stays = min(stays, guaranteed)
  unused_guarantees = guaranteed - guaranteed_stays
  credited = min(resold, unused_guarantees)
  charged = uncovered(guaranteed, stays, no_shows)
  Charge {
    price,
    guaranteed_stays,
    returnable_stays: stays - guaranteed_stays,
    unused_guarantees,
    resold: credited,
    no_shows: charged,
    amount: price * (stays + unused_guarantees + charged - credited),
  }
}

pub spec fn Charge.adds_up(self) -> Bool {
  @amount.units
    == @price.units
      * (@guaranteed_stays + @returnable_stays + @unused_guarantees + @no_shows - @resold)
}

pub data Totals {
  for_stays: Money,
  for_unused_guarantees: Money,
  for_no_shows: Money,
  resale_credit: Money,
  total: Money,
}

pub Totals is Json
pub Totals is Row

pub fn totals(charges: [Charge]) -> Totals {
  claim result.for_stays.units
    == charges.sum(line => line.price.units * (line.guaranteed_stays + line.returnable_stays))
  claim result.for_unused_guarantees.units
    == charges.sum(line => line.price.units * line.unused_guarantees)
  claim result.for_no_shows.units == charges.sum(line => line.price.units * line.no_shows)
  claim result.resale_credit.units == charges.sum(line => line.price.units * line.resold)
  claim result.total.units == charges.sum(line => line.amount.units)

  // If each line adds up, so do the four parts.
  claim if charges.all(line => line.adds_up()) {
    result.total.units
      == result.for_stays.units
        + result.for_unused_guarantees.units
        + result.for_no_shows.units
        - result.resale_credit.units
  }

  Totals {
    for_stays: charges.sum(line => line.price * (line.guaranteed_stays + line.returnable_stays)),
    for_unused_guarantees: charges.sum(line => line.price * line.unused_guarantees),
    for_no_shows: charges.sum(line => line.price * line.no_shows),
    resale_credit: charges.sum(line => line.price * line.resold),
    total: charges.sum(line => line.amount),
  }
}
