// How a block's rooms are used up and handed back. Nothing here touches the database.
//
// A release isn't an event that a job has to record. It follows from the date, so it can't come
// late or be missed while the server is down.
must only panic explicitly

import json { Json }
import sql { Row }
import time { Date }

// A generous size, far above any hotel's.
pub type Rooms = Int where 0 <= it <= 10_000

// A count that may cover both kinds of room.
pub type Count = Int where 0 <= it <= 20_000

// One operator's rooms of one type on one night.
pub data Allotment {
  guaranteed: Rooms,
  returnable: Rooms,
  cutoff: Date,         // The last day on which the operator holds unclaimed returnable rooms.
  returned: Rooms = 0,  // Returnable rooms that it gave back before then.
  booked: Count = 0,    // Rooms that its guests are expected in, or have stayed in.
  resold: Rooms = 0,    // Guaranteed rooms that the hotel has sold to someone else.
}
  where resold <= guaranteed
    and returned <= returnable
    and booked + resold + returned <= guaranteed + returnable

pub Allotment is Row

// Where each of a block's rooms is. Every room is in exactly one of these.
pub data Standing {
  booked_guaranteed: Int,
  booked_returnable: Int,
  unfilled_guaranteed: Int,
  unfilled_returnable: Int,
  resold: Int,
  released: Int,  // Back with the hotel, whether they were returned or the cutoff passed.
}

pub Standing is Json

pub fn Allotment.standing(self, today: Date) -> Standing {
  // No room is lost or counted twice.
  claim result.booked_guaranteed + result.booked_returnable == @booked and result.resold == @resold
  claim @booked
      + @resold
      + result.unfilled_guaranteed
      + result.unfilled_returnable
      + result.released
    == @guaranteed + @returnable
  claim result.booked_returnable >= 0 and result.unfilled_returnable >= 0

  // Guaranteed rooms are used before returnable ones.
  claim result.booked_guaranteed <= @guaranteed
  claim if result.booked_returnable > 0 { result.booked_guaranteed == @guaranteed }
  claim result.unfilled_guaranteed == max(@guaranteed - @booked - @resold, 0)

  // Until the cutoff the hotel gets only what was returned, and after it all that's unclaimed.
  claim if today <= @cutoff {
    result.released == @returned
  } else {
    result.unfilled_returnable == 0
  }

  // It never gets a room that's guaranteed, or that somebody is counting on.
  claim @returned <= result.released <= @returnable
  claim @guaranteed + @returnable - result.released >= @booked + @resold

  booked_guaranteed = min(@booked, @guaranteed)
  taken = @booked + @resold
  unclaimed = @returnable - max(taken - @guaranteed, 0)
  released: Int = if today <= @cutoff { @returned } else { unclaimed }
  Standing {
    booked_guaranteed,
    booked_returnable: @booked - booked_guaranteed,
    unfilled_guaranteed: max(@guaranteed - taken, 0),
    unfilled_returnable: unclaimed - released,
    resold: @resold,
    released,
  }
}

// `more` is the net change in booked rooms. So one guest can take another's place in a full block,
// even after the cutoff.
pub fn Allotment.can_book(self, more: Int, today: Date) -> Bool {
  spec wanted = @booked + @resold + more
  claim result
    == (more <= 0
      or wanted <= @guaranteed
      or (today <= @cutoff and wanted <= @guaranteed + @returnable - @returned))

  // No guest is given a room that the hotel has resold or got back.
  claim if result {
    wanted + @standing(today).released <= @guaranteed + @returnable
  }

  standing = @standing(today)
  more <= standing.unfilled_guaranteed + standing.unfilled_returnable
}

// As `can_book`, but for guests who get back their own nights, which the cutoff may have released.
pub fn Allotment.can_take_back(self, more: Int) -> Bool {
  // No guest is given a room that was resold or returned.
  claim if result {
    @booked + more <= @guaranteed - @resold + @returnable - @returned
  }

  // If only its guests have changed, a block can go back to any number that it had.
  claim every earlier: Allotment {
    if earlier.booked == @booked + more
        and (earlier.guaranteed, earlier.returnable) == (@guaranteed, @returnable)
        and (earlier.resold, earlier.returned) == (@resold, @returned) {
      result
    }
  }

  more <= @guaranteed + @returnable - (@booked + @resold + @returned)
}

// Returnable rooms aren't resold. They come back to the hotel by being released.
pub fn Allotment.can_resell(self) -> Bool {
  claim every today: Date { result == (@standing(today).unfilled_guaranteed > 0) }

  @booked + @resold < @guaranteed
}

// Returns the allotment once the operator has given rooms back, or none if it has too few to give.
pub fn Allotment.after_return(self, rooms: Rooms, today: Date) -> Allotment? {
  claim (result is not none)
    == (today <= @cutoff
      and @returned + rooms <= @returnable
      and @booked + @resold + @returned + rooms <= @guaranteed + @returnable)
  claim if result is some(after) { after == Allotment { ..self, returned: after.returned } }

  // The hotel gets just those rooms, and the operator doesn't get out of its guarantee.
  claim if result is some(after) {
    after.standing(today).released == @standing(today).released + rooms
      and after.standing(today).unfilled_guaranteed == @standing(today).unfilled_guaranteed
  }

  if today > @cutoff or rooms > @standing(today).unfilled_returnable { return none }
  Allotment { ..self, returned: @returned + rooms }
}

// Returns the allotment under new terms, or none if they don't cover what's booked and resold.
// Returned rooms stay returned, as far as the block still has that many returnable ones.
pub fn Allotment.amended(self, guaranteed: Rooms, returnable: Rooms, cutoff: Date) -> Allotment? {
  // The operator still holds the returnable rooms that it hasn't given back, if there are any.
  spec held = guaranteed + max(returnable - @returned, 0)
  claim (result is not none) == (@resold <= guaranteed and @booked + @resold <= held)
  claim if result is some(after) {
    after.guaranteed == guaranteed and after.returnable == returnable and after.cutoff == cutoff
  }

  // No guest or resale loses its room, and moving the cutoff doesn't undo a return.
  claim if result is some(after) {
    after.booked == @booked
      and after.resold == @resold
      and every today: Date { after.standing(today).released >= min(@returned, returnable) }
  }

  // Nor does the operator lose a room that it never gave back.
  claim if result is some(after) { after.returned <= @returned }

  returned = min(@returned, returnable)
  if @resold > guaranteed or @booked + @resold + returned > guaranteed + returnable { return none }
  Allotment { ..self, guaranteed, returnable, returned, cutoff }
}
