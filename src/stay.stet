// What was booked for one room, what became of it, and which room nights that comes to.
// Nothing here touches the database.
must only panic explicitly

import error
import json { Json }
import sql { Row }
import time { Date }
import ./calendar
import ./room_types { Code }

pub type Status = expected | arrived | no_show | canceled
pub Status is Json
pub Status is Row

pub data Stay {
  // As the operator booked it.
  room_type: Text,
  arrival: Date,
  departure: Date,

  status: Status = :expected,
  arrived_on: Date? = none,
  left_on: Date? = none,  // Only set for an early departure.
}
  where arrival < departure
    and (status == :arrived) == (arrived_on is not none)
    and arrival <= (arrived_on else arrival) < (left_on else departure)
    and (left_on is none or (status == :arrived and (left_on else departure) < departure))

pub Stay is Json
pub Stay is Row

pub type Chooser = hotel | operator

// Without a last night, it lasts to the end of the stay, even if that's extended.
pub data Upgrade {
  room_type: Code,
  chosen_by: Chooser,
  first_night: Date,
  last_night: Date? = none,
}

pub Upgrade is Json { is_saved = true }

pub fn Upgrade.covers(self, night: Date) -> Bool {
  @first_night <= night and not (@last_night is some(last) and last < night)
}

// ## The rooms that it takes

pub data RoomNight { night: Date, room_type: Text }
pub RoomNight is Row

fn Stay.takes(self, night: Date) -> Bool {
  match @status {
    :expected => @arrival <= night < @departure
    :arrived => (@arrived_on else @arrival) <= night < (@left_on else @departure)
    :no_show | :canceled => false
  }
}

// The type that the operator pays for: the one that it chose last, by an upgrade or by booking.
fn Stay.counted_type(self, upgrades: [Upgrade], night: Date) -> Text {
  chosen = upgrades.last_where(upgrade => upgrade.chosen_by == :operator and upgrade.covers(night))
  if chosen is some(upgrade) { copy upgrade.room_type } else { copy @room_type }
}

// These two are for claims. They're written apart from the code above, so that they can judge it.
spec fn Stay.needs_room(self, night: Date) -> Bool {
  (@status == :expected or @status == :arrived)
    and @arrival <= night < @departure
    and not (@arrived_on is some(came) and night < came)
    and not (@left_on is some(left) and night >= left)
}

spec fn Upgrade.is_paid_on(self, night: Date) -> Bool {
  @chosen_by == :operator and @first_night <= night <= (@last_night else night)
}

// Returns each night for which the stay takes a room, with the type that it counts against.
pub fn Stay.room_nights(self, upgrades: [Upgrade]) -> List<RoomNight> {
  // They're just the nights for which the guests need a room, in order, and none is there twice.
  claim every night: Date {
    result.any(room => room.night == night) == @needs_room(night)
  }

  claim every at in 0..result.size {
    every later in at + 1..result.size { result[at].night < result[later].night }
  }

  // A night counts against the booked type, unless the operator itself chose another for it.
  claim every room in result {
    room.room_type == @room_type or any upgrade in upgrades {
      upgrade.is_paid_on(room.night) and upgrade.room_type == room.room_type
    }
  }

  // If it did, the night counts against its latest choice.
  claim every room in result {
    every at, upgrade in upgrades {
      if upgrade.is_paid_on(room.night) {
        room.room_type == upgrade.room_type
          or any later in at + 1..upgrades.size { upgrades[later].is_paid_on(room.night) }
      }
    }
  }

  @arrival.through(@departure)
    .filter(night => @takes(night))
    .map(night => RoomNight { night, room_type: @counted_type(upgrades, night) })
}

// Returns the block that a no-show belongs to, or none for any other booking.
pub fn Stay.missed_night(self, upgrades: [Upgrade]) -> RoomNight? {
  claim (result is not none) == (@status == :no_show)

  // It's the room that the booking took on its first night, while the guests were expected.
  claim if result is some(room) {
    room.night == @arrival and Stay { ..self, status: :expected }.room_nights(upgrades).has(room)
  }

  if @status != :no_show { return none }
  RoomNight { night: @arrival, room_type: @counted_type(upgrades, @arrival) }
}

// An upgrade by the hotel leaves the counted rooms just as they were, whatever came before or
// after.
pub proof fn hotel_upgrade_is_free(stay: Stay, upgrades: [Upgrade], at: Int, others: [Upgrade]) {
  require 0 <= at < upgrades.size and upgrades[at].chosen_by == :hotel
  require others == upgrades.without(at)

  claim stay.room_nights(upgrades) == stay.room_nights(others)
}

// ## What an operator may change

spec fn Stay.is_booked_as(self, other: Stay) -> Bool {
  @room_type == other.room_type and @arrival == other.arrival and @departure == other.departure
}

spec fn Stay.booked_nights(self) -> Int { time.days_between(@arrival, @departure) }

// Returns the stay as it is once a rooming list names it again. Lists often repeat earlier lines,
// so a line that says nothing new undoes nothing that reception has recorded.
pub fn Stay.relisted(self, listed: Stay) -> Stay {
  // An operator can't take back, or move to another type, a night that its guests have been given.
  claim if succeeds and @status == :arrived {
    result.status == :arrived and result.room_type == @room_type and every night: Date {
      if @needs_room(night) { result.needs_room(night) }
    }
  }

  // Nor is it billed for a night before they came or after they left, or that it didn't ask for.
  claim if succeeds and @status == :arrived {
    every night: Date {
      if result.needs_room(night) and not @needs_room(night) {
        @left_on is none and @departure <= night < listed.departure
      }
    }
  }

  // No line of up to 366 nights leads to a longer booking, whatever reception has recorded.
  claim if succeeds and result != self and listed.booked_nights() <= 366 {
    result.booked_nights() <= 366
  }

  // It can extend the stay of guests who haven't left early, up to that limit.
  spec is_extension =
    listed.room_type == @room_type and listed.arrival == @arrival and listed.departure > @departure
  claim if is_extension
      and @left_on is none
      and time.days_between(@arrival, listed.departure) <= 366 {
    succeeds and result.departure == listed.departure
  }

  // Sending a line again undoes nothing, and until the guests arrive any other line is taken.
  spec is_repeat = @is_booked_as(listed) and @status != :canceled
  claim if is_repeat { succeeds and result == self }
  claim if not is_repeat and @status != :arrived { succeeds and result == listed }

  begins_alike =
    listed.room_type == @room_type and (listed.arrival == @arrival or listed.arrival == @arrived_on)
  ends_alike = listed.departure == @departure or listed.departure == @left_on
  if begins_alike and ends_alike and @status != :canceled { return self }
  if @status != :arrived { return listed }

  if not (begins_alike and listed.departure > @departure and @left_on is none) {
    fail already_arrived()
  }

  // The line may give the recorded arrival, but the limit counts from the booked one.
  calendar.check_stay(@arrival, listed.departure)
  Stay { ..self, departure: listed.departure }
}

// Returns the upgrades that are left once a list has changed the stay to `after`.
pub fn Stay.upgrades_kept(self, after: Stay, upgrades: [Upgrade]) -> List<Upgrade> {
  // They're all kept if at most the departure has changed, and otherwise none is.
  spec is_same_visit =
    @status != :canceled and after.room_type == @room_type and after.arrival == @arrival
  claim if is_same_visit { result == upgrades } else { result.is_empty() }

  // A newly booked night only counts against a better type if it's added to the end of a stay that
  // keeps all of its nights.
  claim every room in after.room_nights(result) {
    room.room_type == after.room_type
      or @arrival <= room.night < @departure
      or (after.arrival <= @arrival and @departure <= room.night)
  }

  starts_over = @status == :canceled or @room_type != after.room_type or @arrival != after.arrival
  if starts_over { [] } else { copy upgrades }
}

pub fn Stay.canceled(self) -> Stay {
  claim fails == (@status == :arrived)
  claim if succeeds { result.is_booked_as(self) and result.status == :canceled }
  claim if succeeds {
    every night: Date { not result.needs_room(night) }
  }

  if @status == :arrived { fail already_arrived() }
  Stay { ..self, status: :canceled }
}

// ## What reception records

// Guests who were given up as a no-show may still turn up.
pub fn Stay.arrived(self, date: Date) -> Stay {
  claim succeeds == (@status != :canceled and @arrival <= date < (@left_on else @departure))
  claim if succeeds {
    result.is_booked_as(self) and result.status == :arrived and every night: Date {
      result.needs_room(night) == (date <= night < (@left_on else @departure))
    }
  }

  if @status == :canceled { fail was_canceled() }
  error.check(
    @arrival <= date < (@left_on else @departure),
    "guests must arrive for one of the stay's nights",
    "bad_dates",
  )

  Stay { ..self, status: :arrived, arrived_on: date }
}

// Undoes an arrival that was recorded by mistake.
pub fn Stay.without_arrival(self) -> Stay {
  claim succeeds == (@status == :arrived)
  claim if succeeds { result.is_booked_as(self) and result.status == :expected }

  if @status != :arrived { fail not_arrived() }
  Stay { ..self, status: :expected, arrived_on: none, left_on: none }
}

// Giving the booked date undoes an early departure.
pub fn Stay.departed(self, date: Date) -> Stay {
  claim succeeds == (@arrived_on is some(came) and came < date <= @departure)
  claim if succeeds {
    result.is_booked_as(self) and result.status == :arrived and every night: Date {
      result.needs_room(night) == (@arrived_on is some(came) and came <= night < date)
    }
  }

  arrived_on = @arrived_on else fail not_arrived()
  error.check(
    arrived_on < date <= @departure,
    "guests must leave after their first night, and by the booked departure",
    "bad_dates",
  )

  Stay { ..self, left_on: if date < @departure { date } else { none } }
}

// Records an arrival and a departure at once, so the nights after they left needn't be free.
pub fn Stay.stayed(self, came: Date, left: Date) -> Stay {
  claim succeeds == (@status != :canceled and @arrival <= came < left <= @departure)
  claim if succeeds {
    result.is_booked_as(self)
      and result.status == :arrived
      and every night: Date { result.needs_room(night) == (came <= night < left) }
  }

  // It can put back any stay of this booking, whatever reception has recorded since.
  claim if succeeds {
    every earlier: Stay {
      if earlier.is_booked_as(self)
          and earlier.arrived_on == came
          and (earlier.left_on else @departure) == left {
        result == earlier
      }
    }
  }

  Stay { ..self, left_on: none }.arrived(came).departed(left)
}

pub fn Stay.missed(self, today: Date) -> Stay {
  claim succeeds == (today >= @arrival and @status != :arrived and @status != :canceled)
  claim if succeeds { result.is_booked_as(self) and result.status == :no_show }

  if today < @arrival { fail error.conflict("the guests aren't due yet", "not_due") }
  match @status {
    :expected | :no_show => Stay { ..self, status: :no_show }
    :arrived => fail already_arrived()
    :canceled => fail was_canceled()
  }
}

fn already_arrived() -> error.Error { error.conflict("the guests have arrived", "already_arrived") }
fn not_arrived() -> error.Error { error.conflict("the guests haven't arrived", "not_arrived") }
fn was_canceled() -> error.Error { error.conflict("the booking was canceled", "canceled") }
