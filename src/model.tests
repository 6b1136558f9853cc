// Runs generated actions on the server and on a plain model, which is written from the words of
// SPEC.md and NOTES.md and calls none of the server's code. They have to accept the same actions,
// release the same rooms and come to the same bill.
import keys { KeyChecks }
import server/scenarios { Reply }
import ./scenes {
  Deal, TestOperator, check_in, check_out, manager, move_up, open_hotel, party, skip_to, test_keys,
  with_server,
}

with scenarios
with Keys, KeyChecks = test_keys()

// There are blocks for the 1st to the 3rd, each with one returnable room, until the night's own
// day.
table Kind | code: Str | price: Int | guaranteed: Int {
  standard | "STD"     | 100        | 2
  sea_view | "SEA"     | 157        | 1
}

type Night = Int where 1 <= it <= 3

// A booking runs from its first night to the 4th. An action on one picks it by its age.
type Pick = newest | oldest

type Action =
  | book(Kind, Night)
  | cancel(Pick)
  | arrive(Pick)
  | leave_after(Pick, Night)
  | hotel_upgrade(Pick, Night)
  | operator_upgrade(Pick, Night)
  | resell(Kind, Night)
  | give_back(Kind, Night)
  | next_day

type Actions = List<Action> where it.size <= 24

data Party {
  reference: Text,
  path: Text,
  kind: Kind,
  first: Int,
  last: Int = 3,
  has_arrived: Bool = false,
  paid_upgrades: List<Int> = [],
}

data Hotel {
  today: Int = 1,
  parties: List<Party> = [],
  resold: List<(Kind, Int)> = [],
  released: List<(Kind, Int)> = [],
}

fn Party.is_in(self, kind: Kind, night: Int) -> Bool {
  @first <= night <= @last and kind == if @paid_upgrades.has(night) { Kind.sea_view } else { @kind }
}

fn Hotel.taken(self, kind: Kind, night: Int) -> Int {
  @parties.count(guests => guests.is_in(kind, night)) + @resold.count(room => room == (kind, night))
}

fn all_blocks() -> List<(Kind, Int)> {
  Kind.all.flat_map(kind => [1, 2, 3].map(night => (kind, night)))
}

fn Hotel.has_room_for_all(self) -> Bool {
  all_blocks().all(((kind, night)) => {
    @taken(kind, night) <= kind.guaranteed + if @released.has((kind, night)) { 0 } else { 1 }
  })
}

fn Hotel.release_on_schedule(edit self) {
  for (kind, night) in all_blocks() {
    if night < @today and @taken(kind, night) <= kind.guaranteed {
      @released.push_unique((kind, night))
    }
  }
}

// Goes through each block a room at a time. Guests fill it from the guaranteed end.
fn Hotel.owed(self) -> Int {
  var total = 0
  for (kind, night) in all_blocks() {
    stays = @parties.count(guests => guests.has_arrived and guests.is_in(kind, night))
    resold = @resold.count(room => room == (kind, night))
    for room in 1..=kind.guaranteed + 1 {
      if room <= stays or (room <= kind.guaranteed and room > stays + resold) {
        total += kind.price
      }
    }
  }

  total
}

fn Hotel.position(self, pick: Pick) -> Int? {
  if @parties.is_empty() { none } else if pick == :oldest { 0 } else { @parties.size - 1 }
}

// Takes the action in both. Returns the reply, and whether the action is allowed if there's room.
fn Hotel.act(edit self, sun: TestOperator, action: Action, name: Str) -> (Reply, Bool)? {
  match action {
    :book(kind, first) => {
      reply = sun.send([party(name, first, 4, kind.code)])
      path = if reply.status() == 200 { "/bookings/{reply.int_at("items.0.id")}" } else { "" }
      @parties.push(Party { reference: name, path, kind, first })
      (reply, true)
    }
    :cancel(pick) => {
      guests = @parties.remove(try @position(pick))
      (sun.send([], [guests.reference]), not guests.has_arrived)
    }
    :arrive(pick) => {
      edit guests = @parties[try @position(pick)]
      is_allowed = guests.first <= @today <= guests.last
      guests.first = @today
      guests.has_arrived = true
      (check_in(manager(), guests.path, @today), is_allowed)
    }
    :leave_after(pick, last) => {
      edit guests = @parties[try @position(pick)]
      guests.last = last
      (check_out(manager(), guests.path, last + 1), guests.has_arrived and guests.first <= last)
    }
    :hotel_upgrade(pick, night) => {
      guests = @parties[try @position(pick)]
      (
        move_up(manager(), guests.path, "SEA", "hotel", night, night),
        guests.is_in(:standard, night),
      )
    }
    :operator_upgrade(pick, night) => {
      edit guests = @parties[try @position(pick)]
      is_allowed = guests.is_in(:standard, night)
      guests.paid_upgrades.push(night)
      (move_up(manager(), guests.path, "SEA", "operator", night, night), is_allowed)
    }
    :resell(kind, night) => {
      @resold.push((kind, night))
      (sun.resell(name, night, night, kind.code), @taken(kind, night) <= kind.guaranteed)
    }
    :give_back(kind, night) => {
      is_allowed = @today <= night and not @released.has((kind, night))
      @released.push((kind, night))
      (sun.give_back(1, night, night, kind.code), is_allowed)
    }
    :next_day => {
      @today += 1
      skip_to(@today)
      none
    }
  }
}

test "the server agrees with a plain model of the hotel" (actions: Actions) {
  set_time_limit(5m)
  with_server(() => {
    sun = open_hotel()
    for kind in Kind.all {
      deal = Deal {
        room_type: kind.code,
        first: 1,
        last: 3,
        returnable: 1,
        price: 1,
        release_days: 0,
      }

      _ = sun.contract(Deal {
        ..copy deal,
        guaranteed: kind.guaranteed,
        price: deal.price * kind.price,
      })
    }

    var hotel = Hotel {}
    opening: List<Action> = [:book(:standard, 1), :arrive(:newest), :book(:standard, 1)]
    for step, action in opening + actions {
      var next = copy hotel
      if next.act(sun, action, "{step}") is some((reply, is_allowed)) {
        is_taken = is_allowed and next.has_room_for_all()
        expect reply.status() / 100 == if is_taken { 2 } else { 4 }
        if not is_taken { continue }
      }

      hotel = next
      hotel.release_on_schedule()
    }

    for (kind, night) in all_blocks() {
      expect sun.rooms(night, "released", kind.code)
        == hotel.released.count(room => room == (kind, night))
    }

    skip_to(hotel.today + 3)
    for guests in hotel.parties {
      if not guests.has_arrived {
        expect manager().post("{guests.path}/no-show", "").status() == 200
      }
    }

    expect sun.bill(1, 3).json_at("amounts.total") == "{hotel.owed()}.00"
  })
}
