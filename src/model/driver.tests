// Takes each action on the server and in the model, and expects the two to agree.
import server/scenarios { Reply, TestClient }
import ../scenes {
  Deal, Listed, TestOperator, check_in, check_out, credit, manager, move_up, new_operator,
  open_hotel, party, skip_to,
}
import ./actions { Action, BlockAction, Entry, Kind, Reference, Run, StayAction, Step, run }
import ./rules { Block, Ledger, Terms, span }
import ./views { Side, compare_reports }

// ## Taking each action in both

pub data Hotel { sides: List<Side>, today: Int = 1, current: Int = 0, steps: Int = 0 }

pub fn Hotel.open() -> Hotel {
  sun = open_side(
    open_hotel(),
    sea_view: Terms { guaranteed: 1, returnable: 1, price: 157 },
    standard: Terms { guaranteed: 2, returnable: 1, price: 100, charge_no_shows: true },
  )

  sea = open_side(
    new_operator("Sea"),
    sea_view: Terms { guaranteed: 0, returnable: 2, price: 131.25, charge_no_shows: true },
    standard: Terms { guaranteed: 1, returnable: 2, price: 89.99, release_days: 1 },
  )

  Hotel { sides: [sun, sea] }
}

fn open_side(take operator: TestOperator, sea_view: Terms, standard: Terms) -> Side {
  _ = operator.contract(sea_view.deal(:sea_view, 0, 3))
  _ = operator.contract(standard.deal(:standard, 0, 3))
  var ledger = Ledger {
    blocks: span(0, 3).flat_map(night => [
      Block { night, kind: :sea_view, terms: sea_view },
      Block { night, kind: :standard, terms: standard },
    ]),
  }

  ledger.release_on_schedule(1)
  Side { operator, ledger }
}

// Returns whether the action was taken.
pub fn Hotel.take_step(edit self, action: Action) -> Bool {
  @steps += 1
  if action == :switch_operator { @current = 1 - @current }
  if action == :next_day { @let_days_pass(1) }

  step = Step { number: @steps, today: @today }
  edit side = @sides[@current]
  var is_taken = action is :next_day | :switch_operator
  if side.request(action, step) is some(reply) {
    next = side.ledger.after(action, step, new_id(reply))
    is_taken = next is not none
    expect reply.status() / 100 == if is_taken { 2 } else { 4 }
    if next is some(ledger) { side.ledger = ledger }
  }

  side.compare()
  is_taken
}

// If the request was refused, the model has to refuse it too, so any id will do.
fn new_id(reply: Reply) -> Int {
  if reply.status() == 201 { reply.int_at("id") } else { 0 }
}

pub fn Hotel.let_days_pass(edit self, days: Int) {
  compare_reports(@sides)
  today = @today + days
  skip_to(today)
  @today = today
  for edit side in @sides { side.ledger.release_on_schedule(today) }
}

// Lets every night pass, gives up on those who never came, and bills each operator for the rest.
pub fn Hotel.close(edit self) {
  @let_days_pass(3)
  for _ in 0..2 {
    _ = @take_step(:switch_operator)
    for reference in Reference.all {
      if @sides[@current].ledger.party(reference)?.status == :expected {
        expect @take_step(:record(reference, :no_show))
      }
    }

    _ = @take_step(:bill(run(0, 3)))
    expect @sides[@current].ledger.blocks.all(block => block.is_invoiced)
  }

  for side in @sides { side.compare_invoices() }
}

// ## Sending each action to the server

// Returns none if there's no request to send, as for a booking that isn't there.
fn Side.request(self, action: Action, step: Step) -> Reply? {
  match action {
    :send(_, _) | :send_all(_, _, _) => @send_list(@operator.client, action.entries(), step)
    :hotel_sends(_, _, _) => @send_list(manager(), action.entries(), step)
    :record(reference, what) => record_stay(try @path_of(reference), what)
    :change(kind, nights, what) => @change_blocks(kind, nights, what, step)
    :undo_oldest_resale => manager().delete("/resales/{(try @ledger.resales.first()).id}")
    :bill(nights) => @operator.bill(nights.first(), nights.last())
    :credit(back, first, last, kind) =>
      credit(@ledger.invoices[try @ledger.find_invoice(back)].id, first, last, kind?.code)
    :next_day | :switch_operator => none
  }
}

fn Side.send_list(self, sender: TestClient, entries: [(Reference, Entry)], step: Step) -> Reply {
  var lines = List<Listed>(), cancellations = List<Str>()
  for (reference, entry) in entries {
    if entry == :cancel { cancellations.push(reference.name) }
    line = @ledger.line_for(reference, entry, step.guest()) else continue
    booked = party(line.reference, line.first, line.last + 1, line.kind.code)
    lines.push(Listed { ..booked, guests: [line.guest] })
  }

  @operator.through(sender).send(lines, cancellations)
}

fn Side.path_of(self, reference: Reference) -> Text? {
  if @ledger.party(reference) is none { return none }
  found = @operator.client.get("/bookings?reference={reference.name}")
  "/bookings/{found.int_at("items.0.id")}"
}

fn record_stay(path: Str, action: StayAction) -> Reply {
  desk = manager()
  match action {
    :arrive(night) => check_in(desk, path, night)
    :stay_for(first, last) => check_in(desk, path, first, left_on: last + 1)
    :undo_arrival => desk.delete("{path}/arrival")
    :never_came => desk.delete("{path}/arrival?no_show=true")
    :leave_after(last) => check_out(desk, path, last + 1)
    :no_show => desk.post("{path}/no-show", "")
    :upgrade(chooser, first, last) => move_up(desk, path, "SEA", chooser.name, first, last)
    :undo_upgrade => desk.post("{path}/upgrades/undo", "")
  }
}

fn Side.change_blocks(self, kind: Kind, nights: Run, action: BlockAction, step: Step) -> Reply {
  (first, last) = (nights.first(), nights.last())
  match action {
    :resell => @operator.resell("sale {step.number}", first, last, kind.code)
    :give_back => @operator.give_back(1, first, last, kind.code)
    :amend(guaranteed, returnable, release_days, charge_no_shows) => {
      terms = Terms { guaranteed, returnable, price: step.price(), release_days }
      @operator.amend(Deal { ..terms.deal(kind, first, last), charge_no_shows })
    }
  }
}

fn Terms.deal(self, kind: Kind, first: Int, last: Int) -> Deal {
  Deal {
    room_type: kind.code,
    first,
    last,
    guaranteed: @guaranteed,
    returnable: @returnable,
    price: @price,
    release_days: @release_days,
    charge_no_shows: @charge_no_shows,
  }
}
