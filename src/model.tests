// Runs actions on the server and on a plain model, whose rules are in model/rules.tests. They have
// to accept the same actions, and show the same blocks, bookings, reports, invoices, credit notes
// and statements.
import keys { KeyChecks }
import server/scenarios
import ./model/actions { Action, Entry, Few, Kind, Night, Run, run }
import ./model/driver { Hotel }
import ./scenes { credit, test_keys, with_server }

with scenarios
with Keys, KeyChecks = test_keys()

type Actions = List<Action> where it.size <= 60

test "the server agrees with a plain model of the hotel" (actions: Actions) {
  set_time_limit(5m)
  with_server(() => {
    var hotel = Hotel.open()
    opening: List<Action> = [
      :switch_operator,
      :send(:a, :stay(:standard, run(1, 3))),
      :switch_operator,
      :hotel_sends(:stay(:standard, run(0, 2)), :omit, :omit),
      :record(:a, :arrive(0)),
      :send(:b, :stay(:standard, run(1, 3))),
    ]

    for action in opening { expect hotel.take_step(action) }
    for action in actions { _ = hotel.take_step(action) }
    hotel.close()
  })
}

// Reception has recorded two stays and a resale, and all four nights are past and invoiced.
fn Hotel.invoiced() -> Hotel {
  var hotel = Hotel.open()
  expect hotel.take_step(
    :hotel_sends(:stay(:standard, run(0, 2)), :stay(:standard, run(1, 3)), :omit)
  )
  hotel.let_days_pass(3)
  history: List<Action> = [
    :record(:a, :arrive(0)),
    :record(:b, :arrive(1)),
    :change(:sea_view, run(0, 1), :resell),
    :bill(run(0, 3)),
  ]

  for action in history { expect hotel.take_step(action) }
  hotel
}

// A credit note, some tries at a correction, and a new invoice.
data Dispute {
  invoices_back: Few,
  first: Night?,
  last: Night?,
  kind: Kind?,
  corrections: Corrections,
  billed: Run,
}

type Corrections = List<Action> where it.size <= 8
type Disputes = List<Dispute> where it.size <= 5

test "the server agrees with the model through any run of disputes" (disputes: Disputes) {
  set_time_limit(5m)
  with_server(() => {
    var hotel = Hotel.invoiced()
    for dispute in disputes {
      _ = hotel.take_step(:credit(dispute.invoices_back, dispute.first, dispute.last, dispute.kind))
      for action in dispute.corrections { _ = hotel.take_step(action) }
      _ = hotel.take_step(:bill(dispute.billed))
    }

    hotel.close()
  })
}

test "the server and the model take each correction just once its blocks are credited" {
  set_time_limit(5m)
  corrections: List<Action> = [
    :change(:standard, run(0, 3), :amend(2, 2, 1, none)),
    :undo_oldest_resale,
    :record(:a, :upgrade(:operator, 0, none)),
    :change(:standard, run(0, 3), :resell),
    :record(:b, :leave_after(1)),
    :record(:b, :never_came),
    :record(:a, :undo_upgrade),
    :record(:b, :stay_for(1, 3)),
    :record(:a, :arrive(2)),
  ]

  with_server(() => {
    var hotel = Hotel.invoiced()
    for correction in corrections {
      expect not hotel.take_step(correction)
      expect hotel.take_step(:credit(0, 3, none, :standard))
      expect not hotel.take_step(correction)
      expect hotel.take_step(:credit(0, none, none, none))
      expect hotel.take_step(correction)
      expect hotel.take_step(:bill(run(0, 3)))
    }

    hotel.close()
  })
}

// A model that refused an action every time would never show what it leads to.
test "the server and the model both take each kind of action" {
  actions: List<Action> = [
    :hotel_sends(
      :stay(:standard, run(0, 2)),
      :stay(:standard, run(1, 3)),
      :stay(:standard, run(1, 2)),
    ),
    :record(:a, :arrive(0)),
    :record(:a, :upgrade(:operator, 2, none)),
    :record(:a, :upgrade(:hotel, 1, 1)),
    :change(:sea_view, run(0, 1), :resell),
    :bill(run(0, 0)),
    :send_all(:extend, :repeat, :omit),
    :record(:b, :upgrade(:operator, 3, 3)),
    :record(:b, :upgrade(:hotel, 1, 2)),
    :record(:b, :undo_upgrade),
    :send(:b, :cancel),
    :send(:b, :repeat),
    :change(:sea_view, run(2, 3), :give_back),
    :change(:sea_view, run(1, 3), :amend(2, 2, 2, true)),
    :next_day,
    :record(:b, :arrive(1)),
    :record(:b, :undo_arrival),
    :record(:c, :no_show),
    :record(:c, :arrive(2)),
    :record(:c, :never_came),
    :record(:b, :arrive(2)),
    :record(:a, :leave_after(2)),
    :switch_operator,
    :send(:a, :stay(:standard, run(2, 3))),
    :record(:a, :upgrade(:hotel, 2, none)),
    :send_all(:stay(:sea_view, run(2, 3)), :stay(:sea_view, run(2, 2)), :omit),
    :change(:standard, run(1, 3), :resell),
    :undo_oldest_resale,
    :next_day,
    :hotel_sends(:omit, :cancel, :stay(:sea_view, run(2, 3))),
    :record(:c, :arrive(2)),

    // Reception gives up a returnable room and takes it back after the cutoff, in four ways.
    :record(:c, :arrive(3)),
    :record(:c, :undo_arrival),
    :record(:c, :no_show),
    :record(:c, :arrive(2)),
    :record(:c, :leave_after(2)),
    :next_day,
    :record(:c, :leave_after(3)),
    :record(:c, :never_came),
    :record(:c, :stay_for(2, 2)),
  ]

  with_server(() => {
    var hotel = Hotel.open()
    for action in actions { expect hotel.take_step(action) }
    hotel.close()
  })
}

// Generated actions seldom get this far.
test "the server and the model both refuse a change that's partly on an invoice" {
  opening: List<Action> = [
    :hotel_sends(:stay(:standard, run(0, 2)), :omit, :omit),
    :record(:a, :arrive(0)),
    :record(:a, :upgrade(:operator, 0, 1)),
    :change(:standard, run(0, 1), :resell),
    :bill(run(0, 0)),
  ]

  refused: List<Action> = [
    :undo_oldest_resale,
    :record(:a, :undo_upgrade),
    :record(:a, :undo_arrival),
    :change(:standard, run(0, 1), :resell),
    :change(:sea_view, run(0, 1), :amend(2, 2, 0, none)),
    :hotel_sends(:omit, :stay(:standard, run(2, 3)), :stay(:standard, run(0, 1))),
  ]

  with_server(() => {
    var hotel = Hotel.open()
    for action in opening { expect hotel.take_step(action) }
    for action in refused { expect not hotel.take_step(action) }
    hotel.close()
  })
}

// Generated actions seldom change a booking whose nights have begun, or that has upgrades.
test "the server and the model agree on each line for a booking that's begun or upgraded" {
  set_time_limit(5m)
  entry = each(every_entry())
  history: List<Action> = each([
    [:send(:a, :cancel), :next_day],
    [:next_day],
    [:record(:a, :upgrade(:operator, 2, 2)), :next_day, :record(:a, :no_show)],
    [:next_day, :record(:a, :arrive(2)), :record(:a, :upgrade(:operator, 2, none))],
    [:record(:a, :upgrade(:hotel, 1, 1)), :record(:a, :upgrade(:operator, 2, none))],
  ])

  with_server(() => {
    var hotel = Hotel.open()
    expect hotel.take_step(:send(:a, :stay(:standard, run(1, 2))))
    for action in history { expect hotel.take_step(action) }
    if not hotel.take_step(:send(:a, entry)) {
      _ = hotel.take_step(:hotel_sends(entry, :omit, :omit))
    }
  })
}

fn every_entry() -> List<Entry> {
  var entries: List<Entry> = [:cancel]
  for kind in Kind.all {
    for first in 0..=3 {
      for last in first..=3 { entries.push(:stay(kind, run(first, last))) }
    }
  }

  entries
}

// Generated actions seldom leave a block with more no-shows than unused guarantees.
test "the server and the model agree on each change to a no-show, charged or not" {
  set_time_limit(5m)
  (guaranteed, charges): (Few, Bool) = each((0, true), (1, true), (2, true), (0, false))
  history: List<Action> = [
    :change(:standard, run(1, 3), :amend(0, 2, 0, charges)),
    :change(:sea_view, run(1, 3), :amend(guaranteed, 2, 0, charges)),
    :send_all(:stay(:standard, run(1, 2)), :stay(:sea_view, run(1, 1)), :omit),
    :record(:a, :upgrade(:operator, 1, 1)),
    :record(:a, :no_show),
  ]

  since: List<Action> = each([
    [],
    [:next_day],
    [:record(:b, :arrive(1)), :next_day, :bill(run(0, 1))],
    [:record(:b, :no_show), :next_day, :bill(run(0, 1))],
  ])

  change: Action = each(
    :send(:a, :cancel),
    :send(:a, :extend),
    :send(:a, :stay(:standard, run(2, 3))),
    :hotel_sends(:cancel, :omit, :omit),
    :hotel_sends(:stay(:standard, run(2, 3)), :omit, :omit),
    :record(:a, :arrive(2)),
    :record(:a, :undo_upgrade),
  )

  with_server(() => {
    var hotel = Hotel.open()
    for action in history + since { expect hotel.take_step(action) }
    _ = hotel.take_step(change)
    hotel.close()
  })
}
