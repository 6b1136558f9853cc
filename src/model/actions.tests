// What a test can do, both to the model and to the server. A night is a day of March, as in
// scenes.tests.
import ../billing { Money }

// In the order of their codes, as the server lists them.
pub table Kind | code: Str {
  sea_view     | "SEA"
  standard     | "STD"
}

// A scene begins on Monday the 1st, so the first night is past, and is in another week.
pub type Night = Int where 0 <= it <= 3

// The nights from one to the other, whichever is earlier.
pub data Run { one: Night, other: Night }

pub fn run(one: Night, other: Night) -> Run { Run { one, other } }
pub fn Run.first(self) -> Int { min(@one, @other) }
pub fn Run.last(self) -> Int { max(@one, @other) }
pub fn Run.has(self, night: Int) -> Bool { @first() <= night <= @last() }

// Both operators use the same few references.
pub type Reference = a | b | c
pub type Chooser = operator | hotel

pub type Few = Int where 0 <= it <= 2

// What a list says about one booking.
pub type Entry = stay(Kind, Run) | repeat | extend | cancel | omit

pub type StayAction =
  | arrive(Night)
  | stay_for(first: Night, last: Night)
  | undo_arrival
  | never_came
  | leave_after(Night)
  | no_show
  | upgrade(Chooser, first: Night, last: Night?)
  | undo_upgrade

pub type BlockAction =
  | resell
  | give_back
  | amend(guaranteed: Few, returnable: Few, release_days: Few, charge_no_shows: Bool?)

pub type Action =
  | send(Reference, Entry)
  | send_all(Entry, Entry, Entry)
  | hotel_sends(Entry, Entry, Entry)
  | record(Reference, StayAction)
  | change(Kind, Run, BlockAction)
  | undo_oldest_resale
  | bill(Run)
  | credit(invoices_back: Few, first: Night?, last: Night?, kind: Kind?)
  | next_day
  | switch_operator

pub fn Action.is_operators(self) -> Bool {
  self is :send(_, _) | :send_all(_, _, _) | :change(_, _, :give_back)
}

// What it says about each booking, if it's a rooming list.
pub fn Action.entries(self) -> List<(Reference, Entry)> {
  match self {
    :send(reference, entry) => [(reference, entry)]
    :send_all(a, b, c) | :hotel_sends(a, b, c) => [(:a, a), (:b, b), (:c, c)]
    else => []
  }
}

// When an action is taken. Each has a guest's name and a price of its own, so that it shows whether
// they were saved.
pub data Step { number: Int, today: Int }

pub fn Step.guest(self) -> Text { "Guest {@number}" }
pub fn Step.price(self) -> Money { Money.units(7001 + @number) }
