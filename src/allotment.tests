const cutoff = Date { year: 2027, month: 6, day: 1 }
const day_after = Date { year: 2027, month: 6, day: 2 }

fn with_booked(booked: Count) -> Allotment {
  Allotment { guaranteed: 3, returnable: 4, cutoff, booked }
}

test "guaranteed rooms fill first" {
  expect with_booked(2).standing(cutoff)
    is Standing { booked_guaranteed: 2, unfilled_guaranteed: 1, unfilled_returnable: 4, .. }
  expect with_booked(5).standing(cutoff)
    is Standing { booked_guaranteed: 3, booked_returnable: 2, unfilled_returnable: 2, .. }
}

test "unclaimed returnable rooms are held through the cutoff day, and no longer" {
  expect with_booked(5).standing(cutoff).released == 0
  expect with_booked(5).standing(day_after).released == 2
  expect with_booked(0).standing(day_after).released == 4

  expect with_booked(2).can_book(5, cutoff) and not with_booked(2).can_book(6, cutoff)
  expect with_booked(2).can_book(1, day_after) and not with_booked(2).can_book(2, day_after)
}
