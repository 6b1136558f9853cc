test "a block is billed for its stays and unused guarantees, less what was resold" {
  for (stays, resold, amount) in [
    (0, 0, "499.50"),
    (3, 0, "499.50"),
    (7, 0, "699.30"),
    (3, 1, "399.60"),
    (0, 5, "0.00"),
    (4, 3, "399.60"),  // Only one guarantee is unused, so only one resale is credited.
  ] {
    expect charge(guaranteed: 5, stays, no_shows: 0, resold, price: 99.90).amount.text() == amount
  }
}

test "an invoice's parts add up to its total" {
  expect totals([charge(5, 3, 1, 1, 100), charge(1, 2, 1, 0, 150.25)]) == Totals {
    for_stays: 600.50,
    for_unused_guarantees: 200,
    for_no_shows: 150.25,
    resale_credit: 100,
    total: 850.75,
  }
}
