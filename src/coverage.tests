fn example() -> Coverage {
  Coverage([
    Series { first_year: 10, widths: [5, 5, 5, 5] },
    Series { first_year: 11, widths: [5, none, 5] },
    Series { first_year: 16, widths: [5] },
  ])
}

test "a missing ring supports no year, and gaps are shown" {
  expect example().spans().map(it => (it.first, it.last, it.depth))
    == [(10, 10, 1), (11, 11, 2), (12, 12, 1), (13, 13, 2), (14, 15, 0), (16, 16, 1)]
  expect Coverage([]).spans().is_empty()
}

test "thinner years are needed more" {
  coverage = example()
  expect coverage.need(Years { first: 14, last: 15 }) == 1_000_000
  expect coverage.need(Years { first: 15, last: 16 }) == 750_000
  expect coverage.need(Years { first: 11, last: 11 }) == 333_333
  expect Coverage([]).need(Years { first: earliest_year, last: latest_year }) == 1_000_000
}
