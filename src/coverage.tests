fn example() -> Coverage {
  Coverage([
    Series { first_year: 10, widths: [5, 5, 5, 5] },
    Series { first_year: 11, widths: [5, none, 5] },
    Series { first_year: 16, widths: [5] },
  ])
}

test "a missing ring supports no year, and gaps are shown" {
  expect example().spans().map(it => (it.first, it.last, it.depth))
    == [(10, 10, 1), (11, 11, 2), (12, 12, 1), (13, 13, 2), (14, 15, 0), (16, 16, 1)]
  expect Coverage([]).spans().is_empty()
}

test "thinner years are needed more" {
  coverage = example()
  expect coverage.need(Years { first: 14, last: 15 }) == full_need
  expect coverage.need(Years { first: 15, last: 16 }) == full_need * 3 / 4
  expect coverage.need(Years { first: 11, last: 11 }) == full_need / 3
  expect Coverage([]).need(Years { first: earliest_year, last: latest_year }) == full_need
}

test "years whose means are equal are needed equally" {
  depths = [2, 3, 3, 5]
  coverage = Coverage(List.filled_by(4, at => at).flat_map(year => {
    List.filled(depths[year], Series { first_year: Year(year), widths: [5] })
  }))

  expect coverage.need(Years { first: 0, last: 3 }) == coverage.need(Years { first: 1, last: 1 })
}

expect every depth in 0..36 { full_need % (depth + 1) == 0 }
