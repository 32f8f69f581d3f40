test "a series has an entry for every year, including year 0 and a missing ring's" {
  expect Series { first_year: -1, widths: [900, none, 700] }.entries() == [
    Entry { year: -1, width: 900, missing: false },
    Entry { year: 0, width: none, missing: true },
    Entry { year: 1, width: 700, missing: false },
  ]
}

test "a series may end this year, but not next" {
  expect Series.dated(2026, [900, 700], 2027)?.years() == Years { first: 2026, last: 2027 }
  expect Series.dated(2027, [900, 700], 2027) is none
  expect Series.dated(Int.max_value(), [900, 700], 2027) is none
}
