import ./rings { Width, Year }

fn series_of(first_year: Year, rings: Int) -> Series {
  Series { first_year, widths: List.filled(rings, some(Width(5))) }
}

// The runs are counted from 1, and include both ends.
fn unchecked_among(others: [(Year, Year)], series: Series, reexamined: [Bool]) -> List<(Int, Int)> {
  var extent = Extent()
  for (first, last) in others { extent.add(Years { first, last }) }

  extent.unchecked(series, reexamined).map(run => (run.start + 1, run.end))
}

test "rings beside a gap between two series are unchecked, but not where the two meet" {
  (series, unmarked) = (series_of(1800, 200), List.filled(200, false))
  expect unchecked_among([(1901, 1999), (1800, 1899)], series, unmarked) == [(71, 131)]
  expect unchecked_among([(1900, 1999), (1800, 1899)], series, unmarked) == []
  expect unchecked_among([], series, unmarked) == [(1, 200)]
}

test "a reexamined ring parts a run, and its neighbors still need their own look" {
  reexamined = List.filled_by(100, ring => ring is 0 | 10)
  expect unchecked_among([(1801, 1999)], series_of(1800, 100), reexamined) == [(2, 10), (12, 31)]
}

test "a series may begin in the earliest year, or end in the latest" {
  unmarked = List.filled(100, false)
  inner: List<(Year, Year)> = [(-19_999, 9_998)]
  expect unchecked_among(inner, series_of(-20_000, 100), unmarked) == [(1, 31)]
  expect unchecked_among(inner, series_of(9_900, 100), unmarked) == [(70, 100)]
}
