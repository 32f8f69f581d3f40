// The terms that the rest of the program shares: years, ring widths and series.
import json { Json }
import time

pub const earliest_year = -20_000
pub const latest_year = 9_999

// Years are numbered as astronomers do it, so 0 is 1 BCE and there's no gap in the count.
pub type Year = Int where earliest_year <= it <= latest_year

pub data Years { first: Year, last: Year } where first <= last
pub Years is Json

// In micrometres.
pub type Width = Int where 1 <= it <= 100_000

// The oldest known trees have just under this many.
pub const max_rings = 5_000

// A sample's rings from the pith to the bark. None marks a missing ring: a year in which the tree
// grew no wood at that spot.
pub type Widths = List<Width?>
  where 1 <= it.size <= max_rings and it[0] is not none and it[it.size - 1] is not none,
    "must be 1 to 5,000 rings, and can't begin or end with a missing one"

// The rings from `start` up to but not including `end`, counted from 0.
pub data Stretch { start: Size, end: Size } where start < end

// Dated rings. Only the first year is stored, so no year can be skipped or repeated.
pub data Series { first_year: Year, widths: Widths }
  where first_year + widths.size - 1 <= latest_year

// Returns none if the series would begin before the earliest Year, or end in the future.
pub fn Series.dated(first_year: Int, widths: Widths, this_year: Year) -> Series? {
  claim (result is not none)
    == (-20_000 <= first_year and first_year + widths.size - 1 <= this_year)
  claim if result is some(series) { series.first_year == first_year and series.widths == widths }

  first = try Year.of(first_year)
  if first + widths.size - 1 > this_year { return none }
  Series { first_year: first, widths }
}

pub fn Series.years(self) -> Years {
  Years { first: @first_year, last: @first_year + @widths.size - 1 }
}

// Whether it has a measured ring in this year.
pub spec fn Series.supports(self, year: Int) -> Bool {
  0 <= year - @first_year < @widths.size and @widths[year - @first_year] is not none
}

pub data Entry { year: Int, width: Width?, missing: Bool }
pub Entry is Json { writes_null = true }

pub fn Series.entries(self) -> List<Entry> {
  claim result.size == @widths.size
  claim every at in 0..result.size {
    result[at].year == @first_year + at
      and result[at].width == @widths[at]
      and result[at].missing == (@widths[at] is none)
  }

  var entries = List<Entry>()
  for at, width in @widths {
    entries.push(Entry { year: @first_year + at, width, missing: width is none })
  }

  entries
}

pub fn year_of(moment: Moment) -> Year { time.date(moment).year }
