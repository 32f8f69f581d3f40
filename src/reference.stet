// The dated record that samples are compared with: the mean pattern of some series, year by year.
import ./pattern { Pattern }
import ./rings { Series, Year }

// Each year's mean takes in this many imaginary series that show normal growth. A thin year's is
// mostly its trees' own noise, and would otherwise swing the widest, and outweigh the deep years.
// This many suits trees that correlate with each other at 0.4.
const padding = 1.5

// An accepted series, and the id of the sample that it was measured from.
pub data Source { sample: Text, series: Series }

// `pattern` begins at `first_year`, and has none for a year in which no series has a measured ring.
pub type Reference {
  pub readonly sources: List<Source>,
  pub readonly first_year: Int,
  pub readonly pattern: Pattern,
}

pub fn Reference.new(take sources: List<Source>) -> Reference {
  claim result.sources == sources

  // The pattern is the padded mean of these series, scaled.
  claim identical(
    result.pattern,
    pattern.standardized(yearly_means(sources, result.first_year, result.pattern.size)),
  )

  // It has a value for just the years in which one of them has a measured ring.
  claim every year: Year {
    (result.in_year(year) is not none) == any source in sources { source.series.supports(year) }
  }

  first_year = sources.map(it => it.series.first_year).min() else 0
  end_year = sources.map(it => it.series.years().last + 1).max() else 0
  means = yearly_means(sources, first_year, end_year - first_year)
  Reference { sources, first_year, pattern: pattern.standardized(means) }
}

// The years have to take in every source's.
fn yearly_means(sources: [Source], first_year: Int, years: Size) -> Pattern {
  claim result.size == years
  claim every at in 0..years { identical(result[at], mean_in(sources, first_year + at)) }

  var sums = List.filled(years, 0.0), counts = List.filled(years, 0)
  for done, source in sources {
    invariant every at in 0..years {
      identical(sums[at], sum_in(sources[..done], first_year + at))
        and counts[at] == count_in(sources[..done], first_year + at)
    }

    spec (sums_before, counts_before) = (sums, counts)
    for ring, entry in pattern.of_widths(source.series.widths) {
      invariant every at in 0..years {
        if first_year + at < source.series.first_year + ring
            and source.value_in(first_year + at) is some(value) {
          identical(sums[at], sums_before[at] + value) and counts[at] == counts_before[at] + 1
        } else {
          identical(sums[at], sums_before[at]) and counts[at] == counts_before[at]
        }
      }

      value = entry else continue
      at = source.series.first_year - first_year + ring
      sums[at] += value
      counts[at] += 1
    }
  }

  List.filled_by(years, at => {
    if counts[at] > 0 { some(sums[at] / (F64(counts[at]) + padding)) } else { none }
  })
}

spec fn mean_in(sources: [Source], year: Int) -> F64? {
  count = count_in(sources, year)
  if count > 0 { sum_in(sources, year) / (F64(count) + 1.5) } else { none }
}

spec fn count_in(sources: [Source], year: Int) -> Int {
  sources.count(source => source.series.supports(year))
}

spec fn sum_in(sources: [Source], year: Int) -> F64 {
  last = sources.last() else return 0.0
  earlier = sum_in(sources[..sources.size - 1], year)
  if last.value_in(year) is some(value) { earlier + value } else { earlier }
}

spec fn Source.value_in(self, year: Int) -> F64? {
  try pattern.of_widths(@series.widths).get(year - @series.first_year)
}

pub fn Reference.in_year(self, year: Int) -> F64? { try @pattern.get(year - @first_year) }
