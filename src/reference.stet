// The dated record that samples are compared with: the mean pattern of some series, year by year.
import ./pattern { Pattern }
import ./rings { Series }

// An accepted series, and the id of the sample that it was measured from.
pub data Source { sample: Text, series: Series }

// `pattern` begins at `first_year`, and has none for a year in which no series has a measured ring.
pub type Reference {
  pub readonly samples: List<Text>,
  pub readonly first_year: Int,
  pub readonly pattern: Pattern,
}

pub fn Reference.new(sources: [Source]) -> Reference {
  claim result.samples == sources.map(source => source.sample)

  first_year = sources.map(it => it.series.first_year).min() else 0
  end_year = sources.map(it => it.series.years().last + 1).max() else 0
  var sums = List.filled(end_year - first_year, 0.0), counts = List.filled(sums.size, 0)
  for source in sources {
    for ring, entry in pattern.of_widths(source.series.widths) {
      value = entry else continue
      at = source.series.first_year - first_year + ring
      sums[at] += value
      counts[at] += 1
    }
  }

  means = List.filled_by(sums.size, at => {
    if counts[at] > 0 { some(sums[at] / F64(counts[at])) } else { none }
  })

  Reference {
    samples: sources.map(source => source.sample),
    first_year,
    pattern: pattern.standardized(means),
  }
}

pub fn Reference.in_year(self, year: Int) -> F64? { try @pattern.get(year - @first_year) }
