// Rings that overhang the reference are compared with nothing, and later samples are dated by them.
// So they need a second technician's count, and so do the rings beside them, where a mistake is too
// near the reference's end to show as a jump.
import ./rings { Series, Stretch, Years, earliest_year, latest_year }

const margin = 30

// The years from the first to the last of some series, even where their rings are missing.
pub type Extent { is_inside: List<Bool> }
  claim @is_inside.size == latest_year - earliest_year + 1

pub spec fn Extent.has(self, year: Int) -> Bool {
  earliest_year <= year <= latest_year and @is_inside[year - earliest_year]
}

pub fn Extent.new() -> Extent {
  claim every year: Int { not result.has(year) }

  Extent { is_inside: List.filled(latest_year - earliest_year + 1, false) }
}

pub fn Extent.add(edit self, years: Years) {
  claim every year: Int {
    @has(year) == ((old self).has(year) or years.first <= year <= years.last)
  }

  for at in years.first - earliest_year..years.last - earliest_year + 1 { @is_inside[at] = true }
}

// The runs of rings that are outside these years or near one that is, and aren't reexamined.
pub fn Extent.unchecked(self, series: Series, reexamined: [Bool]) -> List<Stretch> {
  require reexamined.size == series.widths.size
  claim every ring: Int {
    is_in(result, ring) == @is_unchecked(series, reexamined, ring)
  }

  claim are_apart(result)

  size = reexamined.size
  var needs_look = List.filled(size, false)
  for new in 0..size {
    invariant every ring in 0..size {
      needs_look[ring] == (not reexamined[ring] and @is_near_new(series, new, ring))
    }

    if @is_inside[series.first_year - earliest_year + new] { continue }
    for ring in max(new - margin, 0)..min(new + margin + 1, size) {
      needs_look[ring] = not reexamined[ring]
    }
  }

  runs_of(needs_look)
}

pub spec fn Extent.is_unchecked(self, series: Series, reexamined: [Bool], ring: Int) -> Bool {
  0 <= ring < reexamined.size
    and not reexamined[ring]
    and @is_near_new(series, series.widths.size, ring)
}

// Whether one of the series' first `rings` is outside these years, and within 30 of this one.
spec fn Extent.is_near_new(self, series: Series, rings: Int, ring: Int) -> Bool {
  any new in 0..rings {
    not @has(series.first_year + new) and new - 30 <= ring <= new + 30
  }
}

fn runs_of(is_set: [Bool]) -> List<Stretch> {
  claim every ring: Int {
    is_in(result, ring) == (0 <= ring < is_set.size and is_set[ring])
  }

  claim are_apart(result)

  var runs = List<Stretch>()
  for ring in 0..is_set.size {
    if not is_set[ring] { continue }
    if edit runs.last() is some(run) and run.end == ring {
      run.end = ring + 1
    } else {
      runs.push(Stretch { start: ring, end: ring + 1 })
    }
  }

  runs
}

pub spec fn is_in(runs: [Stretch], ring: Int) -> Bool {
  any run in runs { run.start <= ring < run.end }
}

// They go from the pith outward, and none could be joined to the next.
spec fn are_apart(runs: [Stretch]) -> Bool {
  every at in 1..runs.size { runs[at - 1].end < runs[at].start }
}
