// Which accepted series still rest on the ones before them. Later ones don't count, or a series
// could be held in place by those that were dated from it.
import ./rings { Series, earliest_year, latest_year }
import ./sample { Acceptance, Sample }

const min_supported_rings = 40

// Takes series in the order that they were accepted, and says of each whether it stays.
pub fn staying(accepted: [Acceptance]) -> List<Bool> {
  claim result.size == accepted.size
  claim every at in 0..accepted.size { result[at] == may_stay(accepted[at], kept(accepted[..at])) }

  var is_supported = List.filled(latest_year - earliest_year + 1, false), stays = List<Bool>()
  for done, acceptance in accepted {
    invariant every at in 0..is_supported.size {
      is_supported[at] == any_supports(kept(accepted[..done]), earliest_year + at)
    }

    spec earlier = kept(accepted[..done])
    widths = acceptance.series.widths
    start = acceptance.series.first_year - earliest_year
    var supported = 0
    for ring, width in widths {
      invariant supported == supported_rings(acceptance.series, ring, earlier)

      if width is not none and is_supported[start + ring] { supported += 1 }
    }

    is_kept = not acceptance.needs_support or supported >= min_supported_rings
    stays.push(is_kept)
    if is_kept {
      for ring, width in widths {
        if width is not none { is_supported[start + ring] = true }
      }
    }
  }

  stays
}

spec fn kept(accepted: [Acceptance]) -> [Series] {
  last = accepted.last() else return []
  earlier = kept(accepted[..accepted.size - 1])
  if may_stay(last, earlier) { earlier + [last.series] } else { earlier }
}

spec fn may_stay(acceptance: Acceptance, earlier: [Series]) -> Bool {
  not acceptance.needs_support
    or supported_rings(acceptance.series, acceptance.series.widths.size, earlier) >= 40
}

// How many of the series' first `rings` are measured, and in a year that one of `others` supports.
spec fn supported_rings(series: Series, rings: Int, others: [Series]) -> Int {
  if rings <= 0 { return 0 }
  year = series.first_year + rings - 1
  supported_rings(series, rings - 1, others)
    + if series.supports(year) and any_supports(others, year) { 1 } else { 0 }
}

spec fn any_supports(others: [Series], year: Int) -> Bool {
  any other in others { other.supports(year) }
}

// What one change may do to a row. A series joins after all that are there, and needs their support
// unless its row is new, as an anchor's is.
pub fn records_its_place(earlier: Sample?, later: Sample?, reference_version: Int) -> Bool {
  some(:accepted(now)) = later?.stage else return true
  if earlier?.stage is some(:accepted(was)) {
    now.reference_version == was.reference_version and now.needs_support == was.needs_support
  } else {
    now.reference_version == reference_version and now.needs_support == (earlier is not none)
  }
}
