// Which accepted series still rest on the ones before them. Later ones don't count, or a series
// could be held in place by those that were dated from it.
import ./rings { earliest_year, latest_year }
import ./sample { Acceptance }

const min_supported_rings = 40

// Takes series in the order that they were accepted, and says of each whether it stays.
pub fn staying(accepted: [Acceptance]) -> List<Bool> {
  var is_supported = List.filled(latest_year - earliest_year + 1, false), stays = List<Bool>()
  for acceptance in accepted {
    widths = acceptance.series.widths
    start = acceptance.series.first_year - earliest_year
    var supported = 0
    for ring, width in widths {
      if width is not none and is_supported[start + ring] { supported += 1 }
    }

    is_kept = not acceptance.needs_support or supported >= min_supported_rings
    stays.push(is_kept)
    if is_kept {
      for ring, width in widths {
        if width is not none { is_supported[start + ring] = true }
      }
    }
  }

  stays
}
