// Turns ring widths into the pattern of wide and narrow years that different trees share.
import ./rings { Width }

// A value for each ring or year, in standard deviations from normal growth. It's none where there's
// nothing to compare, as for a missing ring.
pub type Pattern = List<F64?>

// A ring is compared with this many on each side, which takes out the tree's size and age.
const trend_reach = 10

// One freak ring, or a typing slip, counts for no more than this many standard deviations.
const outlier_limit = 3.0

// A ring is a freak if it's this many standard deviations from its neighbors. They're estimated
// roughly, so a lower limit would catch ordinary rings.
const freak_limit = 6.0

// Widths are taken to vary by at least 10%, or a long run of equal ones would make freaks of all
// the rest.
const least_spread = 0.1

pub fn of_widths(widths: [Width?]) -> Pattern {
  claim never panics
  claim result.size == widths.size
  claim every at in 0..widths.size { (result[at] is none) == (widths[at] is none) }

  logs = widths.map(width => width.map(it => F64(it).ln()))
  standardized(without_carryover(without_trend(without_freaks(logs))))
}

// Pulls each freak in toward its neighbors. Left as it is, it would bend the trend and swell the
// standard deviation, which flattens every other ring.
fn without_freaks(values: [F64?]) -> Pattern {
  gaps = List.filled_by(values.size, at => gap_from_neighbors(values, at))
  sizes = gaps.filter_map(gap => gap.map(it => it.abs())).sorted_by(size => size)

  // Freaks don't move the median, which for ordinary rings is two thirds of a standard deviation.
  spread = max(1.5 * (sizes.get(sizes.size / 2) else 0.0), least_spread)
  limit = outlier_limit * spread
  List.filled_by(values.size, at => {
    value = try values[at]
    if gaps[at] is some(gap) and gap.abs() > freak_limit * spread {
      return some(value - gap + if gap > 0.0 { limit } else { -limit })
    }

    some(value)
  })
}

// Returns none for a missing ring, or one with no measured neighbors.
fn gap_from_neighbors(values: [F64?], at: Int) -> F64? {
  value = try values[at]
  nearby = around(values, at)
  others = nearby.count(it => it is not none) - 1
  if others == 0 { return none }
  value - (nearby.sum(it => it else 0.0) - value) / F64(others)
}

fn around(values: [F64?], at: Int) -> [F64?] {
  values[max(at - trend_reach, 0)..min(at + trend_reach + 1, values.size)]
}

fn without_trend(values: [F64?]) -> Pattern {
  List.filled_by(values.size, at => {
    value = try values[at]
    nearby = around(values, at)
    some(value - nearby.sum(it => it else 0.0) / F64(nearby.count(it => it is not none)))
  })
}

// A good year helps a tree in the next one too. Left in, that makes unrelated series look alike,
// so this subtracts the part of each value that the one before it predicts.
fn without_carryover(values: [F64?]) -> Pattern {
  var products = 0.0, squares = 0.0
  for at, entry in values {
    value = entry else continue
    products += value * previous(values, at)
    squares += value * value
  }

  carryover = if squares > 0.0 { products / squares } else { 0.0 }
  List.filled_by(
    values.size,
    at => values[at].map(value => value - carryover * previous(values, at)),
  )
}

// A year that wasn't measured counts as a normal one.
fn previous(values: [F64?], at: Int) -> F64 {
  if at == 0 { 0.0 } else { values[at - 1] else 0.0 }
}

// Scales values that vary around 0 to a standard deviation of 1.
pub fn standardized(values: [F64?]) -> Pattern {
  claim result.size == values.size
  claim every at in 0..values.size { (result[at] is none) == (values[at] is none) }

  known = values.filter_map(value => value)
  spread = if known.is_empty() { 0.0 } else { (known.sum(it => it * it) / F64(known.size)).sqrt() }

  // Equal widths have no pattern. Scaling up their rounding errors would invent one.
  if spread < 1e-9 { return values.map(value => value.map(_ => 0.0)) }
  values.map(value => value.map(it => (it / spread).clamp(-outlier_limit, outlier_limit)))
}
