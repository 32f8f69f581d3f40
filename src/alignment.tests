import ./pattern
import ./wood

fn ranked(widths: [rings.Width?], reference: Reference) -> Ranking? {
  rank(slide(pattern.of_widths(widths), Stretch { start: 0, end: widths.size }, reference))
}

test "a tree fits best at its true years, even if it overhangs either end" {
  first_year = each(1400, 1600, 1750)
  ranking = ranked(wood.tree(1, first_year, 160), wood.forest(1500, 320)) else panic("no fit")
  expect ranking.best.first_year == first_year
  expect ranking.best.score > 600 and not ranking.is_nearly_tied()
}

test "an overlap needs 40 measured rings" {
  reference = wood.forest(1500, 100)
  var widths = wood.tree(1, 1520, 40)
  expect ranked(widths, reference)?.best.overlap == 40
  widths[20] = none
  expect ranked(widths, reference) is none
  expect ranked(wood.tree(1, 1520, 90), Reference([])) is none
}

test "windows overlap, and cover every ring" {
  expect windows(50).is_empty()
  expect windows(110).map(it => (it.start, it.end))
    == [(0, 50), (25, 75), (50, 100), (60, 110), (0, 100), (10, 110)]
}

test "whatever the length, each jump has a short window with 12 rings or more on each side of it" {
  for ring_count in 51..=300 {
    short = windows(ring_count).filter(it => it.end - it.start == 50)
    expect short.all(it => it.end <= ring_count)
    for jump in 12..=ring_count - 12 {
      expect short.any(it => it.start + 12 <= jump <= it.end - 12)
    }
  }
}

// The textbook formula, on the pairs that an alignment makes.
fn plain_t_value(pairs: [(F64, F64)]) -> F64 {
  n = F64(pairs.size)
  (mean_x, mean_y) = (pairs.sum(it => it.0) / n, pairs.sum(it => it.1) / n)
  covariance = pairs.sum(((x, y)) => (x - mean_x) * (y - mean_y))
  variances = pairs.sum(it => (it.0 - mean_x).powi(2)) * pairs.sum(it => (it.1 - mean_y).powi(2))
  r = covariance / variances.sqrt()
  r * (n - 2.0).sqrt() / (1.0 - r * r).sqrt()
}

type Small = Int where 0 <= it <= 30

test "sliding finds every alignment that a plain search does, with the same score" (
  seed: Small,
  start: Small,
  extra: Small,
  gap: Small,
) {
  reference = Reference([
    wood.source("early", -30, wood.tree(100, -30, 45)),
    wood.source("late", 15 + gap, wood.tree(101, 15 + gap, 35)),
  ])

  var widths = wood.tree(seed, -20, 100)
  widths[40 + gap] = none
  values = pattern.of_widths(widths)
  window = Stretch { start, end: start + 38 + extra }
  fits = slide(values, window, reference)
  for first_year in -150..150 {
    var pairs = List<(F64, F64)>()
    for ring in window.start..window.end {
      if values[ring] is some(x) and reference.in_year(first_year + ring) is some(y) {
        pairs.push((x, y))
      }
    }

    found = fits.filter(fit => fit.first_year == first_year)
    expect found.size == if pairs.size >= 40 { 1 } else { 0 }
    for fit in found {
      expect fit.overlap == pairs.size
      expect (F64(fit.score) + 0.5 - 100.0 * plain_t_value(pairs)).abs() < 0.5001
    }
  }
}
