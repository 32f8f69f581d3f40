import ./pattern
import ./rings { Widths }
import ./wood

fn breaks_in(widths: Widths) -> List<Break> {
  (values, reference) = (pattern.of_widths(widths), wood.forest(1500, 400))
  between(trace(values, reference, [1598, 1599, 1600, 1601, 1602]), values, reference)
}

fn Break.is_short_and_has(self, ring: Int) -> Bool {
  @stretch.start < ring < @stretch.end and @stretch.end - @stretch.start <= 40
}

test "a sound series has no break" { expect breaks_in(wood.tree(1, 1600, 200)).is_empty() }

test "an overlooked ring is inside a short stretch, which lacks one ring" {
  at = each(30, 100, 170)
  [found] = breaks_in(wood.overlooking(wood.tree(1, 1600, 200), at)) else panic("not one break")
  expect found.is_short_and_has(at) and found.rings_missing() == 1
}

test "a ring that was counted twice is inside a stretch with one too many" {
  [found] = breaks_in(wood.splitting(wood.tree(1, 1600, 200), 80)) else panic("not one break")
  expect found.is_short_and_has(80) and found.rings_missing() == -1
}

test "two mistakes that cancel out are both found" {
  widths = wood.overlooking(wood.splitting(wood.tree(1, 1600, 200), 140), 60)
  [first, second] = breaks_in(widths) else panic("not two breaks")
  expect first.is_short_and_has(60) and second.is_short_and_has(139)
}

test "rings that match nowhere are sent back together" {
  widths: Widths = wood.tree(2, 1600, 100, signal: 0.0) + wood.tree(1, 1700, 150)
  [found] = breaks_in(widths) else panic("not one break")
  expect found.stretch.start == 0 and 100 <= found.stretch.end <= 125
  expect found.rings_missing() is none
}

test "runs cover each ring once, and breaks are apart and inside the sample" (
  slips: List<(u8, Bool)>,
  first_years: List<i8>,
) {
  var widths = wood.tree(1, 0, 300)
  for (at, is_overlooked) in slips.first_items(20) {
    widths = if is_overlooked { wood.overlooking(widths, at) } else { wood.splitting(widths, at) }
  }

  (values, reference) = (pattern.of_widths(widths), wood.forest(20, 250))
  runs = trace(values, reference, first_years.map(year => Int(year)) + [-1, 0, 1])
  expect runs[0].rings.start == 0 and runs[runs.size - 1].rings.end == widths.size
  for at in 1..runs.size { expect runs[at].rings.start == runs[at - 1].rings.end }

  found = between(runs, values, reference)
  expect found.is_empty() == (runs.size == 1)
  expect found.all(it => it.stretch.end <= widths.size)
  for at in 1..found.size { expect found[at - 1].stretch.end < found[at].stretch.start }
}

// The log of how much likelier each ring is if it correlates at 0.6 with its year than by chance,
// added up, less 6 for each jump. A ring that follows no alignment counts -0.1.
fn plain_evidence(runs: [Run], values: [F64?], reference: Reference) -> F64 {
  var total = -6.0 * F64(runs.size - 1)
  for run in runs {
    for ring in run.rings.start..run.rings.end {
      x = values[ring] else continue
      if run.alignment is some(first_year) {
        y = reference.in_year(first_year + ring) else continue
        total += (density(x, 0.6 * y, 0.8) / density(x, 0.0, 1.0)).ln()
      } else {
        total -= 0.1
      }
    }
  }

  total
}

fn density(x: F64, mean: F64, spread: F64) -> F64 {
  (-0.5 * ((x - mean) / spread).powi(2)).exp() / spread
}

type Place = Int where 1 <= it <= 68

test "a plain search finds no jump that explains the rings better than the runs do" (
  seed: u8,
  slip: Place,
  gap: Place,
) {
  var widths = wood.overlooking(wood.tree(seed, 0, 71), slip)
  widths[gap] = none
  (values, reference) = (pattern.of_widths(widths), wood.forest(5, 100))
  best = plain_evidence(trace(values, reference, [0, 1]), values, reference)

  choices: List<Alignment> = [0, 1, none]
  for before in choices {
    whole = Run { rings: Stretch { start: 0, end: 70 }, alignment: before }
    expect plain_evidence([whole], values, reference) <= best + 1e-9
    for after in choices {
      for jump in 1..70 {
        runs = [
          Run { rings: Stretch { start: 0, end: jump }, alignment: before },
          Run { rings: Stretch { start: jump, end: 70 }, alignment: after },
        ]

        expect plain_evidence(runs, values, reference) <= best + 1e-9
      }
    }
  }
}
