import ./pattern
import ./rings { Widths }
import ./wood

fn breaks_in(widths: Widths) -> List<Break> {
  (values, reference) = (pattern.of_widths(widths), wood.forest(1500, 400))
  between(trace(values, reference, [1598, 1599, 1600, 1601, 1602]), values, reference)
}

fn Break.is_short_and_has(self, ring: Int) -> Bool {
  @stretch.start < ring < @stretch.end and @stretch.end - @stretch.start <= 40
}

test "a sound series has no break" { expect breaks_in(wood.tree(1, 1600, 200)).is_empty() }

test "an overlooked ring is inside a short stretch, which lacks one ring" {
  at = each(30, 100, 170)
  [found] = breaks_in(wood.overlooking(wood.tree(1, 1600, 200), at)) else panic("not one break")
  expect found.is_short_and_has(at) and found.rings_missing() == 1
}

test "a ring that was counted twice is inside a stretch with one too many" {
  [found] = breaks_in(wood.splitting(wood.tree(1, 1600, 200), 80)) else panic("not one break")
  expect found.is_short_and_has(80) and found.rings_missing() == -1
}

test "two mistakes that cancel out are both found" {
  widths = wood.overlooking(wood.splitting(wood.tree(1, 1600, 200), 140), 60)
  [first, second] = breaks_in(widths) else panic("not two breaks")
  expect first.is_short_and_has(60) and second.is_short_and_has(139)
}

test "rings that match nowhere are sent back together" {
  widths: Widths = wood.tree(2, 1600, 100, signal: 0.0) + wood.tree(1, 1700, 150)
  [found] = breaks_in(widths) else panic("not one break")
  expect found.stretch.start == 0 and 100 <= found.stretch.end <= 125
  expect found.rings_missing() is none
}

test "runs cover each ring once, and breaks are apart and inside the sample" (
  slips: List<(u8, Bool)>,
  first_years: List<i8>,
) {
  var widths = wood.tree(1, 0, 300)
  for (at, is_overlooked) in slips.first_items(20) {
    widths = if is_overlooked { wood.overlooking(widths, at) } else { wood.splitting(widths, at) }
  }

  (values, reference) = (pattern.of_widths(widths), wood.forest(20, 250))
  runs = trace(values, reference, first_years.map(year => Int(year)) + [-1, 0, 1])
  expect runs[0].rings.start == 0 and runs[runs.size - 1].rings.end == widths.size
  for at in 1..runs.size { expect runs[at].rings.start == runs[at - 1].rings.end }

  found = between(runs, values, reference)
  expect found.is_empty() == (runs.size == 1)
  expect found.all(it => it.stretch.end <= widths.size)
  for at in 1..found.size { expect found[at - 1].stretch.end < found[at].stretch.start }
}
