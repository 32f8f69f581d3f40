import ./wood

test "a pattern doesn't depend on the tree's size" {
  small = wood.tree(1, 1800, 80)
  large = of_widths(small.map(width => width.map(it => Width(it * 3))))
  for at, value in of_widths(small) {
    expect value is some(a) and large[at] is some(b) and (a - b).abs() < 1e-9
  }
}

test "equal widths have no pattern" {
  expect of_widths(List.filled(60, some(Width(1_234)))).all(value => value == some(0.0))
}

test "every measured ring gets a number, and no missing ring does" (widths: List<Width?>) {
  values = of_widths(widths)
  expect values.map(it => it is none) == widths.map(it => it is none)
  expect values.filter_map(it => it).all(value => value.abs() <= 3.0)
}

type Ring = Int where 0 <= it < 150

test "whatever width one ring is given, the others keep their pattern" (
  seed: u8,
  odd: Ring,
  width: Width,
) {
  var widths = wood.tree(seed, 1800, 150)
  before = of_widths(widths)
  widths[odd] = width

  var squares = 0.0
  for at, value in of_widths(widths) {
    if at != odd and value is some(now) and before[at] is some(was) {
      squares += (now - was).powi(2)
    }
  }

  // They move by less than half a standard deviation, on average.
  expect (squares / 149.0).sqrt() < 0.5
}

test "a long run of equal widths doesn't flatten the rest" {
  tree = wood.tree(1, 1800, 60)
  alone = of_widths(tree)
  after_run = copy of_widths(List.filled(200, tree[0]) + tree)[200..]
  is_wide = [alone, after_run].map(values => values.map(it => it is some(value) and value > 0.0))
  expect List.filled_by(60, at => at).count(at => is_wide[0][at] == is_wide[1][at]) >= 54
}
