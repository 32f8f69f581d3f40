import ./wood

test "a pattern doesn't depend on the tree's size" {
  small = wood.tree(1, 1800, 80)
  large = of_widths(small.map(width => width.map(it => Width(it * 3))))
  for at, value in of_widths(small) {
    expect value is some(a) and large[at] is some(b) and (a - b).abs() < 1e-9
  }
}

test "equal widths have no pattern" {
  expect of_widths(List.filled(60, some(Width(1_234)))).all(value => value == some(0.0))
}

test "every measured ring gets a number, and no missing ring does" (widths: List<Width?>) {
  values = of_widths(widths)
  expect values.map(it => it is none) == widths.map(it => it is none)
  expect values.filter_map(it => it).all(value => value.abs() <= 3.0)
}
