import ./wood

test "a reference has a value for just the years that have a measured ring" {
  reference = Reference([
    wood.source("late", 4, [500, none, 700]),
    wood.source("early", -1, [900, none, 300]),
    wood.source("filler", 0, [400]),
  ])

  expect List.filled_by(12, at => at - 3).filter(year => reference.in_year(year) is not none)
    == [-1, 0, 1, 4, 6]
}

test "opposite trees cancel out, and alike ones don't" {
  up = wood.source("up", 1, [200, 800])
  expect Reference([up, wood.source("down", 1, [800, 200])]).in_year(1) is some(mean)
    and mean.abs() < 1e-6
  expect Reference([up, wood.source("also up", 1, [300, 900])]).in_year(1) is some(low)
    and low < -1.0
}

expect Reference([]).in_year(0) is none
