import ./rings { Years }
import ./wood

fn verdict_on(widths: Widths, reference: Reference) -> Verdict {
  assess("new", widths, reference, 2027).verdict
}

fn Verdict.first_year(self) -> Int? {
  if self is :dated(proposal) { Int(proposal.series.first_year) } else { none }
}

test "a sound series is dated, with or without a marked missing ring" {
  var widths = wood.tree(1, 1600, 150)
  if each(false, true) { widths[70] = none }
  expect verdict_on(widths, wood.forest(1500, 400)).first_year() == 1600
}

test "a series is broken by an overlooked ring, or by many at once" {
  count = each(1, 3, 25)
  widths = wood.overlooking(wood.tree(1, 1600, 220), 100, count)
  :broken([found]) = verdict_on(widths, wood.forest(1500, 400)) else panic("not one break")
  expect found.rings_missing() == count and found.stretch.start < 100 < found.stretch.end
}

test "a tree from elsewhere, and one with equal widths, are weak" {
  widths: Widths =
    each(wood.tree(1, 1600, 150, signal: 0.0), List.filled(150, some(rings.Width(900))))
  expect verdict_on(widths, wood.forest(1500, 400)) == :undated(:weak)
}

test "a pattern that the reference has twice is nearly tied" {
  reference = Reference([
    wood.source("true", 1600, wood.tree(2, 1600, 150)),
    wood.source("lookalike", 1200, wood.tree(3, 1600, 150)),
  ])

  expect verdict_on(wood.tree(1, 1600, 150), reference) == :undated(:nearly_tied)
}

test "a short series, or an empty reference, has too little overlap" {
  expect verdict_on(wood.tree(1, 1600, 39), wood.forest(1500, 400)) == :undated(:too_little_overlap)
  expect verdict_on(wood.tree(1, 1600, 150), Reference([])) == :undated(:too_little_overlap)
}

test "no ring is dated to the future" {
  reference = wood.forest(1800, 220)
  expect verdict_on(wood.tree(1, 1900, 128), reference).first_year() == 1900
  expect verdict_on(wood.tree(1, 1900, 129), reference) == :undated(:impossible_years)
}

test "a date needs a t-value of 6, and a runner-up under 80% of it" {
  (best, next, expected) =
    each((600, 479, true), (599, 0, false), (600, 480, false), (900, 900, false))
  fits = [
    Fit { first_year: 7, score: i32(best), overlap: 50 },
    Fit { first_year: 8, score: i32(next), overlap: 50 },
  ]

  expect (judge([900], fits, 7, 2027) is :dated(_)) == expected
}

// How some trees fared. `found` have their mistake inside a break, and `astray` have a break that's
// somewhere else.
data Tally {
  right: Int = 0,
  wrong: Int = 0,
  found: Int = 0,
  astray: Int = 0,
  undated: Int = 0,
  rings_sent: Int = 0,
}

type Mistake = overlooked | counted_twice

// Assesses many trees against 2,000 years. Each has the mistake if `slip` gives its place.
fn tally(
  trees: Int,
  ring_count: Int,
  signal: F64,
  slip: Int? = none,
  mistake: Mistake = :overlooked,
) -> Tally {
  reference = wood.forest(0, 2_000)
  var total = Tally {}
  for seed in 0..trees {
    first_year = seed * 37 % (2_000 - ring_count)
    var widths = wood.tree(seed, first_year, ring_count, signal)
    if slip is some(at) {
      widths = match mistake {
        :overlooked => wood.overlooking(widths, at)
        :counted_twice => wood.splitting(widths, at)
      }
    }

    match verdict_on(widths, reference) {
      :dated(proposal) => {
        is_right = signal > 0.0 and slip is none and proposal.series.first_year == first_year
        if is_right { total.right += 1 } else { total.wrong += 1 }
      }
      :broken(found) => {
        if slip is some(at) and found.any(it => it.stretch.start < at < it.stretch.end) {
          total.found += 1
          total.rings_sent += found.sum(it => it.stretch.end - it.stretch.start)
        } else {
          total.astray += 1
        }
      }
      :undated(_) => total.undated += 1
    }
  }

  total
}

// These are rates, since chance can defeat any method. A signal of 0.4 is a correlation of about
// 0.6 with the reference.
test "of 100 sound trees, nearly all are dated and none wrongly" {
  total = tally(100, 150, 0.4)
  expect total.right >= 95 and total.wrong == 0
}

test "of 100 unrelated trees, none is dated and few are sent back" {
  total = tally(100, 150, 0.0)
  expect total.wrong == 0 and total.astray <= 3
}

test "of 100 trees that lack a middle ring, none is dated, and most get a short stretch around it" {
  total = tally(100, 150, 0.4, slip: 75)
  expect total.wrong == 0 and total.found >= 80 and total.astray <= 2
  expect total.rings_sent <= 30 * total.found
}

// Any change for the worse fails here. After one for the better, update README.md's table too.
test "1,000 trees of each kind fare no worse than README.md's table says" {
  set_time_limit(120s)
  (ring_count, signal, listed) = each(
    (150, 0.4, Tally { right: 979, astray: 17 }),
    (150, 0.0, Tally { astray: 13 }),
    (60, 0.0, Tally { wrong: 1, astray: 7 }),
  )

  total = tally(1_000, ring_count, signal)
  expect total.right >= listed.right and total.wrong <= listed.wrong
  expect total.astray <= listed.astray
}

test "a mistake is caught as often as README.md's table says, even near the pith or the bark" {
  set_time_limit(120s)
  (mistake, at, listed): (Mistake, Int, Tally) = each(
    (:overlooked, 75, Tally { wrong: 0, found: 838, astray: 3 }),
    (:overlooked, 30, Tally { wrong: 30, found: 910, astray: 10 }),
    (:overlooked, 119, Tally { wrong: 27, found: 907, astray: 11 }),
    (:overlooked, 10, Tally { wrong: 474, found: 485, astray: 12 }),
    (:overlooked, 139, Tally { wrong: 470, found: 499, astray: 10 }),
    (:counted_twice, 75, Tally { wrong: 0, found: 790, astray: 7 }),
    (:counted_twice, 10, Tally { wrong: 287, found: 637, astray: 43 }),
    (:counted_twice, 139, Tally { wrong: 303, found: 656, astray: 6 }),
  )

  total = tally(1_000, 150, 0.4, slip: at, mistake: mistake)
  expect total.wrong <= listed.wrong and total.found >= listed.found
  expect total.astray <= listed.astray

  // Sending back most of the sample would find every mistake.
  expect total.rings_sent <= 28 * total.found
}

test "among millions of positions, a window that matches by chance sends nothing back" {
  set_time_limit(120s)
  reference = Reference([-15_000, -10_000, -5_000].map(first_year => {
    wood.source("from {first_year}", Year(first_year), wood.tree(-first_year, first_year, 5_000))
  }))

  seed = each(0..4)
  expect verdict_on(wood.tree(seed, -9_000, 3_000, signal: 0.0), reference) == :undated(:weak)

  // Most of this one's rings are older than the reference, so nothing there holds them in place.
  expect verdict_on(wood.tree(seed, -17_800, 3_000), reference).first_year() == -17_800
}

// One tree of the years 1000 to 1399, and `depth` others that all cover `deep`. The trees have only
// as much in common as the samples do with them.
fn uneven_forest(depth: Int, deep: Years) -> Reference {
  alone = wood.source("alone", 1000, wood.tree(800_000, 1000, 400, signal: 0.4))
  Reference(
    [alone] + List.filled_by(depth, n => {
      widths = wood.tree(900_000 + n, deep.first, deep.last - deep.first + 1, signal: 0.4)
      wood.source("deep {n}", deep.first, widths)
    })
  )
}

test "wherever sound series deepen the reference, sound and faulty samples both fare better" {
  set_time_limit(120s)
  deep = each(
    Years { first: 1200, last: 1999 },
    Years { first: 400, last: 1199 },
    Years { first: 1150, last: 1249 },
  )

  references = [uneven_forest(0, deep), uneven_forest(each(4, 40), deep)]
  sound = List.filled_by(100, seed => wood.tree(seed, 1075, 250, signal: 0.4))
  sent_back = references.map(it => sound.count(tree => verdict_on(tree, it) is :broken(_)))
  expect sent_back[1] < sent_back[0]
  dated = references.map(it => sound.count(tree => verdict_on(tree, it).first_year() == 1075))
  expect dated[1] > dated[0]

  // The mistake is in a year that stays thin for some of these, and becomes deep for the others.
  caught = references.map(reference => sound.count(tree => {
    verdict_on(wood.overlooking(tree, 90), reference) is :broken(found)
      and found.any(it => it.stretch.start < 90 < it.stretch.end)
  }))

  expect caught[1] > caught[0]
}
