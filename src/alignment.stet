// Slides windows of a sample's pattern along the reference, and ranks the places where they fit.
import ./reference { Reference }
import ./rings { Stretch }

// A shorter overlap matches by chance too often to be worth scoring.
pub const min_overlap = 40

// Short windows fit between two mistakes, and long ones pick up a fainter signal.
const window_sizes = [50, 100]

// One alignment of a window. `first_year` is the year that it gives the sample's first ring, even
// if the window begins later, so windows that agree have the same one. `score` is the t-value of
// the correlation in hundredths, and `overlap` is the number of rings that it compares.
pub data Fit { first_year: Int, score: i32, overlap: Int }

pub data Ranking { best: Fit, runner_up: Fit? }

// Each window overlaps the next by at least half, and the last of each size ends at the bark.
pub fn windows(ring_count: Size) -> List<Stretch> {
  var found = List<Stretch>()
  for size in window_sizes {
    if size >= ring_count { continue }
    for start in 0..ring_count - size by size / 2 {
      found.push(Stretch { start, end: start + size })
    }

    found.push(Stretch { start: ring_count - size, end: ring_count })
  }

  found
}

// Scores the window at every position where it overlaps the reference enough.
pub fn slide(pattern: [F64?], window: Stretch, reference: Reference) -> List<Fit> {
  claim every fit in result { fit.overlap >= 40 }

  var fits = List<Fit>()
  for offset in min_overlap - window.end..=reference.pattern.size - window.start - min_overlap {
    // Ring 0 lies on the reference's year number `offset`.
    start = max(window.start, -offset)
    end = min(window.end, reference.pattern.size - offset)
    sums = Sums.of(pattern[start..end], reference.pattern[start + offset..end + offset])
    if sums.count >= min_overlap {
      fits.push(Fit {
        first_year: reference.first_year + offset,
        score: sums.score(),
        overlap: sums.count,
      })
    }
  }

  fits
}

// What a correlation needs to know about the pairs in which both values are known.
data Sums {
  count: Int = 0,
  x: F64 = 0.0,
  y: F64 = 0.0,
  xx: F64 = 0.0,
  yy: F64 = 0.0,
  xy: F64 = 0.0,
}

fn Sums.of(xs: [F64?], ys: [F64?]) -> Sums {
  require xs.size == ys.size

  var sums = Sums {}
  for at in 0..xs.size {
    x = xs[at] else continue
    y = ys[at] else continue
    sums.count += 1
    sums.x += x
    sums.y += y
    sums.xx += x * x
    sums.yy += y * y
    sums.xy += x * y
  }

  sums
}

fn Sums.score(self) -> i32 {
  n = F64(@count)
  (spread_x, spread_y) = (@xx - @x * @x / n, @yy - @y * @y / n)
  if spread_x < 1e-9 or spread_y < 1e-9 { return 0 }  // A flat pattern resembles nothing.

  // A perfect correlation has an infinite t-value, so it's scored as a nearly perfect one.
  r = ((@xy - @x * @y / n) / (spread_x * spread_y).sqrt()).clamp(-0.999, 0.999)
  t = r * ((n - 2.0) / (1.0 - r * r)).sqrt()
  i32((100.0 * t).floor().to_int() else panic("a t-value is finite"))
}

pub fn rank(fits: [Fit]) -> Ranking? {
  claim (result is none) == fits.is_empty()
  claim if result is some(ranking) {
    fits.has(ranking.best) and every fit in fits {
      fit.score <= ranking.best.score
        and (fit == ranking.best or (ranking.runner_up is some(next) and fit.score <= next.score))
    }
  }

  best = try fits.max_by(fit => fit.score)
  Ranking { best, runner_up: fits.filter(fit => fit != best).max_by(fit => fit.score) }
}

// Whether the runner-up has 80% of the best score or more.
pub fn Ranking.is_nearly_tied(self) -> Bool {
  @runner_up is some(next) and Int(next.score) * 5 >= Int(@best.score) * 4
}
