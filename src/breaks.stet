// Finds the rings at which the best alignment jumps. Windows say which alignments are worth
// considering, but are too coarse to place a jump, so this follows those alignments ring by ring.
//
// Evidence is a log-likelihood: how much better an alignment explains a ring than chance does.
import ./reference { Reference }
import ./rings { Stretch }

// The correlation that's expected between a sample and the reference, where they're aligned.
const correlation = 0.6

// The evidence that a jump has to gain. Less would send sound samples back, and more would overlook
// a missing ring that's further from the sample's ends.
const jump_cost = 6.0

// The evidence for each ring that follows no alignment. Being below 0, it lets a faint match stand.
const unmatched_evidence = -0.1

// A stretch includes each place for the jump whose evidence is this close to the best place's.
const doubt = 5.0

// It also includes this many rings on each side, since a miscounted ring distorts its neighbors.
const spare_rings = 2

// The year of the sample's first ring, or none for rings that match nowhere.
pub type Alignment = Int?

// Consecutive rings that follow one alignment.
pub data Run { rings: Stretch, alignment: Alignment }

// `likeliest` is the first ring after the jump, as well as that can be told. `before` and `after`
// are the alignments on each side of the stretch.
pub data Break { stretch: Stretch, likeliest: Size, before: Alignment, after: Alignment }

// How many rings the stretch seems to lack. It's negative if it has too many.
pub fn Break.rings_missing(self) -> Int? { (try @after) - (try @before) }

fn evidence(pattern: [F64?], reference: Reference, alignment: Alignment, ring: Int) -> F64 {
  x = pattern[ring] else return 0.0
  first_year = alignment else return unmatched_evidence
  y = reference.in_year(first_year + ring) else return 0.0
  unexplained = 1.0 - correlation * correlation
  0.5 * (x * x - (x - correlation * y).powi(2) / unexplained - unexplained.ln())
}

// The best way found to reach a ring on this alignment, which it has followed from ring `since`.
data Path { alignment: Alignment, since: Size = 0, total: F64 = 0.0 }

// Splits the rings into the runs that have the most evidence in all, by Viterbi's algorithm. Each
// run follows one of `first_years`, or none.
pub fn trace(pattern: [F64?], reference: Reference, first_years: [Int]) -> List<Run> {
  claim are_end_to_end(result, pattern.size)

  var paths = first_years.map(year => Path { alignment: year })
  paths.push(Path { alignment: none })

  var best_at = List<Path>()
  for ring in 0..pattern.size {
    // So each run has a ring, and the walk back below reaches the pith.
    invariant every path in paths { path.since <= ring }

    for edit path in paths {
      if best_at.last() is some(best) and best.total - jump_cost > path.total {
        path.since = ring
        path.total = best.total - jump_cost
      }

      path.total += evidence(pattern, reference, path.alignment, ring)
    }

    best_at.push(paths.max_by(path => path.total) else panic("there's always the unmatched path"))
  }

  var runs = List<Run>(), end = pattern.size
  while end > 0 {
    invariant end == if runs.is_empty() { pattern.size } else { runs[runs.size - 1].rings.start }
    invariant runs.is_empty() or runs[0].rings.end == pattern.size
    invariant every at in 1..runs.size { runs[at].rings.end == runs[at - 1].rings.start }

    Path { alignment, since, .. } = best_at[end - 1]
    runs.push(Run { rings: Stretch { start: since, end }, alignment })
    end = since
  }

  runs.reversed()
}

// Each ring is in exactly one run, and the runs are in order.
pub spec fn are_end_to_end(runs: [Run], ring_count: Int) -> Bool {
  if runs.is_empty() { return ring_count == 0 }
  runs[0].rings.start == 0
    and runs[runs.size - 1].rings.end == ring_count
    and (every run in runs { run.rings.end <= ring_count })
    and every at in 1..runs.size { runs[at].rings.start == runs[at - 1].rings.end }
}

// Returns a break for each jump between runs, from the pith outward. Those that touch are joined.
pub fn between(runs: [Run], pattern: [F64?], reference: Reference) -> List<Break> {
  proved require are_end_to_end(runs, pattern.size)
  claim every it in result { it.stretch.end <= pattern.size }

  // The rings on both sides of every jump are in a stretch.
  claim every at in 1..runs.size { result.any(it => it.surrounds(runs[at].rings.start)) }

  var found = List<Break>()
  for at in 1..runs.size {
    invariant every done in 1..at { found.any(it => it.surrounds(runs[done].rings.start)) }

    (earlier, later) = (runs[at - 1], runs[at])
    jump = later.rings.start
    back = rings_in_doubt(earlier, later, pattern, reference)
    on = rings_in_doubt(later, earlier, pattern, reference)
    start = max(jump - back - spare_rings, 0)
    end = min(jump + on + spare_rings, pattern.size)

    if edit found.last() is some(previous) and start <= previous.stretch.end {
      previous.stretch = Stretch {
        start: min(previous.stretch.start, start),
        end: max(previous.stretch.end, end),
      }

      previous.after = later.alignment
    } else {
      found.push(Break {
        stretch: Stretch { start, end },
        likeliest: jump,
        before: earlier.alignment,
        after: later.alignment,
      })
    }
  }

  found
}

pub spec fn Break.surrounds(self, jump: Int) -> Bool { @stretch.start < jump < @stretch.end }

// How far into `run` its jump to or from `neighbor` might really be.
fn rings_in_doubt(run: Run, neighbor: Run, pattern: [F64?], reference: Reference) -> Int {
  claim result >= 0

  Stretch { start, end } = run.rings
  if run.alignment is none { return end - start }

  var lost = 0.0, furthest = 0
  for step in 0..end - start {
    ring = if neighbor.rings.start < start { start + step } else { end - 1 - step }
    lost += evidence(pattern, reference, run.alignment, ring)
      - evidence(pattern, reference, neighbor.alignment, ring)
    if lost <= doubt { furthest = step + 1 }
  }

  furthest
}
