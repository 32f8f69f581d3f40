// Decides what a series' match with the reference amounts to.
import ./alignment { Fit, Ranking }
import ./breaks { Break, Run }
import ./copies
import ./pattern
import ./reference { Reference }
import ./rings { Series, Stretch, Widths, Year }

// Scores are t-values in hundredths.
const min_score_to_date = 600

// Rings between two mistakes may be too few for a window of their own, so alignments this many
// years from a window's are followed too.
const drift = 3

pub type Reason =
  | too_little_overlap
  | weak
  | nearly_tied
  | impossible_years
  | unresolved_break
  | awaiting_score
  | duplicate(original: Text)

pub data Proposal { series: Series, ranking: Ranking }

pub type Verdict = dated(Proposal) | broken(List<Break>) | undated(Reason)

// `ranking` is none if the window overlaps the reference nowhere.
pub data Window { rings: Stretch, ranking: Ranking? }

pub data Report { verdict: Verdict, whole: Ranking?, windows: List<Window> }

pub fn assess(sample: Str, widths: Widths, reference: Reference, this_year: Year) -> Report {
  proved require every source in reference.sources { source.sample != sample }
  claim if result.verdict is :dated(proposal) {
    proposal.series.widths == widths
      and proposal.series.first_year == proposal.ranking.best.first_year
  }

  // Dates come from a strong fit, and no other position of the whole series comes close to it.
  claim if result.verdict is :dated(proposal) {
    all_fits =
      alignment.slide(pattern.of_widths(widths), Stretch { start: 0, end: widths.size }, reference)
    all_fits.has(proposal.ranking.best)
      and stands_out(proposal.ranking.best, all_fits)
      and proposal.ranking.best.overlap >= 40
  }

  // A series that's seen to jump gets no dates: they need all its rings to follow the one
  // alignment.
  claim if result.verdict is :dated(proposal) {
    trace_rings(pattern.of_widths(widths), reference, result.whole, result.windows) is [run]
      and run.rings == Stretch { start: 0, end: widths.size }
      and run.alignment == some(proposal.series.first_year)
  }

  // A copy is undated whatever else is true of it, and nothing else is called one.
  claim match copies.original(widths, reference.sources) {
    some(original) => result.verdict == :undated(:duplicate(original))
    none => result.verdict is not :undated(:duplicate(_))
  }

  // Any other that jumps is broken, with a stretch around each jump.
  claim {
    runs = trace_rings(pattern.of_widths(widths), reference, result.whole, result.windows)
    if result.verdict is :broken(found) {
      runs.size > 1
        and (every at in 1..runs.size { found.any(it => it.surrounds(runs[at].rings.start)) })
        and every it in found { it.stretch.end <= widths.size }
    } else {
      runs.size == 1 or result.verdict is :undated(:duplicate(_))
    }
  }

  // The search for a jump is given the true ranking of the whole series, and of every window.
  claim result.whole == alignment.rank(
    alignment.slide(pattern.of_widths(widths), Stretch { start: 0, end: widths.size }, reference)
  )

  claim result.windows.map(it => it.rings) == alignment.windows(widths.size)
  claim every window in result.windows {
    window.ranking
      == alignment.rank(alignment.slide(pattern.of_widths(widths), window.rings, reference))
  }

  values = pattern.of_widths(widths)
  fits = alignment.slide(values, Stretch { start: 0, end: widths.size }, reference)
  whole = alignment.rank(fits)
  windows = alignment.windows(widths.size).map(rings => {
    Window { rings, ranking: alignment.rank(alignment.slide(values, rings, reference)) }
  })

  runs = trace_rings(values, reference, whole, windows)
  verdict = if copies.original(widths, reference.sources) is some(original) {
    Verdict.undated(:duplicate(original))
  } else if runs.size > 1 {
    Verdict.broken(breaks.between(runs, values, reference))
  } else {
    judge(widths, fits, runs[0].alignment, this_year)
  }

  Report { verdict, whole, windows }
}

// Follows the rings along each alignment that the windows or the whole series suggest.
fn trace_rings(
  values: [F64?],
  reference: Reference,
  whole: Ranking?,
  windows: [Window],
) -> List<Run> {
  positions_tried = (windows.size + 1) * (reference.pattern.size + values.size)
  breaks.trace(values, reference, worth_following(whole, windows, beyond_chance(positions_tried)))
}

// The more positions are tried, the better the best accidental match is. Unrelated wood reaches
// this score about once in a hundred samples: a t-value of 5.3 for 10,000 positions, and 6.7 for a
// million.
fn beyond_chance(positions_tried: Int) -> F64 { 250.0 + 70.0 * F64(positions_tried).log10() }

fn worth_following(whole: Ranking?, windows: [Window], min_window_score: F64) -> List<Int> {
  // No window's strong and clear match is ignored.
  claim every window in windows {
    if window.ranking is some(it)
        and F64(it.best.score) >= min_window_score
        and not it.is_nearly_tied() {
      result.has(it.best.first_year)
    }
  }

  var strong =
    windows.filter_map(it => it.ranking).filter(it => F64(it.best.score) >= min_window_score)
  if whole is some(ranking) and ranking.best.score >= min_score_to_date { strong.push(ranking) }

  prove every window in windows {
    if window.ranking is some(it) and F64(it.best.score) >= min_window_score { strong.has(it) }
  }

  var first_years = Set<Int>()
  for done, ranking in strong {
    invariant every it in strong[..done] {
      it.is_nearly_tied() or first_years.has(it.best.first_year)
    }

    if ranking.is_nearly_tied() { continue }
    spec earlier = first_years
    for shift in -drift..drift + 1 {
      invariant every year in earlier { first_years.has(year) }
      invariant shift <= 0 or first_years.has(ranking.best.first_year)

      first_years.add(ranking.best.first_year + shift)
    }
  }

  prove every it in strong {
    it.is_nearly_tied() or first_years.keys().has(it.best.first_year)
  }

  first_years.keys()
}

// The verdict on a series with no jump. `fits` are the whole series', and `traced` is the alignment
// that its rings follow.
fn judge(widths: Widths, fits: [Fit], traced: breaks.Alignment, this_year: Year) -> Verdict {
  // Only a fit that deserves it gives the dates, and one that does is never turned down.
  claim if result is :dated(proposal) {
    fits.has(proposal.ranking.best)
      and proposal.series.first_year == proposal.ranking.best.first_year
      and deserves_date(proposal.ranking.best, fits, widths.size, traced, this_year)
  }

  claim every fit in fits {
    if deserves_date(fit, fits, widths.size, traced, this_year) { result is :dated(_) }
  }

  ranking = alignment.rank(fits) else return :undated(:too_little_overlap)
  if ranking.best.score < min_score_to_date { return :undated(:weak) }
  if ranking.is_nearly_tied() { return :undated(:nearly_tied) }
  if traced is none { return :undated(:weak) }
  if traced != some(ranking.best.first_year) { return :undated(:nearly_tied) }

  series =
    Series.dated(ranking.best.first_year, widths, this_year) else return :undated(:impossible_years)
  :dated(Proposal { series, ranking })
}

// The fit is strong, has no close rival, is the one that the rings follow, and gives possible
// years.
spec fn deserves_date(
  fit: Fit,
  fits: [Fit],
  ring_count: Int,
  traced: Int?,
  this_year: Int,
) -> Bool {
  stands_out(fit, fits)
    and traced == some(fit.first_year)
    and -20_000 <= fit.first_year
    and fit.first_year + ring_count - 1 <= this_year
}

spec fn stands_out(fit: Fit, fits: [Fit]) -> Bool {
  fit.score >= 600 and every other in fits { other == fit or other.score * 5 < fit.score * 4 }
}
