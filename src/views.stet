// What clients are shown of a sample. A field that doesn't apply to its status is left out.
import json { Json }
import ./alignment { Fit, Ranking }
import ./breaks { Break }
import ./dating { Reason, Report }
import ./measurement { Doubt, Scored }
import ./overhang { Extent }
import ./rings { Entry, Stretch, Width, Widths, Years }
import ./sample { Sample, Status }
import ./state { State }

pub data SampleView {
  id: Text,
  label: Text,
  status: Status,
  estimate: Years?,
  claimed_by: Text?,
  claimed_until: Moment?,
  measured_by: Text? = none,
  accepted_by: Text? = none,
  years: Years? = none,
  fit: RankingView? = none,
  unchecked: List<RunView>? = none,
  reason: Text? = none,
  duplicate_of: Text? = none,
  stretch: StretchView? = none,
  widths: Widths? = none,
  entries: List<Entry>? = none,
}

pub SampleView is Json

pub data FitView { first_year: Int, t: F64, overlap: Int }
pub data RankingView { best: FitView, runner_up: FitView? }

// Clients count rings from 1, at the pith.
pub data RunView { first_ring: Int, last_ring: Int }

pub fn of_run(run: Stretch) -> RunView { RunView { first_ring: run.start + 1, last_ring: run.end } }

pub data StretchView {
  first_ring: Int,
  last_ring: Int,
  likeliest_ring: Int? = none,
  rings_missing: Int? = none,
  requested_by: Text? = none,
  widths: List<Width?>,
}

table name_of(reason: Reason) -> Text {
  :too_little_overlap => "too_little_overlap"
  :weak               => "weak"
  :nearly_tied        => "nearly_tied"
  :impossible_years   => "impossible_years"
  :unresolved_break   => "unresolved_break"
  :awaiting_score     => "awaiting_score"
  :duplicate(_)       => "duplicate"
}

fn original_in(reason: Reason) -> Text? {
  if reason is :duplicate(id) { id } else { none }
}

fn of_fit(fit: Fit) -> FitView {
  FitView { first_year: fit.first_year, t: F64(fit.score) / 100.0, overlap: fit.overlap }
}

fn of_ranking(ranking: Ranking) -> RankingView {
  RankingView { best: of_fit(ranking.best), runner_up: ranking.runner_up.map(fit => of_fit(fit)) }
}

fn of_break(found: Break, widths: Widths) -> StretchView {
  claim result.is_of(found.stretch, widths)

  StretchView {
    first_ring: found.stretch.start + 1,
    last_ring: found.stretch.end,
    likeliest_ring: found.likeliest + 1,
    rings_missing: found.rings_missing(),
    widths: widths[found.stretch.start..found.stretch.end],
  }
}

fn of_doubt(doubt: Doubt, widths: Widths) -> StretchView {
  claim result.is_of(doubt.stretch, widths)

  StretchView {
    first_ring: doubt.stretch.start + 1,
    last_ring: doubt.stretch.end,
    requested_by: doubt.requested_by,
    widths: widths[doubt.stretch.start..doubt.stretch.end],
  }
}

spec fn StretchView.is_of(self, stretch: Stretch, widths: Widths) -> Bool {
  @first_ring == stretch.start + 1
    and @last_ring == stretch.end
    and stretch.end <= widths.size
    and @widths == widths[stretch.start..stretch.end]
}

// Only a proposed or accepted sample shows years, and they're its series'.
spec fn SampleView.has_years_of(self, sample: Sample) -> Bool {
  match sample.dated_series() {
    some(series) => @years is some(years)
      and years.first == series.first_year
      and years.last - years.first + 1 == series.widths.size
    none => @years is none and @fit is none
  }
}

spec fn SampleView.has_stretch_of(self, sample: Sample) -> Bool {
  if sample.stage is :measured(Scored { measurement, finding: :reexamine(found), .. }) {
    @stretch is some(shown) and shown.is_of(found.stretch, measurement.widths)
  } else if sample.stage is :measured(Scored { measurement, finding: :doubted(doubt), .. }) {
    @stretch is some(shown) and shown.is_of(doubt.stretch, measurement.widths)
  } else {
    @stretch is none
  }
}

// Everything but the whole series of widths.
pub fn summary(id: Str, sample: Sample, state: State) -> SampleView {
  claim result.has_years_of(sample) and result.has_stretch_of(sample)

  var known: Extent? = none
  summary_in_list(id, sample, state, edit known)
}

// Finding the reference's years reads every accepted series. So that's left until a proposal needs
// them, and they're kept in `known` for the rest of the list.
pub fn summary_in_list(id: Str, sample: Sample, state: State, edit known: Extent?) -> SampleView {
  claim result.has_years_of(sample) and result.has_stretch_of(sample)
  claim if sample.stage is :measured(Scored { measurement, finding: :proposed(proposal), .. }) {
    extent = (old known) else state.extent()
    known == some(extent)
      and result.unchecked
        == some(extent.unchecked(proposal.series, measurement.reexamined).map(run => of_run(run)))
  } else {
    known == old known and result.unchecked is none
  }

  var view = SampleView {
    id,
    label: sample.label,
    status: sample.status(),
    estimate: sample.estimate,
    claimed_by: sample.lease?.technician,
    claimed_until: sample.lease?.until,
  }

  match sample.stage {
    :unmeasured => {}
    :measured(scored) => {
      view.measured_by = scored.measurement.by
      match scored.finding {
        :reexamine(found) => view.stretch = of_break(found, scored.measurement.widths)
        :doubted(doubt) => view.stretch = of_doubt(doubt, scored.measurement.widths)
        :undated(reason) => {
          view.reason = name_of(reason)
          view.duplicate_of = original_in(reason)
        }
        :proposed(proposal) => {
          view.years = proposal.series.years()
          view.fit = of_ranking(proposal.ranking)
          extent = known.take() else state.extent()
          view.unchecked =
            extent.unchecked(proposal.series, scored.measurement.reexamined).map(run => of_run(run))
          known = extent
        }
      }
    }
    :accepted(acceptance) => {
      view.measured_by = acceptance.measured_by
      view.accepted_by = acceptance.accepted_by
      view.years = acceptance.series.years()
    }
  }

  view
}

pub fn detail(id: Str, sample: Sample, state: State) -> SampleView {
  claim identical(result, SampleView {
    ..summary(id, sample, state),
    widths: result.widths,
    entries: result.entries,
  })

  claim if sample.stage is :accepted(acceptance) {
    result.entries == some(acceptance.series.entries())
  } else {
    result.entries is none
  }

  var view = summary(id, sample, state)
  match sample.stage {
    :unmeasured => {}
    :measured(scored) => view.widths = scored.measurement.widths
    :accepted(acceptance) => view.entries = acceptance.series.entries()
  }

  view
}

pub type Outcome = dated | broken | undated
pub data WindowView { first_ring: Int, last_ring: Int, fit: RankingView? }

pub data ReportView {
  verdict: Outcome,
  reason: Text?,
  duplicate_of: Text?,
  breaks: List<StretchView>,
  whole: RankingView?,
  windows: List<WindowView>,
}

pub ReportView is Json

pub fn of_report(report: Report, widths: Widths) -> ReportView {
  (verdict, reason, breaks): (Outcome, Reason?, List<StretchView>) = match report.verdict {
    :dated(_) => (:dated, none, [])
    :broken(found) => (:broken, none, found.map(it => of_break(it, widths)))
    :undated(why) => (:undated, why, [])
  }

  windows = report.windows.map(window => WindowView {
    first_ring: window.rings.start + 1,
    last_ring: window.rings.end,
    fit: window.ranking.map(it => of_ranking(it)),
  })

  ReportView {
    verdict,
    reason: reason.map(it => name_of(it)),
    duplicate_of: if reason is some(it) { original_in(it) } else { none },
    breaks,
    whole: report.whole.map(it => of_ranking(it)),
    windows,
  }
}
