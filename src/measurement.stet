// Widths that a technician reported, and what scoring them found.
import server/store
import ./breaks { Break }
import ./dating { Proposal, Reason }
import ./reference { Reference }
import ./rings { Stretch, Width, Widths, Year, Years }

// `by` is the member who measured the whole sample, and `reexamined` says of each ring whether
// someone else has since.
pub data Measurement { by: Text, widths: Widths, reexamined: List<Bool> }
  where reexamined.size == widths.size

pub fn Measurement.new(by: Str, widths: Widths) -> Measurement {
  claim result.by == by and result.widths == widths and result.seen_once() == widths.size

  Measurement { by, widths, reexamined: List.filled(widths.size, false) }
}

// How many rings only the first technician has seen.
pub fn Measurement.seen_once(self) -> Int { @reexamined.count(is_done => not is_done) }

// Puts a second technician's rings in place of a stretch. There may be more or fewer of them.
// Returns none if the result wouldn't be a valid series.
pub fn Measurement.corrected(self, stretch: Stretch, rings: [Width?]) -> Measurement? {
  require stretch.end <= @widths.size
  claim if result is some(new) {
    new.by == @by and new.widths == @widths[..stretch.start] + rings + @widths[stretch.end..]
  }

  // The new rings are marked as reexamined, and every other mark stays with its ring.
  claim if result is some(new) {
    end = stretch.start + rings.size
    new.reexamined[..stretch.start] == @reexamined[..stretch.start]
      and (every at in stretch.start..end { new.reexamined[at] })
      and new.reexamined[end..] == @reexamined[stretch.end..]
  }

  // So a sample can't circulate forever: each round leaves fewer rings that could be sent back.
  claim if result is some(new) and @is_mostly_seen_once(stretch) { new.seen_once() < @seen_once() }

  claim {
    spliced = @widths[..stretch.start] + rings + @widths[stretch.end..]
    (result is not none)
      == (1 <= spliced.size <= 5_000
        and spliced[0] is not none
        and spliced[spliced.size - 1] is not none)
  }

  Measurement {
    by: @by,
    widths: try Widths.of(@widths[..stretch.start] + rings + @widths[stretch.end..]),
    reexamined: @reexamined[..stretch.start]
      + List.filled(rings.size, true)
      + @reexamined[stretch.end..],
  }
}

// A stretch goes back only if most of it is new.
fn Measurement.needs_second_look(self, stretch: Stretch) -> Bool {
  require stretch.end <= @widths.size
  claim result == @is_mostly_seen_once(stretch)

  rings = @reexamined[stretch.start..stretch.end]
  rings.count(is_done => is_done) * 2 < rings.size
}

pub spec fn Measurement.is_mostly_seen_once(self, stretch: Stretch) -> Bool {
  stretch.end <= @reexamined.size
    and @reexamined[stretch.start..stretch.end].count(is_done => not is_done) * 2
      > stretch.end - stretch.start
}

// Rings that the lead sent back. `years` are those that were proposed, if any were.
pub data Doubt { stretch: Stretch, requested_by: Text, years: Years? }

pub type Finding = reexamine(Break) | undated(Reason) | proposed(Proposal) | doubted(Doubt)

// The rings that are waiting for a second technician, whoever asked for that.
pub fn Finding.sent_back(self) -> Stretch? {
  match self {
    :reexamine(found) => found.stretch
    :doubted(doubt) => doubt.stretch
    :undated(_) | :proposed(_) => none
  }
}

// Only this module can make one, so a finding can't be attached to widths that didn't earn it.
pub type Scored {
  pub readonly measurement: Measurement,
  pub readonly finding: Finding,
  pub readonly reference_version: Int,
}
  claim if @finding is :reexamine(found) { @measurement.is_mostly_seen_once(found.stretch) }
  claim if @finding is :doubted(doubt) { @measurement.is_mostly_seen_once(doubt.stretch) }
  claim if @finding is :proposed(proposal) { proposal.series.widths == @measurement.widths }

pub Scored is store.Row, Equal

pub fn Scored.new(
  sample: Str,
  measurement: Measurement,
  reference: Reference,
  reference_version: Int,
  this_year: Year,
) -> Scored {
  proved require every source in reference.sources { source.sample != sample }
  claim result.measurement == measurement and result.reference_version == reference_version
  claim if result.finding is :proposed(proposal) {
    proposal.series.widths == measurement.widths
      and proposal.ranking.best.score >= 600
      and dating.assess(sample, measurement.widths, reference, this_year).verdict
        == :dated(proposal)
  }

  // Dates are always proposed, and a jump is always sent back unless it has had its second look.
  claim match dating.assess(sample, measurement.widths, reference, this_year).verdict {
    :dated(proposal) => result.finding == :proposed(proposal)
    :undated(reason) => result.finding == :undated(reason)
    :broken(found) => if result.finding is :reexamine(next) {
      found.has(next)
    } else {
      result.finding == :undated(:unresolved_break)
        and every it in found { not measurement.is_mostly_seen_once(it.stretch) }
    }
  }

  finding: Finding = match dating.assess(sample, measurement.widths, reference, this_year).verdict {
    :dated(proposal) => :proposed(proposal)
    :undated(reason) => :undated(reason)
    :broken(found) => match found.first_where(it => measurement.needs_second_look(it.stretch)) {
      some(next) => :reexamine(next)
      none => :undated(:unresolved_break)
    }
  }

  Scored { measurement, finding, reference_version }
}

// Stands in for a score until the reference moves on from this version, and the widths are scored.
pub fn Scored.awaited(measurement: Measurement, reference_version: Int) -> Scored {
  Scored { measurement, finding: :undated(:awaiting_score), reference_version }
}

// Sends these rings back for the lead. Returns none if half of them or more have been reexamined.
pub fn Scored.doubted(self, stretch: Stretch, lead: Str) -> Scored? {
  require stretch.end <= @measurement.widths.size
  claim (result is not none) == @measurement.is_mostly_seen_once(stretch)
  claim if result is some(new) {
    new.measurement == @measurement
      and new.finding is :doubted(doubt)
      and doubt.stretch == stretch
      and doubt.requested_by == lead
      and doubt.years == if @finding is :proposed(it) { some(it.series.years()) } else { none }
  }

  if not @measurement.needs_second_look(stretch) { return none }
  years: Years? = if @finding is :proposed(proposal) { proposal.series.years() } else { none }
  Scored { ..self, finding: :doubted(Doubt { stretch, requested_by: lead, years }) }
}
