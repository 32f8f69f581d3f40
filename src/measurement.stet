// Widths that a technician reported, and what scoring them found.
import server/store
import ./breaks { Break }
import ./dating { Proposal, Reason }
import ./reference { Reference }
import ./rings { Stretch, Width, Widths, Year }

// `by` is the member who measured the whole sample, and `reexamined` says of each ring whether
// someone else has since.
pub data Measurement { by: Text, widths: Widths, reexamined: List<Bool> }
  where reexamined.size == widths.size

pub fn Measurement.new(by: Str, widths: Widths) -> Measurement {
  Measurement { by, widths, reexamined: List.filled(widths.size, false) }
}

// Puts a second technician's rings in place of a stretch. There may be more or fewer of them.
// Returns none if the result wouldn't be a valid series.
pub fn Measurement.corrected(self, stretch: Stretch, rings: [Width?]) -> Measurement? {
  require stretch.end <= @widths.size
  claim if result is some(new) {
    new.by == @by and new.widths == @widths[..stretch.start] + rings + @widths[stretch.end..]
  }

  Measurement {
    by: @by,
    widths: try Widths.of(@widths[..stretch.start] + rings + @widths[stretch.end..]),
    reexamined: @reexamined[..stretch.start]
      + List.filled(rings.size, true)
      + @reexamined[stretch.end..],
  }
}

// A stretch goes back only if most of it is new. So each round leaves fewer rings that haven't been
// reexamined, and a sample can't circulate forever.
fn Measurement.needs_second_look(self, stretch: Stretch) -> Bool {
  rings = @reexamined[stretch.start..stretch.end]
  rings.count(is_done => is_done) * 2 < rings.size
}

pub type Finding = reexamine(Break) | undated(Reason) | proposed(Proposal)

// Only `new` can make one, so a finding can't be attached to widths that didn't earn it.
pub type Scored {
  pub readonly measurement: Measurement,
  pub readonly finding: Finding,
  pub readonly reference_version: Int,
}

pub Scored is store.Row, Equal

pub fn Scored.new(
  sample: Str,
  measurement: Measurement,
  reference: Reference,
  reference_version: Int,
  this_year: Year,
) -> Scored {
  proved require every source in reference.samples { source != sample }
  claim result.measurement == measurement
  claim if result.finding is :proposed(proposal) {
    proposal.series.widths == measurement.widths
      and proposal.ranking.best.score >= 600
      and dating.assess(sample, measurement.widths, reference, this_year).verdict
        == :dated(proposal)
  }

  finding: Finding = match dating.assess(sample, measurement.widths, reference, this_year).verdict {
    :dated(proposal) => :proposed(proposal)
    :undated(reason) => :undated(reason)
    :broken(found) => match found.first_where(it => measurement.needs_second_look(it.stretch)) {
      some(next) => :reexamine(next)
      none => :undated(:unresolved_break)
    }
  }

  Scored { measurement, finding, reference_version }
}
