// Widths that a technician reported, and what scoring them found.
import server/store
import ./breaks { Break }
import ./dating { Proposal, Reason }
import ./reference { Reference }
import ./rings { Widths, Year }

// `by` is the member who measured the whole sample.
pub data Measurement { by: Text, widths: Widths }

pub type Finding = reexamine(Break) | undated(Reason) | proposed(Proposal)

// Only `new` can make one, so a finding can't be attached to widths that didn't earn it.
pub type Scored { pub readonly measurement: Measurement, pub readonly finding: Finding }
pub Scored is store.Row, Equal

pub fn Scored.new(
  sample: Str,
  measurement: Measurement,
  reference: Reference,
  this_year: Year,
) -> Scored {
  proved require every source in reference.samples { source != sample }
  claim result.measurement == measurement
  claim if result.finding is :proposed(proposal) {
    proposal.series.widths == measurement.widths and proposal.ranking.best.score >= 600
  }

  finding: Finding = match dating.assess(sample, measurement.widths, reference, this_year).verdict {
    :dated(proposal) => :proposed(proposal)
    :undated(reason) => :undated(reason)
    :broken(found) => :reexamine(found[0])
  }

  Scored { measurement, finding }
}
