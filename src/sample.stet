// A piece of wood, and how far the lab has got with it.
import ./rings { Series, Years }

pub type Label = Text where 1 <= it.char_count() <= 80 and not it.is_blank()

// `estimate` is the lead scientist's guess at the years that the sample covers.
pub data Sample { label: Label, estimate: Years? = none, stage: Stage = :unmeasured }

pub type Stage = unmeasured | accepted(Acceptance)

// The two ids are members'. An anchor counts as measured by the lead who entered it.
pub data Acceptance { series: Series, measured_by: Text, accepted_by: Text }

// A stage as clients see it, and filter by it.
pub type Status = unmeasured | accepted

pub fn Sample.status(self) -> Status {
  match @stage {
    :unmeasured => :unmeasured
    :accepted(_) => :accepted
  }
}
