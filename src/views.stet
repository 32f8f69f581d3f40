// What clients are shown of a sample. A field that doesn't apply to its status is left out.
import json { Json }
import ./rings { Entry, Years }
import ./sample { Sample, Status }

pub data SampleView {
  id: Text,
  label: Text,
  status: Status,
  estimate: Years?,
  claimed_by: Text?,
  claimed_until: Moment?,
  measured_by: Text? = none,
  accepted_by: Text? = none,
  years: Years? = none,
  entries: List<Entry>? = none,
}

pub SampleView is Json

// Everything but the rings, for lists.
pub fn summary(id: Str, sample: Sample) -> SampleView {
  var view = SampleView {
    id,
    label: sample.label,
    status: sample.status(),
    estimate: sample.estimate,
    claimed_by: sample.lease?.technician,
    claimed_until: sample.lease?.until,
  }

  match sample.stage {
    :unmeasured => {}
    :accepted(acceptance) => {
      view.measured_by = acceptance.measured_by
      view.accepted_by = acceptance.accepted_by
      view.years = acceptance.series.years()
    }
  }

  view
}

pub fn detail(id: Str, sample: Sample) -> SampleView {
  var view = summary(id, sample)
  match sample.stage {
    :unmeasured => {}
    :accepted(acceptance) => view.entries = acceptance.series.entries()
  }

  view
}
