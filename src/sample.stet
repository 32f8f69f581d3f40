// A piece of wood, and how far the lab has got with it.
import unicode
import ./measurement { Measurement, Scored }
import ./overhang { Extent }
import ./rings { Series, Stretch, Year, Years }

pub type Label = Text where 1 <= it.char_count() <= 80 and not it.is_blank()

pub type NewLabel = Label
  where not has_invisible_char(it), "can't have a control or invisible formatting character"

// With one of these characters, a label could look the same as another.
pub fn has_invisible_char(label: Str) -> Bool {
  label.chars.any(char => unicode.category(char) is :control | :format)
}

// `estimate` is the lead scientist's guess at the years that the sample covers.
pub data Sample {
  label: Label,
  estimate: Years? = none,
  stage: Stage = :unmeasured,
  lease: Lease? = none,
}

// A technician's claim on a sample. After `until`, it still counts unless someone else takes over.
pub data Lease { technician: Text, until: Moment }

const lease_time = 24h

pub type Stage = unmeasured | measured(Scored) | accepted(Acceptance)

// The two ids are members'. An anchor counts as measured by the lead who entered it.
pub data Acceptance {
  series: Series,
  measured_by: Text,
  accepted_by: Text,

  // The version of the reference that it joined, which puts acceptances in order. Those that were
  // saved without these two fields come first, and stay as anchors do.
  reference_version: Int = 0,
  needs_support: Bool = false,

  // Its measurement's marks. An anchor has none, and nor has a series from before they were kept.
  reexamined: List<Bool>? = none,
} where reexamined is not some(marks) or marks.size == series.widths.size

fn Acceptance.marks(self) -> List<Bool> { @reexamined else List.filled(@series.widths.size, false) }

// What's left of it once it's withdrawn.
pub fn Acceptance.measurement(self) -> Measurement {
  Measurement { by: @measured_by, widths: @series.widths, reexamined: @marks() }
}

// `earlier` has the years of the series that were accepted before it.
pub fn Acceptance.unchecked(self, earlier: Extent) -> List<Stretch> {
  // It passes just if every ring that rests on one person's count is well inside those years.
  claim result.is_empty() == every ring in 0..@series.widths.size {
    (@reexamined is some(marks) and marks[ring]) or every near in 0..@series.widths.size {
      (near - ring).abs() > 30 or earlier.has(@series.first_year + near)
    }
  }

  earlier.unchecked(@series, @marks())
}

// A stage as clients see it, and filter by it.
pub type Status = unmeasured | reexamine | undated | proposed | accepted

pub fn Sample.status(self) -> Status {
  match @stage {
    :unmeasured => :unmeasured
    :measured(scored) => match scored.finding {
      :reexamine(_) | :doubted(_) => :reexamine
      :undated(_) => :undated
      :proposed(_) => :proposed
    }
    :accepted(_) => :accepted
  }
}

// The series that's proposed or accepted.
pub fn Sample.dated_series(self) -> Series? {
  claim (result is not none) == (@status() is :proposed | :accepted)

  match @stage {
    :measured(Scored { finding: :proposed(proposal), .. }) => proposal.series
    :accepted(acceptance) => acceptance.series
    :unmeasured | :measured(_) => none
  }
}

// The score, if it should follow the reference as that changes. A stretch that was sent back stays
// as it is, since a technician may be looking at it.
pub fn Sample.rescorable(self) -> Scored? {
  if @stage is :measured(scored) and scored.finding.sent_back() is none { scored } else { none }
}

pub fn Sample.is_held_by_other(self, technician: Str, now: Moment) -> Bool {
  @lease is some(lease) and lease.technician != technician and now < lease.until
}

pub fn Sample.is_held_by_its_measurer(self) -> Bool {
  @stage is :measured(scored)
    and @lease is some(lease)
    and lease.technician == scored.measurement.by
}

// Whether the sample has work that this technician could take on now.
pub fn Sample.is_open_to(self, technician: Str, now: Moment) -> Bool {
  claim result == @may_go_to(technician, now)

  if @is_held_by_other(technician, now) { return false }
  match @stage {
    :unmeasured => true
    :measured(scored) =>
      scored.finding.sent_back() is not none and scored.measurement.by != technician
    :accepted(_) => false
  }
}

// It needs widths, or a check of someone else's.
pub spec fn Sample.has_work_for(self, technician: Str) -> Bool {
  @stage is :unmeasured
    or (@stage is :measured(Scored { measurement, finding: :reexamine(_) | :doubted(_), .. })
      and measurement.by != technician)
}

// It has work for them, and is unclaimed, theirs already, or overdue.
pub spec fn Sample.may_go_to(self, technician: Str, now: Moment) -> Bool {
  @has_work_for(technician)
    and if @lease is some(lease) {
      lease.technician == technician or lease.until <= now
    } else {
      true
    }
}

// Gives the sample to a technician, or renews their claim. Returns false if it isn't open to them.
pub fn Sample.lend_to(edit self, technician: Str, now: Moment) -> Bool {
  // Anyone who may have it gets it for 24 hours, and nothing else changes.
  claim result == (old self).may_go_to(technician, now)
  claim if result {
    @lease is some(current) and current.technician == technician and current.until == now + 24h
  } else {
    @lease == old @lease
  }

  claim identical(self, Sample { ..old self, lease: @lease })

  // Nobody's sample is taken from them early.
  claim if old @lease is some(lease) and now < lease.until {
    @lease is some(current) and current.technician == lease.technician
  }

  // Nobody checks their own work.
  claim if result and @stage is :measured(scored) {
    @lease is some(current) and current.technician != scored.measurement.by
  }

  if not @is_open_to(technician, now) { return false }
  @lease = Lease { technician, until: now + lease_time }
  true
}

// Like `lend_to`, but it ends anyone else's claim, even one that's still running.
pub fn Sample.assign_to(edit self, technician: Str, now: Moment) -> Bool {
  // Anyone that it has work for gets it for 24 hours, whoever held it, and nothing else changes.
  claim result == (old self).has_work_for(technician)
  claim @lease == if result { some(Lease { technician, until: now + 24h }) } else { old @lease }
  claim identical(self, Sample { ..old self, lease: @lease })

  // Nobody is handed their own work to check.
  claim if result { not @is_held_by_its_measurer() }

  var unclaimed = Sample { ..copy self, lease: none }
  if not unclaimed.lend_to(technician, now) { return false }
  @lease = unclaimed.lease
  true
}

// The years that work on this sample would probably add to the reference.
pub fn Sample.likely_years(self, this_year: Year) -> Years? {
  // No ring is from the future, however bare those years look.
  claim every year: Int {
    (result is some(years) and years.first <= year <= years.last)
      == (@guessed_years() is some(guess) and guess.first <= year <= min(guess.last, this_year))
  }

  Years { first, last } = try @guessed_years()
  if first > this_year { return none }
  Years { first, last: min(last, this_year) }
}

// Once part of the sample has matched, that's a better guide than the estimate.
fn Sample.guessed_years(self) -> Years? {
  claim if @status() is not :reexamine { result == @estimate }

  // The rings before the stretch place it, or those after if nothing before it matched.
  claim if @stage is :measured(Scored { measurement, finding: :reexamine(found), .. }) {
    if (found.before else found.after) is some(first)
        and -20_000 <= first <= 10_000 - measurement.widths.size {
      result is some(years)
        and years.first == first
        and years.last == first + measurement.widths.size - 1
    } else {
      result == @estimate
    }
  }

  // If the lead sent it back, that's the years that were proposed.
  claim if @stage is :measured(Scored { finding: :doubted(doubt), .. }) {
    result == if doubt.years is none { @estimate } else { doubt.years }
  }

  if @stage is :measured(Scored { finding: :doubted(doubt), .. }) {
    return doubt.years else @estimate
  }

  if @stage is :measured(scored)
      and scored.finding is :reexamine(found)
      and (found.before else found.after) is some(first_year)
      and Series.dated(first_year, scored.measurement.widths, rings.latest_year) is some(series) {
    return series.years()
  }

  @estimate
}
