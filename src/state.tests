// These tests break each rule in `State.rules` on purpose. The routes never do, so nothing else
// would notice if a rule were weakened or removed.
import ./measurement { Measurement, Scored }
import ./reference { Reference }
import ./rings { Stretch, Width, Widths, Year }
import ./wood
import ./sample { Acceptance, Lease }

// Returns the first rule that Ann breaks if she has this role, and changes a row in this way.
// The other rows stay as they are.
fn objection(role: Int, earlier: Sample?, later: Sample?, others: [Sample] = []) -> Text? {
  var before = State { reference_version: version }, after = State {}
  for at, other in others {
    before.samples.put("{at}", Sample { ..other, label: "{at}" })
  }

  if earlier is some(sample) { before.samples.put("s", sample) }
  after = copy before
  if later is some(sample) { after.samples.put("s", sample) } else { after.samples.remove("s") }

  var tx = saved_state.fake_tx("ann", Moment.epoch(), role: role)
  saved_state.run_rules(before, after, edit tx)
  tx.broken_rule.map(it => "{it.text()}")
}

const technician = 0

// The version of the reference before each change.
const version = 5

test "only the lead adds, removes or describes a sample" {
  oak = Sample { label: "oak" }
  (earlier, later): (Sample?, Sample?) =
    each((none, oak), (oak, none), (oak, Sample { label: "elm" }))
  expect objection(lead_role, earlier, later) is none
  expect objection(technician, earlier, later)
    == "only the lead adds, removes or describes a sample"
}

test "a new label has no invisible character, though a stored one may" {
  hidden = Sample { label: "oak\u{200b}" }
  earlier: Sample? = each(none, Sample { label: "oak" })
  expect objection(lead_role, earlier, hidden) == "a new label has no invisible character"
  expect objection(technician, hidden, held_by("ann", 1h, hidden)) is none
}

fn accepted(
  first_year: Year,
  take widths: Widths,
  measured_by: Str = "bo",
  by: Str = "ann",
  joined: Int = version,
  needs_support: Bool = false,
  reexamined: List<Bool>? = none,
) -> Sample {
  series = Series { first_year, widths }
  Sample {
    label: "oak",
    stage: :accepted(Acceptance {
      series,
      measured_by,
      accepted_by: by,
      reference_version: joined,
      needs_support,
      reexamined,
    }),
  }
}

// An anchor of 200 rings.
fn anchor(first_year: Year, joined: Int = 1) -> Sample {
  accepted(first_year, wood.tree(first_year, first_year, 200), joined: joined)
}

test "only the lead changes the reference" {
  (inside, outside) = (accepted(1900, [5, 6], measured_by: "ann"), Sample { label: "oak" })
  expect objection(technician, inside, outside) == "only the lead changes the reference"
  expect objection(lead_role, none, inside) is none
}

test "a sample's sources are all the other accepted series" {
  var state = State {}
  state.samples.put("a", accepted(1900, [5, 6]))
  state.samples.put("b", Sample { ..accepted(1800, [7]), label: "elm" })
  state.samples.put("c", Sample { label: "ash" })
  expect state.sources_for("a").map(it => it.sample) == ["b"]
  expect state.sources_for("c").map(it => it.sample) == ["a", "b"]
}

test "a year's depth counts every accepted series, and no other sample" (rows: List<(u8, Bool)>) {
  var state = State {}
  for at, (first_year, is_accepted) in rows {
    sample = if is_accepted { accepted(first_year, [5, none, 6]) } else { measured("bo", [5, 6]) }
    state.samples.put("{at}", Sample { ..sample, label: "{at}" })
  }

  spans = state.coverage().spans()
  for year in 0..260 {
    expect (spans.first_where(it => it.first <= year <= it.last)?.depth else 0)
      == rows.count(((first, is_accepted)) => is_accepted and year - Int(first) is 0 | 2)
  }
}

fn held_by(holder: Str, left: Duration, sample: Sample = Sample { label: "oak" }) -> Sample {
  Sample { ..sample, lease: Lease { technician: holder, until: Moment.epoch() + left } }
}

test "only its holder or the lead changes a claimed sample" {
  expect objection(technician, held_by("bo", 1ms), held_by("ann", 1h))
    == "only its holder or the lead changes a claimed sample"
  expect objection(technician, held_by("bo", 0s), held_by("ann", 1h)) is none
  expect objection(technician, held_by("ann", 1h), Sample { label: "oak" }) is none
  expect objection(lead_role, held_by("bo", 1h), Sample { label: "oak" }) is none
}

test "only the lead gives a sample to someone else" {
  earlier = each(Sample { label: "oak" }, held_by("ann", 1h), held_by("bo", 0s), held_by("cy", 0s))
  expect objection(lead_role, earlier, held_by("bo", 1h)) is none
  expect objection(technician, earlier, held_by("ann", 2h)) is none
  expect objection(technician, earlier, held_by("bo", 1h))
    == "only the lead gives a sample to someone else"
}

fn scored(measurement: Measurement, reference: Reference) -> Sample {
  Sample { label: "oak", stage: :measured(Scored("s", measurement, reference, 0, 2027)) }
}

fn measured(by: Str, widths: Widths, reference: Reference = Reference([])) -> Sample {
  scored(Measurement(by, widths), reference)
}

test "nobody checks their own work" {
  (own, others) = (measured("ann", [5, 6]), measured("bo", [5, 6]))
  expect objection(technician, own, held_by("ann", 1h, own)) == "nobody checks their own work"
  expect objection(technician, others, held_by("ann", 1h, others)) is none
}

test "a series is accepted as proposed, by the lead, and never edited" {
  widths = wood.tree(1, 1800, 100)
  proposed = measured("bo", widths, wood.forest(1750, 200))
  expect objection(lead_role, proposed, accepted(1800, widths, needs_support: true), [anchor(1750)])
    is none

  (earlier, later) = each(
    (proposed, accepted(1801, widths)),
    (proposed, accepted(1800, wood.overlooking(widths, 50))),
    (measured("bo", widths), accepted(1800, widths)),
    (Sample { label: "oak" }, accepted(1800, widths)),
    (accepted(1800, widths), accepted(1801, widths)),
  )

  expect objection(lead_role, earlier, later)
    == "a series is accepted as proposed, and never edited"
  expect objection(technician, earlier, later) == "only the lead changes the reference"
  expect objection(technician, proposed, accepted(1800, widths))
    == "only the lead changes the reference"
}

test "an acceptance names the lead who made it" {
  widths = wood.tree(1, 1800, 100)
  earlier = each(measured("bo", widths, wood.forest(1750, 200)), accepted(1800, widths))
  expect objection(lead_role, earlier, accepted(1800, widths, by: "cy"))
    == "an acceptance names the lead who made it"
}

test "first widths come from the holder, under their own name" {
  expect objection(technician, held_by("ann", 1h), measured("ann", [5, 6])) is none

  (earlier, later): (Sample?, Sample) = each(
    (held_by("ann", 1h), measured("bo", [5, 6])),
    (held_by("bo", 0s), measured("ann", [5, 6])),
    (Sample { label: "oak" }, measured("ann", [5, 6])),
    (none, measured("ann", [5, 6])),
    (none, accepted(1900, [5, 6], measured_by: "bo")),
  )

  expect objection(lead_role, earlier, later)
    == "first widths come from the holder, under their own name"
}

test "who measured a sample first never changes, even as it's accepted or withdrawn" {
  widths = wood.tree(1, 1800, 100)
  proposed = measured("bo", widths, wood.forest(1750, 200))
  expect objection(lead_role, accepted(1800, widths), proposed) is none

  (earlier, later) = each(
    (proposed, measured("cy", widths)),
    (proposed, accepted(1800, widths, measured_by: "cy")),
    (accepted(1800, widths), measured("cy", widths)),
  )

  expect objection(lead_role, earlier, later) == "who measured a sample first never changes"
}

test "only the lead discards widths" {
  (earlier, later) = (measured("ann", [5, 6]), Sample { label: "oak" })
  expect objection(technician, earlier, later) == "only the lead discards widths"
  expect objection(lead_role, earlier, later) is none
}

// A sample with an overlooked ring, its measurement, and the stretch that's sent back.
fn sent_back(by: Str) -> (Sample, Measurement, Stretch) {
  measurement = Measurement(by, wood.overlooking(wood.tree(1, 1750, 200), 90))
  sample = scored(measurement, wood.forest(1750, 200))
  :measured(Scored { finding: :reexamine(found), .. }) = sample.stage else panic("not sent back")
  (sample, measurement, found.stretch)
}

// The row after these rings are replaced with `count` others.
fn spliced(measurement: Measurement, start: Int, end: Int, count: Int = 30) -> Sample {
  rings = List.filled(count, some(Width(7)))
  scored(measurement.corrected(Stretch { start, end }, rings) else panic("refused"), Reference([]))
}

const outside_stretch = "a second technician changes only the stretch that was sent back"

test "a second technician changes only the stretch that was sent back, even if they're the lead" {
  role = each(technician, lead_role)
  (free, measurement, Stretch { start, end }) = sent_back("bo")
  held = held_by("ann", 1h, free)
  for count in [1, end - start, 100] {
    expect objection(role, held, spliced(measurement, start, end, count)) is none
    expect objection(role, held, spliced(measurement, start - 1, end, count)) == outside_stretch
    expect objection(role, held, spliced(measurement, start, end + 1, count)) == outside_stretch
  }

  expect objection(role, held, spliced(measurement, 0, measurement.widths.size, 1))
    == outside_stretch
}

test "widths aren't changed by someone who doesn't hold the stretch, or who measured them first" {
  (free, measurement, Stretch { start, end }) = sent_back("bo")
  earlier =
    each(free, held_by("cy", 0s, free), held_by("ann", 1h, measured("bo", measurement.widths)))
  expect objection(lead_role, earlier, spliced(measurement, start, end)) == outside_stretch

  (own, own_measurement, _) = sent_back("ann")
  expect objection(lead_role, held_by("ann", 1h, own), spliced(own_measurement, start, end))
    == outside_stretch
  expect objection(lead_role, accepted(1900, [5, 6]), measured("bo", [5, 7])) == outside_stretch
}

test "each round leaves fewer rings seen only once" {
  (free, measurement, stretch) = sent_back("bo")
  confirmed = measurement.corrected(stretch, measurement.widths[stretch.start..stretch.end])
    else panic("refused")
  (marked, unmarked) = (scored(confirmed, Reference([])), scored(measurement, Reference([])))
  expect objection(technician, held_by("ann", 1h, free), marked) is none

  (earlier, later) = each((held_by("ann", 1h, free), unmarked), (free, marked), (marked, unmarked))
  expect objection(lead_role, earlier, later) == "each round leaves fewer rings seen only once"
}

// The row once this member has sent back its first two rings.
fn doubted(sample: Sample, by: Str) -> Sample {
  scored = sample.rescorable()?.doubted(Stretch { start: 0, end: 2 }, by) else panic("refused")
  Sample { ..sample, stage: :measured(scored) }
}

test "only the lead sends rings back, under their own name, and that changes no width" {
  oak = measured("bo", [5, 6, 7])
  expect objection(lead_role, oak, doubted(oak, "ann")) is none
  expect objection(technician, doubted(oak, "cy"), held_by("ann", 1h, doubted(oak, "cy"))) is none
  expect objection(lead_role, oak, doubted(measured("bo", [5, 9, 7]), "ann")) == outside_stretch

  (role, by) = each((technician, "ann"), (lead_role, "cy"))
  expect objection(role, oak, doubted(oak, by))
    == "only the lead sends rings back, under their own name"
}

test "the lead's stretch stays until it's answered, and the answer changes only its rings" {
  (oak, measurement) = (measured("bo", [4, 5, 6]), Measurement("bo", [4, 5, 6]))
  held = held_by("ann", 1h, doubted(oak, "cy"))
  expect objection(technician, held, spliced(measurement, 0, 2)) is none
  expect objection(technician, held, spliced(measurement, 0, 3)) == outside_stretch
  expect objection(lead_role, held, oak) == "each round leaves fewer rings seen only once"
}

// The measurement, with these rings marked as well.
fn marking(take measurement: Measurement, start: Int, end: Int) -> Measurement {
  for ring in start..end { measurement.reexamined[ring] = true }
  measurement
}

test "just the rings that a second technician answered for are marked" {
  (free, first, Stretch { start, end }) = sent_back("bo")
  (own, own_first, _) = sent_back("ann")
  (held, nothing) = (held_by("ann", 1h, free), Reference([]))
  expect objection(lead_role, held, scored(marking(first, start, end), nothing)) is none

  (earlier, later) = each(
    (held, marking(first, start - 1, end)),
    (held, marking(first, start, end + 1)),
    (held_by("ann", 1h, own), marking(own_first, start, end)),
    (held_by("ann", 1h), marking(own_first, 0, 1)),
  )

  expect objection(lead_role, earlier, scored(later, nothing))
    == "just the rings that a second technician answered for are marked"
}

test "marks are neither made nor lost as a series is accepted or withdrawn" {
  widths = wood.tree(1, 1800, 100)
  (unmarked, forest) = (Measurement("bo", widths), wood.forest(1750, 200))
  marked = marking(unmarked, 10, 20)
  remembers = accepted(1800, widths, needs_support: true, reexamined: marked.reexamined)
  forgets = accepted(1800, widths, needs_support: true)
  expect objection(lead_role, scored(marked, forest), remembers, [anchor(1750)]) is none
  expect objection(lead_role, remembers, scored(marked, forest)) is none

  (earlier, later): (Sample?, Sample) = each(
    (scored(marked, forest), forgets),
    (scored(unmarked, forest), remembers),
    (remembers, scored(unmarked, forest)),
    (forgets, scored(marked, forest)),
    (none, accepted(1800, widths, measured_by: "ann", reexamined: marked.reexamined)),
  )

  expect objection(lead_role, earlier, later, [anchor(1750)])
    == "just the rings that a second technician answered for are marked"
}

test "a withdrawn series remembers which of its rings were reexamined" {
  var state = State {}
  state.samples.put("a", accepted(1900, [5, 6, 7], reexamined: [false, true, false]))
  _ = state.withdraw("a")
  expect state.sample("a").rescorable()?.measurement
    == Measurement { by: "bo", widths: [5, 6, 7], reexamined: [false, true, false] }
}

test "an acceptance records its place, and keeps it" {
  widths = wood.tree(1, 1800, 100)
  proposed = measured("bo", widths, wood.forest(1750, 200))
  matched = accepted(1800, widths, joined: 2, needs_support: true)
  (earlier, later): (Sample?, Sample) = each(
    (proposed, matched),
    (proposed, accepted(1800, widths)),
    (none, accepted(1800, widths, measured_by: "ann", joined: 0)),
    (none, accepted(1800, widths, measured_by: "ann", needs_support: true)),
    (matched, accepted(1800, widths, joined: 2)),
    (matched, accepted(1800, widths, needs_support: true)),
  )

  expect objection(lead_role, earlier, later, [anchor(1750)])
    == "an acceptance records its place, and keeps it"
}

test "an accepted series is an anchor, or rests on earlier ones" {
  unsupported = "an accepted series is an anchor, or rests on earlier ones"
  widths = wood.tree(1, 1800, 100)
  checked = marking(Measurement("bo", widths), 0, 100)
  proposed = scored(checked, wood.forest(1750, 200))
  joining = accepted(1800, widths, needs_support: true, reexamined: checked.reexamined)
  expect objection(lead_role, proposed, joining, [anchor(1860)]) is none
  expect objection(lead_role, proposed, joining, [anchor(1861)]) == unsupported

  matched = accepted(1800, widths, joined: 2, needs_support: true)
  expect objection(lead_role, anchor(1750), none, [matched, anchor(1760)]) is none
  expect objection(lead_role, anchor(1750), none, [matched, anchor(1760, joined: 3)]) == unsupported
}

test "a copy of an accepted series never enters the reference, but one that's there stays" {
  widths = wood.tree(1, 1800, 100)
  original = accepted(1800, widths, joined: 1)
  (earlier, later): (Sample?, Sample) = each(
    (none, accepted(1500, widths[60..], measured_by: "ann")),
    (measured("bo", widths, wood.forest(1750, 200)), accepted(1800, widths, needs_support: true)),
  )

  expect objection(lead_role, earlier, later, [original])
    == "a copy of an accepted series never enters the reference"
  expect objection(lead_role, later, Sample { ..later, label: "elm" }, [original]) is none
}

test "only an anchor is accepted with unchecked rings, but a series that's there stays" {
  widths = wood.tree(1, 1800, 100)
  (start, end, is_checked) = each((0, 40, true), (1, 40, false), (0, 39, false))
  measurement = marking(Measurement("bo", widths), start, end)
  joining = accepted(1800, widths, needs_support: true, reexamined: measurement.reexamined)
  expect objection(lead_role, scored(measurement, wood.forest(1750, 200)), joining, [anchor(1810)])
    == if is_checked { none } else { some("only an anchor is accepted with unchecked rings") }

  expect objection(lead_role, joining, Sample { ..joining, label: "elm" }, [anchor(1810)]) is none
  expect objection(lead_role, none, accepted(1800, widths, measured_by: "ann")) is none
}
