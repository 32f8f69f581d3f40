// These tests break each rule in `State.rules` on purpose. The routes never do, so nothing else
// would notice if a rule were weakened or removed.
import ./measurement { Measurement, Scored }
import ./reference { Reference }
import ./rings { Widths, Year }
import ./wood
import ./sample { Acceptance, Lease }

// Returns whether the rules let someone with this role change a sample's row in this way.
fn is_allowed(role: Int, earlier: Sample?, later: Sample?) -> Bool {
  var before = State {}, after = State {}
  if earlier is some(sample) { before.samples.put("s", sample) }
  after = copy before
  if later is some(sample) { after.samples.put("s", sample) } else { after.samples.remove("s") }

  var tx = saved_state.fake_tx("ann", Moment.epoch(), role: role)
  saved_state.run_rules(before, after, edit tx)
  tx.broken_rule is none
}

const technician = 0

test "only the lead adds, removes or describes a sample" {
  oak = Sample { label: "oak" }
  (earlier, later): (Sample?, Sample?) =
    each((none, oak), (oak, none), (oak, Sample { label: "elm" }))
  expect is_allowed(lead_role, earlier, later)
  expect not is_allowed(technician, earlier, later)
}

fn accepted(first_year: Year, take widths: Widths) -> Sample {
  series = Series { first_year, widths }
  Sample {
    label: "oak",
    stage: :accepted(Acceptance { series, measured_by: "bo", accepted_by: "lead" }),
  }
}

test "only the lead changes the reference" {
  (inside, outside) = (accepted(1900, [5, 6]), Sample { label: "oak" })
  expect not is_allowed(technician, inside, outside)
  expect is_allowed(lead_role, none, inside)
}

test "a sample's sources are all the other accepted series" {
  var state = State {}
  state.samples.put("a", accepted(1900, [5, 6]))
  state.samples.put("b", Sample { ..accepted(1800, [7]), label: "elm" })
  state.samples.put("c", Sample { label: "ash" })
  expect state.sources_for("a").map(it => it.sample) == ["b"]
  expect state.sources_for("c").map(it => it.sample) == ["a", "b"]
}

fn held_by(holder: Str, left: Duration) -> Sample {
  Sample { label: "oak", lease: Lease { technician: holder, until: Moment.epoch() + left } }
}

test "only its holder or the lead changes a claimed sample" {
  expect not is_allowed(technician, held_by("bo", 1ms), held_by("ann", 1h))
  expect is_allowed(technician, held_by("bo", 0s), held_by("ann", 1h))
  expect is_allowed(technician, held_by("ann", 1h), Sample { label: "oak" })
  expect is_allowed(lead_role, held_by("bo", 1h), Sample { label: "oak" })
}

fn measured(by: Str, widths: Widths, reference: Reference = Reference([])) -> Sample {
  Sample {
    label: "oak",
    stage: :measured(Scored("s", Measurement(by, widths), reference, 0, 2027)),
  }
}

test "nobody checks their own work" {
  for (by, expected) in [("ann", false), ("bo", true)] {
    free = measured(by, [5, 6])
    expect is_allowed(technician, free, Sample { ..free, lease: held_by("ann", 1h).lease })
      == expected
  }
}

test "a series is accepted as proposed, by the lead, and never edited" {
  widths = wood.tree(1, 1800, 100)
  proposed = measured("bo", widths, wood.forest(1750, 200))
  expect is_allowed(lead_role, proposed, accepted(1800, widths))
  expect not is_allowed(technician, proposed, accepted(1800, widths))

  role = each(technician, lead_role)
  expect not is_allowed(role, proposed, accepted(1801, widths))
  expect not is_allowed(role, proposed, accepted(1800, wood.overlooking(widths, 50)))
  expect not is_allowed(role, measured("bo", widths), accepted(1800, widths))
  expect not is_allowed(role, Sample { label: "oak" }, accepted(1800, widths))
  expect not is_allowed(role, accepted(1800, widths), accepted(1801, widths))
}
