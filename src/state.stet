// The stored data, and the rules that every change to it has to pass.
import error
import unicode
import server/http
import server/jobs
import server/saved_state { Tx }
import server/store
import ./copies
import ./coverage { Coverage }
import ./custody
import ./measurement { Scored }
import ./overhang { Extent }
import ./reference { Reference, Source }
import ./rings { Series, Stretch, Widths }
import ./sample { Acceptance, Sample, Status, has_invisible_char }
import ./support

// Every other member is a technician.
pub const lead_role = 1

pub data SampleIndexes {
  label: store.Index<Text>,
  status: store.Index<Text>,
  holder: store.Index<Text>,
  scored_against: store.Index<Int>,
  accepted_order: store.Index<Int>,
}

pub SampleIndexes is store.Indexes<Text, Sample> {
  fn add_keys(edit self, _id: Text, sample: Sample) {
    // If one piece of wood were registered twice, it could be scored against itself.
    @label.add_unique(unicode.name_key(sample.label))
    @status.add(sample.status().name)
    if sample.lease is some(lease) { @holder.add_unique(lease.technician) }
    if sample.rescorable() is some(scored) { @scored_against.add(scored.reference_version) }
    if sample.stage is :accepted(it) { @accepted_order.add(it.reference_version) }
  }
}

pub type State {
  pub samples: store.Table<Text, Sample, store.InMemory, SampleIndexes> = store.Table(),

  // This goes up whenever a series enters or leaves the reference.
  pub reference_version: Int = 0,
}

pub State is store.Tables

// For a route that changes the reference. Its change reads every accepted ring, and a withdrawal
// may have to rewrite them all at once.
pub const whole_reference = http.Options { cpu: 10s }

pub const database = saved_state.Database<State>.new()

pub fn State.sample(self, id: Str) -> Sample { error.found(@samples.get(id)) }

pub fn State.add_sample(edit self, id: Str, take sample: Sample) {
  if @samples.has_conflict(id, sample) {
    fail error.conflict("another sample has that label", code: "label_taken")
  }

  @samples.insert(id, sample)
}

pub fn State.coverage(self) -> Coverage {
  rows = @samples.all_with_key(it => it.status, Status.accepted.name).values()
  Coverage(rows.filter_map(sample => accepted_series(sample)))
}

pub fn State.extent(self) -> Extent {
  claim every year: Int {
    result.has(year) == any id: Text { @spans(id, year) }
  }

  var extent = Extent()
  for row in @samples.all_with_key(it => it.status, Status.accepted.name) {
    invariant every year: Int {
      if extent.has(year) {
        any id: Text { @spans(id, year) }
      }
    }

    invariant every id: Text {
      every year: Int {
        if @spans(id, year) { _rest.rows_left().has(id) or extent.has(year) }
      }
    }

    if row.value().stage is :accepted(acceptance) { extent.add(acceptance.series.years()) }
  }

  extent
}

// Whether this sample is accepted, and the year is from its first to its last.
spec fn State.spans(self, id: Text, year: Int) -> Bool {
  accepted_series(@samples.row(id)) is some(series)
    and 0 <= year - series.first_year < series.widths.size
}

// The runs of accepted rings that have neither earlier series nor a second look behind them, each
// after its sample's id, in the order of acceptance.
pub fn State.unchecked(self) -> List<(Text, Stretch)> {
  var earlier = Extent(), found = List<(Text, Stretch)>()
  for row in @samples.all_by(it => it.accepted_order) {
    :accepted(acceptance) = row.value().stage else panic("the index has only accepted samples")
    if acceptance.needs_support {
      for run in acceptance.unchecked(earlier) { found.push((row.key(), run)) }
    }

    earlier.add(acceptance.series.years())
  }

  found
}

// What a sample is scored against. package.stet lets no other module make a Reference.
pub fn State.reference_for(self, id: Str) -> Reference {
  claim identical(result, Reference(@sources_for(id)))
  claim every source in result.sources { source.sample != id }

  Reference(@sources_for(id))
}

// The other sample whose accepted series these widths are a copy of, if there is one.
pub fn State.original_of(self, id: Str, widths: Widths) -> Text? {
  copies.original(widths, @sources_for(id))
}

fn State.sources_for(self, id: Str) -> List<Source> {
  claim every source in result { source.sample != id }
  claim every source in result {
    @samples.row(source.sample) is some(sample)
      and sample.stage is :accepted(acceptance)
      and acceptance.series == source.series
  }

  // No other accepted series is left out, or counts twice.
  claim every other: Text {
    if other != id and accepted_series(@samples.row(other)) is not none {
      result.any(source => source.sample == other)
    }
  }

  claim result.all_distinct(source => source.sample)

  var sources = List<Source>()
  for row in @samples.all_with_key(it => it.status, Status.accepted.name) {
    invariant every other: Text {
      if other != id and accepted_series(@samples.row(other)) is not none {
        _rest.rows_left().has(other) or sources.any(source => source.sample == other)
      }
    }

    invariant every source in sources { not _rest.rows_left().has(source.sample) }

    if row.key() != id and row.value().stage is :accepted(acceptance) {
      sources.push(Source { sample: row.key(), series: acceptance.series })
    }
  }

  sources
}

// Takes an accepted series out of the reference, with those that rested on it. Returns the ids of
// those others, in the order that they were accepted.
pub fn State.withdraw(edit self, id: Str) -> List<Text> {
  @take_out(id)
  others = @unsupported()
  for other in others { @take_out(other) }
  others
}

fn State.take_out(edit self, id: Str) {
  var sample = @sample(id)
  :accepted(acceptance) = sample.stage else panic("only an accepted series is withdrawn")
  sample.stage = :measured(Scored.awaited(acceptance.measurement(), @reference_version))
  @samples.put(id, sample)
}

// The ids of the accepted series that can't stay, in the order that they were accepted.
fn State.unsupported(self) -> List<Text> {
  var ids = List<Text>(), accepted = List<Acceptance>()
  for row in @samples.all_by(it => it.accepted_order) {
    :accepted(acceptance) = row.value().stage else panic("the index has only accepted samples")
    ids.push(row.key())
    accepted.push(acceptance)
  }

  var leaving = List<Text>()
  for at, stays in support.staying(accepted) {
    if not stays { leaving.push(ids[at]) }
  }

  leaving
}

// The sample whose score is the furthest out of date, if any is.
pub fn State.next_to_rescore(self) -> Text? {
  @samples.all_by(it => it.scored_against).before(@reference_version).limit(1).keys().first()
}

// A job here has no owner or value of its own. It stands for rescoring whichever sample is next.
pub data Rescorings {}
pub Rescorings is jobs.Queue { name = "rescorings" }

pub State is saved_state.Stored {
  keeps_members = true
  keeps_jobs = true

  fn add_to_change(before: State, edit after: State, edit tx: Tx) {
    if not after.has_reference_of(before) { after.reference_version += 1 }
    if after.next_to_rescore() is not none and Rescorings {}.count_for(tx, "") == 0 {
      Rescorings {}.add(edit tx, "", "")
    }
  }

  fn rules(before: State, after: State, edit tx: Tx) {
    // A new table won't compile until it's listed here.
    State { samples, reference_version: _ } = after
    is_lead = tx.role >= lead_role

    lead_keeps_catalog = samples.all_changes(before.samples, (_, earlier, later) => {
      is_lead or (earlier?.label == later?.label and earlier?.estimate == later?.estimate)
    })

    kept_catalog =
      tx.keeps_rule("only the lead adds, removes or describes a sample", lead_keeps_catalog)
    proved require kept_catalog

    // Labels that were stored before this rule stay as they are.
    labels_show = samples.all_new_values(
      before.samples,
      sample => sample.label,
      label => { not has_invisible_char(label) },
    )

    kept_labels_show = tx.keeps_rule("a new label has no invisible character", labels_show)
    proved require kept_labels_show

    lead_keeps_reference = is_lead or after.has_reference_of(before)
    kept_reference = tx.keeps_rule("only the lead changes the reference", lead_keeps_reference)
    proved require kept_reference

    // A row that's new and accepted is an anchor.
    as_proposed = samples.all_changes(before.samples, (_, earlier, later) => {
      if earlier is some(sample) and accepted_series(later) is some(series) {
        sample.dated_series() == some(series)
      } else {
        true
      }
    })

    kept_as_proposed =
      tx.keeps_rule("a series is accepted as proposed, and never edited", as_proposed)
    proved require kept_as_proposed

    own_name = samples.all_changes(before.samples, (_, earlier, later) => {
      custody.first_widths_are_holders(earlier, later, tx.user_id)
    })

    kept_own_name =
      tx.keeps_rule("first widths come from the holder, under their own name", own_name)
    proved require kept_own_name

    same_first = samples.all_changes(before.samples, (_, earlier, later) => {
      custody.keeps_first_technician(earlier, later)
    })

    kept_same_first = tx.keeps_rule("who measured a sample first never changes", same_first)
    proved require kept_same_first

    in_stretch = samples.all_changes(before.samples, (_, earlier, later) => {
      custody.changes_only_stretch(earlier, later, tx.user_id)
    })

    tx.guard_rule("a second technician changes only the stretch that was sent back", in_stretch)

    progress = samples.all_changes(before.samples, (_, earlier, later) => {
      custody.makes_progress(earlier, later, tx.user_id)
    })

    kept_progress = tx.keeps_rule("each round leaves fewer rings seen only once", progress)
    proved require kept_progress

    marks_are_earned = samples.all_changes(before.samples, (_, earlier, later) => {
      custody.marks_only_answers(earlier, later, tx.user_id)
    })

    tx.guard_rule(
      "just the rings that a second technician answered for are marked",
      marks_are_earned,
    )

    lead_doubts = samples.all_changes(before.samples, (_, earlier, later) => {
      requester = custody.newly_requested_by(earlier, later) else return true
      is_lead and requester == tx.user_id
    })

    kept_lead_doubts =
      tx.keeps_rule("only the lead sends rings back, under their own name", lead_doubts)
    proved require kept_lead_doubts

    widths_stay = samples.all_changes(before.samples, (_, earlier, later) => {
      is_lead or not custody.discards_widths(earlier, later)
    })

    kept_widths_stay = tx.keeps_rule("only the lead discards widths", widths_stay)
    proved require kept_widths_stay

    signed = samples.all_changes(before.samples, (_, earlier, later) => {
      custody.names_who_accepted(earlier, later, tx.user_id)
    })

    kept_signed = tx.keeps_rule("an acceptance names the lead who made it", signed)
    proved require kept_signed

    claims_are_respected = samples.all_old_rows(before.samples, sample => {
      is_lead or not sample.is_held_by_other(tx.user_id, tx.now)
    })

    tx.guard_rule("only its holder or the lead changes a claimed sample", claims_are_respected)

    lead_assigns = samples.all_changes(before.samples, (_, earlier, later) => {
      lease = later?.lease else return true
      is_lead or lease.technician == tx.user_id or earlier?.lease == some(lease)
    })

    kept_lead_assigns = tx.keeps_rule("only the lead gives a sample to someone else", lead_assigns)
    proved require kept_lead_assigns

    second_is_another = samples.all_changes(before.samples, (_, _, later) => {
      not (later is some(sample) and sample.is_held_by_its_measurer())
    })

    tx.guard_rule("nobody checks their own work", second_is_another)

    in_order = samples.all_changes(before.samples, (_, earlier, later) => {
      support.records_its_place(earlier, later, before.reference_version)
    })

    kept_in_order = tx.keeps_rule("an acceptance records its place, and keeps it", in_order)
    proved require kept_in_order

    all_supported = after.has_reference_of(before) or after.unsupported().is_empty()
    tx.guard_rule("an accepted series is an anchor, or rests on earlier ones", all_supported)

    // Copies that were accepted before this rule stay.
    no_new_copy = samples.all_changes(before.samples, (id, earlier, later) => {
      series = accepted_series(later) else return true
      accepted_series(earlier) is not none or after.original_of(id, series.widths) is none
    })

    tx.guard_rule("a copy of an accepted series never enters the reference", no_new_copy)

    // A row that's new is an anchor, and one that was accepted already stays.
    all_checked = samples.all_changes(before.samples, (_, earlier, later) => {
      some(:accepted(acceptance)) = later?.stage else return true
      earlier is none
        or accepted_series(earlier) is not none
        or acceptance.unchecked(before.extent()).is_empty()
    })

    kept_all_checked = tx.keeps_rule("only an anchor is accepted with unchecked rings", all_checked)
    proved require kept_all_checked

    // Four of the rules that use `guard_rule` are proved here, from `is_valid`.
    if not tx.skips_proof {
      proved require if before.is_valid() { after.is_valid() }
      proved require if before.is_valid() { in_stretch }
      proved require if before.is_valid() { marks_are_earned }
      proved require if before.is_valid() { claims_are_respected }
      proved require if before.is_valid() { second_is_another }
    }
  }
}

// A sample is held only while it has work for its holder. A new server starts out that way, and the
// rules prove that every change keeps it so.
spec fn State.is_valid(self) -> Bool {
  every id: Text {
    if @samples.row(id) is some(sample) and sample.lease is some(lease) {
      sample.has_work_for(lease.technician)
    }
  }
}

pub proof fn new_state_is_valid() { claim State {}.is_valid() }

fn accepted_series(row: Sample?) -> Series? {
  if row is some(sample) and sample.stage is :accepted(it) { it.series } else { none }
}

fn State.has_reference_of(self, before: State) -> Bool {
  @samples.all_changes(before.samples, (_, earlier, later) => {
    accepted_series(earlier) == accepted_series(later)
  })
}
