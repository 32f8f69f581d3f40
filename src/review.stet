// The routes by which the lead scientist decides what's in the reference.
import error
import format
import json { Json }
import server/http { Request, Response, SignedIn, Staff }
import server/verbs { Verbs }
import ./dating { Proposal }
import ./measurement { Measurement, Scored }
import ./rings { Series, Stretch, Year, Years }
import ./sample { Acceptance, Sample }
import ./scoring
import ./state { database, whole_reference }
import ./views { ReportView, SampleView }

pub fn add_routes(edit router: http.Router<Text>) {
  router.read("GET /samples/:id/alignment", show_alignment)
  router.write("POST /samples/:id/remeasure", remeasure)
  router.write("POST /samples/:id/reexamine", send_back)
  router.with(whole_reference, group => {
    group.write("POST /samples/:id/accept", accept)
    group.write("POST /samples/:id/withdraw", withdraw)
  })
}

fn wrong_status(why: error.Sentence) -> error.Error { error.conflict(why, code: "wrong_status") }

// Scores the sample afresh, window by window. For an accepted one, that tests it against the rest.
fn show_alignment(_: SignedIn<Text>, request: Request, id: Str) -> ReportView {
  this_year = rings.year_of(Clock.now())
  database.read(request, state => {
    widths = match state.sample(id).stage {
      :unmeasured => fail wrong_status("that sample has no widths yet")
      :measured(scored) => scored.measurement.widths
      :accepted(acceptance) => acceptance.series.widths
    }

    views.of_report(dating.assess(id, widths, state.reference_for(id), this_year), widths)
  })
}

// The lead names the dates that they saw, in case the proposal has changed since. A correction can
// move the last year and leave the first.
data Agreed is Json { first_year: Year, last_year: Year }

// The reference may have changed since the proposal too, so the sample is scored again.
fn accept(lead: Staff<Text>, request: Request, id: Str, agreed: Agreed) -> Response {
  prepared = scoring.prepare(request, id, sample => proposal_of(sample).0)
  database.write(request, lead, (state, tx) => {
    var sample = state.sample(id)
    (measurement, proposal) = proposal_of(sample)
    check_dates(
      proposal.series,
      agreed,
      scoring.confirm(prepared, measurement),
      state.reference_version,
    )
    acceptance = Acceptance {
      series: proposal.series,
      measured_by: measurement.by,
      accepted_by: tx.user_id,
      reference_version: state.reference_version,
      needs_support: true,
      reexamined: measurement.reexamined,
    }

    if not acceptance.unchecked(state.extent()).is_empty() {
      fail error.conflict("some of its rings need a second look first", code: "unchecked_rings")
    }

    sample.stage = :accepted(acceptance)
    state.samples.put(id, sample)
    http.json_of(200, views.detail(id, sample, state))
  })
}

fn check_dates(series: Series, agreed: Agreed, fresh: Scored, reference_version: Int) {
  // It passes just if these are the years that the lead saw, and today's reference gives them too.
  claim succeeds
    == (series.first_year == agreed.first_year
      and agreed.last_year == series.first_year + series.widths.size - 1
      and fresh.reference_version == reference_version
      and fresh.finding is :proposed(proposal)
      and proposal.series == series)

  if fresh.reference_version != reference_version {
    fail error.conflict("the reference has just changed, so try again", code: "try_again")
  }

  Years { first, last } = series.years()
  still_holds = fresh.finding is :proposed(now) and now.series == series
  if not still_holds or first != agreed.first_year or last != agreed.last_year {
    fail error.conflict("the reference doesn't give it that date", code: "proposal_changed")
  }
}

fn proposal_of(sample: Sample) -> (Measurement, Proposal) {
  :measured(Scored { measurement, finding: :proposed(proposal), .. }) =
    sample.stage else fail wrong_status("that sample has no proposed dates")
  (measurement, proposal)
}

data Withdrawal is Json { sample: format.Flat<SampleView>, also_withdrawn: List<Text> }

// Takes a series out of the reference, with those that rested on it. Their widths are kept, and
// scored like a new submission's: its own at once, and the others' in the background.
fn withdraw(lead: Staff<Text>, request: Request, id: Str) -> Response {
  prepared = scoring.prepare_withdrawal(request, id)
  database.write(request, lead, (state, _) => {
    var sample = state.sample(id)
    :accepted(acceptance) = sample.stage else fail wrong_status("that sample isn't accepted")
    scored = scoring.confirm(prepared, acceptance.measurement())
    also_withdrawn = state.withdraw(id)

    // A score against an older reference may rest on series that have just left.
    if scored.reference_version == state.reference_version {
      sample.stage = :measured(scored)
      state.samples.put(id, sample)
    }

    shown = views.summary(id, state.sample(id), state)
    http.json_of(200, Withdrawal { sample: format.Flat(shown), also_withdrawn })
  })
}

// Discards the widths and any claim, and queues the sample again. That's how to reject a proposal.
fn remeasure(lead: Staff<Text>, request: Request, id: Str) -> Response {
  database.write(request, lead, (state, _) => {
    var sample = state.sample(id)
    if sample.stage is not :measured(_) {
      fail wrong_status("that sample is unmeasured or accepted")
    }

    sample.stage = :unmeasured
    sample.lease = none
    state.samples.put(id, sample)
    http.json_of(200, views.summary(id, sample, state))
  })
}

// These have no bounds, since a wrong status is reported before wrong rings.
data Doubted is Json { first_ring: Int, last_ring: Int }

// Queues any rings that the lead doubts for a second technician.
fn send_back(lead: Staff<Text>, request: Request, id: Str, rings: Doubted) -> Response {
  database.write(request, lead, (state, tx) => {
    var sample = state.sample(id)
    sample.stage = :measured(with_doubt(sample, rings, tx.user_id))
    state.samples.put(id, sample)
    http.json_of(200, views.summary(id, sample, state))
  })
}

fn with_doubt(sample: Sample, rings: Doubted, lead: Str) -> Scored {
  claim succeeds
    == (sample.status() is :proposed | :undated
      and sample.stage is :measured(scored)
      and scored.finding is not :undated(:duplicate(_))
      and 1 <= rings.first_ring <= rings.last_ring <= scored.measurement.widths.size
      and scored.measurement.reexamined[rings.first_ring - 1..rings.last_ring].count(it => it) * 2
        < rings.last_ring - rings.first_ring + 1)

  // Just the rings that were named go back.
  claim if succeeds {
    result.finding is :doubted(doubt)
      and doubt.stretch.start + 1 == rings.first_ring
      and doubt.stretch.end == rings.last_ring
  }

  scored = sample.rescorable() else fail wrong_status("that sample isn't proposed or undated")
  if scored.finding is :undated(:duplicate(_)) { fail wrong_status("that sample is a copy") }
  if not (1 <= rings.first_ring <= rings.last_ring <= scored.measurement.widths.size) {
    fail error.bad_request("those rings are out of order or outside the series", code: "bad_rings")
  }

  scored.doubted(Stretch { start: rings.first_ring - 1, end: rings.last_ring }, lead)
    else fail error.conflict(
      "half of those rings or more have been reexamined",
      code: "already_reexamined",
    )
}
