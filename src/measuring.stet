// The routes by which technicians report widths.
import error
import json { Json }
import server/http { Request, Response, SignedIn }
import server/verbs { Verbs }
import ./measurement { Measurement }
import ./rings { Stretch, Width, Widths }
import ./sample { Sample }
import ./scoring
import ./state { database }
import ./views

pub fn add_routes(edit router: http.Router<Text>) {
  router.write("POST /samples/:id/widths", submit_widths)
  router.write("POST /samples/:id/correction", submit_correction)
}

data Reported is Json { widths: Widths }

fn submit_widths(caller: SignedIn<Text>, request: Request, id: Str, body: Reported) -> Response {
  submit(caller, request, id, (sample, by) => first_measurement(sample, by, body.widths))
}

fn first_measurement(sample: Sample, technician: Str, widths: Widths) -> Measurement {
  check_holder(sample, technician)
  if sample.stage is not :unmeasured {
    fail error.conflict("that sample needs a correction of one stretch", code: "wrong_status")
  }

  Measurement(technician, widths)
}

// It names its stretch, so that a late repeat can't be taken for the answer about the next one.
data Correction is Json { first_ring: Int, last_ring: Int, widths: List<Width?> }
  where not widths.is_empty()

fn submit_correction(
  caller: SignedIn<Text>,
  request: Request,
  id: Str,
  body: Correction,
) -> Response {
  submit(caller, request, id, (sample, by) => corrected_measurement(sample, by, body))
}

fn corrected_measurement(sample: Sample, technician: Str, correction: Correction) -> Measurement {
  check_holder(sample, technician)
  (measurement, stretch) = sent_back(sample)
    else fail error.conflict("that sample has no stretch to correct", code: "wrong_status")

  if correction.first_ring != stretch.start + 1 or correction.last_ring != stretch.end {
    fail error.conflict("that isn't the stretch that was sent back", code: "wrong_stretch")
  }

  measurement.corrected(stretch, correction.widths) else fail error.bad_request(
    "the series would have over 5,000 rings, or begin or end with a missing one",
    code: "bad_series",
  )
}

fn sent_back(sample: Sample) -> (Measurement, Stretch)? {
  :measured(scored) = sample.stage else return none
  (scored.measurement, try scored.finding.sent_back())
}

fn check_holder(sample: Sample, technician: Str) {
  if sample.lease is some(lease) and lease.technician == technician { return }
  fail error.conflict("you don't hold that sample", code: "not_claimed")
}

// Scores and saves what `measure` makes of the sample for this technician, which ends their claim.
fn submit(
  caller: SignedIn<Text>,
  request: Request,
  id: Str,
  measure: pure fn(Sample, Str) -> Measurement fails error.Error,
) -> Response {
  prepared = scoring.prepare(request, id, sample => measure(sample, caller.id))
  database.write(request, caller, (state, tx) => {
    var sample = state.sample(id)
    sample.stage = :measured(scoring.confirm(prepared, measure(sample, tx.user_id)))
    sample.lease = none
    state.samples.put(id, sample)
    http.json_of(200, views.summary(id, sample, state))
  })
}
