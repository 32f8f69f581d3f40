// The routes by which technicians report widths.
import error
import json { Json }
import server/http { Request, Response, SignedIn }
import server/verbs { Verbs }
import ./measurement { Measurement }
import ./rings { Widths }
import ./sample { Sample }
import ./scoring
import ./state { database }
import ./views

pub fn add_routes(edit router: http.Router<Text>) {
  router.write("POST /samples/:id/widths", submit_widths)
}

data Reported is Json { widths: Widths }

fn submit_widths(caller: SignedIn<Text>, request: Request, id: Str, body: Reported) -> Response {
  submit(caller, request, id, sample => first_measurement(sample, caller.id, body.widths))
}

fn first_measurement(sample: Sample, technician: Str, widths: Widths) -> Measurement {
  check_holder(sample, technician)
  if sample.stage is not :unmeasured {
    fail error.conflict("that sample needs a correction of one stretch", code: "wrong_status")
  }

  Measurement { by: technician, widths }
}

fn check_holder(sample: Sample, technician: Str) {
  if sample.lease is some(lease) and lease.technician == technician { return }
  fail error.conflict("you don't hold that sample", code: "not_claimed")
}

// Scores and saves what `measure` makes of the sample, which ends the technician's claim.
fn submit(
  caller: SignedIn<Text>,
  request: Request,
  id: Str,
  measure: pure fn(Sample) -> Measurement fails error.Error,
) -> Response {
  prepared = scoring.prepare(request, id, measure)
  database.write(request, caller, (state, _) => {
    var sample = state.sample(id)
    sample.stage = :measured(scoring.confirm(prepared, measure(sample)))
    sample.lease = none
    state.samples.put(id, sample)
    http.json_of(200, views.summary(id, sample))
  })
}
