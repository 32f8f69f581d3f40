// Scoring can take seconds, and other writers would have to wait for it in a change. So a route
// scores first, and then has its change confirm that those are still the right widths.
import error
import server/http { Request }
import ./measurement { Measurement, Scored }
import ./rings
import ./sample { Sample }
import ./state { State, database }

// What scoring can find. It never sends rings back in the lead's name.
pub type Score = Scored where it.finding is not :doubted(_)

pub fn score(state: State, id: Str, measurement: Measurement, now: Moment) -> Score {
  Scored(id, measurement, state.reference_for(id), state.reference_version, rings.year_of(now))
}

// Returns none if there's no such sample, or `measure` refuses it. Saying why is left to the
// change, which a request that repeats an idempotency key has to reach to get its first response.
pub fn prepare(
  request: Request,
  id: Str,
  measure: pure fn(Sample) -> Measurement fails error.Error,
) -> Score? {
  now = Clock.now()
  database.read(request, state => {
    sample = try state.samples.get(id)
    measurement = measure(sample) catch _ { return none }
    some(score(state, id, measurement, now))
  })
}

// Scores an accepted series against those that would stay if it were withdrawn. Returns none if
// there's no such series.
pub fn prepare_withdrawal(request: Request, id: Str) -> Score? {
  now = Clock.now()
  database.read(request, state => {
    some(:accepted(acceptance)) = state.samples.get(id)?.stage else return none
    var after = copy state

    // allow(lost-edit): this is a dry run.
    _ = after.withdraw(id)
    some(score(after, id, acceptance.measurement(), now))
  })
}

pub fn confirm(prepared: Score?, measurement: Measurement) -> Score {
  if prepared is some(scored) and scored.measurement == measurement { return scored }
  fail error.conflict(
    "the sample changed while it was being scored, so try again",
    code: "try_again",
  )
}
