// When the reference changes, undated and proposed samples are scored again in the background, one
// for each job. `State.add_to_change` adds the jobs.
import cores
import error
import server/http
import server/jobs { Queue }
import server/saved_state { Tx }
import ./scoring { Score }
import ./state { Rescorings, State, database }

pub fn add_to(edit router: http.Router<Text>) {
  router.background(() => Rescorings {}.run(database, :one_peer, _ => rescore_next(), save))
}

data Rescored { id: Text, scored: Score }

fn rescore_next() -> Rescored? {
  (state, now) = (database.state(), Clock.now())
  id = try state.next_to_rescore()
  outdated = state.sample(id).rescorable() else panic("the index has only rescorable samples")
  scored = cores.compute(() => scoring.score(state, id, outdated.measurement, now))
    else fail error.unavailable("scoring was interrupted")
  Rescored { id, scored }
}

// The sample may have been accepted, withdrawn, remeasured or removed while it was being scored.
fn save(edit state: State, edit _tx: Tx, _job: Text, answer: Rescored?) {
  if answer is some(Rescored { id, scored }) {
    _ = state.samples.update(id, sample => {
      if sample.rescorable() is some(saved)
          and saved.measurement == scored.measurement
          and saved.reference_version <= scored.reference_version {
        sample.stage = :measured(scored)
      }
    })
  }
}
