// The routes by which technicians claim samples, or are assigned them. Each holds one at a time.
import error
import json { Json }
import server/http { Request, Response, SignedIn, Staff }
import server/saved_state { Tx }
import server/verbs { Verbs }
import ./coverage { Coverage }
import ./rings
import ./sample { Status }
import ./state { State, database, lead_role }
import ./views { SampleView }

pub fn add_routes(edit router: http.Router<Text>) {
  router.read("GET /queue", show_queue)
  router.write("POST /claims", claim_next)
  router.write("POST /samples/:id/claim", claim_chosen)
  router.write("DELETE /samples/:id/claim", release)
  router.write("POST /samples/:id/assign", assign)
}

// The ids of the samples that are open to a technician. Those likely to cover the thinnest years
// come first, those with no estimate last, and equals in the order that they were registered.
fn ranked(state: State, coverage: Coverage, technician: Str, now: Moment) -> List<Text> {
  claim every id: Text {
    result.has(id) == (state.samples.row(id) is some(sample) and sample.may_go_to(technician, now))
  }

  claim every later in 0..result.size {
    every earlier in 0..later {
      goes_first(state, coverage, result[earlier], result[later], now)
    }
  }

  open = rated(state, coverage, :unmeasured, technician, now)
    + rated(state, coverage, :reexamine, technician, now)
  open.sorted().map(((_, id)) => id)
}

// The samples with this status that are open to a technician, each after the key to sort it by.
fn rated(
  state: State,
  coverage: Coverage,
  status: Status,
  technician: Str,
  now: Moment,
) -> List<(Int, Text)> {
  claim every (key, id) in result {
    is_waiting(state, id, status, technician, now) and key == -need_of(state, coverage, id, now)
  }

  claim every id: Text {
    if is_waiting(state, id, status, technician, now) { result.any(it => it.1 == id) }
  }

  claim result.all_distinct(it => it.1)

  var open = List<(Int, Text)>()
  for row in state.samples.all_with_key(it => it.status, status.name) {
    invariant every (key, id) in open {
      is_waiting(state, id, status, technician, now) and key == -need_of(state, coverage, id, now)
    }

    invariant every id: Text {
      if is_waiting(state, id, status, technician, now) {
        _rest.rows_left().has(id) or open.any(it => it.1 == id)
      }
    }

    invariant every (_, id) in open { not _rest.rows_left().has(id) }

    sample = row.value()
    if not sample.is_open_to(technician, now) { continue }
    likely = sample.likely_years(rings.year_of(now))
    need = if likely is some(years) { coverage.need(years) } else { 0 }
    open.push((-need, row.key()))
  }

  open
}

spec fn is_waiting(state: State, id: Text, status: Status, technician: Str, now: Moment) -> Bool {
  state.samples.row(id) is some(it) and it.status() == status and it.may_go_to(technician, now)
}

spec fn goes_first(state: State, coverage: Coverage, a: Text, b: Text, now: Moment) -> Bool {
  (need_a, need_b) = (need_of(state, coverage, a, now), need_of(state, coverage, b, now))
  need_a > need_b or (need_a == need_b and a < b)
}

spec fn need_of(state: State, coverage: Coverage, id: Text, now: Moment) -> Int {
  sample = state.samples.row(id) else return 0
  if sample.likely_years(rings.year_of(now)) is some(years) { coverage.mean_need(years) } else { 0 }
}

const most_shown = 200

data Queue is Json { waiting: Int, samples: List<SampleView> }

fn show_queue(caller: SignedIn<Text>, request: Request) -> Queue {
  now = Clock.now()
  database.read(request, state => {
    ids = ranked(state, state.coverage(), caller.id, now)
    Queue {
      waiting: ids.size,
      samples: ids.first_items(most_shown).map(id => views.summary(id, state.sample(id), state)),
    }
  })
}

fn claim_next(caller: SignedIn<Text>, request: Request) -> Response {
  // This reads every accepted ring, so it's kept out of the change. If it's a moment out of date,
  // that only affects the order.
  coverage = database.read(request, state => state.coverage())
  database.write(request, caller, (state, tx) => {
    if held_by(state, tx.user_id) is some(id) { return lend(edit state, tx, id) }
    [id, ..] = ranked(state, coverage, tx.user_id, tx.now) else return http.empty(204)
    lend(edit state, tx, id)
  })
}

fn claim_chosen(caller: SignedIn<Text>, request: Request, id: Str) -> Response {
  database.write(request, caller, (state, tx) => {
    if held_by(state, tx.user_id) is some(held) and held != id {
      fail error.conflict("finish or release your sample first", code: "holding_another")
    }

    lend(edit state, tx, id)
  })
}

fn held_by(state: State, technician: Str) -> Text? {
  (id, _) = try state.samples.find(it => it.holder, technician)
  id
}

fn lend(edit state: State, tx: Tx, id: Str) -> Response {
  var sample = state.sample(id)
  if not sample.lend_to(tx.user_id, tx.now) {
    fail error.conflict("that sample has no work that's open to you", code: "not_open")
  }

  state.samples.put(id, sample)
  http.json_of(200, views.summary(id, sample, state))
}

// The lead may release anyone's claim.
fn release(caller: SignedIn<Text>, request: Request, id: Str) -> Response {
  database.write(request, caller, (state, tx) => {
    var sample = state.sample(id)
    lease = sample.lease else fail error.conflict("nobody holds that sample", code: "not_claimed")
    if lease.technician != tx.user_id and tx.role < lead_role {
      fail error.forbidden("someone else holds that sample", code: "not_yours")
    }

    sample.lease = none
    state.samples.put(id, sample)
    http.empty(204)
  })
}

data Assignment is Json { technician: Text }

fn assign(lead: Staff<Text>, request: Request, id: Str, body: Assignment) -> Response {
  database.write(request, lead, (state, tx) => {
    var sample = state.sample(id)
    if not is_active_technician(tx, body.technician) {
      fail error.bad_request("that isn't an active technician's id", code: "bad_technician")
    }

    if sample.status() is not :unmeasured | :reexamine {
      fail error.conflict("that sample isn't waiting for a technician", code: "not_open")
    }

    if held_by(state, body.technician) is some(held) and held != id {
      fail error.conflict("that technician holds another sample", code: "holding_another")
    }

    // Even the lead can't have someone check their own work.
    if not sample.assign_to(body.technician, tx.now) {
      fail error.conflict("that technician measured it first, so can't check it", code: "not_open")
    }

    state.samples.put(id, sample)
    http.json_of(200, views.summary(id, sample, state))
  })
}

fn is_active_technician(tx: Tx, id: Str) -> Bool {
  tx.members.get(id) is some(member) and member.role < lead_role and not member.disabled
}
