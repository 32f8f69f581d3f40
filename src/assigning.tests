import tasks
import time
import server/scenarios { Reply, TestClient, hour, kill, minute, start, wait }
import ./lab {
  anchor, assign, confirm, correct, hire, measure, refusal, register, send_back, signed_in,
  technician_id, true_rings, widths_body, with_server,
}
import ./rings { Widths, Years }
import ./wood

with scenarios

data Technician { client: TestClient, id: Text }

// `a` is an anchor of 1800 to 1999. `s` and `t` are unmeasured, and `t` is ahead in the queue.
data Lab {
  lead: TestClient,
  ann: Technician,
  bo: Technician,
  cy: Technician,
  a: Text,
  s: Text,
  t: Text,
}

fn Technician.new(lead: TestClient, name: Str) -> Technician {
  Technician { client: hire(lead, name), id: technician_id(lead, name) }
}

fn Technician.claim_on(self, id: Str) -> Reply { @client.post("/samples/{id}/claim", "") }

fn Technician.submit(self, id: Str) -> Reply {
  @client.post("/samples/{id}/widths", widths_body(strong_tree(1830, 140)))
}

fn Lab.new() -> Lab {
  lead = signed_in("lead")
  Lab {
    lead,
    ann: Technician(lead, "ann"),
    bo: Technician(lead, "bo"),
    cy: Technician(lead, "cy"),
    a: anchor(lead, "A", 1800, wood.tree(100, 1800, 200, signal: 0.9)),
    s: register(lead, "S", Years { first: 1820, last: 1980 }),
    t: register(lead, "T", Years { first: 1500, last: 1650 }),
  }
}

fn strong_tree(first_year: Int, rings: Int) -> Widths {
  wood.tree(1, first_year, rings, signal: 0.9)
}

// All that's shown of a sample, except who holds it and until when.
fn apart_from_claim(lead: TestClient, id: Str) -> Text {
  shown = lead.get("/samples/{id}")
  var body = copy shown.body
  for field in ["claimed_by", "claimed_until"] {
    if shown.contains(field) {
      body = body.replace(",\"{field}\":{shown.json_at(field)}", "")
    }
  }

  body
}

// Assigns a sample, and expects only that it's that technician's for 24 hours from now.
fn hand_over(lead: TestClient, id: Str, technician: Technician) -> Reply {
  before = apart_from_claim(lead, id)
  earliest = Moment.from_ms(Clock.now().ms()) + 24h
  reply = assign(lead, id, technician.id)
  expect reply.status() == 200 and reply.text_at("claimed_by") == technician.id
  expect time.parse(reply.text_at("claimed_until")) is some(until)
    and earliest <= until <= Clock.now() + 24h
  expect apart_from_claim(lead, id) == before
  reply
}

// Expects an assignment to be refused and to change no sample, and returns the refusal.
fn refused(lead: TestClient, id: Str, technician: Str) -> Text {
  before = lead.get("/samples").body
  reply = assign(lead, id, technician)
  expect lead.get("/samples").body == before
  refusal(reply)
}

test "an assigned sample is its technician's, even after a restart" {
  with_server(() => {
    Lab { lead, ann, bo, s, t, .. } = Lab()
    expect ann.client.get("/queue").text_at("samples.0.id") == t
    expect hand_over(lead, s, ann).text_at("status") == "unmeasured"
    queue = bo.client.get("/queue")
    expect queue.int_at("waiting") == 1 and queue.text_at("samples.0.id") == t
    expect refusal(bo.claim_on(s)) == "409 not_open"

    kill()
    start([])
    expect ann.client.post("/claims", "").text_at("id") == s
    reply = ann.submit(s)
    expect reply.text_at("status") == "proposed" and reply.text_at("measured_by") == ann.id
    expect reply.json_at("years") == `{"first":1830,"last":1969}`
  })
}

test "assigning a sample ends a running claim on it, even the lead's" {
  with_server(() => {
    Lab { lead, ann, bo, s, t, .. } = Lab()
    holder = each(ann.client, lead)
    expect holder.post("/samples/{s}/claim", "").status() == 200
    wait(minute)
    _ = hand_over(lead, s, bo)

    late = holder.post("/samples/{s}/widths", widths_body(strong_tree(1830, 140)))
    expect refusal(late) == "409 not_claimed"
    expect holder.post("/samples/{t}/claim", "").status() == 200
    expect bo.submit(s).text_at("measured_by") == bo.id
  })
}

// Has Ann measure S, whose rings then go back for a break or for the lead. Returns the reply that
// has the stretch.
fn Lab.send_s_back(self, has_break: Bool) -> Reply {
  if has_break {
    return measure(@ann.client, @s, wood.overlooking(strong_tree(1830, 140), 70))
  }

  expect measure(@ann.client, @s, strong_tree(1750, 150)).text_at("status") == "proposed"
  send_back(@lead, @s, 1, 80)
}

test "a stretch that a disabled technician holds is assigned as it is" {
  with_server(() => {
    (lab, has_break) = (Lab(), each(false, true))
    Lab { lead, ann, bo, cy, s, .. } = lab
    sent = lab.send_s_back(has_break)
    expect bo.claim_on(s).status() == 200
    expect lead.delete("/technicians/{bo.id}").status() == 204
    expect hand_over(lead, s, cy).json_at("stretch") == sent.json_at("stretch")

    rings = if has_break {
      true_rings(sent, strong_tree(1830, 140))
    } else {
      strong_tree(1750, 150)[..80]
    }

    answered = correct(cy.client, sent, rings)
    expect answered.text_at("status") == "proposed" and answered.json_at("unchecked") == "[]"
    expect answered.text_at("measured_by") == ann.id and not answered.contains("claimed_by")
  })
}

test "a stretch isn't assigned to whoever measured the sample first, until it's remeasured" {
  with_server(() => {
    lab = Lab()
    Lab { lead, ann, bo, s, t, .. } = lab
    _ = lab.send_s_back(has_break: each(false, true))
    expect refused(lead, s, ann.id) == "409 not_open"
    expect bo.claim_on(s).status() == 200
    expect refused(lead, s, ann.id) == "409 not_open"

    // That's checked last.
    expect ann.claim_on(t).status() == 200
    expect refused(lead, s, ann.id) == "409 holding_another"
    expect ann.client.delete("/samples/{t}/claim").status() == 204

    expect lead.post("/samples/{s}/remeasure", "").status() == 200
    _ = hand_over(lead, s, ann)
  })
}

test "an assignment is refused for its caller, its sample, its technician and then the status" {
  with_server(() => {
    Lab { lead, ann, bo, cy, a, s, t } = Lab()
    expect assign(ann.client, s, bo.id).status() == 403
    expect assign(ann.client, "nothing", "nobody").status() == 403
    expect assign(lead, "nothing", bo.id).status() == 404
    expect assign(lead, "nothing", "nobody").status() == 404

    expect cy.claim_on(t).status() == 200
    expect lead.delete("/technicians/{cy.id}").status() == 204
    for id in ["nobody", "", "bo", lead.get("/samples/{a}").text_at("accepted_by"), cy.id] {
      for sample in [s, t, a] { expect refused(lead, sample, id) == "400 bad_technician" }
    }

    (proposed, undated) = (register(lead, "P"), register(lead, "U"))
    expect measure(ann.client, proposed, strong_tree(1830, 140)).text_at("status") == "proposed"
    expect measure(ann.client, undated, strong_tree(1500, 30)).text_at("status") == "undated"
    for id in [a, proposed, undated] { expect refused(lead, id, bo.id) == "409 not_open" }
    _ = hand_over(lead, t, bo)
    for id in [a, proposed, undated] { expect refused(lead, id, bo.id) == "409 not_open" }
  })
}

test "a technician who holds a sample, even an overdue one, is assigned only that one" {
  with_server(() => {
    Lab { lead, ann, bo, s, t, .. } = Lab()
    expect ann.claim_on(s).status() == 200 and bo.claim_on(t).status() == 200
    expect refused(lead, s, bo.id) == "409 holding_another"
    wait(25 * hour)
    expect refused(lead, s, bo.id) == "409 holding_another"
    _ = hand_over(lead, s, ann)
  })
}

test "an assigned sample is released or taken over like any that's claimed" {
  with_server(() => {
    Lab { lead, ann, bo, s, .. } = Lab()
    _ = hand_over(lead, s, ann)
    expect ann.client.delete("/samples/{s}/claim").status() == 204
    _ = hand_over(lead, s, ann)
    wait(23 * hour)
    expect refusal(bo.claim_on(s)) == "409 not_open"
    wait(2 * hour)
    expect bo.claim_on(s).status() == 200
  })
}

// The id of whoever holds a sample.
fn holder_of(lead: TestClient, id: Str) -> Text? {
  shown = lead.get("/samples/{id}")
  if shown.contains("claimed_by") { shown.text_at("claimed_by") } else { none }
}

test "a technician who is assigned one sample as they get another holds just one" {
  with_server(() => {
    Lab { lead, ann, s, t, .. } = Lab()
    is_own_claim = each(true, false)
    replies = simulate(only: [], () => tasks.map_index(2, at => {
      if at == 0 { return assign(lead, s, ann.id) }
      if is_own_claim { ann.claim_on(t) } else { assign(lead, t, ann.id) }
    }))

    (won, lost) = if replies[0].status() == 200 { (0, 1) } else { (1, 0) }
    expect replies[won].status() == 200 and refusal(replies[lost]) == "409 holding_another"
    expect holder_of(lead, [s, t][won]) == ann.id and holder_of(lead, [s, t][lost]) is none
  })
}

test "a sample that's assigned to two technicians at once is held by one, and the other is free" {
  with_server(() => {
    Lab { lead, ann, bo, s, t, .. } = Lab()
    statuses = simulate(
      only: [],
      () => tasks.map_index(2, at => assign(lead, s, [ann.id, bo.id][at]).status()),
    )
    expect statuses == [200, 200]

    (holder, other) = if holder_of(lead, s) == ann.id { (ann, bo) } else { (bo, ann) }
    expect holder_of(lead, s) == holder.id
    expect refusal(holder.claim_on(t)) == "409 holding_another"
    expect other.claim_on(t).status() == 200
  })
}

test "submitting widths and assigning the sample away at the same time don't both succeed" {
  with_server(() => {
    Lab { lead, ann, bo, s, .. } = Lab()
    expect ann.claim_on(s).status() == 200
    replies = simulate(only: [], () => tasks.map_index(2, at => {
      if at == 0 { ann.submit(s) } else { assign(lead, s, bo.id) }
    }))

    shown = lead.get("/samples/{s}")
    if replies[0].status() == 200 {
      expect refusal(replies[1]) == "409 not_open" and holder_of(lead, s) is none
      expect shown.text_at("measured_by") == ann.id
    } else {
      expect refusal(replies[0]) == "409 not_claimed" and replies[1].status() == 200
      expect shown.text_at("status") == "unmeasured" and holder_of(lead, s) == bo.id
    }
  })
}

test "whatever fails, a sample that's assigned away has one holder, who holds nothing else" {
  set_time_limit(5m)
  with_server(() => {
    Lab { lead, ann, bo, s, t, .. } = Lab()
    expect ann.claim_on(s).status() == 200
    reply = simulate(() => assign(lead, s, bo.id))

    is_saved = holder_of(lead, s) == bo.id
    expect is_saved or reply.end is not :status(200)
    (holder, other) = if is_saved { (bo, ann) } else { (ann, bo) }
    expect holder_of(lead, s) == holder.id
    expect refusal(holder.claim_on(t)) == "409 holding_another"
    expect other.claim_on(t).status() == 200
  })
}
