// Tests of the whole server: crashes, every route's access, and a search for broken rules.
import json
import server/access_test { Customer }
import server/request_search
import server/scenarios { TestClient, wait }
import ./lab {
  accept_as, anchor, assign, check_rings, confirm, correct, hire, lead_with_reference, measure,
  register, send_back, signed_in, technician_id, true_rings, widths_body, with_server,
}
import ./rings { Years }
import ./wood

with scenarios

// `simulate` runs this with a crash, a power loss, a full disk or a failed sync at each write.
test "whatever fails, acknowledged work is kept, a retry is done once, and rescoring goes on" {
  set_time_limit(5m)
  with_server(() => {
    lead = lead_with_reference()
    ann = hire(lead, "ann")
    (bridge, oak) = (register(lead, "bridge"), register(lead, "oak"))
    _ = measure(ann, bridge, wood.tree(1, 1600, 200))
    check_rings(lead, lead, bridge)
    expect ann.post("/claims", "").text_at("id") == oak
    (keyed_ann, keyed_lead) = (with_key(ann), with_key(lead))
    body = widths_body(wood.tree(2, 1600, 100))

    (submitted, accepted) = simulate(() => {
      replies =
        (keyed_ann.post("/samples/{oak}/widths", body), accept_as(keyed_lead, bridge, 1600, 1799))
      wait(1s)
      replies
    })

    if submitted.end is :status(200) {
      expect ann.get("/samples/{oak}").int_at("widths.size") == 100
    }

    if accepted.end is :status(200) { expect ann.get("/reference").int_at("series") == 2 }

    // A client that got no reply can't tell what was saved, so it tries again.
    expect keyed_ann.post("/samples/{oak}/widths", body).status() == 200
    expect accept_as(keyed_lead, bridge, 1600, 1799).status() == 200
    wait(20m)
    expect ann.get("/reference").int_at("series") == 2
    expect ann.get("/samples/{oak}").int_at("years.first") == 1600
  })
}

test "whatever fails, a correction is kept whole or not at all, and a retry is spliced in once" {
  set_time_limit(5m)
  with_server(() => {
    lead = lead_with_reference()
    (ann, bo, oak) = (hire(lead, "ann"), hire(lead, "bo"), register(lead, "oak"))
    tree = wood.tree(1, 1750, 150)
    first = wood.overlooking(tree, 70)
    _ = measure(ann, oak, first)
    sent = bo.post("/claims", "")

    reply = simulate(() => correct(with_key(bo), sent, true_rings(sent, tree)))
    saved = lead.get("/samples/{oak}").json_at("widths")
    expect saved == json.encode(tree)
      or (saved == json.encode(first) and reply.end is not :status(200))

    expect correct(with_key(bo), sent, true_rings(sent, tree)).status() == 200
    expect lead.get("/samples/{oak}").json_at("widths") == json.encode(tree)
  })
}

fn with_key(client: TestClient) -> TestClient { client.with_header("idempotency-key", "k") }

// There's one lab, which every test customer joins. This passes through each stage and uses each
// route, so that the two tests below have requests to start from.
fn set_up_lab(name: Str) -> Customer {
  lead = signed_in("lead")
  (first, second) = (hire(lead, "{name}1"), hire(lead, "{name}2"))

  // Every accepted series has this pattern, so each customer is sent back the same stretch.
  accepted = lead.get("/reference").int_at("series")
  known = wood.remeasured(wood.tree(100, 1800, 130, signal: 0.9), accepted)
  _ = anchor(lead, "{name} anchor", 1800, known)
  oak = register(lead, "{name} oak", Years { first: 1800, last: 1900 })
  _ = measure(first, oak, wood.remeasured(known, 1))
  expect accept_as(lead, oak, 1800, 1929).status() == 200
  expect lead.post("/samples/{oak}/withdraw", "").status() == 200
  expect accept_as(lead, oak, 1800, 1929).status() == 200

  tree = wood.tree(1, 1805, 121, signal: 0.9)
  elm = register(lead, "{name} elm")
  _ = measure(first, elm, wood.overlooking(tree, 60))
  sent = second.post("/samples/{elm}/claim", "")
  expect correct(second, sent, true_rings(sent, tree)).status() == 200
  expect lead.post("/samples/{elm}/remeasure", "").status() == 200
  yew = register(lead, "{name} yew")
  expect assign(lead, yew, technician_id(lead, "{name}1")).status() == 200
  _ = measure(first, yew, tree)
  expect send_back(lead, yew, 1, 10).status() == 200
  expect assign(lead, yew, technician_id(lead, "{name}2")).status() == 200
  expect confirm(second, yew).status() == 200

  // The same stretch is left open, so that the correction above works when it's replayed.
  _ = measure(first, elm, wood.overlooking(tree, 60))
  expect second.post("/samples/{elm}/claim", "").json_at("stretch") == sent.json_at("stretch")

  _ = register(lead, "{name} ash")
  expect first.post("/claims", "").status() == 200

  Customer {
    people: [first, second],
    staff: [lead],
    staff_only: [
      "/technicians/*",
      "/anchors",
      "POST /samples",
      "DELETE /samples/:id",
      "/samples/:id/accept",
      "/samples/:id/withdraw",
      "/samples/:id/remeasure",
      "/samples/:id/reexamine",
      "/samples/:id/assign",
    ],
  }
}

test "strangers get nothing, and technicians can't use the lead's routes" {
  set_time_limit(5m)
  access_test.run(with_server, set_up_lab, [:shared("/*")])
}

// This sends thousands of generated requests, and fails if one breaks a rule in state.stet, causes
// a panic or gets a 500.
test "no sequence of requests breaks a rule" (seed: request_search.Seed) {
  set_time_limit(5m)
  request_search.run(with_server, seed, set_up_lab)
}
