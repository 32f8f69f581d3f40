import tasks
import server/scenarios { wait }
import ./lab {
  accept_as, anchor, check_rings, correct, hire, lead_with_reference, measure, refusal, register,
  signed_in, true_rings, with_server,
}
import ./wood

with scenarios

test "the lead accepts the dates that were proposed, and the reference grows" {
  with_server(() => {
    lead = lead_with_reference()
    (ann, oak) = (hire(lead, "ann"), register(lead, "oak"))
    var tree = wood.tree(1, 1600, 200)
    tree[150] = none
    expect refusal(accept_as(lead, oak, 1600, 1799)) == "409 wrong_status"
    _ = measure(ann, oak, tree)
    expect accept_as(ann, oak, 1600, 1799).status() == 403
    expect refusal(accept_as(lead, oak, 1601, 1799)) == "409 proposal_changed"

    check_rings(lead, lead, oak)
    accepted = accept_as(lead, oak, 1600, 1799)
    expect accepted.int_at("entries.size") == 200
    for at in 0..200 { expect accepted.int_at("entries.{at}.year") == 1600 + at }
    expect accepted.json_at("entries.150") == `{"year":1750,"width":null,"missing":true}`
    expect refusal(accept_as(lead, oak, 1600, 1799)) == "409 wrong_status"

    // Only the new series reaches back this far.
    expect measure(ann, register(lead, "elm"), wood.tree(2, 1580, 110)).int_at("years.first")
      == 1580
  })
}

test "a sample that's undated or broken can't be accepted" {
  with_server(() => {
    lead = lead_with_reference()
    oak = register(lead, "oak")
    widths =
      each(wood.tree(1, 1750, 150, signal: 0.0), wood.overlooking(wood.tree(1, 1750, 200), 90))
    _ = measure(hire(lead, "ann"), oak, widths)
    expect refusal(accept_as(lead, oak, 1750, 1749 + widths.size)) == "409 wrong_status"
  })
}

test "a proposal that a later anchor makes ambiguous can't be accepted" {
  with_server(() => {
    lead = lead_with_reference()
    oak = register(lead, "oak")
    expect measure(hire(lead, "ann"), oak, wood.tree(1, 1750, 150)).text_at("status") == "proposed"
    _ = anchor(lead, "lookalike", 1000, wood.tree(101, 1700, 300, signal: 0.9))
    expect accept_as(lead, oak, 1750, 1899).status() == 409
    expect lead.get("/reference").int_at("series") == 2
  })
}

test "a proposal whose last year has changed since the lead saw it can't be accepted" {
  with_server(() => {
    lead = signed_in("lead")
    (ann, bo, oak) = (hire(lead, "ann"), hire(lead, "bo"), register(lead, "oak"))
    _ = anchor(lead, "older", 1500, wood.tree(100, 1500, 200, signal: 0.9))

    // Nothing can show the mistake until the reference reaches it.
    tree = wood.tree(1, 1600, 220)
    seen = measure(ann, oak, wood.overlooking(tree, 160))
    expect seen.json_at("years") == `{"first":1600,"last":1818}`
    _ = anchor(lead, "younger", 1700, wood.tree(101, 1700, 200, signal: 0.9))
    wait(5s)
    sent = bo.post("/claims", "")
    expect correct(bo, sent, true_rings(sent, tree)).json_at("years")
      == `{"first":1600,"last":1819}`

    path = "/samples/{oak}/accept"
    expect refusal(lead.post(path, `{"first_year":1600,"last_year":1818}`))
      == "409 proposal_changed"
    expect lead.post(path, `{"first_year":1600,"last_year":1819}`).status() == 200
  })
}

test "the lead has to name the last year as well as the first" {
  with_server(() => {
    lead = lead_with_reference()
    oak = register(lead, "oak")
    expect measure(hire(lead, "ann"), oak, wood.tree(1, 1830, 135)).json_at("years")
      == `{"first":1830,"last":1964}`

    path = "/samples/{oak}/accept"
    expect lead.post(path, `{"first_year":1830}`).status() == 400
    expect lead.post(path, `{"first_year":1830,"last_year":null}`).status() == 400
    expect refusal(lead.post(path, `{"first_year":1830,"last_year":1969}`))
      == "409 proposal_changed"
    expect lead.post(path, `{"first_year":1830,"last_year":1964}`).status() == 200
  })
}

test "an accepted series is checked against the others alone" {
  with_server(() => {
    lead = signed_in("lead")
    oak = anchor(lead, "oak", 1750, wood.tree(1, 1750, 150))
    expect lead.get("/samples/{oak}/alignment").text_at("reason") == "too_little_overlap"

    _ = anchor(lead, "elm", 1800, wood.tree(2, 1800, 150))
    report = lead.get("/samples/{oak}/alignment")
    expect report.text_at("verdict") == "dated" and report.int_at("whole.best.first_year") == 1750
    expect report.int_at("whole.best.overlap") == 100  // It would be 150 with its own rings.
  })
}

test "the windows show where the best alignment jumps" {
  with_server(() => {
    lead = lead_with_reference()
    oak = register(lead, "oak")
    expect refusal(lead.get("/samples/{oak}/alignment")) == "409 wrong_status"
    _ = measure(hire(lead, "ann"), oak, wood.overlooking(wood.tree(1, 1750, 201), 100))
    report = lead.get("/samples/{oak}/alignment")
    expect report.text_at("verdict") == "broken" and report.int_at("breaks.size") == 1
    expect [0, 2, 4, 6].map(at => report.int_at("windows.{at}.fit.best.first_year"))
      == [1750, 1750, 1751, 1751]
  })
}

test "a withdrawn series leaves the reference, and a rejected one goes back in the queue" {
  with_server(() => {
    lead = signed_in("lead")
    oak = anchor(lead, "oak", 1750, wood.tree(1, 1750, 150))
    expect refusal(lead.post("/samples/{oak}/remeasure", "")) == "409 wrong_status"
    expect lead.post("/samples/{oak}/withdraw", "").text_at("reason") == "too_little_overlap"
    expect refusal(lead.post("/samples/{oak}/withdraw", "")) == "409 wrong_status"
    expect lead.get("/reference").int_at("series") == 0
    expect lead.post("/samples/{oak}/remeasure", "").text_at("status") == "unmeasured"
    expect lead.post("/claims", "").text_at("id") == oak
  })
}

test "accepting while the only series that dates it is withdrawn has one outcome or the other" {
  with_server(() => {
    lead = signed_in("lead")
    old_tree = anchor(lead, "anchor", 1700, wood.tree(100, 1700, 300, signal: 0.9))
    oak = register(lead, "oak")
    _ = measure(hire(lead, "ann"), oak, wood.tree(1, 1750, 150))

    replies = simulate(only: [], () => tasks.map_index(2, at => {
      if at == 0 {
        accept_as(lead, oak, 1750, 1899)
      } else {
        lead.post("/samples/{old_tree}/withdraw", "")
      }
    }))

    // The oak is either refused, or accepted and then withdrawn with the anchor.
    expect lead.get("/reference").int_at("series") == 0
    expect replies[1].status() == 200 and replies[1].text_at("status") == "undated"
    if replies[0].status() == 200 {
      expect replies[1].json_at("also_withdrawn") == json.encode([oak])
    } else {
      expect replies[0].status() == 409 and replies[1].json_at("also_withdrawn") == "[]"
    }

    wait(5s)
    for id in [oak, old_tree] {
      expect lead.get("/samples/{id}").text_at("reason") == "too_little_overlap"
    }
  })
}

test "two proposals that can't both stand aren't both accepted, even at the same time" {
  with_server(() => {
    lead = lead_with_reference()
    ann = hire(lead, "ann")

    // Both match the anchor's first 70 years, but the older rings of one lack a year.
    ids = [register(lead, "oak"), register(lead, "elm")]
    _ = measure(ann, ids[0], wood.tree(1, 1500, 270))
    _ = measure(ann, ids[1], wood.overlooking(wood.tree(2, 1499, 271), 100))
    for id in ids { check_rings(lead, lead, id) }
    replies =
      simulate(only: [], () => tasks.map_index(2, at => accept_as(lead, ids[at], 1500, 1769)))
    expect replies.map(reply => reply.status()).sorted() == [200, 409]
  })
}
