import tasks
import server/scenarios { day, wait }
import ./lab {
  correct, hire, lead_with_reference, measure, refusal, register, true_rings, widths_body,
  with_server,
}
import ./rings { Widths, Years }
import ./wood

with scenarios

test "a sound series gets proposed dates, and stays out of the reference" {
  with_server(() => {
    lead = lead_with_reference()
    reply = measure(hire(lead, "ann"), register(lead, "oak"), wood.tree(1, 1750, 150))
    expect reply.text_at("status") == "proposed"
    expect reply.json_at("years") == `{"first":1750,"last":1899}`
    expect reply.int_at("fit.best.overlap") == 150
    expect lead.get("/samples?status=proposed").int_at("samples.size") == 1
    expect lead.get("/reference").int_at("series") == 1
  })
}

test "rings that only a proposed series covers stay undated" {
  with_server(() => {
    lead = lead_with_reference()
    ann = hire(lead, "ann")
    widths = wood.tree(1, 1620, 150)
    expect measure(ann, register(lead, "oak"), widths).text_at("status") == "proposed"
    reply = measure(ann, register(lead, "copy"), widths[..80])
    expect reply.text_at("status") == "undated" and reply.text_at("reason") == "weak"
    expect not reply.contains("year")
  })
}

test "an overlooked ring sends back just its stretch" {
  with_server(() => {
    lead = lead_with_reference()
    widths = wood.overlooking(wood.tree(1, 1750, 200), 90)
    reply = measure(hire(lead, "ann"), register(lead, "oak"), widths)
    (first, last) = (reply.int_at("stretch.first_ring"), reply.int_at("stretch.last_ring"))
    expect reply.text_at("status") == "reexamine" and reply.int_at("stretch.rings_missing") == 1
    expect 70 < first <= 90 and 91 <= last < 110
    expect reply.json_at("stretch.widths") == json.encode(widths[first - 1..last])
  })
}

test "only the holder submits, and only once, though a repeated key gets the same reply" {
  with_server(() => {
    lead = lead_with_reference()
    (ann, bo, oak) = (hire(lead, "ann"), hire(lead, "bo"), register(lead, "oak"))
    (path, body) = ("/samples/{oak}/widths", widths_body(wood.tree(1, 1750, 150)))
    expect refusal(ann.post(path, body)) == "409 not_claimed"
    expect ann.post("/claims", "").status() == 200
    expect refusal(bo.post(path, body)) == "409 not_claimed"

    wait(2 * day)  // Nobody has taken it over, so the late work isn't wasted.
    for _ in 0..2 {
      expect ann.with_header("idempotency-key", "k").post(path, body).status() == 200
    }

    expect refusal(ann.post(path, body)) == "409 not_claimed"
    expect ann.post("/samples/nothing/widths", body).status() == 404
  })
}

test "a second technician mends one stretch at a time, and the first never gets the sample" {
  with_server(() => {
    lead = lead_with_reference()
    (ann, bo, oak) = (hire(lead, "ann"), hire(lead, "bo"), register(lead, "oak"))
    tree = wood.tree(1, 1720, 260)
    _ = measure(ann, oak, wood.overlooking(wood.splitting(tree, 190), 70))

    for rings_missing in [1, -1] {
      expect ann.post("/claims", "").status() == 204
      expect refusal(ann.post("/samples/{oak}/claim", "")) == "409 not_open"
      sent = bo.post("/claims", "")
      expect sent.int_at("stretch.rings_missing") == rings_missing
      expect correct(bo, sent, true_rings(sent, tree)).status() == 200
    }

    shown = lead.get("/samples/{oak}")
    expect shown.text_at("status") == "proposed" and shown.int_at("years.first") == 1720
    expect shown.json_at("widths") == json.encode(tree)
  })
}

test "a ring that never grew can be marked, and a break that's confirmed stays undated" {
  with_server(() => {
    lead = lead_with_reference()
    (ann, bo, oak) = (hire(lead, "ann"), hire(lead, "bo"), register(lead, "oak"))
    var tree = wood.tree(1, 1750, 200)
    tree[90] = none
    _ = measure(ann, oak, wood.overlooking(tree, 90))
    sent = bo.post("/claims", "")
    rings = true_rings(sent, tree)

    if each(true, false) {
      expect correct(bo, sent, rings).json_at("years") == `{"first":1750,"last":1949}`
    } else {
      reply = correct(bo, sent, rings.filter(ring => ring is not none))
      expect reply.text_at("status") == "undated" and reply.text_at("reason") == "unresolved_break"
      expect lead.post("/claims", "").status() == 204
    }
  })
}

test "a correction has to be the holder's, of the right stretch, and leave a valid series" {
  with_server(() => {
    lead = lead_with_reference()
    (ann, bo, oak) = (hire(lead, "ann"), hire(lead, "bo"), register(lead, "oak"))
    other_stretch = `{"first_ring":1,"last_ring":2,"widths":[5]}`
    expect ann.post("/claims", "").status() == 200
    expect refusal(ann.post("/samples/{oak}/correction", other_stretch)) == "409 wrong_status"
    _ = measure(ann, oak, wood.overlooking(wood.tree(1, 1750, 200), 90))

    sent = bo.post("/claims", "")
    expect refusal(correct(ann, sent, [5])) == "409 not_claimed"
    expect refusal(bo.post("/samples/{oak}/correction", other_stretch)) == "409 wrong_stretch"
    expect refusal(bo.post("/samples/{oak}/widths", widths_body([5]))) == "409 wrong_status"
    expect refusal(correct(bo, sent, wood.tree(2, 0, 4_900))) == "400 bad_series"
    expect correct(bo, sent, []).status() == 400
    expect lead.get("/samples/{oak}").json_at("stretch") == sent.json_at("stretch")
  })
}

test "a late correction and a takeover at the same time don't both succeed" {
  with_server(() => {
    lead = lead_with_reference()
    (ann, bo, oak) = (hire(lead, "ann"), hire(lead, "bo"), register(lead, "oak"))
    tree = wood.tree(1, 1750, 200)
    first = wood.overlooking(tree, 90)
    _ = measure(ann, oak, first)
    sent = bo.post("/claims", "")
    wait(day)

    statuses = simulate(only: [], () => tasks.map_index(2, at => {
      if at == 0 { return correct(bo, sent, true_rings(sent, tree)).status() }
      lead.post("/samples/{oak}/claim", "").status()
    }))

    expect statuses.sorted() == [200, 409]
    expect lead.get("/samples/{oak}").json_at("widths")
      == json.encode(if statuses[0] == 200 { tree } else { first })
  })
}

test "two answers to one stretch at the same time aren't both spliced in" {
  with_server(() => {
    lead = lead_with_reference()
    (ann, bo, oak) = (hire(lead, "ann"), hire(lead, "bo"), register(lead, "oak"))
    var trees = List.filled(2, wood.tree(1, 1750, 200))
    trees[1][90] = none
    _ = measure(ann, oak, wood.overlooking(trees[0], 90))
    sent = bo.post("/claims", "")

    statuses = simulate(only: [], () => {
      tasks.map_index(2, at => correct(bo, sent, true_rings(sent, trees[at])).status())
    })

    expect statuses.sorted() == [200, 409]
    expect lead.get("/samples/{oak}").json_at("widths")
      == json.encode(trees[if statuses[0] == 200 { 0 } else { 1 }])
  })
}

test "a sample whose inner rings match nowhere is queued by its outer ones" {
  with_server(() => {
    lead = lead_with_reference()
    oak = register(lead, "oak", Years { first: 1000, last: 1199 })
    _ = register(lead, "elm", Years { first: 1650, last: 1849 })

    // The inner rings are wide in the narrow years, so they can't fit their own by chance.
    inner = wood.tree(2, 1750, 80).map(width => width.map(it => Width(3_000_000 / it)))
    widths: Widths = inner + wood.tree(1, 1830, 150)
    expect measure(hire(lead, "ann"), oak, widths).int_at("stretch.first_ring") == 1
    queue = lead.get("/queue")
    expect [0, 1].map(at => queue.text_at("samples.{at}.label")) == ["elm", "oak"]
  })
}

test "a stretch is queued by the years that its sample matched, and not by the estimate" {
  with_server(() => {
    lead = lead_with_reference()
    oak = register(lead, "oak", Years { first: 1000, last: 1199 })
    _ = register(lead, "elm", Years { first: 1650, last: 1849 })
    _ = register(lead, "ash")
    _ = measure(hire(lead, "ann"), oak, wood.overlooking(wood.tree(1, 1750, 200), 90))
    queue = lead.get("/queue")
    expect [0, 1, 2].map(at => queue.text_at("samples.{at}.label")) == ["elm", "oak", "ash"]
  })
}

test "a mistyped width doesn't hide an overlooked ring somewhere else" {
  with_server(() => {
    lead = lead_with_reference()
    var widths = wood.overlooking(wood.tree(4, 1750, 150, signal: 0.5), 30)
    widths[100] = 10
    reply = measure(hire(lead, "ann"), register(lead, "oak"), widths)
    expect reply.text_at("status") == "reexamine"
    expect reply.int_at("stretch.first_ring") <= 30 < reply.int_at("stretch.last_ring")
  })
}

test "the likeliest ring is the one that follows the mistake, counting from 1" {
  with_server(() => {
    lead = lead_with_reference()
    widths = wood.overlooking(wood.remeasured(wood.tree(100, 1700, 300, signal: 0.9), 1), 150)
    reply = measure(hire(lead, "ann"), register(lead, "oak"), widths)
    expect reply.int_at("stretch.likeliest_ring") == 151
  })
}
