import server/scenarios { day, wait }
import ./lab { hire, lead_with_reference, measure, refusal, register, widths_body, with_server }
import ./wood

with scenarios

test "a sound series gets proposed dates, and stays out of the reference" {
  with_server(() => {
    lead = lead_with_reference()
    reply = measure(hire(lead, "ann"), register(lead, "oak"), wood.tree(1, 1750, 150))
    expect reply.text_at("status") == "proposed"
    expect reply.json_at("years") == `{"first":1750,"last":1899}`
    expect reply.int_at("fit.best.overlap") == 150
    expect lead.get("/samples?status=proposed").int_at("samples.size") == 1
    expect lead.get("/reference").int_at("series") == 1
  })
}

test "rings that only a proposed series covers stay undated" {
  with_server(() => {
    lead = lead_with_reference()
    ann = hire(lead, "ann")
    widths = wood.tree(1, 1620, 150)
    expect measure(ann, register(lead, "oak"), widths).text_at("status") == "proposed"
    reply = measure(ann, register(lead, "copy"), widths[..80])
    expect reply.text_at("status") == "undated" and reply.text_at("reason") == "weak"
    expect not reply.contains("year")
  })
}

test "an overlooked ring sends back just its stretch" {
  with_server(() => {
    lead = lead_with_reference()
    widths = wood.overlooking(wood.tree(1, 1750, 200), 90)
    reply = measure(hire(lead, "ann"), register(lead, "oak"), widths)
    (first, last) = (reply.int_at("stretch.first_ring"), reply.int_at("stretch.last_ring"))
    expect reply.text_at("status") == "reexamine" and reply.int_at("stretch.rings_missing") == 1
    expect 70 < first <= 90 and 91 <= last < 110
    expect reply.json_at("stretch.widths") == json.encode(widths[first - 1..last])
  })
}

test "only the holder submits, and only once, though a repeated key gets the same reply" {
  with_server(() => {
    lead = lead_with_reference()
    (ann, bo, oak) = (hire(lead, "ann"), hire(lead, "bo"), register(lead, "oak"))
    (path, body) = ("/samples/{oak}/widths", widths_body(wood.tree(1, 1750, 150)))
    expect refusal(ann.post(path, body)) == "409 not_claimed"
    expect ann.post("/claims", "").status() == 200
    expect refusal(bo.post(path, body)) == "409 not_claimed"

    wait(2 * day)  // Nobody has taken it over, so the late work isn't wasted.
    for _ in 0..2 {
      expect ann.with_header("idempotency-key", "k").post(path, body).status() == 200
    }

    expect refusal(ann.post(path, body)) == "409 not_claimed"
    expect ann.post("/samples/nothing/widths", body).status() == 404
  })
}
