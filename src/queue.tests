import tasks
import server/scenarios { hour, wait }
import ./lab { anchor, hire, refusal, register, signed_in, with_server }
import ./rings { Years }
import ./wood

with scenarios

test "samples that are likely to cover thin years come first" {
  with_server(() => {
    lead = signed_in("lead")
    _ = anchor(lead, "long", 1800, wood.tree(1, 1800, 200))
    _ = anchor(lead, "short", 1900, wood.tree(2, 1900, 100))
    _ = register(lead, "unknown")
    _ = register(lead, "deep", Years { first: 1900, last: 1999 })
    _ = register(lead, "thin", Years { first: 1800, last: 1899 })
    _ = register(lead, "also thin", Years { first: 1850, last: 1859 })
    _ = register(lead, "half bare", Years { first: 1750, last: 1849 })

    ann = hire(lead, "ann")
    queue = ann.get("/queue")
    expect List.filled_by(queue.int_at("waiting"), at => queue.text_at("samples.{at}.label"))
      == ["half bare", "thin", "also thin", "deep", "unknown"]
    expect ann.post("/claims", "").text_at("label") == "half bare"
    expect lead.post("/claims", "").text_at("label") == "thin"
  })
}

test "a technician holds one sample until they or the lead release it" {
  with_server(() => {
    lead = signed_in("lead")
    (ann, bo) = (hire(lead, "ann"), hire(lead, "bo"))
    (oak, elm) = (register(lead, "oak"), register(lead, "elm"))
    expect ann.post("/samples/{elm}/claim", "").status() == 200
    expect ann.post("/claims", "").text_at("id") == elm
    expect refusal(ann.post("/samples/{oak}/claim", "")) == "409 holding_another"
    expect refusal(bo.post("/samples/{elm}/claim", "")) == "409 not_open"
    expect refusal(bo.delete("/samples/{elm}/claim")) == "403 not_yours"

    expect ann.delete("/samples/{elm}/claim").status() == 204
    expect bo.post("/samples/{elm}/claim", "").status() == 200
    expect lead.delete("/samples/{elm}/claim").status() == 204
    expect refusal(bo.delete("/samples/{elm}/claim")) == "409 not_claimed"
  })
}

test "a claim can be taken over a day after it was last renewed" {
  with_server(() => {
    lead = signed_in("lead")
    (ann, bo) = (hire(lead, "ann"), hire(lead, "bo"))
    oak = register(lead, "oak")
    for _ in 0..2 {
      expect ann.post("/claims", "").text_at("id") == oak
      wait(23 * hour)
      expect bo.post("/claims", "").status() == 204
    }

    wait(hour)
    expect bo.post("/claims", "").text_at("id") == oak
    expect ann.post("/claims", "").status() == 204
  })
}

test "technicians who claim at once get different samples" {
  with_server(() => {
    lead = signed_in("lead")
    staff = [hire(lead, "ann"), hire(lead, "bo"), hire(lead, "cy")]
    ids = [register(lead, "oak"), register(lead, "elm")]
    replies = simulate(only: [], () => tasks.map_index(3, at => staff[at].post("/claims", "")))
    expect replies.map(reply => reply.status()).sorted() == [200, 200, 204]
    expect replies.filter(it => it.status() == 200).map(it => it.text_at("id")).sorted() == ids
  })
}

test "an estimate that runs into the future doesn't go ahead of one that reaches bare years" {
  with_server(() => {
    lead = signed_in("lead")
    _ = anchor(lead, "living", 1800, wood.tree(1, 1800, 228))
    _ = register(lead, "open-ended", Years { first: 1950, last: 9999 })
    _ = register(lead, "half bare", Years { first: 1750, last: 1849 })
    expect lead.post("/claims", "").text_at("label") == "half bare"
  })
}
