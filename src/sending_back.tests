import json
import tasks
import server/scenarios { kill, start, wait }
import ./lab {
  accept_as, anchor, confirm, correct, hire, lead_with_reference, measure, refusal, register,
  send_back, signed_in, with_server,
}
import ./rings { Years }
import ./wood

with scenarios

test "the lead's stretch goes to a second technician, whose answer changes only those rings" {
  with_server(() => {
    lead = lead_with_reference()
    (ann, bo, oak) = (hire(lead, "ann"), hire(lead, "bo"), register(lead, "oak"))
    tree = wood.tree(1, 1750, 150)
    _ = measure(ann, oak, tree)
    sent = send_back(lead, oak, 11, 20)
    expect sent.text_at("status") == "reexamine" and not sent.contains("years")
    expect sent.json_at("stretch")
      == json.object()
        .put("first_ring", 11)
        .put("last_ring", 20)
        .put("requested_by", lead.get("/samples").text_at("samples.0.accepted_by"))
        .put("widths", copy tree[10..20])
        .finish()

    expect lead.get("/samples/{oak}").json_at("widths") == json.encode(tree)
    expect lead.get("/samples?status=reexamine").text_at("samples.0.id") == oak
    expect refusal(accept_as(lead, oak, 1750, 1899)) == "409 wrong_status"
    expect refusal(ann.post("/samples/{oak}/claim", "")) == "409 not_open"

    rings = wood.remeasured(tree, 5)[10..20]
    expect correct(bo, bo.post("/claims", ""), rings).json_at("years")
      == `{"first":1750,"last":1899}`
    expect lead.get("/samples/{oak}").json_at("widths")
      == json.encode(tree[..10] + rings + tree[20..])
  })
}

test "a stretch for a break names nobody" {
  with_server(() => {
    lead = lead_with_reference()
    sent = measure(lead, register(lead, "oak"), wood.overlooking(wood.tree(1, 1750, 200), 90))
    expect sent.contains("likeliest_ring") and not sent.contains("requested_by")
  })
}

test "only a proposed or undated sample that isn't a copy is sent back, whatever the rings" {
  with_server(() => {
    lead = signed_in("lead")
    tree = wood.tree(100, 1800, 200, signal: 0.9)
    accepted = anchor(lead, "A", 1800, tree)
    [unmeasured, pasted, broken, doubted] = ["unmeasured", "pasted", "broken", "doubted"].map(
      label => register(lead, label)
    ) else panic("four")
    expect measure(lead, pasted, tree[20..]).text_at("reason") == "duplicate"
    _ = measure(lead, broken, wood.overlooking(wood.tree(1, 1800, 200), 90))
    _ = measure(lead, doubted, wood.tree(2, 1800, 100))
    expect send_back(hire(lead, "ann"), doubted, 1, 10).status() == 403
    expect send_back(lead, doubted, 1, 10).status() == 200

    expect send_back(lead, "nothing", 1, 10).status() == 404
    for id in [accepted, unmeasured, pasted, broken, doubted] {
      for (first, last) in [(1, 10), (0, 10), (10, 9)] {
        expect refusal(send_back(lead, id, first, last)) == "409 wrong_status"
      }
    }
  })
}

test "the rings have to be in the series, and under half of them reexamined" {
  with_server(() => {
    lead = lead_with_reference()
    oak = register(lead, "oak")
    _ = measure(hire(lead, "ann"), oak, wood.tree(1, 1750, 150))
    expect send_back(lead, oak, 1, 50).status() == 200
    expect confirm(lead, oak).text_at("status") == "proposed"

    for (first, last) in [(0, 10), (10, 9), (100, 151), (Int.min_value(), Int.max_value())] {
      expect send_back(lead, oak, first, last).status() == 400
    }

    expect refusal(send_back(lead, oak, 21, 80)) == "409 already_reexamined"
    expect refusal(send_back(lead, oak, 50, 50)) == "409 already_reexamined"
    (first, last) = each((22, 80), (150, 150), (1, 150))
    expect send_back(lead, oak, first, last).int_at("stretch.widths.size") == last - first + 1
  })
}

test "the lead's stretch is queued by the proposed years or else the estimate, and stays as it is" {
  with_server(() => {
    lead = signed_in("lead")
    (ann, bo) = (hire(lead, "ann"), hire(lead, "bo"))
    _ = anchor(lead, "A", 1800, wood.tree(100, 1800, 200, signal: 0.9))
    p = register(lead, "P", Years { first: 1000, last: 1139 })
    q = register(lead, "Q", Years { first: 1790, last: 1809 })
    u = register(lead, "U", Years { first: 1500, last: 1529 })
    expect measure(ann, u, wood.tree(1, 1500, 30)).text_at("reason") == "too_little_overlap"
    expect measure(ann, p, wood.tree(2, 1830, 140)).int_at("years.first") == 1830
    sent = [u, p].map(id => send_back(lead, id, 1, 30).body)
    queue = bo.get("/queue")
    expect [0, 1, 2].map(at => queue.text_at("samples.{at}.id")) == [u, q, p]

    _ = anchor(lead, "another", 1750, wood.tree(101, 1750, 200, signal: 0.9))
    for _ in 0..2 {
      wait(5s)
      page = bo.get("/samples?status=reexamine")
      expect [1, 0].map(at => page.json_at("samples.{at}")) == sent
      kill()
      start([])
    }

    expect confirm(bo, u).text_at("reason") == "too_little_overlap"
  })
}

test "accepting a sample and sending its rings back at the same time don't both succeed" {
  with_server(() => {
    lead = lead_with_reference()
    oak = register(lead, "oak")
    _ = measure(hire(lead, "ann"), oak, wood.tree(1, 1750, 150))
    statuses = simulate(only: [], () => tasks.map_index(2, at => {
      if at == 0 { return accept_as(lead, oak, 1750, 1899).status() }
      send_back(lead, oak, 1, 30).status()
    }))

    expect statuses.sorted() == [200, 409]
    expect lead.get("/samples/{oak}").text_at("status")
      == if statuses[0] == 200 { "accepted" } else { "reexamine" }
  })
}
