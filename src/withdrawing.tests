import json
import tasks
import server/scenarios { TestClient, kill, start, wait }
import ./lab { accept_as, anchor, check_rings, hire, measure, register, signed_in, with_server }
import ./rings { Widths }
import ./wood

with scenarios

// A sound tree that really grew in these years, and matches strongly.
fn tree(seed: Int, first: Int, last: Int) -> Widths {
  wood.tree(seed, first, last - first + 1, signal: 0.9)
}

// Takes a new sample through to its acceptance, and returns its id.
fn date(lead: TestClient, bo: TestClient, label: Str, first_year: Int, widths: Widths) -> Text {
  id = register(lead, label)
  _ = measure(lead, id, widths)
  check_rings(lead, bo, id)
  expect accept_as(lead, id, first_year, first_year + widths.size - 1).status() == 200
  id
}

// Enters an anchor ten years too early, and three series that are each dated from the one before.
fn mistaken_chain(lead: TestClient) -> [Text; 4] {
  bo = hire(lead, "bo")
  [
    anchor(lead, "A", 1790, tree(1, 1800, 1999)),
    date(lead, bo, "B", 1820, tree(2, 1830, 1969)),
    date(lead, bo, "C", 1690, tree(3, 1700, 1879)),
    date(lead, bo, "D", 1610, tree(4, 1620, 1759)),
  ]
}

test "a withdrawn anchor takes its wrong years with it" {
  with_server(() => {
    lead = signed_in("lead")
    [a, b, c, d] = mistaken_chain(lead)
    reply = lead.post("/samples/{a}/withdraw", "")
    expect lead.get("/reference").int_at("series") == 0
    expect reply.json_at("also_withdrawn") == json.encode([b, c, d])
    expect reply.text_at("reason") == "too_little_overlap"

    kill()
    start([])
    expect lead.get("/reference").int_at("series") == 0
    wait(5s)
    for id in [a, b, c, d] {
      shown = lead.get("/samples/{id}")
      expect shown.text_at("status") == "undated"
        and shown.text_at("reason") == "too_little_overlap"
    }
  })
}

test "once the anchor is entered rightly, the same samples are dated rightly, one from another" {
  with_server(() => {
    lead = signed_in("lead")
    [a, b, c, d] = mistaken_chain(lead)
    expect lead.post("/samples/{a}/withdraw", "").status() == 200
    right = anchor(lead, "A again", 1800, tree(1, 1800, 1999))
    wait(5s)
    expect lead.get("/samples/{a}").text_at("reason") == "duplicate"
    expect lead.get("/samples/{a}").text_at("duplicate_of") == right
    expect lead.get("/samples/{b}").json_at("years") == `{"first":1830,"last":1969}`
    expect lead.get("/samples/{c}").json_at("years") == `{"first":1700,"last":1879}`
    expect not lead.get("/samples/{d}").contains("years")

    expect accept_as(lead, c, 1700, 1879).status() == 200
    wait(5s)
    expect lead.get("/samples/{d}").json_at("years") == `{"first":1620,"last":1759}`
  })
}

test "a later anchor doesn't hold up the series that were dated from a withdrawn one" {
  with_server(() => {
    lead = signed_in("lead")
    [a, b, c, d] = mistaken_chain(lead)
    _ = anchor(lead, "right", 1800, tree(5, 1800, 1999))
    reply = lead.post("/samples/{a}/withdraw", "")
    expect reply.json_at("also_withdrawn") == json.encode([b, c, d])
    expect reply.json_at("years") == `{"first":1800,"last":1999}`
    expect lead.get("/reference").int_at("series") == 1
    wait(5s)
    expect lead.get("/samples/{b}").json_at("years") == `{"first":1830,"last":1969}`
  })
}

test "a series stays if 40 of its measured rings are in the years of earlier ones that stay" {
  (order, s_has_gap, leaving): (List<Text>, Bool, List<Text>) =
    each((["T", "S"], false, ["T"]), (["T", "S"], true, ["T", "S"]), (["S", "T"], false, []))
  with_server(() => {
    lead = signed_in("lead")
    bo = hire(lead, "bo")
    x = anchor(lead, "X", 1700, tree(1, 1700, 1899))
    _ = anchor(lead, "Y", 1860, tree(2, 1860, 1999))
    var s = tree(4, 1760, 1899)
    if s_has_gap { s[1870 - 1760] = none }
    for label in order {
      _ = if label == "T" {
        date(lead, bo, "T", 1759, tree(3, 1759, 1898))
      } else {
        date(lead, bo, "S", 1760, s)
      }
    }

    reply = lead.post("/samples/{x}/withdraw", "")
    expect List.filled_by(reply.int_at("also_withdrawn.size"), at => {
      lead.get("/samples/{reply.text_at("also_withdrawn.{at}")}").text_at("label")
    }) == leaving
  })
}

test "whatever fails, they all leave or none does, and their scores follow" {
  set_time_limit(5m)
  with_server(() => {
    lead = signed_in("lead")
    [a, b, c, d] = mistaken_chain(lead)
    keyed = lead.with_header("idempotency-key", "k")
    reply = simulate(() => keyed.post("/samples/{a}/withdraw", ""))
    left = lead.get("/reference").int_at("series")
    expect left == 0 or (left == 4 and reply.end is not :status(200))

    expect keyed.post("/samples/{a}/withdraw", "").json_at("also_withdrawn")
      == json.encode([b, c, d])
    wait(20m)
    for id in [a, b, c, d] {
      expect lead.get("/samples/{id}").text_at("reason") == "too_little_overlap"
    }
  })
}

test "a series that rests on two anchors leaves with the second, even if both go at the same time" {
  with_server(() => {
    lead = signed_in("lead")
    anchors = [1, 2].map(seed => anchor(lead, "anchor {seed}", 1800, tree(seed, 1800, 1899)))
    oak = date(lead, hire(lead, "bo"), "oak", 1810, tree(3, 1810, 1889))
    replies = simulate(only: [], () => {
      tasks.map_index(2, at => lead.post("/samples/{anchors[at]}/withdraw", ""))
    })

    expect lead.get("/reference").int_at("series") == 0
    [first, second] = replies.sorted_by(it => it.int_at("also_withdrawn.size")) else panic("two")
    expect first.json_at("also_withdrawn") == "[]" and first.text_at("status") == "proposed"

    // Nothing is left to date the second, whatever was there when its request began.
    expect second.json_at("also_withdrawn") == json.encode([oak])
    expect second.text_at("status") == "undated"
  })
}
