import json
import server/scenarios { TestClient, kill, start, wait }
import ./lab { accept_as, anchor, hire, measure, register, signed_in, with_server }
import ./rings { Widths }
import ./wood

with scenarios

// A sound tree that really grew in these years, and matches strongly.
fn tree(seed: Int, first: Int, last: Int) -> Widths {
  wood.tree(seed, first, last - first + 1, signal: 0.9)
}

// Takes a new sample through to its acceptance, and returns its id.
fn date(lead: TestClient, label: Str, first_year: Int, widths: Widths) -> Text {
  id = register(lead, label)
  _ = measure(lead, id, widths)
  expect accept_as(lead, id, first_year, first_year + widths.size - 1).status() == 200
  id
}

// Enters an anchor ten years too early, and three series that are each dated from the one before.
fn mistaken_chain(lead: TestClient) -> [Text; 4] {
  [
    anchor(lead, "A", 1790, tree(1, 1800, 1999)),
    date(lead, "B", 1820, tree(2, 1830, 1969)),
    date(lead, "C", 1690, tree(3, 1700, 1879)),
    date(lead, "D", 1610, tree(4, 1620, 1759)),
  ]
}

test "a withdrawn anchor takes its wrong years with it" {
  with_server(() => {
    lead = signed_in("lead")
    [a, b, c, d] = mistaken_chain(lead)
    reply = lead.post("/samples/{a}/withdraw", "")
    expect lead.get("/reference").int_at("series") == 0
    expect reply.json_at("also_withdrawn") == json.encode([b, c, d])
    expect reply.text_at("reason") == "too_little_overlap"

    kill()
    start([])
    expect lead.get("/reference").int_at("series") == 0
    wait(5s)
    for id in [a, b, c, d] {
      shown = lead.get("/samples/{id}")
      expect shown.text_at("status") == "undated"
        and shown.text_at("reason") == "too_little_overlap"
    }
  })
}
