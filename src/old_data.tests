// test/old_lab is a data folder from the program that saved/0002 describes. It has an anchor of
// 1800 to 1899, "oak" accepted from it at 1820 to 1939, and a proposal of 1880 to 1939 whose label
// is "oak" and a zero-width space.
import json
import server/scenarios { TestClient }
import ./lab { accept_as, check_rings, signed_in }
import ./main

with scenarios

const old_lab = embed "../test/old_lab/"

// The scene is given a lead, and the ids of those three samples.
fn with_old_lab(scene: fn(TestClient, Text, Text, Text)) {
  // The old lead's password was hashed outside the tests, so it can't be used in them.
  settings = ["LEAD_NAME=heir", "LEAD_PASSWORD=heir password"]
  paths = old_lab.map(((name, _)) => "data/{name}")
  files = List.filled_by(paths.size, at => (paths[at][..], old_lab[at].1))
  scenarios.run(main.main, settings: settings, files: files, () => {
    lead = signed_in("heir")
    page = lead.get("/samples")
    expect [0, 1, 2].map(at => page.text_at("samples.{at}.label"))
      == ["anchor", "oak", "oak\u{200b}"]
    ids = [0, 1, 2].map(at => page.text_at("samples.{at}.id"))
    scene(lead, ids[0], ids[1], ids[2])
  })
}

fn also_withdrawn(lead: TestClient, id: Str) -> Text {
  lead.post("/samples/{id}/withdraw", "").json_at("also_withdrawn")
}

test "an old series leaves only when it's named, and supports new ones until then" {
  with_old_lab((lead, anchor, oak, lookalike) => {
    expect also_withdrawn(lead, anchor) == "[]"
    expect accept_as(lead, lookalike, 1880, 1939).status() == 200
    expect also_withdrawn(lead, oak) == json.encode([lookalike])
  })
}

test "an old series that's accepted again needs support like any other" {
  with_old_lab((lead, anchor, oak, _) => {
    expect also_withdrawn(lead, oak) == "[]"
    check_rings(lead, lead, oak)
    expect accept_as(lead, oak, 1820, 1939).status() == 200
    expect also_withdrawn(lead, anchor) == json.encode([oak])
  })
}
