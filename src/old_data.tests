// test/old_lab is a data folder from the program that saved/0002 describes. It has an anchor of
// 1800 to 1899, "oak" accepted from it at 1820 to 1939, and a proposal of 1880 to 1939 whose label
// is "oak" and a zero-width space.
//
// test/extended_lab is from the one that saved/0003 describes. It has the anchor "A" of 1800 to
// 1999, "B" accepted at 1750 to 1899, and "D" proposed at 1700 to 1849.
import json
import server/scenarios { TestClient }
import ./lab { accept_as, check_rings, refusal, signed_in, unchecked, unchecked_in_reference }
import ./main

with scenarios

const old_lab = embed "../test/old_lab/"
const extended_lab = embed "../test/extended_lab/"

// The scene is given a lead, and the ids of the three samples, which have these labels.
fn with_data(folder: [(Str, [u8])], labels: [Str; 3], scene: fn(TestClient, Text, Text, Text)) {
  // The old lead's password was hashed outside the tests, so it can't be used in them.
  settings = ["LEAD_NAME=heir", "LEAD_PASSWORD=heir password"]
  paths = folder.map(((name, _)) => "data/{name}")
  files = List.filled_by(paths.size, at => (paths[at][..], folder[at].1))
  scenarios.run(main.main, settings: settings, files: files, () => {
    lead = signed_in("heir")
    page = lead.get("/samples")
    for at, label in labels { expect page.text_at("samples.{at}.label") == label }
    ids = [0, 1, 2].map(at => page.text_at("samples.{at}.id"))
    scene(lead, ids[0], ids[1], ids[2])
  })
}

fn with_old_lab(scene: fn(TestClient, Text, Text, Text)) {
  with_data(old_lab, ["anchor", "oak", "oak\u{200b}"], scene)
}

fn also_withdrawn(lead: TestClient, id: Str) -> Text {
  lead.post("/samples/{id}/withdraw", "").json_at("also_withdrawn")
}

test "an old series leaves only when it's named, and supports new ones until then" {
  with_old_lab((lead, anchor, oak, lookalike) => {
    expect also_withdrawn(lead, anchor) == "[]"
    expect accept_as(lead, lookalike, 1880, 1939).status() == 200
    expect also_withdrawn(lead, oak) == json.encode([lookalike])
  })
}

test "an old series that's accepted again needs support like any other" {
  with_old_lab((lead, anchor, oak, _) => {
    expect also_withdrawn(lead, oak) == "[]"
    check_rings(lead, lead, oak)
    expect accept_as(lead, oak, 1820, 1939).status() == 200
    expect also_withdrawn(lead, anchor) == json.encode([oak])
  })
}

test "a series that leaves only when it's named isn't listed as unchecked" {
  with_old_lab((lead, _, _, _) => { expect unchecked_in_reference(lead) == [] })
}

test "an overhang that was accepted without a second look stays and is listed, but no more join" {
  with_data(extended_lab, ["A", "B", "D"], (lead, _, b, d) => {
    expect lead.get("/samples/{b}").text_at("status") == "accepted"
    expect unchecked_in_reference(lead) == ["B 1-80"]
    expect unchecked(lead.get("/samples/{d}")) == "1-80"
    expect refusal(accept_as(lead, d, 1700, 1849)) == "409 unchecked_rings"

    expect unchecked(lead.post("/samples/{b}/withdraw", "")) == "1-80"
    check_rings(lead, lead, d)
    expect accept_as(lead, d, 1700, 1849).status() == 200
  })
}
