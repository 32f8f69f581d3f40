import json
import server/scenarios { TestClient, anonymous, kill, start }
import ./lab { signed_in, refusal, with_server }

with scenarios

test "a label is registered once, however it's capitalized, and survives a crash" {
  with_server(() => {
    lead = signed_in("lead")
    expect anonymous().post("/samples", `{"label":"OAK-1"}`).status() == 401
    expect lead.post("/samples", `{"label":"OAK-1"}`).status() == 201

    kill()
    start([])
    expect refusal(lead.post("/samples", `{"label":"oak-1"}`)) == "409 label_taken"
  })
}

// Sends a new sample or anchor with this label, and returns the status.
fn enter(lead: TestClient, path: Str, label: Str) -> Int {
  body = json.object().put("label", label)
  if path == "/samples" { return lead.post(path, body.finish()).status() }
  lead.post(path, body.put("first_year", 1800).put("widths", [900, 700]).finish()).status()
}

test "a label with an invisible character is refused" {
  with_server(() => {
    (lead, path) = (signed_in("lead"), each("/samples", "/anchors"))
    expect enter(lead, path, "oak") == 201
    for label in ["oak\u{200b}", "o\u{ad}ak", "\u{feff}oak", "oak\u{0}"] {
      expect enter(lead, path, label) == 400
    }

    expect enter(lead, path, "Åsa's oak 2") == 201
  })
}

test "a blank label or a backward estimate is refused" {
  with_server(() => {
    lead = signed_in("lead")
    expect lead.post("/samples", `{"label":" "}`).status() == 400
    expect lead.post("/samples", `{"label":"a","estimate":{"first":9,"last":8}}`).status() == 400
  })
}

test "an anchor is accepted at once, with an entry for each year" {
  with_server(() => {
    lead = signed_in("lead")
    added = lead.post("/anchors", `{"label":"a","first_year":2025,"widths":[900,null,700]}`)
    shown = lead.get("/samples/{added.text_at("id")}")
    expect shown.text_at("status") == "accepted"
    expect shown.json_at("years") == `{"first":2025,"last":2027}`
    expect shown.int_at("entries.size") == 3
    expect shown.json_at("entries.1") == `{"year":2026,"width":null,"missing":true}`

    reference = lead.get("/reference")
    expect reference.int_at("series") == 1
    expect reference.json_at("coverage.1") == `{"first":2026,"last":2026,"depth":0}`
  })
}

test "an anchor with impossible widths or years is refused" {
  with_server(() => {
    lead = signed_in("lead")
    for widths in ["[]", "[0]", "[-5]", "[100001]", "[1.5]", "[null,5]", "[5,null]", "[5,5,5]"] {
      body = "\{\"label\":\"a\",\"first_year\":2026,\"widths\":{widths}}"
      expect lead.post("/anchors", body).status() == 400
    }
  })
}

test "samples are listed by status and in pages, and an unmeasured one can be removed" {
  with_server(() => {
    lead = signed_in("lead")
    anchor = lead.post("/anchors", `{"label":"a","first_year":1,"widths":[9]}`).text_at("id")
    sample = lead.post("/samples", `{"label":"b"}`).text_at("id")
    expect lead.get("/samples?status=unmeasured").text_at("samples.0.id") == sample
    expect lead.get("/samples?status=accepted").int_at("samples.size") == 1
    next = lead.get("/samples?limit=1").text_at("next")
    expect lead.get("/samples?limit=1&from={next}").text_at("samples.0.id") == sample

    expect refusal(lead.delete("/samples/{anchor}")) == "409 wrong_status"
    expect lead.delete("/samples/{sample}").status() == 204
    expect lead.get("/samples/{sample}").status() == 404
  })
}
