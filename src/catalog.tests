import json
import server/scenarios { TestClient, anonymous, kill, start }
import ./lab { signed_in, refusal, with_server }

with scenarios

test "a label is registered once, however it's capitalized, and survives a crash" {
  with_server(() => {
    lead = signed_in("lead")
    expect anonymous().post("/samples", `{"label":"OAK-1"}`).status() == 401
    expect lead.post("/samples", `{"label":"OAK-1"}`).status() == 201

    kill()
    start([])
    expect refusal(lead.post("/samples", `{"label":"oak-1"}`)) == "409 label_taken"
  })
}

// Sends a new sample or anchor with this label, and returns the status.
fn enter(lead: TestClient, path: Str, label: Str) -> Int {
  body = json.object().put("label", label)
  if path == "/samples" { return lead.post(path, body.finish()).status() }
  lead.post(path, body.put("first_year", 1800).put("widths", [900, 700]).finish()).status()
}

test "a label with an invisible character is refused" {
  with_server(() => {
    (lead, path) = (signed_in("lead"), each("/samples", "/anchors"))
    expect enter(lead, path, "oak") == 201
    for label in ["oak\u{200b}", "o\u{ad}ak", "\u{feff}oak", "oak\u{0}"] {
      expect enter(lead, path, label) == 400
    }

    expect enter(lead, path, "Åsa's oak 2") == 201
  })
}

// The first and last code of each run in the categories Cc and Cf, as of Unicode 17.
const invisible: List<(Int, Int)> = [
  (0x0, 0x1f),
  (0x7f, 0x9f),
  (0xad, 0xad),
  (0x600, 0x605),
  (0x61c, 0x61c),
  (0x6dd, 0x6dd),
  (0x70f, 0x70f),
  (0x890, 0x891),
  (0x8e2, 0x8e2),
  (0x180e, 0x180e),
  (0x200b, 0x200f),
  (0x202a, 0x202e),
  (0x2060, 0x2064),
  (0x2066, 0x206f),
  (0xfeff, 0xfeff),
  (0xfff9, 0xfffb),
  (0x110bd, 0x110bd),
  (0x110cd, 0x110cd),
  (0x13430, 0x1343f),
  (0x1bca0, 0x1bca3),
  (0x1d173, 0x1d17a),
  (0xe0001, 0xe0001),
  (0xe0020, 0xe007f),
]

test "every control or formatting character is refused, and the characters beside them aren't" {
  with_server(() => {
    (lead, path) = (signed_in("lead"), each("/samples", "/anchors"))
    for run, (first, last) in invisible {
      for code in max(first - 1, 0)..=last + 1 {
        char = Char.of(u32(code)) else panic("not a character")
        label = ["{char}{run} {code}", "{run}{char}{code}", "{run} {code}{char}"][code % 3]
        expect enter(lead, path, label) == if first <= code <= last { 400 } else { 201 }
      }
    }
  })
}

test "a blank label or a backward estimate is refused" {
  with_server(() => {
    lead = signed_in("lead")
    expect lead.post("/samples", `{"label":" "}`).status() == 400
    expect lead.post("/samples", `{"label":"a","estimate":{"first":9,"last":8}}`).status() == 400
  })
}

test "an anchor is accepted at once, with an entry for each year" {
  with_server(() => {
    lead = signed_in("lead")
    added = lead.post("/anchors", `{"label":"a","first_year":2025,"widths":[900,null,700]}`)
    shown = lead.get("/samples/{added.text_at("id")}")
    expect shown.text_at("status") == "accepted"
    expect shown.json_at("years") == `{"first":2025,"last":2027}`
    expect shown.int_at("entries.size") == 3
    expect shown.json_at("entries.1") == `{"year":2026,"width":null,"missing":true}`

    reference = lead.get("/reference")
    expect reference.int_at("series") == 1
    expect reference.json_at("coverage.1") == `{"first":2026,"last":2026,"depth":0}`
  })
}

test "an anchor with impossible widths or years is refused" {
  with_server(() => {
    lead = signed_in("lead")
    for widths in ["[]", "[0]", "[-5]", "[100001]", "[1.5]", "[null,5]", "[5,null]", "[5,5,5]"] {
      body = "\{\"label\":\"a\",\"first_year\":2026,\"widths\":{widths}}"
      expect lead.post("/anchors", body).status() == 400
    }
  })
}

test "samples are listed by status and in pages, and an unmeasured one can be removed" {
  with_server(() => {
    lead = signed_in("lead")
    anchor = lead.post("/anchors", `{"label":"a","first_year":1,"widths":[9]}`).text_at("id")
    sample = lead.post("/samples", `{"label":"b"}`).text_at("id")
    expect lead.get("/samples?status=unmeasured").text_at("samples.0.id") == sample
    expect lead.get("/samples?status=accepted").int_at("samples.size") == 1
    next = lead.get("/samples?limit=1").text_at("next")
    expect lead.get("/samples?limit=1&from={next}").text_at("samples.0.id") == sample

    expect refusal(lead.delete("/samples/{anchor}")) == "409 wrong_status"
    expect lead.delete("/samples/{sample}").status() == 204
    expect lead.get("/samples/{sample}").status() == 404
  })
}
