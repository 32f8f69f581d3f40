// Helpers for the scenes, which run the real server on a simulated network, disk and clock.
import json
import server/scenarios { Reply, TestClient, anonymous, as_user }
import ./main
import ./rings { Width, Widths, Year, Years }
import ./wood

pub fn with_server(scene: fn()) {
  scenarios.run(main.main, settings: ["LEAD_NAME=lead", "LEAD_PASSWORD=lead password"], scene)
}

pub fn signed_in(name: Str) -> TestClient {
  as_user(name)
    .with_login(anonymous().post("/login", "name={name}&password={name}+password", :form))
}

// The status and the error's code, as in "409 label_taken".
pub fn refusal(reply: Reply) -> Text { "{reply.status()} {reply.text_at("error")}" }

// Adds a technician, and logs them in.
pub fn hire(lead: TestClient, name: Str) -> TestClient {
  body = json.object().put("name", name).put("password", "{name} password").finish()
  expect lead.post("/technicians", body).status() == 201
  signed_in(name)
}

pub fn technician_id(lead: TestClient, name: Str) -> Text {
  listed = lead.get("/technicians")
  for at in 0..listed.int_at("technicians.size") {
    if listed.text_at("technicians.{at}.name") == name {
      return listed.text_at("technicians.{at}.id")
    }
  }

  panic("no such technician")
}

data NewSample is json.Json { label: Text, estimate: Years? }
data NewAnchor is json.Json { label: Text, first_year: Year, widths: Widths }

// These two return the new sample's id.
pub fn register(lead: TestClient, label: Str, estimate: Years? = none) -> Text {
  lead.post("/samples", json.encode(NewSample { label, estimate })).text_at("id")
}

pub fn anchor(lead: TestClient, label: Str, first_year: Year, widths: Widths) -> Text {
  lead.post("/anchors", json.encode(NewAnchor { label, first_year, widths })).text_at("id")
}

// Logs the lead in, and has them start the reference with a tree of the years 1700 to 1999.
pub fn lead_with_reference() -> TestClient {
  lead = signed_in("lead")
  _ = anchor(lead, "anchor", 1700, wood.tree(100, 1700, 300, signal: 0.9))
  lead
}

pub fn assign(client: TestClient, id: Str, technician: Str) -> Reply {
  client.post("/samples/{id}/assign", json.object().put("technician", technician).finish())
}

pub fn widths_body(widths: Widths) -> Text { json.object().put("widths", widths).finish() }

// Claims a sample, and submits its widths.
pub fn measure(technician: TestClient, id: Str, widths: Widths) -> Reply {
  expect technician.post("/samples/{id}/claim", "").status() == 200
  technician.post("/samples/{id}/widths", widths_body(widths))
}

// Answers the stretch that `sent` asks about with these rings.
pub fn correct(technician: TestClient, sent: Reply, widths: [Width?]) -> Reply {
  body = json.object()
    .put("first_ring", sent.int_at("stretch.first_ring"))
    .put("last_ring", sent.int_at("stretch.last_ring"))
    .put("widths", copy widths)
  technician.post("/samples/{sent.text_at("id")}/correction", body.finish())
}

// The rings that a careful technician finds in that stretch, if all the rings before it were right.
pub fn true_rings(sent: Reply, tree: Widths) -> List<Width?> {
  end = sent.int_at("stretch.last_ring") + sent.int_at("stretch.rings_missing")
  tree[sent.int_at("stretch.first_ring") - 1..end]
}

pub fn accept_as(client: TestClient, id: Str, first_year: Int, last_year: Int) -> Reply {
  body = json.object().put("first_year", first_year).put("last_year", last_year)
  client.post("/samples/{id}/accept", body.finish())
}

pub fn send_back(client: TestClient, id: Str, first_ring: Int, last_ring: Int) -> Reply {
  body = json.object().put("first_ring", first_ring).put("last_ring", last_ring)
  client.post("/samples/{id}/reexamine", body.finish())
}

// Claims a sample that was sent back, and finds the widths that its first technician did.
pub fn confirm(technician: TestClient, id: Str) -> Reply {
  sent = technician.post("/samples/{id}/claim", "")
  correct(technician, sent, json.decode<List<Width?>>(sent.json_at("stretch.widths")))
}

// Has a second technician confirm each run of a proposal's unchecked rings.
pub fn check_rings(lead: TestClient, technician: TestClient, id: Str) {
  shown = lead.get("/samples/{id}")
  for at in 0..shown.int_at("unchecked.size") {
    run = "unchecked.{at}"
    sent = send_back(lead, id, shown.int_at("{run}.first_ring"), shown.int_at("{run}.last_ring"))
    expect sent.status() == 200 and confirm(technician, id).status() == 200
  }
}

// A proposal's unchecked rings, as in "1-50 91-140".
pub fn unchecked(sample: Reply) -> Text {
  List.filled_by(sample.int_at("unchecked.size"), at => run_at(sample, at)).join(" ")
}

// The reference's, each after its sample's label, as in "B 1-80".
pub fn unchecked_in_reference(client: TestClient) -> List<Text> {
  reference = client.get("/reference")
  List.filled_by(reference.int_at("unchecked.size"), at => {
    sample = client.get("/samples/{reference.text_at("unchecked.{at}.sample")}")
    "{sample.text_at("label")} {run_at(reference, at)}"
  })
}

fn run_at(reply: Reply, at: Int) -> Text {
  "{reply.int_at("unchecked.{at}.first_ring")}-{reply.int_at("unchecked.{at}.last_ring")}"
}
