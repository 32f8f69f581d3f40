// Checks the built server, for what a simulation can't show: real sockets, files and speed.
import exec
import json { Json }
import random
import settings
import tasks
import web

data Login is Json { name: Text, password: Text }
data Session is Json { token: Text }
data Technician is Json { id: Text }
data Assignment is Json { technician: Text }
data Anchor is Json { label: Text, first_year: Int, widths: List<Int> }
data Reported is Json { widths: List<Int> }
data Correction is Json { first_ring: Int, last_ring: Int, widths: List<Int> }
data Stretch is Json { first_ring: Int, last_ring: Int }
data Entry { year: Int, width: Int }

data Sample is Json {
  id: Text,
  status: Text,
  stretch: Stretch?,
  unchecked: List<Stretch> = [],
  entries: List<Entry> = [],
}

data Reference is Json { unchecked: List<Stretch> }
data Withdrawal is Json { also_withdrawn: List<Text> }
data Report is Json { verdict: Text }

const max_rings = 5_000

const lead_name: Literal = "lead"
const lead_password: Literal = "a long password"

// Starts the server, and waits until it says that it's ready.
fn start() -> exec.Child {
  program = settings.program("PROGRAM") else panic("PROGRAM isn't set")
  options = exec.Start {
    output: :pipe,
    error: :inherit,
    settings: [
      exec.EnvVar { name: "LEAD_NAME", value: "{lead_name}" },
      exec.EnvVar { name: "LEAD_PASSWORD", value: "{lead_password}" },
    ],
    overrides: exec.any_environment(),
  }

  :started(server) = exec.start(program, options) else panic("the server didn't start")
  if Exec.stream(server, :output)?.next() is none { panic("the server didn't start") }
  server
}

fn log_in(url: Url, name: Str, password: Str) -> web.Client {
  var api = web.Client { site: web.site(url), timeout: 60s }
  token = api.post_json<Session>("/login", json.encode(Login { name, password })).token
  api.auth = web.bearer_from_secret(copy token, url)
  api
}

// A tree's widths follow each year's weather, with some noise of its own.
fn tree(seed: u64, first_year: Int, rings: Int) -> List<Int> {
  var noise = random.new(seed)
  List.filled_by(rings, age => {
    var weather = random.new(u64(100_000 + first_year + age))
    40_000 + weather.below(40_000) + noise.below(20_000)
  })
}

fn check(holds: Bool, what: Literal) {
  if not holds { panic("expected that {what}") }
}

fn await_status(lead: web.Client, id: Str, status: Str) {
  deadline = Clock.monotonic() + 120s
  while lead.get_json<Sample>("/samples/{id}").status != status {
    check(Clock.monotonic() < deadline, "the sample is scored again")
    _ = tasks.sleep(200ms)
  }
}

// Takes the longest sample through every step, against a reference of all the years allowed.
fn main() {
  url = settings.url("URL") else panic("URL isn't set")
  var server = start()
  lead = log_in(url, lead_name, lead_password)
  _ = lead.post("/technicians", :json(json.encode(Login {
    name: "ann",
    password: "ann's password",
  })))

  ann = log_in(url, "ann", "ann's password")

  var anchors = List<Text>()
  for at, first_year in [-20_000, -16_000, -12_000, -8_000, -4_000, -2_975] {
    widths = tree(u64(at), first_year, max_rings)
    body = json.encode(Anchor { label: "{at}", first_year, widths })
    anchors.push(lead.post_json<Sample>("/anchors", body).id)
  }

  (first_year, overlooked) = (-9_000, 3_000)
  widths = tree(99, first_year, max_rings)
  id = lead.post_json<Sample>("/samples", `{"label":"bristlecone"}`).id
  check(ann.post_json<Sample>("/claims", "\{}").id == id, "the sample is claimed")
  reported = Reported { widths: widths[..overlooked] + widths[overlooked + 1..] }
  sent = ann.post_json<Sample>("/samples/{id}/widths", json.encode(reported))
  Stretch { first_ring, last_ring } = sent.stretch else panic("nothing was sent back")
  check(first_ring <= overlooked < last_ring < first_ring + 40, "a short stretch has the ring")

  _ = lead.post_json<Sample>("/claims", "\{}")
  correction = Correction { first_ring, last_ring, widths: widths[first_ring - 1..last_ring + 1] }
  mended = lead.post_json<Sample>("/samples/{id}/correction", json.encode(correction))
  check(mended.status == "proposed", "the mended series is proposed")
  _ = lead.post_json<Sample>("/samples/{id}/accept", `{"first_year":-9000,"last_year":-4001}`)

  _ = exec.stop(server, :kill, 0s)
  server = start()
  expected = List.filled_by(max_rings, at => Entry { year: first_year + at, width: widths[at] })
  check(ann.get_json<Sample>("/samples/{id}").entries == expected, "each year's ring is on disk")
  check(ann.get_json<Report>("/samples/{id}/alignment").verdict == "dated", "it still matches")
  _ = lead.post_json<Sample>("/samples/{id}/withdraw", "\{}")

  // With the anchors that it lies on gone, the background job takes its proposal away.
  for anchor in anchors[2..4] {
    _ = lead.post_json<Sample>("/samples/{anchor}/withdraw", "\{}")
  }

  await_status(lead, id, "undated")

  // Once it's accepted from a new anchor, it can't be entered twice, and leaves with that anchor.
  body = json.encode(Anchor { label: "new", first_year, widths: tree(98, first_year, max_rings) })
  anchor = lead.post_json<Sample>("/anchors", body).id
  await_status(lead, id, "proposed")
  _ = lead.post_json<Sample>("/samples/{id}/accept", `{"first_year":-9000,"last_year":-4001}`)
  pasted = json.encode(Anchor { label: "pasted", first_year, widths })
  sent_again = lead.send("/anchors", web.Request { method: "POST", body: :json(pasted) })
  check(sent_again.status() == some(409), "a copy is refused")
  withdrawal = lead.post_json<Withdrawal>("/samples/{anchor}/withdraw", "\{}")
  check(withdrawal.also_withdrawn == [id], "the sample leaves with its anchor")

  // With an anchor for only its outer half, it needs a second look, which can be of all its rings.
  half =
    json.encode(Anchor { label: "half", first_year: -6_500, widths: tree(97, -6_500, max_rings) })
  _ = lead.post_json<Sample>("/anchors", half)
  await_status(lead, id, "proposed")
  check(
    lead.get_json<Sample>("/samples/{id}").unchecked
      == [Stretch { first_ring: 1, last_ring: 2_530 }],
    "its overhang is unchecked",
  )
  agreed = `{"first_year":-9000,"last_year":-4001}`
  early = lead.send("/samples/{id}/accept", web.Request { method: "POST", body: :json(agreed) })
  check(early.status() == some(409), "it's refused without a second look")

  _ = lead.post_json<Sample>("/samples/{id}/reexamine", json.encode(Stretch {
    first_ring: 1,
    last_ring: max_rings,
  }))

  // The lead claims that stretch, and then hands it to Bo.
  _ = lead.post_json<Sample>("/samples/{id}/claim", "\{}")
  login = Login { name: "bo", password: "bo's password" }
  technician = lead.post_json<Technician>("/technicians", json.encode(login)).id
  assigned = lead.post_json<Sample>("/samples/{id}/assign", json.encode(Assignment { technician }))
  check(assigned.stretch?.last_ring == some(max_rings), "the whole stretch is assigned")

  bo = log_in(url, login.name, login.password)
  answer = Correction { first_ring: 1, last_ring: max_rings, widths }
  _ = bo.post_json<Sample>("/samples/{id}/correction", json.encode(answer))
  _ = lead.post_json<Sample>("/samples/{id}/accept", agreed)
  check(ann.get_json<Reference>("/reference").unchecked.is_empty(), "the reference is checked")

  check(exec.stop(server, :term, 30s) is :exited(0), "the server stops cleanly")
}
