import json
import tasks
import server/scenarios { TestClient, becomes_true, wait }
import ./lab {
  accept_as, anchor, check_rings, hire, lead_with_reference, measure, register, signed_in,
  widths_body, with_server,
}
import ./measurement { Measurement }
import ./rings { Series }
import ./sample { Acceptance, Sample, Stage }
import ./wood
import ./views

with scenarios

fn status_of(client: TestClient, id: Str) -> Text { client.get("/samples/{id}").text_at("status") }

test "undated samples are dated when the reference reaches them, and not once it's withdrawn" {
  with_server(() => {
    lead = lead_with_reference()
    ann = hire(lead, "ann")
    (sound, broken, bridge) = (register(lead, "a"), register(lead, "b"), register(lead, "c"))
    _ = measure(ann, sound, wood.tree(1, 1520, 150))
    _ = measure(ann, broken, wood.overlooking(wood.tree(2, 1500, 190), 90))
    _ = measure(ann, bridge, wood.tree(3, 1500, 300))
    expect status_of(lead, sound) == "undated" and status_of(lead, broken) == "undated"

    check_rings(lead, lead, bridge)
    expect accept_as(lead, bridge, 1500, 1799).status() == 200
    wait(5s)
    expect lead.get("/samples/{sound}").int_at("years.first") == 1520
    expect status_of(lead, broken) == "reexamine"

    expect lead.post("/samples/{bridge}/withdraw", "").status() == 200
    wait(5s)
    expect status_of(lead, sound) == "undated" and status_of(lead, bridge) == "proposed"
  })
}

test "widths that arrive while the reference changes end up scored against the new one" {
  with_server(() => {
    lead = lead_with_reference()
    (ann, oak) = (hire(lead, "ann"), register(lead, "oak"))
    expect ann.post("/claims", "").status() == 200
    _ = simulate(only: [], () => tasks.map_index(2, at => {
      if at == 0 {
        expect ann.post("/samples/{oak}/widths", widths_body(wood.tree(1, 1500, 100))).status()
          == 200
      } else {
        _ = anchor(lead, "older", 1480, wood.tree(2, 1480, 150))
      }
    }))

    expect becomes_true(5s, () => status_of(lead, oak) == "proposed")
  })
}

test "a late score doesn't undo what happened to the sample meanwhile" {
  widths = wood.tree(1, 1800, 100)
  late = scoring.score(State {}, "s", Measurement("ann", widths), Moment.epoch())
  series = Series { first_year: 1800, widths }
  stage: Stage = each(
    :unmeasured,
    :measured(scoring.score(State {}, "s", Measurement("bo", [5, 6]), Moment.epoch())),
    :accepted(Acceptance { series, measured_by: "ann", accepted_by: "lead" }),
  )

  var state = State {}, tx = saved_state.fake_tx("", Moment.epoch())
  state.samples.put("s", Sample { label: "oak", stage })
  save(edit state, edit tx, "", Rescored { id: "s", scored: late })
  expect state.sample("s").stage == stage
}

test "rescoring goes on to the next sample after one is taken from under it" {
  with_server(() => {
    lead = lead_with_reference()
    (ann, oak, elm) = (hire(lead, "ann"), register(lead, "oak"), register(lead, "elm"))
    for id in [oak, elm] { _ = measure(ann, id, wood.tree(1, 1500, 100)) }
    simulate(only: [], () => {
      _ = anchor(lead, "older", 1480, wood.tree(2, 1480, 150))
      expect lead.post("/samples/{oak}/remeasure", "").status() == 200
      wait(5s)
    })

    expect status_of(lead, oak) == "unmeasured" and status_of(lead, elm) == "proposed"
  })
}

test "a sound sample in thin years keeps its dates when sound series deepen other years" {
  with_server(() => {
    lead = signed_in("lead")
    _ = anchor(lead, "alone", 1000, wood.tree(800_000, 1000, 350, signal: 0.4))
    oak = register(lead, "oak")
    reply = measure(hire(lead, "ann"), oak, wood.tree(2, 1050, 250, signal: 0.4))
    expect reply.int_at("years.first") == 1050

    for n in 0..12 {
      _ = anchor(lead, "later {n}", 1200, wood.tree(900_000 + n, 1200, 800, signal: 0.4))
    }

    wait(5s)
    expect status_of(lead, oak) == "proposed"
    expect accept_as(lead, oak, 1050, 1299).status() == 200
  })
}

test "a series that left with another awaits its score, and doesn't get one from before it left" {
  var state = State {}, tx = saved_state.fake_tx("", Moment.epoch())
  for at, id in ["anchor", "oak"] {
    acceptance = Acceptance {
      series: Series { first_year: 1800, widths: wood.tree(at, 1800, 100) },
      measured_by: "ann",
      accepted_by: "lead",
      reference_version: at,
      needs_support: id == "oak",
    }

    state.samples.put(id, Sample { label: "{id}", stage: :accepted(acceptance) })
  }

  late = scoring.score(state, "oak", Measurement("ann", wood.tree(1, 1800, 100)), Moment.epoch())
  state.reference_version = 2
  expect state.withdraw("anchor") == ["oak"]
  save(edit state, edit tx, "", Rescored { id: "oak", scored: late })
  shown = json.encode(views.summary("oak", state.sample("oak"), state))
  expect shown.contains(`"status":"undated"`) and shown.contains(`"reason":"awaiting_score"`)
}
