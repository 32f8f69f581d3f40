import json
import tasks
import server/scenarios { TestClient, kill, start }
import ./lab {
  accept_as, anchor, check_rings, confirm, correct, hire, measure, refusal, register, send_back,
  signed_in, true_rings, unchecked, unchecked_in_reference, with_server,
}
import ./rings { Width, Widths }
import ./wood

with scenarios

// A sound tree that matches strongly.
fn tree(seed: Int, first: Int, last: Int) -> Widths {
  wood.tree(seed, first, last - first + 1, signal: 0.9)
}

// The scene is given the lead, Ann and Bo, in a lab with an anchor of 1800 to 1999.
fn with_lab(scene: fn(TestClient, TestClient, TestClient)) {
  with_server(() => {
    lead = signed_in("lead")
    _ = anchor(lead, "A", 1800, tree(1, 1800, 1999))
    scene(lead, hire(lead, "ann"), hire(lead, "bo"))
  })
}

test "a proposal lists its unchecked rings wherever it's shown, and no other sample does" {
  with_lab((lead, ann, _) => {
    b = register(lead, "B")
    expected = `[{"first_ring":1,"last_ring":80}]`
    expect measure(ann, b, tree(2, 1750, 1899)).json_at("unchecked") == expected
    expect ann.get("/samples/{b}").json_at("unchecked") == expected
    expect ann.get("/samples").json_at("samples.1.unchecked") == expected
    expect ann.get("/samples?status=proposed").json_at("samples.0.unchecked") == expected

    // It follows the reference at once, and a withdrawn series isn't covered by its own years.
    older = anchor(lead, "older", 1740, tree(3, 1740, 1879))
    expect unchecked(ann.get("/samples/{b}")) == ""
    expect unchecked(lead.post("/samples/{older}/withdraw", "")) == "1-90"
    expect ann.get("/samples/{b}").json_at("unchecked") == expected

    expect not send_back(lead, b, 1, 80).contains("unchecked")
    expect not measure(ann, register(lead, "short"), tree(4, 1700, 1729)).contains("unchecked")
    expect not ann.get("/samples?status=accepted").contains("unchecked")
  })
}

test "rings are unchecked beyond each end of the reference and for 30 within, missing or not" {
  (anchor_last, anchor_gap, first, last, gap, expected): (Int, Int?, Int, Int, Int?, Text) = each(
    (1899, none, 1780, 1919, none, "1-50 91-140"),
    (1899, 50, 1780, 1919, none, "1-50 91-140"),
    (1899, none, 1780, 1919, 9, "1-50 91-140"),
    (1899, none, 1799, 1899, none, "1-31"),
    (1859, none, 1780, 1879, none, "1-100"),
  )

  with_server(() => {
    lead = signed_in("lead")
    var known = tree(1, 1800, anchor_last), widths = tree(2, first, last)
    if anchor_gap is some(ring) { known[ring] = none }
    if gap is some(ring) { widths[ring] = none }
    _ = anchor(lead, "A", 1800, known)
    expect unchecked(measure(hire(lead, "ann"), register(lead, "B"), widths)) == expected
  })
}

test "an overhang is accepted only after its second look, and other refusals come first" {
  with_lab((lead, ann, bo) => {
    b = register(lead, "B")
    expect unchecked(measure(ann, b, tree(2, 1750, 1899))) == "1-80"
    expect refusal(accept_as(lead, b, 1750, 1899)) == "409 unchecked_rings"
    expect refusal(accept_as(lead, b, 1751, 1900)) == "409 proposal_changed"

    sent = send_back(lead, b, 1, 80)
    expect sent.int_at("stretch.widths.size") == 80 and sent.contains("requested_by")
    expect refusal(ann.post("/samples/{b}/claim", "")) == "409 not_open"
    checked = confirm(bo, b)
    expect checked.json_at("years") == `{"first":1750,"last":1899}` and unchecked(checked) == ""
    expect accept_as(lead, b, 1750, 1899).status() == 200
  })
}

test "a sample within the reference's years is accepted at once" {
  with_lab((lead, ann, _) => {
    b = register(lead, "B")
    expect measure(ann, b, tree(2, 1800, 1939)).json_at("unchecked") == "[]"
    expect accept_as(lead, b, 1800, 1939).status() == 200
  })
}

test "a lead who entered an anchor can't be its second technician once it's withdrawn" {
  with_lab((lead, _, bo) => {
    b = anchor(lead, "B", 1750, tree(2, 1750, 1899))
    expect lead.post("/samples/{b}/withdraw", "").status() == 200
    expect refusal(accept_as(lead, b, 1750, 1899)) == "409 unchecked_rings"
    expect send_back(lead, b, 1, 80).status() == 200
    expect refusal(lead.post("/samples/{b}/claim", "")) == "409 not_open"
    expect unchecked(confirm(bo, b)) == ""
  })
}

test "a second look finds a ring that was overlooked in the overhang" {
  with_lab((lead, ann, bo) => {
    (b, widths) = (register(lead, "B"), tree(2, 1750, 1899))
    proposed = measure(ann, b, wood.overlooking(widths, 20))
    expect proposed.json_at("years") == `{"first":1751,"last":1899}`
    expect unchecked(proposed) == "1-79"

    expect send_back(lead, b, 1, 79).status() == 200
    mended = correct(bo, bo.post("/claims", ""), widths[..80])
    expect mended.json_at("years") == `{"first":1750,"last":1899}` and unchecked(mended) == ""
  })
}

test "wherever a ring is overlooked in or beside the overhang, the wrong years aren't accepted" {
  set_time_limit(120s)
  with_lab((lead, ann, bo) => {
    widths = tree(2, 1750, 1899)
    for at in 1..79 {
      id = register(lead, "{at}")
      var shown = measure(ann, id, wood.overlooking(widths, at))
      if shown.text_at("status") == "reexamine" {
        shown = correct(bo, bo.post("/claims", ""), true_rings(shown, widths))
      } else {
        (first, last) = (shown.int_at("years.first"), shown.int_at("years.last"))
        expect refusal(accept_as(lead, id, first, last)) == "409 unchecked_rings"
        end = shown.int_at("unchecked.0.last_ring")
        expect send_back(lead, id, 1, end).status() == 200
        shown = correct(bo, bo.post("/claims", ""), widths[..end + 1])
      }

      expect shown.json_at("years") == `{"first":1750,"last":1899}`
    }
  })
}

test "just the rings that were answered for count, until the sample is measured again" {
  with_lab((lead, ann, bo) => {
    (b, widths) = (register(lead, "B"), tree(2, 1750, 1899))
    _ = measure(ann, b, widths)
    expect send_back(lead, b, 1, 50).status() == 200
    expect unchecked(confirm(bo, b)) == "51-80"
    expect refusal(accept_as(lead, b, 1750, 1899)) == "409 unchecked_rings"
    expect lead.post("/samples/{b}/remeasure", "").status() == 200
    expect unchecked(measure(ann, b, widths)) == "1-80"
  })
}

test "the answer about a break counts as a second look" {
  with_lab((lead, ann, bo) => {
    (b, widths) = (register(lead, "B"), tree(2, 1790, 1969))
    _ = measure(ann, b, wood.overlooking(widths, 38))
    sent = bo.post("/claims", "")
    first = sent.int_at("stretch.first_ring")
    expect 1 < first <= 38 and sent.int_at("stretch.last_ring") >= 39
    expect unchecked(correct(bo, sent, true_rings(sent, widths))) == "1-{first - 1}"
  })
}

// Accepts B at 1750 to 1899 after its second look, and leaves C proposed within its years.
fn extend(lead: TestClient, ann: TestClient, bo: TestClient) -> (Text, Text) {
  (b, c) = (register(lead, "B"), register(lead, "C"))
  _ = measure(ann, b, tree(2, 1750, 1899))
  expect unchecked(measure(ann, c, tree(3, 1760, 1909))) == "1-70"
  check_rings(lead, bo, b)
  expect accept_as(lead, b, 1750, 1899).status() == 200
  expect unchecked(lead.get("/samples/{c}")) == ""
  (b, c)
}

test "the reference lists the rings that a withdrawal leaves with nothing behind them" {
  with_lab((lead, ann, bo) => {
    (b, c) = extend(lead, ann, bo)
    expect accept_as(lead, c, 1760, 1909).status() == 200
    expect ann.get("/reference").json_at("unchecked") == "[]"

    withdrawn = lead.post("/samples/{b}/withdraw", "")
    expect withdrawn.json_at("also_withdrawn") == "[]" and unchecked(withdrawn) == ""
    expect ann.get("/reference").json_at("unchecked")
      == "[\{\"sample\":\"{c}\",\"first_ring\":1,\"last_ring\":70}]"

    kill()
    start([])
    expect unchecked(lead.get("/samples/{b}")) == ""
    expect accept_as(lead, b, 1750, 1899).status() == 200
    expect unchecked_in_reference(ann) == ["C 1-70"]  // B now comes after it.

    // That's cleared by withdrawing C, and accepting it again.
    expect lead.post("/samples/{c}/withdraw", "").status() == 200
    expect accept_as(lead, c, 1760, 1909).status() == 200
    expect unchecked_in_reference(ann) == []
  })
}

test "the reference lists unchecked rings in the order of acceptance, and then from the pith" {
  with_lab((lead, ann, _) => {
    long = anchor(lead, "long", 1700, tree(2, 1700, 2020))
    (later, earlier) = (register(lead, "later"), register(lead, "earlier"))
    _ = measure(ann, later, tree(3, 1750, 1899))
    _ = measure(ann, earlier, tree(4, 1790, 2009))
    expect accept_as(lead, earlier, 1790, 2009).status() == 200
    expect accept_as(lead, later, 1750, 1899).status() == 200
    expect lead.post("/samples/{long}/withdraw", "").status() == 200
    expect unchecked_in_reference(ann) == ["earlier 1-40", "earlier 181-220", "later 1-70"]
  })
}

test "a sample that's accepted while its cover is withdrawn is either listed or refused" {
  with_lab((lead, ann, bo) => {
    (b, c) = extend(lead, ann, bo)
    statuses = simulate(only: [], () => tasks.map_index(2, at => {
      if at == 0 { return accept_as(lead, c, 1760, 1909).status() }
      lead.post("/samples/{b}/withdraw", "").status()
    }))

    expect statuses[1] == 200
    if statuses[0] == 200 {
      // It would also be listed if it had got in afterward, which the rules in state.stet refuse.
      expect unchecked_in_reference(lead) == ["C 1-70"]
    } else {
      expect statuses[0] == 409 and lead.get("/reference").int_at("series") == 1
      expect unchecked(lead.get("/samples/{c}")) == "1-70"
    }
  })
}

test "whatever fails, an overhang is accepted only with its second look, which isn't lost" {
  set_time_limit(5m)
  with_lab((lead, ann, bo) => {
    (b, first) = (register(lead, "B"), tree(2, 1790, 1859))
    _ = measure(ann, b, first)
    second = wood.remeasured(first, 1)[..40]
    answer = json.object().put("first_ring", 1).put("last_ring", 40).put("widths", second).finish()

    (sent, answered, accepted) = simulate(() => {
      sending = send_back(lead, b, 1, 40)
      _ = bo.post("/samples/{b}/claim", "")
      (sending, bo.post("/samples/{b}/correction", answer), accept_as(lead, b, 1790, 1859))
    })

    shown = lead.get("/samples/{b}")
    if shown.text_at("status") == "accepted" {
      expect List.filled_by(70, at => some(Width(shown.int_at("entries.{at}.width"))))
        == second + first[40..]
      expect unchecked_in_reference(lead) == []
      return
    }

    expect accepted.end is not :status(200)
    if shown.json_at("widths") == json.encode(second + first[40..]) {
      expect unchecked(shown) == ""
      return
    }

    expect answered.end is not :status(200) and shown.json_at("widths") == json.encode(first)
    if shown.text_at("status") != "reexamine" {
      expect sent.end is not :status(200) and unchecked(shown) == "1-40"
    }
  })
}
