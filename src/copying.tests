import json
import tasks
import server/scenarios { Reply, TestClient, wait }
import ./lab {
  accept_as, anchor, lead_with_reference, measure, refusal, register, signed_in, with_server,
}
import ./rings { Width, Widths }
import ./wood

with scenarios

fn post_anchor(lead: TestClient, label: Str, first_year: Int, widths: Widths) -> Reply {
  body = json.object().put("label", label).put("first_year", first_year).put("widths", widths)
  lead.post("/anchors", body.finish())
}

fn is_copy_of(sample: Reply, original: Str) -> Bool {
  sample.text_at("status") == "undated"
    and sample.text_at("reason") == "duplicate"
    and sample.text_at("duplicate_of") == original
}

test "a copy of an accepted series gets no dates, isn't sent back, and can't be an anchor" {
  with_server(() => {
    lead = signed_in("lead")
    tree = wood.tree(1, 1800, 200)
    original = anchor(lead, "original", 1800, tree)
    part: Widths = tree[30..170]
    widths = each(part, wood.overlooking(part, 70))
    id = register(lead, "copy")
    expect is_copy_of(measure(lead, id, widths), original)

    report = lead.get("/samples/{id}/alignment")
    expect report.text_at("verdict") == "undated" and report.text_at("reason") == "duplicate"
    expect report.text_at("duplicate_of") == original and report.int_at("breaks.size") == 0
    for first_year in [-20_000, 1000, 1830] {
      expect refusal(post_anchor(lead, "again", first_year, widths)) == "409 duplicate"
    }

    expect lead.get("/reference").int_at("series") == 1
    expect not lead.get("/samples/{original}/alignment").contains("duplicate")
  })
}

// A stretch of one of the anchors, which is pasted into a tree of its own. It has 36 to 43 measured
// rings, and `gaps` are where missing ones are put among them.
data Paste { source: u8, from: u8, length: u8, to: u8, gaps: [u8; 2] }

fn measured_rings(widths: Widths) -> List<Int> {
  widths.filter_map(ring => ring.map(it => Int(it)))
}

fn share_40_in_a_row(a: Widths, b: Widths) -> Bool {
  (xs, ys) = (measured_rings(a), measured_rings(b))
  for i in 0..=xs.size - 40 {
    for j in 0..=ys.size - 40 {
      if xs[i..i + 40] == ys[j..j + 40] { return true }
    }
  }

  false
}

test "wherever it's pasted, just a copy is refused, and it names its first original" (
  pastes: [Paste; 2],
  gap: u8,
) {
  set_time_limit(120s)
  with_server(() => {
    lead = signed_in("lead")
    var trees = List.filled_by(3, seed => wood.tree(seed, 1800, 100))
    for edit tree in trees { tree[1 + gap % 98] = none }
    ids = List.filled_by(3, at => anchor(lead, "{at}", 1800, trees[at]))

    var widths = wood.tree(9, 1800, 60)
    for paste in pastes {
      (source, length) = (measured_rings(trees[paste.source % 3]), 36 + paste.length % 8)
      from = paste.from % (source.size - length + 1)
      var rings = source[from..from + length].map(it => some(Width(it)))
      for at in paste.gaps { rings.insert(1 + at % (length - 1), none) }
      to = paste.to % (widths.size + 1)
      widths = widths[..to] + rings + widths[to..]
    }

    scored = measure(lead, register(lead, "pasted"), widths)
    entered = post_anchor(lead, "pasted anchor", 1500, widths)
    if trees.find_where(tree => share_40_in_a_row(tree, widths)) is some(first) {
      expect is_copy_of(scored, ids[first])
      expect refusal(entered) == "409 duplicate"
    } else {
      expect not scored.contains("duplicate") and entered.status() == 201
    }
  })
}

test "40 widths in a row make a copy, even around a missing ring, and 39 don't" {
  with_server(() => {
    lead = signed_in("lead")
    tree = wood.tree(1, 1800, 200, signal: 0.9)
    original = anchor(lead, "original", 1800, tree)
    own = wood.tree(2, 1800, 200, signal: 0.9)
    near = measure(lead, register(lead, "39"), own[..50] + tree[50..89] + own[89..])
    expect near.json_at("years") == `{"first":1800,"last":1999}`

    var widths = own[..50] + tree[50..90] + own[90..]
    if each(false, true) { widths.insert(70, none) }
    expect is_copy_of(measure(lead, register(lead, "40"), widths), original)
  })
}

test "of two samples with the same widths, one is a copy just while the other is accepted" {
  with_server(() => {
    lead = lead_with_reference()
    (first, second) = (register(lead, "first"), register(lead, "second"))
    for id in [first, second] {
      expect measure(lead, id, wood.tree(1, 1750, 150)).text_at("status") == "proposed"
    }

    expect accept_as(lead, first, 1750, 1899).status() == 200
    expect accept_as(lead, second, 1750, 1899).status() == 409
    wait(5s)
    expect is_copy_of(lead.get("/samples/{second}"), first)

    expect lead.post("/samples/{first}/withdraw", "").status() == 200
    wait(5s)
    for id in [first, second] {
      expect lead.get("/samples/{id}").text_at("status") == "proposed"
    }
  })
}

test "the same widths enter the reference once, even by several requests at the same time" {
  with_server(() => {
    lead = lead_with_reference()
    (ids, widths) = ([register(lead, "first"), register(lead, "second")], wood.tree(1, 1750, 150))
    for id in ids { _ = measure(lead, id, widths) }
    statuses = simulate(only: [], () => tasks.map_index(4, at => {
      if at < 2 { return accept_as(lead, ids[at], 1750, 1899).status() }
      post_anchor(lead, "anchor {at}", 1750, widths).status()
    }))

    expect statuses.count(status => status == 409) == 3
    expect lead.get("/reference").int_at("series") == 2
  })
}
