import json
import server/scenarios { Reply, TestClient }
import ./lab { anchor, measure, refusal, register, signed_in, with_server }
import ./rings { Widths }
import ./wood

with scenarios

fn post_anchor(lead: TestClient, label: Str, first_year: Int, widths: Widths) -> Reply {
  body = json.object().put("label", label).put("first_year", first_year).put("widths", widths)
  lead.post("/anchors", body.finish())
}

fn is_copy_of(sample: Reply, original: Str) -> Bool {
  sample.text_at("status") == "undated"
    and sample.text_at("reason") == "duplicate"
    and sample.text_at("duplicate_of") == original
}

test "a copy of an accepted series gets no dates, isn't sent back, and can't be an anchor" {
  with_server(() => {
    lead = signed_in("lead")
    tree = wood.tree(1, 1800, 200)
    original = anchor(lead, "original", 1800, tree)
    part: Widths = tree[30..170]
    widths = each(part, wood.overlooking(part, 70))
    id = register(lead, "copy")
    expect is_copy_of(measure(lead, id, widths), original)

    report = lead.get("/samples/{id}/alignment")
    expect report.text_at("verdict") == "undated" and report.text_at("reason") == "duplicate"
    expect report.text_at("duplicate_of") == original and report.int_at("breaks.size") == 0
    for first_year in [-20_000, 1000, 1830] {
      expect refusal(post_anchor(lead, "again", first_year, widths)) == "409 duplicate"
    }

    expect lead.get("/reference").int_at("series") == 1
    expect not lead.get("/samples/{original}/alignment").contains("duplicate")
  })
}
