// Builds generated references on both the server and a plain list, written from NOTES.md, and takes
// them apart again. After each step, both have to have the same series, and the same unchecked
// rings.
import json
import server/scenarios { TestClient, kill, start, wait }
import ./lab {
  accept_as, anchor, check_rings, hire, measure, refusal, register, signed_in, unchecked,
  unchecked_in_reference, with_server,
}
import ./rings { Year }
import ./wood

with scenarios

// Trees begin and end near multiples of 20 years, so they often share just 39, 40 or 41.
data Shape { start: u8, length: u8, is_late: Bool, is_long: Bool, has_gap: Bool }

// A u8 picks one of the trees.
type Step = anchor(Shape) | sample(Shape) | withdraw(u8) | accept_again(u8) | crash
type Steps = List<Step> where it.size <= 30

// `years` are those in which it has a measured ring.
data Tree {
  id: Text,
  number: Int,
  years: List<Int>,
  is_anchor: Bool,
  reexamined_years: List<Int> = [],
}

// `bo` takes the second looks, and `accepted` is in the order of acceptance.
data Model { bo: TestClient, accepted: List<Tree> = [], outside: List<Tree> = [] }

fn Model.add(edit self, lead: TestClient, shape: Shape, is_anchor: Bool) {
  first = Year(1700 + Int(shape.start) % 8 * 20 + if shape.is_late { 1 } else { 0 })
  rings = 60 + Int(shape.length) % 3 * 20 + if shape.is_long { 1 } else { 0 }
  number = @accepted.size + @outside.size
  var widths = wood.tree(number, first, rings, signal: 0.95)
  if shape.has_gap { widths[rings / 2] = none }
  years = List.filled_by(rings, at => first + at).filter(year => widths[year - first] is not none)

  if is_anchor {
    @accepted.push(Tree { id: anchor(lead, "{number}", first, widths), number, years, is_anchor })
  } else {
    id = register(lead, "{number}")
    _ = measure(lead, id, widths)
    @outside.push(Tree { id, number, years, is_anchor })
    @offer(lead, @outside.size - 1)
  }
}

// Accepts the tree if the server gives it its true years, once its unchecked rings have been seen
// to.
fn Model.offer(edit self, lead: TestClient, at: Int) {
  tree = copy @outside[at]
  (id, first, last) = (tree.id, tree.first(), tree.last())
  shown = lead.get("/samples/{id}")
  if shown.text_at("status") == "proposed" and shown.int_at("years.first") == first {
    expect unchecked(shown) == tree.unchecked_runs(@accepted).join(" ")
    if unchecked(shown) != "" {
      expect refusal(accept_as(lead, id, first, last)) == "409 unchecked_rings"
    }

    check_rings(lead, @bo, id)
    @outside[at].reexamined_years += tree.unchecked_years(@accepted)
  }

  if accept_as(lead, id, first, last).status() == 200 {
    @accepted.push(Tree { ..@outside.remove(at), is_anchor: false })
  }
}

fn Tree.rests_on(self, others: [Tree]) -> Bool {
  @is_anchor or @years.count(year => others.any(other => other.years.has(year))) >= 40
}

fn Tree.first(self) -> Int { @years[0] }
fn Tree.last(self) -> Int { @years[@years.size - 1] }

fn Tree.unchecked_years(self, others: [Tree]) -> List<Int> {
  own = List.filled_by(@last() - @first() + 1, at => @first() + at)
  new = own.filter(year => not others.any(other => other.first() <= year <= other.last()))
  own.filter(year => new.any(it => (it - year).abs() <= 30) and not @reexamined_years.has(year))
}

fn Tree.unchecked_runs(self, others: [Tree]) -> List<Text> {
  rings = @unchecked_years(others).map(year => year - @first() + 1)
  (firsts, lasts) =
    (rings.filter(ring => not rings.has(ring - 1)), rings.filter(ring => not rings.has(ring + 1)))
  List.filled_by(firsts.size, at => "{firsts[at]}-{lasts[at]}")
}

fn Model.unchecked(self) -> List<Text> {
  var listed = List<Text>()
  for at, tree in @accepted {
    if tree.is_anchor { continue }
    listed += tree.unchecked_runs(@accepted[..at]).map(run => "{tree.number} {run}")
  }

  listed
}

fn Model.withdraw(edit self, lead: TestClient, at: Int) {
  named = @accepted.remove(at)
  var also = List<Text>()
  for tree in replace(edit @accepted, []) {
    if tree.rests_on(@accepted) {
      @accepted.push(tree)
    } else {
      also.push(tree.id)
      @outside.push(tree)
    }
  }

  reply = lead.post("/samples/{named.id}/withdraw", "")
  expect accepted_ids(lead) == @accepted.map(it => it.id).sorted()
  expect reply.json_at("also_withdrawn") == json.encode(also)
  @outside.push(named)
}

fn Model.take_step(edit self, lead: TestClient, step: Step) {
  match step {
    :anchor(shape) => @add(lead, shape, is_anchor: true)
    :sample(shape) => @add(lead, shape, is_anchor: false)
    :withdraw(choice) => if not @accepted.is_empty() { @withdraw(lead, choice % @accepted.size) }
    :accept_again(choice) => if not @outside.is_empty() {
      wait(5s)
      @offer(lead, choice % @outside.size)
    }
    :crash => {
      kill()
      start([])
    }
  }
}

fn accepted_ids(lead: TestClient) -> List<Text> {
  page = lead.get("/samples?status=accepted")
  List.filled_by(page.int_at("samples.size"), at => page.text_at("samples.{at}.id"))
}

fn plain(start: u8) -> Shape {
  Shape { start, length: 1, is_late: false, is_long: false, has_gap: false }
}

test "the reference has just the series that rest on earlier ones" (steps: Steps, order: [u8; 4]) {
  set_time_limit(120s)
  with_server(() => {
    lead = signed_in("lead")
    var model = Model { bo: hire(lead, "bo") }

    // Even a short list of steps has a chain to act on, and ends with series being withdrawn.
    opening: List<Step> = [:anchor(plain(4)), :sample(plain(2)), :sample(plain(0))]
    for step in opening { model.take_step(lead, step) }
    expect model.accepted.size == 3

    for step in steps + order.map(choice => Step.withdraw(choice)) {
      model.take_step(lead, step)
      expect accepted_ids(lead) == model.accepted.map(it => it.id).sorted()
      expect unchecked_in_reference(lead) == model.unchecked()

      // No series vouches for itself, even by way of others.
      for at, tree in model.accepted { expect tree.rests_on(model.accepted[..at]) }
    }
  })
}
