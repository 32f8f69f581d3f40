// Builds generated references on both the server and a plain list, written from NOTES.md, and takes
// them apart again. After each step, both have to have the same series.
import json
import server/scenarios { TestClient, kill, start, wait }
import ./lab { accept_as, anchor, check_rings, hire, measure, register, signed_in, with_server }
import ./rings { Year }
import ./wood

with scenarios

// Trees begin and end near multiples of 20 years, so they often share just 39, 40 or 41.
data Shape { start: u8, length: u8, is_late: Bool, is_long: Bool, has_gap: Bool }

// A u8 picks one of the trees.
type Step = anchor(Shape) | sample(Shape) | withdraw(u8) | accept_again(u8) | crash
type Steps = List<Step> where it.size <= 30

// `years` are those in which it has a measured ring.
data Tree { id: Text, years: List<Int>, is_anchor: Bool }

// `bo` takes the second looks, and `accepted` is in the order of acceptance.
data Model { bo: TestClient, accepted: List<Tree> = [], outside: List<Tree> = [] }

fn Model.add(edit self, lead: TestClient, shape: Shape, is_anchor: Bool) {
  first = Year(1700 + Int(shape.start) % 8 * 20 + if shape.is_late { 1 } else { 0 })
  rings = 60 + Int(shape.length) % 3 * 20 + if shape.is_long { 1 } else { 0 }
  number = @accepted.size + @outside.size
  var widths = wood.tree(number, first, rings, signal: 0.95)
  if shape.has_gap { widths[rings / 2] = none }
  years = List.filled_by(rings, at => first + at).filter(year => widths[year - first] is not none)

  if is_anchor {
    @accepted.push(Tree { id: anchor(lead, "{number}", first, widths), years, is_anchor })
  } else {
    id = register(lead, "{number}")
    _ = measure(lead, id, widths)
    @outside.push(Tree { id, years, is_anchor })
    @offer(lead, @outside.size - 1)
  }
}

// Accepts the tree if the server gives it its true years.
fn Model.offer(edit self, lead: TestClient, at: Int) {
  Tree { id, years, .. } = copy @outside[at]
  if lead.get("/samples/{id}").text_at("status") == "proposed" { check_rings(lead, @bo, id) }
  if accept_as(lead, id, years[0], years[years.size - 1]).status() == 200 {
    @accepted.push(Tree { ..@outside.remove(at), is_anchor: false })
  }
}

fn Tree.rests_on(self, others: [Tree]) -> Bool {
  @is_anchor or @years.count(year => others.any(other => other.years.has(year))) >= 40
}

fn Model.withdraw(edit self, lead: TestClient, at: Int) {
  named = @accepted.remove(at)
  var also = List<Text>()
  for tree in replace(edit @accepted, []) {
    if tree.rests_on(@accepted) {
      @accepted.push(tree)
    } else {
      also.push(tree.id)
      @outside.push(tree)
    }
  }

  reply = lead.post("/samples/{named.id}/withdraw", "")
  expect accepted_ids(lead) == @accepted.map(it => it.id).sorted()
  expect reply.json_at("also_withdrawn") == json.encode(also)
  @outside.push(named)
}

fn Model.take_step(edit self, lead: TestClient, step: Step) {
  match step {
    :anchor(shape) => @add(lead, shape, is_anchor: true)
    :sample(shape) => @add(lead, shape, is_anchor: false)
    :withdraw(choice) => if not @accepted.is_empty() { @withdraw(lead, choice % @accepted.size) }
    :accept_again(choice) => if not @outside.is_empty() {
      wait(5s)
      @offer(lead, choice % @outside.size)
    }
    :crash => {
      kill()
      start([])
    }
  }
}

fn accepted_ids(lead: TestClient) -> List<Text> {
  page = lead.get("/samples?status=accepted")
  List.filled_by(page.int_at("samples.size"), at => page.text_at("samples.{at}.id"))
}

fn plain(start: u8) -> Shape {
  Shape { start, length: 1, is_late: false, is_long: false, has_gap: false }
}

test "the reference has just the series that rest on earlier ones" (steps: Steps, order: [u8; 4]) {
  set_time_limit(120s)
  with_server(() => {
    lead = signed_in("lead")
    var model = Model { bo: hire(lead, "bo") }

    // Even a short list of steps has a chain to act on, and ends with series being withdrawn.
    opening: List<Step> = [:anchor(plain(4)), :sample(plain(2)), :sample(plain(0))]
    for step in opening { model.take_step(lead, step) }
    expect model.accepted.size == 3

    for step in steps + order.map(choice => Step.withdraw(choice)) {
      model.take_step(lead, step)
      expect accepted_ids(lead) == model.accepted.map(it => it.id).sorted()

      // No series vouches for itself, even by way of others.
      for at, tree in model.accepted { expect tree.rests_on(model.accepted[..at]) }
    }
  })
}
