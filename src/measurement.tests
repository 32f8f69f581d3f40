import ./wood

fn marks(measurement: Measurement) -> Text {
  measurement.reexamined.map(is_done => if is_done { "x" } else { "." }).join("")
}

test "marks stay with their rings when a correction has more or fewer" {
  first = Measurement("ann", [1, 2, 3, 4, 5, 6, 7, 8])
  outer = first.corrected(Stretch { start: 5, end: 7 }, [6, 7]) else panic("refused")
  expect marks(outer) == ".....xx."

  (rings, expected): (List<Width?>, Text) =
    each(([9], ".x..xx."), ([9, 9], ".xx..xx."), ([9, none, 9], ".xxx..xx."))
  expect outer.corrected(Stretch { start: 1, end: 3 }, rings).map(it => marks(it)) == expected
}

test "a stretch isn't sent back if half of it has been reexamined" {
  measurement = Measurement {
    by: "ann",
    widths: [1, 2, 3, 4],
    reexamined: [true, true, false, false],
  }

  expect not measurement.needs_second_look(Stretch { start: 0, end: 4 })
  expect measurement.needs_second_look(Stretch { start: 1, end: 4 })
}

// A second technician who confirms what the first saw, or makes it worse in some way.
type Answer = same | one_fewer | one_more | other_wood | one_ring

test "however its stretches are answered, each round leaves fewer rings to send back" (
  seed: u8,
  answers: [Answer; 6],
) {
  reference = wood.forest(0, 300)
  widths = wood.overlooking(wood.splitting(wood.tree(seed, 20, 250, signal: 0.9), 180), 70)
  var measurement = Measurement("ann", widths), rounds = 0
  while Scored("s", measurement, reference, 0, 2027).finding is :reexamine(found) {
    seen: Widths = measurement.widths[found.stretch.start..found.stretch.end]
    rings: List<Width?> = match answers[rounds % 6] {
      :same => seen
      :one_fewer => seen[min(1, seen.size - 1)..]
      :one_more => wood.splitting(seen, 0)
      :other_wood => wood.tree(seed, 0, seen.size, signal: 0.0)
      :one_ring => [900]
    }

    left = measurement.reexamined.count(is_done => not is_done)
    measurement = measurement.corrected(found.stretch, rings) else panic("refused")
    expect measurement.reexamined.count(is_done => not is_done) < left
    rounds += 1
  }

  expect rounds >= 1
}
