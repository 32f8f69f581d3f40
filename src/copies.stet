// Recognizes widths that were copied from an accepted series, as when the wrong file is pasted.
import ./reference { Source }
import ./rings { Width, Widths }

// Two series that share this many widths in a row weren't measured separately.
const run_size = 40

// However a series is cut into blocks of this size, each run has a whole block in it.
const block_size = run_size / 2

// Returns the lowest id among the sources that these widths are a copy of, if there are any.
pub fn original(widths: Widths, sources: [Source]) -> Text? {
  own = measured(widths)
  (blocks, runs) = (pieces(own, block_size), pieces(own, run_size))
  var lowest: Text? = none
  for source in sources {
    // Nearly every source has none of the blocks, which takes a fortieth of the work to find out.
    other = measured(source.series.widths)
    if not has_piece(other, blocks, block_size, step: block_size) { continue }
    if not has_piece(other, runs, run_size, step: 1) { continue }
    if lowest is not some(id) or source.sample < id { lowest = source.sample }
  }

  lowest
}

fn measured(widths: Widths) -> List<Width> { widths.filter_map(width => width) }

// Every stretch of this size.
fn pieces(widths: [Width], size: Size) -> Set<List<Width>> {
  var found = Set<List<Width>>()
  for at in 0..widths.size - size + 1 { found.add(widths[at..at + size]) }

  found
}

// Looks at the stretches of this size that begin at a multiple of `step`.
fn has_piece(widths: [Width], wanted: Set<List<Width>>, size: Size, step: Size) -> Bool {
  for at in 0..widths.size - size + 1 by step {
    if wanted.has(widths[at..at + size]) { return true }
  }

  false
}
