// Recognizes widths that were copied from an accepted series, as when the wrong file is pasted.
import ./reference { Source }
import ./rings { Width, Widths }

// Two series that share this many widths in a row weren't measured separately.
const run_size = 40

// However a series is cut into blocks of this size, each run has a whole block in it.
const block_size = run_size / 2

// Returns the lowest id among the sources that these widths are a copy of, if there are any.
pub fn original(widths: Widths, sources: [Source]) -> Text? {
  claim if result is some(id) {
    any source in sources {
      source.sample == id and is_copy(widths, source.series.widths)
    }
  }

  claim every source in sources {
    if is_copy(widths, source.series.widths) { result is some(id) and id <= source.sample }
  }

  own = measured(widths)
  (blocks, runs) = (pieces(own, block_size), pieces(own, run_size))
  var lowest: Text? = none
  for done, source in sources {
    invariant every it in sources[..done] {
      if is_copy(widths, it.series.widths) { lowest is some(id) and id <= it.sample }
    }

    // Nearly every source has none of the blocks, which takes a fortieth of the work to find out.
    other = measured(source.series.widths)
    proof runs_have_blocks(own, other)
    if not has_piece(other, blocks, block_size, step: block_size) { continue }
    if not has_piece(other, runs, run_size, step: 1) { continue }
    if lowest is not some(id) or source.sample < id { lowest = source.sample }
  }

  lowest
}

spec fn is_copy(a: Widths, b: Widths) -> Bool {
  share_run(a.filter_map(it => it), b.filter_map(it => it))
}

spec fn share_run(a: [Width], b: [Width]) -> Bool {
  any at in 0..b.size - 39 { occurs_in(a, b[at..at + 40]) }
}

spec fn occurs_in(widths: [Width], piece: [Width]) -> Bool {
  any at in 0..widths.size - piece.size + 1 { widths[at..at + piece.size] == piece }
}

// So ruling a source out by its blocks misses no copy.
proof fn runs_have_blocks(a: [Width], b: [Width]) {
  claim if share_run(a, b) {
    any at in 0..b.size - 19 { at % 20 == 0 and occurs_in(a, b[at..at + 20]) }
  }

  prove every j in 0..b.size - 39 {
    every i in 0..a.size - 39 {
      if a[i..i + 40] == b[j..j + 40] {
        skip = (20 - j % 20) % 20
        (j + skip) % 20 == 0
          and a[i + skip..i + skip + 20] == b[j + skip..j + skip + 20]
          and occurs_in(a, b[j + skip..j + skip + 20])
      }
    }
  }
}

fn measured(widths: Widths) -> List<Width> { widths.filter_map(width => width) }

// Every stretch of this size.
fn pieces(widths: [Width], size: Size) -> Set<List<Width>> {
  claim every piece: List<Width> {
    result.has(piece) == (piece.size == size and occurs_in(widths, piece))
  }

  var found = Set<List<Width>>()
  for at in 0..widths.size - size + 1 { found.add(widths[at..at + size]) }

  found
}

// Looks at the stretches of this size that begin at a multiple of `step`.
fn has_piece(widths: [Width], wanted: Set<List<Width>>, size: Size, step: Size) -> Bool {
  require step > 0
  claim result
    == any at in 0..widths.size - size + 1 { at % step == 0 and wanted.has(widths[at..at + size]) }

  for at in 0..widths.size - size + 1 by step {
    if wanted.has(widths[at..at + size]) { return true }
  }

  false
}
