// Made-up trees whose true years are known. They share one climate, and each has its own noise.
import random
import ./reference { Reference, Source }
import ./rings { Series, Width, Widths, Year }

fn weather(year: Int) -> F64 {
  var rng = random.new(u64(1_000_000 + year))
  rng.normal()
}

// `signal` is the share of the tree's variation that comes from the climate. At 0 it's a tree from
// somewhere else.
pub fn tree(seed: Int, first_year: Int, rings: Int, signal: F64 = 0.7) -> Widths {
  var rng = random.new(u64(seed)), vigor = 0.0, widths = List<Width?>()
  for age in 0..rings {
    luck = signal.sqrt() * weather(first_year + age) + (1.0 - signal).sqrt() * rng.normal()
    vigor = 0.5 * vigor + 0.25 * luck
    usual = 600.0 + 2_000.0 * (-F64(age) / 80.0).exp()
    widths.push((usual * vigor.exp()).to_int(1, 100_000) else panic("an impossible width"))
  }

  widths
}

pub fn source(name: Str, first_year: Year, take widths: Widths) -> Source {
  Source { sample: name, series: Series { first_year, widths } }
}

// A reference of four trees that all cover these years.
pub fn forest(first_year: Year, years: Int) -> Reference {
  Reference(
    List.filled_by(4, n => source("old {n}", first_year, tree(900_000 + n, first_year, years)))
  )
}

// The same wood, measured afresh by someone who reads each ring this much wider. It has much the
// same pattern, but isn't a copy.
pub fn remeasured(widths: Widths, wider_by: Int) -> Widths {
  widths.map(width => width.map(it => Width(it + wider_by)))
}

// What a technician reports who passes over `count` rings, starting with ring `at`.
pub fn overlooking(widths: Widths, at: Int, count: Int = 1) -> Widths {
  widths[..at] + widths[at + count..]
}

// What a technician reports who takes a dark band in ring `at` for the end of a year.
pub fn splitting(widths: Widths, at: Int) -> Widths {
  half = widths[at].map(width => Width(width.ceil_div(2)))
  widths[..at] + [half, half] + widths[at + 1..]
}
