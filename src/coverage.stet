// How well each year is supported. A year's depth is the number of accepted series that have a
// measured ring in it.
import json { Json }
import ./rings { Series, Year, Years, earliest_year, latest_year }

// What a year that no series covers is worth. One of depth n is worth this over n + 1. Every number
// up to 36 divides it, so rounding can't part two thinly supported samples whose need is equal.
const full_need = 144_403_552_893_600

// Both lists begin at the earliest Year. `need_before` is a running total, so that rating a sample
// takes the same time however many years it spans.
pub type Coverage { depths: List<Size>, need_before: List<Int> }
  claim @depths.size == latest_year - earliest_year + 1 and @need_before.size == @depths.size + 1
  claim every at in 0..@need_before.size { @need_before[at] == total_need(@depths[..at]) }

spec fn total_need(depths: [Size]) -> Int { depths.sum(depth => full_need / (depth + 1)) }

pub spec fn Coverage.depth(self, year: Year) -> Int { @depths[year - earliest_year] }

pub fn Coverage.new(accepted: [Series]) -> Coverage {
  claim every year: Year {
    result.depth(year) == accepted.count(series => series.supports(year))
  }

  var depths = List.filled(latest_year - earliest_year + 1, Size(0))
  for series in accepted {
    for ring, width in series.widths {
      if width is not none { depths[series.first_year - earliest_year + ring] += 1 }
    }
  }

  var need_before: List<Int> = [0]
  for at, depth in depths { need_before.push(need_before[at] + full_need / (depth + 1)) }

  Coverage { depths, need_before }
}

// How much these years need another series. It's a mean and not a sum, so that a vague estimate
// doesn't outrank an exact one just by being wide.
pub fn Coverage.need(self, years: Years) -> Int {
  claim result == @mean_need(years)

  (start, end) = (years.first - earliest_year, years.last - earliest_year + 1)
  (@need_before[end] - @need_before[start]) / (end - start)
}

// The mean of 1 / (1 + depth) over these years, where `full_need` stands for 1.
pub spec fn Coverage.mean_need(self, years: Years) -> Int {
  total_need(@depths[years.first - earliest_year..years.last - earliest_year + 1])
    / (years.last - years.first + 1)
}

pub data Span is Json { first: Int, last: Int, depth: Int }

// The runs of years that have the same depth, from the first supported year to the last.
pub fn Coverage.spans(self) -> List<Span> {
  var spans = List<Span>()
  start = @depths.find_where(depth => depth > 0) else return spans
  last = @depths.find_last_where(depth => depth > 0) else panic("one was just found")
  for at in start..=last {
    year = earliest_year + at
    if edit spans.last() is some(span) and span.depth == @depths[at] {
      span.last = year
    } else {
      spans.push(Span { first: year, last: year, depth: @depths[at] })
    }
  }

  spans
}
