// The terms that the rest of the program shares: years, ring widths and series.
import json { Json }

// Years are numbered as astronomers do it, so 0 is 1 BCE and there's no gap in the count.
pub type Year = Int where -20_000 <= it <= 9_999

pub data Years { first: Year, last: Year } where first <= last
pub Years is Json
