// A piece of wood, and how far the lab has got with it.
import ./rings { Years }

pub type Label = Text where 1 <= it.char_count() <= 80 and not it.is_blank()

// `estimate` is the lead scientist's guess at the years that the sample covers.
pub data Sample { label: Label, estimate: Years? = none }
