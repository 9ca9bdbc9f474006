// The colors that mean something, which the picture and the panels share.
import ../rules/stock { Kind }

pub table of_kind(kind: Kind) -> Literal {
  :home                      => "#a5673f"
  :school                    => "#d9534a"
  :orchard                   => "#4f9d4a"
  :lane                      => "#d9a93c"
  :gantry or :cargo or :mast => "#5f86c9"
}

// A beam keeps the color of what it was last part of.
pub fn of_timber(former: Kind?) -> Literal {
  if former is some(kind) { of_kind(kind) } else { "#5a4030" }
}

pub const spare = "#e9e2cf"
