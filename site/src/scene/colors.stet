// The colors that mean something, which the picture and the panels share.
import ../rules/stock { Kind }

pub table of_kind(kind: Kind) -> Literal {
  :home                      => "#a5673f"
  :school                    => "#d9534a"
  :orchard                   => "#4f9d4a"
  :lane                      => "#d9a93c"
  :gantry or :cargo or :mast => "#5f86c9"
}

// A beam that's in its first building.
pub const fresh_timber = "#5a4030"

pub const spare = "#e9e2cf"
