// The land is a grid on the inside of a cylinder. Its columns go round and meet again, and its rows
// run from the aft wall to the fore wall.

pub const columns = 24
pub const rows = 8
pub const plot_count = columns * rows

pub type Column = Int where 0 <= it < columns
pub type Row = Int where 0 <= it < rows
pub type Plot = Int where 0 <= it < plot_count

pub type Way = spinward | antispinward | fore | aft

pub fn column_of(plot: Plot) -> Column { plot % columns }

pub fn row_of(plot: Plot) -> Row { plot / columns }

// Any whole number names a column, since the count goes round.
pub fn plot_at(column: Int, row: Row) -> Plot {
  claim column_of(result) == column.floor_mod(columns) and row_of(result) == row

  row * columns + column.floor_mod(columns)
}

// Two plots are neighbors if they share an edge. The last column shares one with the first.
pub spec fn are_neighbors(a: Plot, b: Plot) -> Bool {
  across = (column_of(a) - column_of(b)).abs()
  along = (row_of(a) - row_of(b)).abs()
  (along == 0 and (across == 1 or across == columns - 1)) or (across == 0 and along == 1)
}

// The next plot in that direction, or the same one where an end wall is in the way.
pub fn step(plot: Plot, way: Way) -> Plot {
  claim result == plot or are_neighbors(plot, result)

  match way {
    :spinward => if column_of(plot) == columns - 1 { plot - columns + 1 } else { plot + 1 }
    :antispinward => if column_of(plot) == 0 { plot + columns - 1 } else { plot - 1 }
    :fore => if row_of(plot) == rows - 1 { plot } else { plot + columns }
    :aft => if row_of(plot) == 0 { plot } else { plot - columns }
  }
}

pub proof fn steps_reach_every_neighbor(a: Plot, b: Plot) {
  require are_neighbors(a, b)
  claim b == step(a, :spinward)
    or b == step(a, :antispinward)
    or b == step(a, :fore)
    or b == step(a, :aft)
}

// How many columns spinward `to` is from `from`, the short way round. It's negative if that way is
// antispinward.
pub fn columns_between(from: Plot, to: Plot) -> Int {
  claim (column_of(from) + result).floor_mod(columns) == column_of(to)
  claim result.abs() <= columns / 2

  ahead = (column_of(to) - column_of(from)).floor_mod(columns)
  if ahead > columns / 2 { ahead - columns } else { ahead }
}

// Whether two plots touch at an edge or a corner.
pub fn are_touching(a: Plot, b: Plot) -> Bool {
  a != b and columns_between(a, b).abs() <= 1 and (row_of(a) - row_of(b)).abs() <= 1
}

// The plots from one to another, going round the short way and then along the ship.
pub fn line(from: Plot, to: Plot) -> List<Plot> {
  turn = columns_between(from, to)
  var plots: List<Plot> = [from], at = from
  while at != to {
    way: Way = if column_of(at) != column_of(to) {
      if turn > 0 { :spinward } else { :antispinward }
    } else if row_of(at) < row_of(to) {
      :fore
    } else {
      :aft
    }

    at = step(at, way)
    plots.push(at)
  }

  plots
}

// A plot's address, such as "C4". The letter is its column.
pub fn address(plot: Plot) -> Text { "{column_letter(column_of(plot))}{row_of(plot) + 1}" }

pub fn column_letter(column: Column) -> Char { Char(u8(65 + column)) }
