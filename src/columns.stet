// The four columns that a row of areas or of watts is divided into.
import ./plan { Column }
import ./surface { Side }
import ./survey { Piece }

// Each has an `Area` or a `Power`. Walls, floor and ceiling are net of their windows.
pub data Columns { walls: i128 = 0, floor: i128 = 0, ceiling: i128 = 0, windows: i128 = 0 }

// Adds the amount to the column that the piece belongs in.
pub fn Columns.add(edit self, piece: Piece, amount: i128) {
  match column_of(piece.face.side, piece.is_window) {
    :walls => @walls += amount
    :floor => @floor += amount
    :ceiling => @ceiling += amount
    :windows => @windows += amount
  }
}

pub fn Columns.sum_of(rows: [Columns]) -> Columns {
  Columns {
    walls: rows.sum(row => row.walls),
    floor: rows.sum(row => row.floor),
    ceiling: rows.sum(row => row.ceiling),
    windows: rows.sum(row => row.windows),
  }
}

pub spec fn Columns.exact_total(self) -> Int { @walls + @floor + @ceiling + @windows }

pub fn Columns.total(self) -> i128 {
  claim result == @exact_total()

  @walls + @floor + @ceiling + @windows
}

pub table column_of(side: Side, is_window: Bool) -> Column {
  _                                  | true  => :windows
  :floor                             | false => :floor
  :ceiling                           | false => :ceiling
  :west or :east or :south or :north | false => :walls
}
