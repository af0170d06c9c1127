// The honeycomb grid. Its cells have a corner at the top, and so lie in rows.

// Directions count clockwise on the screen, from east.
pub type Direction = Int where 0 <= it < 6

pub const directions: List<Direction> = [0, 1, 2, 3, 4, 5]

pub fn turned(direction: Direction, sixths: Int) -> Direction { (direction + sixths).floor_mod(6) }

// These are axial coordinates: q grows to the east, and r to the southeast. They wrap round,
// billions of cells away from any pen, so that a step can be taken from every cell.
pub data Cell { q: i32 = 0, r: i32 = 0 }

pub fn Cell.step(self, direction: Direction) -> Cell {
  match direction {
    0 => Cell { q: @q +% 1, r: @r }
    1 => Cell { q: @q, r: @r +% 1 }
    2 => Cell { q: @q -% 1, r: @r +% 1 }
    3 => Cell { q: @q -% 1, r: @r }
    4 => Cell { q: @q, r: @r -% 1 }
    else => Cell { q: @q +% 1, r: @r -% 1 }
  }
}

pub fn Cell.neighbors(self) -> List<Cell> { directions.map(direction => @step(direction)) }

// Whether two cells share a whole edge.
pub fn Cell.is_beside(self, other: Cell) -> Bool {
  claim result == directions.any(direction => @step(direction) == other)

  (across, down) = (Int(other.q -% @q), Int(other.r -% @r))
  across.abs() + down.abs() + (across + down).abs() == 2
}

// One of a cell's six edges, as seen from inside that cell.
pub data Edge { cell: Cell, direction: Direction }

// The cell on the other side.
pub fn Edge.beyond(self) -> Cell { @cell.step(@direction) }

// The same edge, as seen from the other side.
pub fn Edge.reversed(self) -> Edge {
  claim result.cell == @beyond() and result.beyond() == @cell

  Edge { cell: @beyond(), direction: turned(@direction, 3) }
}

// The edges that lead out of a group of cells.
pub fn border(cells: [Cell]) -> List<Edge> {
  claim every edge: Edge {
    result.has(edge) == (cells.has(edge.cell) and not cells.has(edge.beyond()))
  }

  cells
    .flat_map(cell => directions.map(direction => Edge { cell, direction }))
    .filter(edge => not cells.has(edge.beyond()))
}
