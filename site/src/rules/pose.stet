// How a piglet lies: the three cells that it covers, and the part of it that's along each edge.
import ./hex { Cell, Direction, Edge, directions, turned }

pub type Part = snout | back | belly | tail

// A piglet lies on its side. Its belly is clockwise from its snout, unless it has rolled over.
pub data Pose {
  waist: Cell = Cell {},
  facing: Direction = 0,
  is_curled: Bool = false,
  is_rolled: Bool = false,
}

// The direction that's this many sixths of a turn from straight ahead, by way of the belly.
fn Pose.bearing(self, sixths: Direction) -> Direction {
  turned(@facing, if @is_rolled { -sixths } else { sixths })
}

pub fn Pose.head(self) -> Cell { @waist.step(@facing) }

// Curling swings the rump toward the belly.
pub fn Pose.rump(self) -> Cell {
  @waist.step(@bearing(if @is_curled { 2 } else { 3 }))
}

pub fn Pose.cells(self) -> [Cell; 3] { [@head(), @waist, @rump()] }

pub fn Pose.covers(self, cell: Cell) -> Bool {
  cell == @waist or cell == @head() or cell == @rump()
}

pub fn Pose.overlaps(self, other: Pose) -> Bool {
  claim result == any cell in @cells() { other.cells().has(cell) }

  other.covers(@head()) or other.covers(@waist) or other.covers(@rump())
}

pub fn Pose.is_within(self, pen: [Cell]) -> Bool {
  claim result == every cell in @cells() { pen.has(cell) }

  pen.has(@head()) and pen.has(@waist) and pen.has(@rump())
}

pub fn Pose.touches(self, other: Pose) -> Bool {
  // Two piglets touch only where they share a whole cell edge.
  claim result == any cell in @cells() {
    any direction in directions { other.covers(cell.step(direction)) }
  }

  other.is_beside(@head()) or other.is_beside(@waist) or other.is_beside(@rump())
}

fn Pose.is_beside(self, cell: Cell) -> Bool {
  cell.is_beside(@head()) or cell.is_beside(@waist) or cell.is_beside(@rump())
}

fn Pose.edge(self, cell: Cell, sixths: Direction) -> Edge {
  Edge { cell, direction: @bearing(sixths) }
}

// Curling stretches the back from four edges to five, and folds the belly from four to three.
pub fn Pose.edges(self, part: Part) -> List<Edge> {
  (head, waist, rump) = (@head(), @waist, @rump())
  match part {
    :snout => [@edge(head, 5), @edge(head, 0), @edge(head, 1)]
    :back if @is_curled => [
      @edge(head, 4),
      @edge(waist, 5),
      @edge(waist, 4),
      @edge(waist, 3),
      @edge(rump, 4),
    ]
    :back => [@edge(head, 4), @edge(waist, 5), @edge(waist, 4), @edge(rump, 5)]
    :belly if @is_curled => [@edge(head, 2), @edge(waist, 1), @edge(rump, 0)]
    :belly => [@edge(head, 2), @edge(waist, 1), @edge(waist, 2), @edge(rump, 1)]
    :tail if @is_curled => [@edge(rump, 1), @edge(rump, 2), @edge(rump, 3)]
    :tail => [@edge(rump, 2), @edge(rump, 3), @edge(rump, 4)]
  }
}

pub fn Pose.turn(self, sixths: Int) -> Pose { Pose { ..self, facing: turned(@facing, sixths) } }
pub fn Pose.curl(self) -> Pose { Pose { ..self, is_curled: not @is_curled } }
pub fn Pose.roll(self) -> Pose { Pose { ..self, is_rolled: not @is_rolled } }
pub fn Pose.at(self, waist: Cell) -> Pose { Pose { ..self, waist } }

// All 24 ways to lie with the waist on this cell.
pub fn poses_at(waist: Cell) -> List<Pose> {
  directions.flat_map(facing => {
    straight = Pose { waist, facing }
    shapes: List<Pose> = [straight, straight.roll(), straight.curl(), straight.curl().roll()]
    shapes
  })
}

pub fn poses_within(pen: [Cell]) -> List<Pose> {
  pen.flat_map(poses_at).filter(pose => pose.is_within(pen))
}

pub proof fn is_three_joined_cells(pose: Pose) {
  claim pose.waist.is_beside(pose.head()) and pose.waist.is_beside(pose.rump())
  claim pose.head() != pose.rump()
}

pub proof fn touching_is_mutual(one: Pose, other: Pose) {
  claim one.touches(other) == other.touches(one)

  prove every cell: Cell {
    every next: Cell { cell.is_beside(next) == next.is_beside(cell) }
  }
}

// So no piglet can warm its own back, or poke itself with its own snout.
pub proof fn edges_lead_outward(pose: Pose, part: Part) {
  claim every edge in pose.edges(part) { pose.covers(edge.cell) and not pose.covers(edge.beyond()) }
}
