// Frames the scene: the pen, and below or beside it the yard where piglets wait.
import ../rules/hex { Cell }
import ./geometry { Point, center }

// Piglets are drawn smaller while they're in the yard.
pub const yard_scale = 0.5

const margin = 90.0
const stall_width = 165.0
const stall_height = 88.0
const stalls_per_row = 5
const stalls_per_column = 4

pub data Layout { corner: Point, size: Point, stalls: List<Point> }

pub fn Layout.new(pen: [Cell], piglets: Int) -> Layout {
  (low, high) = corners_round(pen)
  rows = piglets.ceil_div(stalls_per_row)
  columns = piglets.ceil_div(rows)
  yard = Point { x: (low.x + high.x) / 2.0, y: high.y }
  width = max(high.x - low.x, F64(columns) * stall_width + 20.0)
  Layout {
    corner: Point { x: yard.x - width / 2.0, y: low.y },
    size: Point { x: width, y: high.y - low.y + F64(rows) * stall_height },
    stalls: List.filled_by(piglets, i => yard + stall_offset(i, columns, piglets)),
  }
}

pub fn Layout.with_yard_beside(pen: [Cell], piglets: Int) -> Layout {
  (low, high) = corners_round(pen)
  columns = piglets.ceil_div(stalls_per_column)
  yard_width = F64(columns) * stall_width
  yard_height = F64(piglets.ceil_div(columns)) * stall_height
  yard = Point { x: high.x + yard_width / 2.0, y: (low.y + high.y - yard_height) / 2.0 }
  height = max(high.y - low.y, yard_height + 20.0)
  Layout {
    corner: Point { x: low.x, y: (low.y + high.y - height) / 2.0 },
    size: Point { x: high.x - low.x + yard_width, y: height },
    stalls: List.filled_by(piglets, i => yard + stall_offset(i, columns, piglets)),
  }
}

// The top left and bottom right of the pen's part of the scene.
pub fn corners_round(pen: [Cell]) -> (Point, Point) {
  (left, right) = span(pen.map(cell => center(cell).x))
  (top, bottom) = span(pen.map(cell => center(cell).y))
  (Point { x: left - margin, y: top - margin }, Point { x: right + margin, y: bottom + margin })
}

fn span(numbers: [F64]) -> (F64, F64) { (numbers.min() else 0.0, numbers.max() else 0.0) }

// Each row is centered, including a last one that's short.
fn stall_offset(index: Int, columns: Int, piglets: Int) -> Point {
  row = index / columns
  in_row = min(columns, piglets - row * columns)
  Point {
    x: (F64(index % columns) - F64(in_row - 1) / 2.0) * stall_width,
    y: (F64(row) + 0.3) * stall_height,
  }
}

pub fn Layout.view_box(self) -> Text { "{@corner.svg()} {@size.svg()}" }

// The point of the scene that's at a pixel of its element, in which it's centered and made to fit.
pub fn Layout.point_at(self, pixel: Point, element_size: Point) -> Point {
  scale = min(element_size.x / @size.x, element_size.y / @size.y)
  @corner + @size / 2.0 + (pixel - element_size / 2.0) / scale
}
