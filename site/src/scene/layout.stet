// Frames the scene: the pen, and below or beside it the yard where piglets wait.
import ../rules/hex { Cell }
import ./geometry { Point, center }

// Piglets are drawn smaller while they're in the yard.
pub const yard_scale = 0.5

const margin = 90.0
const stall_width = 165.0
const stall_height = 88.0
const stalls_per_row = 5
const stalls_per_column = 4

pub data Layout { corner: Point, size: Point, stalls: List<Point> }

pub fn Layout.new(pen: [Cell], piglets: Int) -> Layout {
  (left, right) = span(pen.map(cell => center(cell).x))
  (top, bottom) = span(pen.map(cell => center(cell).y))
  rows = piglets.ceil_div(stalls_per_row)
  columns = piglets.ceil_div(rows)
  yard = Point { x: (left + right) / 2.0, y: bottom + margin }
  width = max(right - left + 2.0 * margin, F64(columns) * stall_width + 20.0)
  Layout {
    corner: Point { x: yard.x - width / 2.0, y: top - margin },
    size: Point { x: width, y: bottom - top + 2.0 * margin + F64(rows) * stall_height },
    stalls: List.filled_by(piglets, i => yard + stall_offset(i, columns, piglets)),
  }
}

pub fn Layout.with_yard_beside(pen: [Cell], piglets: Int) -> Layout {
  (left, right) = span(pen.map(cell => center(cell).x))
  (top, bottom) = span(pen.map(cell => center(cell).y))
  columns = piglets.ceil_div(stalls_per_column)
  yard_size = Point {
    x: F64(columns) * stall_width,
    y: F64(piglets.ceil_div(columns)) * stall_height,
  }

  yard = Point { x: right + margin + yard_size.x / 2.0, y: (top + bottom - yard_size.y) / 2.0 }
  height = max(bottom - top + 2.0 * margin, yard_size.y + 20.0)
  Layout {
    corner: Point { x: left - margin, y: (top + bottom - height) / 2.0 },
    size: Point { x: right - left + 2.0 * margin + yard_size.x, y: height },
    stalls: List.filled_by(piglets, i => yard + stall_offset(i, columns, piglets)),
  }
}

fn span(numbers: [F64]) -> (F64, F64) { (numbers.min() else 0.0, numbers.max() else 0.0) }

// Each row is centered, including a last one that's short.
fn stall_offset(index: Int, columns: Int, piglets: Int) -> Point {
  row = index / columns
  in_row = min(columns, piglets - row * columns)
  Point {
    x: (F64(index % columns) - F64(in_row - 1) / 2.0) * stall_width,
    y: (F64(row) + 0.3) * stall_height,
  }
}

pub fn Layout.view_box(self) -> Text { "{@corner.svg()} {@size.svg()}" }

// The point of the scene that's at a pixel of its element, in which it's centered and made to fit.
pub fn Layout.point_at(self, pixel: Point, element_size: Point) -> Point {
  scale = min(element_size.x / @size.x, element_size.y / @size.y)
  @corner + @size / 2.0 + (pixel - element_size / 2.0) / scale
}
