// The straw and the fence round it.
import random
import ../rules/hex { Cell, border }
import ./geometry { cells_path, center, edges_path, ends, unit_at }

pub view Pen(cells: List<Cell>) {
  live floor = cells_path(cells)
  live fence = border(cells)
  live rails = edges_path(@fence)

  <g class="pen">
    <path class="stalks spilled" d={straw_path(cells, 14, 100.0)}/>
    <path class="bedding" d={@floor}/>
    <path class="stalks shaded" d={straw_path(cells, 16, 42.0)}/>
    <path class="stalks pale" d={straw_path(cells, 22, 42.0)}/>
    <path class="grid" d={@floor}/>
    <path class="rails shadow" d={@rails}/>
    <path class="rails" d={@rails}/>
    <path class="rails grain" d={@rails}/>
    for i, edge in @fence key i {
      <g transform="translate({ends(edge).0.svg()})">
        <circle class="post" r="7.5"/>
        <circle class="rings" r="3"/>
      </g>
    }
  </g>
}

// Scatters bent stalks within `reach` of each cell's center, in the same way each time.
fn straw_path(cells: [Cell], stalks_per_cell: Int, reach: F64) -> Text {
  var rng = random.new(stalks_per_cell), path = ""
  for cell in cells {
    for _ in 0..stalks_per_cell {
      middle = center(cell) + unit_at(360.0 * rng.float()) * (reach * rng.float().sqrt())
      half = unit_at(360.0 * rng.float()) * (8.0 + 11.0 * rng.float())
      bend = middle + unit_at(360.0 * rng.float()) * 5.0
      path.add("M{(middle - half).svg()} Q{bend.svg()} {(middle + half).svg()}")
    }
  }

  path
}
