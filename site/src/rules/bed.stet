// A pose as the solver sees it: sets of the pen's cells, which can be compared in one step.
import ./hex { Cell }
import ./pose { Part, Pose }
import ./wish { Bond }

const largest_pen = 32

// Each bit stands for the cell that's at that position in the pen.
pub type Cells = u32

// The piglet covers `body`, which includes `head`, and is against the others. Each cell of
// `back_twice` is against two edges of its back.
pub data Bed {
  body: Cells,
  head: Cells,
  around: Cells,
  snout: Cells,
  belly: Cells,
  back: Cells,
  back_twice: Cells,
}

pub fn Bed.new(pose: Pose, pen: [Cell]) -> Bed {
  require pen.size <= largest_pen

  var back: Cells = 0, back_twice: Cells = 0
  for edge in pose.edges(:back) {
    cell = just(edge.beyond(), pen)
    back_twice |= back & cell
    back |= cell
  }

  head = just(pose.head(), pen)
  body = head | just(pose.waist, pen) | just(pose.rump(), pen)
  (snout, belly) = (against(pose, :snout, pen), against(pose, :belly, pen))
  around = snout | belly | back | against(pose, :tail, pen)
  Bed { body, head, around, snout, belly, back, back_twice }
}

// Nobody can lie beyond the fence, so a cell there is left out.
fn just(cell: Cell, pen: [Cell]) -> Cells {
  if pen.find(cell) is some(at) { u32(1) << at } else { 0 }
}

fn against(pose: Pose, part: Part, pen: [Cell]) -> Cells {
  var cells: Cells = 0
  for edge in pose.edges(part) { cells |= just(edge.beyond(), pen) }
  cells
}

pub fn Bed.warmth(self, covered: Cells) -> Int {
  (@back & covered).count_ones() + (@back_twice & covered).count_ones()
}

// Whether this piglet has the contact that its bond with the other is about.
pub fn Bed.has_contact(self, bond: Bond, other: Bed) -> Bool {
  shared = match bond {
    :friend | :rival => @body & other.around
    :pillow => @head & other.belly
    :no_snout => @body & other.snout
  }

  shared != 0
}

// Joins each of its sets with the other's.
pub fn Bed.merge(edit self, other: Bed, join: fn(Cells, Cells) -> Cells) {
  @body = join(@body, other.body)
  @head = join(@head, other.head)
  @around = join(@around, other.around)
  @snout = join(@snout, other.snout)
  @belly = join(@belly, other.belly)
  @back = join(@back, other.back)
  @back_twice = join(@back_twice, other.back_twice)
}
