// Looks for a way to finish a heap, without moving anyone who's already lying down. It never gives
// up, so to stay quick, it rules out all that it can before each guess.
import ./bed { Bed, Cells }
import ./heap { Heap }
import ./piglet { Piglet }
import ./pose { Pose, poses_within }
import ./puzzle { Puzzle }
import ./wish { Bond, Wish }

// Gives none only if there's no way, which is tested and not proved.
pub fn finish(puzzle: Puzzle, heap: Heap) -> Heap? {
  proved require heap.has_pen_and_litter_of(puzzle.answer)
  claim if result is some(plan) { puzzle.is_solved_by(plan) and plan.keeps(heap) }

  if heap.litter().all(piglet => heap.lying(piglet) is none) { return puzzle.answer }

  // No latecomer mends a broken wish, and this is far quicker than setting up a search.
  if not puzzle.broken_wishes(heap).is_empty() { return none }
  plan = try propose(puzzle.wishes, heap)
  if not puzzle.is_solved_by(plan) or not plan.keeps(heap) { panic("the solver's heap is wrong") }
  plan
}

// What one piglet's bed has to do. The first two are for its own wishes, and the rest for others'.
// From here on, a piglet is its position in the litter.
type Need =
  | warmth(wanted: Int)
  | bond_with(Bond, other: Size)
  | bond_of(Bond, owner: Size)
  | back_of(owner: Size, wanted: Int)

// The beds that are still open to a piglet, as positions in `Search.beds`. `surely` has the cells
// that all of them have, and `maybe` those that any has.
data Options { open: List<u16>, surely: Bed, maybe: Bed }

fn Options.has_its_cells(self) -> Bool { @surely.body == @maybe.body }

// The most contact that a fond bond could get, or the least that another has to put up with.
fn Options.at_best(self, bond: Bond) -> read Bed {
  if bond.is_fond { @maybe } else { @surely }
}

// `dead_ends` counts how often each piglet has been left with nowhere to lie.
type Search { beds: List<Bed>, needs: List<List<Need>>, dead_ends: List<Int> }

fn propose(wishes: [Wish], heap: Heap) -> Heap? {
  // With nobody to build on, a search can freeze the page.
  proved require any piglet: Piglet { heap.lying(piglet) is not none }

  litter = heap.litter()
  bare_straw = heap.pen.filter(cell => not heap.is_covered(cell))
  poses = poses_within(bare_straw) + litter.filter_map(piglet => heap.lying(piglet))
  var search = Search {
    beds: poses.map(pose => Bed(pose, heap.pen)),
    needs: needs_of(litter, wishes),
    dead_ends: List.filled(litter.size, 0),
  }

  every_bed = List.filled_by(poses.size, at => u16(at))
  var start = List<Options>()
  for piglet in litter {
    own = heap.lying(piglet)
    open = every_bed.filter(at => own is none or own == poses[at])
    start.push(search.options(open) else panic("a piglet has no pose in its own pen"))
  }

  found = try search.run(start)
  var plan = heap.emptied()
  for i, piglet in litter { plan.put(piglet, poses[found[i].open[0]]) }
  plan
}

fn needs_of(litter: [Piglet], wishes: [Wish]) -> List<List<Need>> {
  var needs = List.filled(litter.size, List<Need>())
  for wish in wishes {
    owner = litter.find(wish.owner) else panic("a wish's owner isn't in the litter")
    if wish.want is :warmth(wanted) { needs[owner].push(:warmth(wanted)) }
    for other, piglet in litter {
      if other == owner { continue }
      match wish.want {
        :warmth(wanted) => needs[other].push(:back_of(owner, wanted))
        :about(bond, whom) => if whom == piglet {
          needs[owner].push(:bond_with(bond, other))
          needs[other].push(:bond_of(bond, owner))
        }
      }
    }
  }

  needs
}

// Gives none if no bed is open.
fn Search.options(self, take open: List<u16>) -> Options? {
  var surely = @beds[try open.first()], maybe = surely
  for at in open {
    surely.merge(@beds[at], (one, other) => one & other)
    maybe.merge(@beds[at], (one, other) => one | other)
  }

  Options { open, surely, maybe }
}

// Leaves each piglet just one bed. It tries a guess, and if that leads nowhere, rules it out.
fn Search.run(edit self, take start: List<Options>) -> List<Options>? {
  var litter = start
  while @narrow(edit litter) {
    piglet = @fussiest(litter) else return litter
    guess = @guess(litter, piglet)
    var trial = litter
    trial[piglet] = @options(guess) else panic("a guess has no bed")
    if @run(trial) is some(found) { return found }
    rest = litter[piglet].open.filter(at => not guess.has(at))
    litter[piglet] = @options(rest) else panic("a guess took every bed")
  }

  none
}

// Who to guess about: one with few beds left, who has often been the trouble. Everyone gets cells
// before anyone picks a way to face on them, or a bad packing would be tried again for each way.
fn Search.fussiest(self, litter: [Options]) -> Int? {
  undecided = List.filled_by(litter.size, i => Int(i)).filter(i => litter[i].open.size > 1)
  undecided.min_by(i => {
    (litter[i].has_its_cells(), 1000 * litter[i].open.size / (1 + @dead_ends[i]))
  })
}

// The beds on the snuggest cells that are open to the piglet, or one of them if it has its cells.
fn Search.guess(self, litter: [Options], piglet: Int) -> List<u16> {
  var free: Cells = 0
  for options in litter { free |= options.maybe.body & ~options.surely.body }
  own = litter[piglet]
  snuggest =
    own.open.min_by(at => (@beds[at].around & free).count_ones()) else panic("no bed is open")
  if own.has_its_cells() { return [snuggest] }
  own.open.filter(at => @beds[at].body == @beds[snuggest].body)
}

// Goes round the litter, closing beds that can't work, until a whole round closes none. Returns
// false if that leaves someone nowhere to lie.
fn Search.narrow(edit self, edit litter: List<Options>) -> Bool {
  var piglet = 0, unchanged = 0
  while unchanged < litter.size {
    open = @still_open(litter, piglet)
    if open.size < litter[piglet].open.size {
      unchanged = 0
      litter[piglet] = @options(open) else {
        @dead_ends[piglet] += 1
        return false
      }
    }

    unchanged += 1
    piglet = (piglet + 1) % litter.size
  }

  true
}

fn Search.still_open(self, litter: [Options], piglet: Int) -> List<u16> {
  // The cells that the others are sure to cover, and those that they might.
  var taken: Cells = 0, in_reach: Cells = 0
  for other, options in litter {
    if other == piglet { continue }
    taken |= options.surely.body
    in_reach |= options.maybe.body
  }

  litter[piglet].open.filter(at => {
    bed = @beds[at]
    has_room = (bed.body & taken) == 0 and (bed.body | in_reach).count_ones() >= 3 * litter.size
    has_room and @needs[piglet].all(need => match need {
      :warmth(wanted) => bed.warmth(taken) <= wanted <= bed.warmth(in_reach)
      :bond_with(bond, other) => bed.has_contact(bond, litter[other].at_best(bond)) == bond.is_fond
      :bond_of(bond, owner) => litter[owner].at_best(bond).has_contact(bond, bed) == bond.is_fond
      :back_of(owner, wanted) => litter[owner].surely.warmth(taken | bed.body) <= wanted
    })
  })
}
