// Makes a puzzle backward: it piles up a heap, fences it in, and then asks what each piglet likes
// about where it lies.
import random { Rng }
import ./heap { Heap }
import ./hex { Cell, border }
import ./piglet { Piglet }
import ./pose { Pose, poses_at, poses_within }
import ./puzzle { Puzzle }
import ./wish { Bond, Want, Wish }

pub type LitterSize = Int where 2 <= it <= 8

pub data Recipe {
  seed: Int,
  piglets: LitterSize,
  spare_cells: Int,
  wishes_each: Int,
  bonds: List<Bond> = [:friend, :pillow, :rival, :no_snout],
  has_warmth: Bool = true,
}

pub fn generate(recipe: Recipe) -> Puzzle {
  var rng = random.new(recipe.seed)
  litter = rng.sample(Piglet.all, recipe.piglets)
  var poses = pile_up(edit rng, recipe.piglets)

  // Otherwise the first card would always be the piglet in the middle.
  rng.shuffle(edit poses)

  var answer = Heap(fence_in(edit rng, covered_by(poses), recipe.spare_cells), litter)
  for i, piglet in litter { answer.put(piglet, poses[i]) }
  wishes = draw_wishes(edit rng, answer, recipe)
  Puzzle.of(answer, wishes) else panic("the heap doesn't grant the wishes that were drawn from it")
}

fn covered_by(poses: [Pose]) -> List<Cell> {
  poses.flat_map(pose => pose.cells().map(cell => cell))
}

// The cells just outside a group, each listed once.
fn ring_round(cells: [Cell]) -> List<Cell> {
  var ring = List<Cell>()
  for edge in border(cells) {
    if not ring.has(edge.beyond()) { ring.push(edge.beyond()) }
  }

  ring
}

fn pile_up(edit rng: Rng, count: Int) -> List<Pose> {
  var poses = rng.sample(poses_at(Cell {}), 1)
  while poses.size < count {
    covered = covered_by(poses)
    near = ring_round(covered)
    choices = poses_within(near + ring_round(covered + near))
    scores = choices.map(pose => {
      pose.cells().sum(cell => snugness(cell, covered)) + pillow_bonus(pose, poses)
    })

    poses.push(choices[pick_high(edit rng, scores)])
  }

  poses
}

// The cells are sorted, so that their order says nothing about the answer.
fn fence_in(edit rng: Rng, take covered: List<Cell>, spare_cells: Int) -> List<Cell> {
  var pen = covered
  for _ in 0..spare_cells {
    choices = ring_round(pen)
    pen.push(choices[pick_high(edit rng, choices.map(cell => 3 * snugness(cell, pen)))])
  }

  pen.sorted_by(cell => (cell.r, cell.q))
}

// Pillows seldom happen by chance, and they give a player the most to go on.
fn pillow_bonus(pose: Pose, others: [Pose]) -> Int {
  has_pillow = others.any(other => Bond.pillow.holds(pose, other) or Bond.pillow.holds(other, pose))
  if has_pillow { 8 } else { 0 }
}

// Cells far from the middle score less, in a way that makes pens wider than they're tall.
fn snugness(cell: Cell, covered: [Cell]) -> Int {
  remoteness = 2 * Int(cell.r).pow(2) + Int(2 * cell.q + cell.r).pow(2) / 5
  10 * cell.neighbors().count(next => covered.has(next)) - remoteness
}

// The position of a high score. Luck lets one that's a little lower win.
fn pick_high(edit rng: Rng, scores: [Int]) -> Int {
  lucky = List.filled_by(scores.size, i => (scores[i] + rng.below(30), i))
  (lucky.max() else panic("there's always room beside a heap")).1
}

// The piglets take turns, and each picks the kind of wish that has been least used so far.
fn draw_wishes(edit rng: Rng, answer: Heap, recipe: Recipe) -> List<Wish> {
  var wishes = List<Wish>()
  for _ in 0..recipe.wishes_each {
    for owner in answer.litter() {
      var choices = true_wants(answer, owner, recipe)
        .map(want => Wish { owner, want })
        .filter(wish => not wishes.any(earlier => repeats(wish, earlier)))

      // A bare back is common, and easy to arrange, so one such wish is enough for a litter.
      if wishes.any(wants_a_bare_back) { choices.retain(wish => not wants_a_bare_back(wish)) }
      rng.shuffle(edit choices)
      rarest = choices.min_by(wish => wishes.count(other => bond_of(other) == bond_of(wish)))
      if rarest is some(wish) { wishes.push(wish) }
    }
  }

  wishes
}

fn true_wants(answer: Heap, owner: Piglet, recipe: Recipe) -> List<Want> {
  mine = answer.lying(owner) else panic("the answer isn't full")
  var wants = List<Want>()
  if recipe.has_warmth { wants.push(:warmth(answer.warmth(mine))) }
  for other in answer.litter().filter(other => other != owner) {
    theirs = answer.lying(other) else panic("the answer isn't full")
    for bond in recipe.bonds {
      // A snout is only worth mentioning if it's close by.
      is_dull = bond == :no_snout and not mine.touches(theirs)
      if bond.holds(mine, theirs) and not is_dull { wants.push(:about(bond, other)) }
    }
  }

  wants
}

fn wants_a_bare_back(wish: Wish) -> Bool { wish.want == :warmth(0) }

fn bond_of(wish: Wish) -> Bond? {
  if wish.want is :about(bond, _) { bond } else { none }
}

// Whether one of two wishes says nothing that the other doesn't.
fn repeats(one: Wish, other: Wish) -> Bool {
  :about(bond, whom) = one.want else return one == other
  :about(other_bond, other_whom) = other.want else return false
  is_same_pair =
    (one.owner, whom) == (other.owner, other_whom) or (one.owner, whom) == (other_whom, other.owner)
  one == other or (is_same_pair and is_implied(bond, other_bond))
}

table is_implied(one: Bond, other: Bond) -> Bool {
  :friend | :friend or :pillow => true
  :pillow | :friend            => true
  :rival  | :rival             => true
  _       | _                  => false
}
