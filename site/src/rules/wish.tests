import ./pose { poses_within }
import ./samples { eastward, empty_pen }

fn clover_wants(want: Want, heap: Heap) -> Verdict { Wish { owner: :clover, want }.verdict(heap) }

fn pair(clover: Pose, pip: Pose?) -> Heap {
  var heap = empty_pen()
  heap.put(:clover, clover)
  heap.put(:pip, pip)
  heap
}

test "a wish about a piglet that's outside or clambering waits" {
  for bond in Bond.all {
    expect clover_wants(:about(bond, :pip), pair(eastward(0, 0), none)) == :waiting
    expect clover_wants(:about(bond, :pip), pair(eastward(0, 0), eastward(1, 0))) == :waiting
  }
}

test "friends have to touch, and rivals must not" {
  together = pair(eastward(0, 0), eastward(0, -1))
  apart = pair(eastward(0, 1), eastward(0, -1))
  expect clover_wants(:about(:friend, :pip), together) == :granted
  expect clover_wants(:about(:friend, :pip), apart) == :broken
  expect clover_wants(:about(:rival, :pip), together) == :broken
  expect clover_wants(:about(:rival, :pip), apart) == :granted
}

test "a pillow takes one's own head and the other's belly" {
  pillow = Want.about(:pillow, :pip)
  expect clover_wants(pillow, pair(eastward(-1, 0), eastward(0, -1))) == :granted
  expect clover_wants(pillow, pair(eastward(-1, 0), eastward(0, -1).roll())) == :broken

  // Here it's Clover's waist and rump that are against the belly.
  expect clover_wants(pillow, pair(eastward(0, 0), eastward(0, -1))) == :broken
}

test "only the snout of an unwelcome piglet offends" {
  no_snout = Want.about(:no_snout, :pip)
  expect clover_wants(no_snout, pair(eastward(-1, 0), eastward(0, -1))) == :granted
  expect clover_wants(no_snout, pair(eastward(0, 0), eastward(0, -1))) == :broken
  expect Bond.no_snout.contacts(eastward(0, 0), eastward(0, -1))
    == [Edge { cell: Cell { q: 1 }, direction: 4 }]
}

test "too warm is broken at once, and too cold when nobody is left to come" {
  var heap = pair(eastward(-1, 0), eastward(1, -1))
  expect clover_wants(:warmth(1), heap) == :broken
  expect clover_wants(:warmth(2), heap) == :granted
  expect clover_wants(:warmth(3), heap) == :waiting
  heap.put(:dot, eastward(0, 1))
  expect clover_wants(:warmth(3), heap) == :broken
}

test "a back against the fence can't be warmed by anyone who comes later" {
  expect clover_wants(:warmth(1), pair(eastward(0, -1), none)) == :broken
  expect clover_wants(:warmth(0), pair(eastward(0, -1), none)) == :granted
}

test "contacts are found exactly when the rules say that there is one" {
  poses = poses_within(empty_pen().pen)
  for mine in poses.filter(pose => pose.waist == Cell {}) {
    for theirs in poses.filter(pose => not pose.overlaps(mine)) {
      for bond in Bond.all {
        has_contact = not bond.contacts(mine, theirs).is_empty()
        expect bond.holds(mine, theirs) == (has_contact == bond.is_fond)
      }
    }
  }
}
