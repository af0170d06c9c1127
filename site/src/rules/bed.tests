import ./pose { poses_within }
import ./samples { empty_pen }

test "beds agree with the rules, for every two poses that fit in a pen together" {
  var heap = empty_pen()
  poses = poses_within(heap.pen)
  beds = poses.map(pose => Bed(pose, heap.pen))
  for j, theirs in poses {
    heap.put(:pip, theirs)
    for i, mine in poses {
      expect ((beds[i].body & beds[j].body) != 0) == mine.overlaps(theirs)
      if mine.overlaps(theirs) { continue }
      expect beds[i].warmth(beds[j].body) == heap.warmth(mine)
      for bond in Bond.all {
        expect (beds[i].has_contact(bond, beds[j]) == bond.is_fond) == bond.holds(mine, theirs)
      }
    }
  }
}
