import json
import ./samples { eastward, empty_pen }

test "a heap comes back as it was, with the same piglet on top" {
  var heap = empty_pen(), progress = Progress(), restored = empty_pen()
  heap.put(:dot, eastward(0, 0).turn(2).roll())
  heap.put(:clover, eastward(1, 0).roll().curl().turn(3))
  expect heap.spot(:clover) is :clambering(_)
  progress.record(:night(1), heap, false)
  progress.restore(:night(2), edit restored)
  expect restored == empty_pen()
  progress.restore(:night(1), edit restored)
  expect restored == heap
}

test "saved piglets that don't belong in this pen are left out" {
  var foreign = Heap([Cell { q: 90 }], [:fig, :pip]), progress = Progress(), restored = empty_pen()
  foreign.put(:fig, eastward(0, 0))
  foreign.put(:pip, eastward(90, 0))
  progress.record(:night(1), foreign, false)
  progress.restore(:night(1), edit restored)
  expect restored == empty_pen()
}

test "play resumes at an unfinished heap, or else at the first unfinished night" {
  var progress = Progress()
  expect progress.level_to_resume() == :night(1)
  progress.record(:night(1), empty_pen(), true)
  progress.record(:night(7), empty_pen(), false)
  expect progress.level_to_resume() == :night(7)
  for seed in 0..60 { progress.record(:strays(3, seed), empty_pen(), true) }
  expect progress.level_to_resume() == :night(2) and progress.heaps.size == 50
}

test "a night that's half done outlasts any number of finished heaps" {
  var begun = empty_pen(), progress = Progress(), restored = empty_pen()
  begun.put(:dot, eastward(0, 0))
  progress.record(:night(12), begun, false)
  for seed in 0..60 { progress.record(:strays(3, seed), begun, true) }
  progress.restore(:night(12), edit restored)
  expect restored.lying(:dot) == eastward(0, 0)
  expect progress.heaps.size == 51
}

test "pins come back with their heap" {
  var heap = empty_pen(), progress = Progress(), restored = empty_pen()
  heap.put(:dot, eastward(0, 0))
  heap.put(:pip, eastward(0, 1))
  heap.toggle_pin(:dot)
  progress.record(:night(1), heap, false)
  json.decode<Progress>(json.encode(progress)).restore(:night(1), edit restored)
  expect restored == heap and restored.pins == Set.of([Piglet.dot])
}

test "a save that was edited by hand can't pin a clamberer, or move a pinned piglet" {
  dot = SavedPiglet {
    name: "dot",
    q: 0,
    r: 0,
    facing: 0,
    is_curled: false,
    is_rolled: false,
    is_pinned: true,
  }

  piglets: List<SavedPiglet> = [
    dot,
    SavedPiglet { ..dot, name: "pip" },
    SavedPiglet { ..dot, r: 1 },
  ]
  var restored = empty_pen()
  Progress { heaps: [SavedHeap { level: "night-1", piglets }] }.restore(:night(1), edit restored)
  expect restored.lying(:dot) == eastward(0, 0) and restored.pins == Set.of([Piglet.dot])
}
