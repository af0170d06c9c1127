import ./wish { Want }

fn wants_on(night: Night) -> List<Want> {
  generate.generate(night_recipe(night)).wishes.map(wish => wish.want)
}

test "each lesson has the kind of wish that its advice explains" {
  expect wants_on(1).all(want => want is :about(:friend, _)) and wants_on(1).size == 1
  expect wants_on(2).any(want => want is :about(:pillow, _))
  expect wants_on(3).any(want => want is :about(:rival, _))
  expect wants_on(4).any(want => want is :about(:no_snout, _))
  expect wants_on(5).any(want => want is :warmth(1..=5))
}

test "a level can be found again from its id" (level: Level) {
  expect Level.from_id(level.id()) == level
}

test "an id that names no level gives none" {
  id = each("", "night", "night-0", "night-13", "day-2027-02-30", "strays-9-1", "strays-4", "sty-1")
  expect Level.from_id(id) is none
}
