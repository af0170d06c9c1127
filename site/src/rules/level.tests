import codec
import sha256
import ./wish { Want }

fn wants_on(night: Night) -> List<Want> {
  generate.generate(night_recipe(night)).wishes.map(wish => wish.want)
}

test "each lesson has the kind of wish that its tip explains" {
  expect wants_on(1).all(want => want is :about(:friend, _)) and wants_on(1).size == 1
  expect wants_on(2).any(want => want is :about(:pillow, _))
  expect wants_on(3).any(want => want is :about(:rival, _))
  expect wants_on(4).any(want => want is :about(:no_snout, _))
  expect wants_on(5).any(want => want is :warmth(1..=5))
}

test "a level can be found again from its id" (level: Level) {
  expect Level.from_id(level.id()) == level
}

test "an id that names no level gives none" {
  id = each("", "night", "night-0", "night-13", "day-2027-02-30", "strays-9-1", "strays-4", "sty-1")
  expect Level.from_id(id) is none
}

// All that a player is given: the pen, the litter and the wishes, in the order of the cards.
fn written_out(level: Level) -> Text {
  puzzle = generate.generate(level.recipe())
  pen = puzzle.answer.pen.map(cell => "{cell.q},{cell.r}")
  litter = puzzle.answer.litter().map(piglet => "{piglet.name}")
  wishes = puzzle.wishes.map(wish => match wish.want {
    :about(bond, other) => "{wish.owner.name}:{bond.name}:{other.name}"
    :warmth(edges) => "{wish.owner.name}:warmth:{edges}"
  })

  (pen + litter + wishes).join(" ")
}

fn fingerprint(ids: [Text]) -> Text {
  puzzles = ids.map(id => written_out(Level.from_id(id) else panic("that's no level")))
  codec.hex(sha256.sha256(puzzles.join("\n"))[..4])
}

// People have saved and shared these addresses. So if a fingerprint below changes, don't paste in
// the new one: put the old puzzle back, and give the new puzzle a new kind of address.
test "each night is the puzzle that it has always been" {
  expect written_out(:night(1))
    == "0,-1 1,-1 -1,0 0,0 -2,1 -1,1 0,1 truffle otis truffle:friend:otis"
  expect List.filled_by(12, i => fingerprint(["night-{i + 1}"])) == [
    "b8374c83", "a2a1c0ae", "a6c048b9", "98c487d8", "3a6366d3", "70c83f23", "9f136f85", "635e7ae9",
    "304e0b0b", "5afc47aa", "fd832b18", "e0ecd287",
  ]
}

test "each size of strays has the puzzles that it has always had" {
  by_size = List.filled_by(7, i => {
    fingerprint(List.filled_by(10, n => "strays-{i + 2}-{111_111 * n}"))
  })

  expect by_size
    == ["de8e8de0", "2e2369af", "ab23721d", "36e73003", "a91d7017", "02724b51", "747d99e6"]
}

test "each day has the puzzle that it has always had" {
  expect fingerprint(List.filled_by(31, i => "day-2027-01-{(i + 1).zero_pad(2)}")) == "c10a60d5"
  expect fingerprint(["day-1969-12-31", "day-2028-02-29", "day-9999-12-31"]) == "cf555d32"
}

test "no daily heap comes round again, even on the same date of the next year" {
  set_time_limit(120s)
  first = time.Date.parse("2027-01-01") else panic("that's no date")
  days = List.filled_by(400, i => first.plus_days(i) else panic("that's no date"))
  expect Set.of(days.map(day => written_out(:daily(day)))).size == 400
}
