// The puzzles on offer: twelve nights that teach the game, one for each date, and endless strays.
import time
import ./generate { LitterSize, Recipe }
import ./wish { Bond }

pub const last_night = 12

pub type Night = Int where 1 <= it <= last_night
pub type Level = night(Night) | daily(time.Date) | strays(piglets: LitterSize, seed: Int)

table night_title(night: Night) -> Str {
  1    => "Two’s company"
  2    => "A belly for a pillow"
  3    => "A falling-out"
  4    => "Wet noses"
  5    => "The first frost"
  6    => "Everyone has opinions"
  7    => "Five in the bed"
  8    => "Fusspots"
  9    => "Cousins come to stay"
  10   => "Too many apples"
  11   => "Rain on the roof"
  else => "The whole litter"
}

// The seeds were chosen so that each early night has the kind of wish that it introduces.
table night_recipe(night: Night) -> Recipe {
  1    => lesson(recipe(12, 2, 1, 1), [:friend])
  2    => lesson(recipe(24, 3, 2, 1), [:friend, :pillow])
  3    => lesson(recipe(35, 4, 2, 1), [:friend, :pillow, :rival])
  4    => lesson(recipe(43, 4, 2, 2), [:friend, :pillow, :rival, :no_snout])
  5    => recipe(57, 3, 2, 2)
  6    => recipe(64, 4, 2, 2)
  7    => recipe(72, 5, 2, 2)
  8    => recipe(83, 5, 2, 3)
  9    => recipe(93, 6, 2, 2)
  10   => recipe(109, 6, 3, 3)
  11   => recipe(112, 7, 3, 2)
  else => recipe(120, 8, 4, 3)
}

fn recipe(seed: Int, piglets: LitterSize, spare_cells: Int, wishes_each: Int) -> Recipe {
  Recipe { seed, piglets, spare_cells, wishes_each }
}

fn lesson(full: Recipe, take bonds: List<Bond>) -> Recipe {
  Recipe { ..full, bonds, has_warmth: false }
}

pub fn Level.recipe(self) -> Recipe {
  match self {
    :night(night) => night_recipe(night)
    :daily(date) => Recipe { seed: date.day_number(), piglets: 5, spare_cells: 3, wishes_each: 3 }
    :strays(piglets, seed) => Recipe { seed, piglets, spare_cells: piglets / 2, wishes_each: 2 }
  }
}

pub fn Level.heading(self) -> Text {
  match self {
    :night(night) => "Night {night} of {last_night}"
    :daily(_) => "The daily heap"
    :strays(_, _) => "Strays"
  }
}

pub fn Level.title(self) -> Text {
  match self {
    :night(night) => night_title(night)
    :daily(date) => "{time.month_names[date.month - 1]} {date.day}, {date.year}"
    :strays(piglets, _) => "A litter of {piglets}"
  }
}

pub table tip(level: Level) -> Str {
  :night(1) => "Drag each piglet into the straw. Turn and curl it until it fits."
  :night(2) => "A pillow is a head against a belly. Roll a piglet over to swap its belly and back."
  :night(3) => "Rivals mustn’t share a single edge. Put someone between them."
  :night(4) => "A snout is the three edges at the front of a head. Mind where it points."
  :night(5) => "Each edge of a back that has a piglet against it is warm. The count must be exact."
  :night(6) => "A straight back has four edges, and a curled one has five. The fence is cold."
  _         => "Fit everyone into the straw, and grant every wish. Pillows are a good place to start."
}

// The name that a level has in an address, and in what's saved.
pub fn Level.id(self) -> Text {
  match self {
    :night(night) => "night-{night}"
    :daily(date) => "day-{date}"
    :strays(piglets, seed) => "strays-{piglets}-{seed}"
  }
}

pub fn Level.from_id(id: Str) -> Level? {
  (kind, some(rest)) = id.cut('-') else return none
  match kind {
    "night" => :night(try Night.of(try rest.to_int()))
    "day" => :daily(try time.Date.parse(rest))
    "strays" => {
      (piglets, some(seed)) = rest.cut('-') else return none
      :strays(try LitterSize.of(try piglets.to_int()), try seed.to_int())
    }
    else => none
  }
}
