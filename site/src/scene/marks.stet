// What's drawn over the heap, to show how it feels.
import ../game
import ../hand
import ../mum
import ../rules/feeling { Feeling, feelings }
import ../rules/piglet { Piglet }
import ../rules/pose { Part, Pose }
import ../rules/wish { Bond, Wish }
import ./badge { Badge }
import ./daydreams { daydreams }
import ./figure { Face }
import ./geometry { Point, angle, center, edges_path, inner_edges_path, mark_place, midpoint }

const heart = "M0 8 C-16 -3 -6 -13 0 -5 C6 -13 16 -3 0 8Z"
const zigzag = "M0 -22 L6 -15 L-6 -5 L6 5 L-6 15 L0 22"

const flame =
  "M1 -15 C3 -6 11 -3 10 4 A10 9 0 0 1 -10 4 C-10 -1 -7 -4 -5 -7 L-3 -3 C-1 -6 -3 -10 1 -15Z"

const snowflake = "M0 -10 V10 M-8.7 -5 L8.7 5 M-8.7 5 L8.7 -5"
const pillow = "M-23 -22 Q0 -13 23 -22 Q16 0 23 22 Q0 13 -23 22 Q-16 0 -23 -22Z"

live dreams = daydreams(game.puzzle, hand.heap, starred: mum.starred)

pub view Marks() {
  <g class="marks">
    for part in Part.all { <NamedParts part={part}/> }
    if hand.heap.lying(game.selected) is some(pose) { <Anatomy pose={pose}/> }
    for i, dream in @dreams key i {
      for j, wisp in dream.wisps key j {
        <circle class="wisp coat-{dream.wish.owner.name}" cx={wisp.x} cy={wisp.y} r="4"/>
      }
    }
    for i, wish in game.puzzle.wishes key i { <WishMarks wish={wish}/> }
  </g>
}

// A badge goes on the rump, where there's no name or face.
pub view Badges() {
  for piglet in game.litter {
    pose = hand.heap.lying(piglet) else continue
    (is_pinned, is_starred) = (hand.heap.pins.has(piglet), mum.starred.has(piglet))
    if is_pinned or is_starred {
      <Badge
        piglet={piglet}
        is_pinned={is_pinned}
        is_starred={is_starred}
        place={center(pose.rump())}
      />
    }
  }
}

// Outlines a piglet's cells, with a color for each part of its body.
pub view Anatomy(pose: Pose) {
  <path class="anatomy-casing" d={edges_path(Part.all.flat_map(part => pose.edges(part)))}/>
  for part in Part.all {
    <path class="anatomy part-{part.name}" d={edges_path(pose.edges(part))}/>
  }
}

// Outlines the bellies, or the snouts, that the selected piglet's wishes name.
view NamedParts(part: Part) {
  live edges = game.puzzle.named_edges(game.selected, part, hand.heap)

  if not @edges.is_empty() {
    <path class="named-casing" d={inner_edges_path(@edges)}/>
    <path class="named-part part-{part.name}" d={inner_edges_path(@edges)}/>
  }
}

view WishMarks(wish: Wish) {
  live felt = feelings(wish, hand.heap)

  <g data-felt-by={wish.owner.name}>
    if wish.want is :about(bond, other) and bond.is_fond {
      // One heart is enough, however long the contact is.
      if @felt.get(@felt.size / 2) is some(feeling) {
        <g transform="translate({midpoint(feeling.edge).svg()})"><path class="heart" d={heart}/></g>
      }
      if @dreams.first_where(it => it.wish == wish) is some(dream) {
        <g transform="translate({dream.place.svg()})">
          <Daydream dreamer={wish.owner} bond={bond} about={other}/>
        </g>
      }
    } else {
      for i, feeling in @felt key i {
        <Mark feeling={feeling} place={mark_place(wish.want, feeling.edge)}/>
      }
    }
  </g>
}

view Mark(feeling: Feeling, place: Point) {
  <g class={feeling.sensation.name} transform="translate({place.svg()})">
    match feeling.sensation {
      :chafed => <g transform="rotate({angle(feeling.edge.direction)})"><Cased path={zigzag}/></g>
      :cold => <Cased path={snowflake}/>
      :hot => <path class="flame" d={flame}/>
      :snug => <circle class="ember" r="5"/>
    }
  </g>
}

// A line with a pale border, so that it shows on any coat.
view Cased(path: Str) {
  <path class="casing" d={path}/>
  <path class="core" d={path}/>
}

// A thought bubble that has the face of whoever is missed, and a rim in the dreamer's color.
pub view Daydream(dreamer: Piglet, bond: Bond, about: Piglet) {
  <g class="daydream {bond.name} coat-{dreamer.name}">
    if bond == :pillow {
      <path class="bubble" d={pillow}/>
      <path class="ticking" d="M-14 -17 V17 M-5 -15 V15 M5 -15 V15 M14 -17 V17"/>
      <g transform="scale(0.3) translate(-97 5)"><Face piglet={about} mood={:content}/></g>
    } else {
      <circle class="bubble" r="22"/>
      <g transform="scale(0.35) translate(-97 3)"><Face piglet={about} mood={:awake}/></g>
    }
  </g>
}

pub view Snores() {
  for i, piglet in game.litter key i {
    pose = hand.heap.lying(piglet) else continue
    <g class="snore" transform="translate({center(pose.head()).svg()})">
      for puff in 0..3 {
        <text style.animation-delay="{-370 * i - 1200 * puff}ms">"z"</text>
      }
    </g>
  }
}
