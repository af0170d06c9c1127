// What a piglet wears, in the pen and on its card, if it's pinned or Mum has starred it.
import ../rules/piglet { Piglet }
import ./geometry { Point, unit_at }

// How far a badge reaches from its middle.
pub const reach = 29.0

const pin = "M-7 -16 H7 V-12 L5 -11 V-3 L11 2 V6 H2 L0 18 L-2 6 H-11 V2 L-5 -3 V-11 L-7 -12Z"
const exclamation = "M-4 -14 H4 L2.5 4 H-2.5Z M0 7.5 a3.6 3.6 0 1 0 0.01 0Z"

fn star() -> Text {
  corners =
    List.filled_by(20, i => unit_at(18.0 * F64(i)) * (if i % 2 == 0 { reach } else { 20.0 }))
  "M{corners.map(corner => corner.svg()).join(" L")}Z"
}

pub view Badge(piglet: Piglet, is_pinned: Bool, is_starred: Bool, place: Point = Point {}) {
  <g class="wearing coat-{piglet.name}" transform="translate({place.svg()})">
    if is_starred { <path class="star" d={star()}/> } else { <circle class="disk" r="21"/> }
    if is_pinned {
      <path class="pin" d={pin} transform="rotate(30)"/>
    } else {
      <path class="exclamation" d={exclamation}/>
    }
  </g>
}

// A badge that stands by itself, outside the scene.
pub view BadgeIcon(piglet: Piglet, is_pinned: Bool, is_starred: Bool) {
  <svg
    class="badge-icon"
    viewBox="-31 -31 62 62"
    role="img"
    aria-label={meaning(is_pinned, is_starred)}
  >
    <Badge piglet={piglet} is_pinned={is_pinned} is_starred={is_starred}/>
  </svg>
}

table meaning(is_pinned: Bool, is_starred: Bool) -> Str {
  true  | false => "Pinned"
  true  | true  => "Pinned, and Mum says to unpin"
  false | _     => "Mum says to move"
}
