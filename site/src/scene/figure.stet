// The drawing of a piglet. It faces east with its waist at the origin, and its hind half swings
// about the waist to curl. figure.css has its colors and its fidgets.
import ../rules/piglet { Piglet }

pub type Mood = awake | content | cross | asleep

pub view Figure(
  piglet: Piglet,
  mood: Mood,
  is_curled: Bool = false,
  has_sore_head: Bool = false,
  has_sore_rump: Bool = false,
) {
  <g
    class="figure coat-{piglet.name} {mood.name}"
    class.curled={is_curled}
    class.sore-head={has_sore_head}
    class.sore-rump={has_sore_rump}
  >
    <Hind>
      <path class="tail" d="M-126 -6 c-10 -2 -20 -8 -17 -16 c3 -7 12 -2 8 6 c-3 6 -10 8 -15 4"/>
      <Legs x={-92}/>
    </Hind>
    <Legs x={32}/>

    // Both outlines go under both halves, so that there's no seam at the waist.
    <Hind><path class="outline" d={hind_half}/></Hind>
    <path class="outline" d={front_half}/>
    <Hind><path class="skin" d={hind_half}/></Hind>
    <path class="skin" d={front_half}/>
    <Hind>
      <path class="belly" d="M-80 38 C-72 12 -36 11 -6 12 L0 39 C-30 39 -56 42 -80 42Z"/>
      <path class="sheen" d="M-104 -27 Q-84 -37 -48 -32"/>
      <Markings piglet={piglet}/>
      <path class="crease" d="M-108 24 Q-88 -2 -72 30"/>
    </Hind>
    <path class="belly" d="M6 12 C24 12 44 16 56 36 L0 39Z"/>
    <path class="belly fold" d="M-8 12 H8 L2 39 H-2Z"/>
    <path class="kerchief" d="M58 -40 Q30 0 58 40 L76 38 V-38Z"/>
    <path class="kerchief" d="M54 -37 q-18 -14 -24 -3 q10 8 24 3 q-20 2 -20 14 q14 0 20 -14"/>
    <Head/>
  </g>
}

// Just the face, for a card.
pub view Portrait(piglet: Piglet, mood: Mood) {
  <svg class="portrait" viewBox="42 -58 112 112" aria-hidden="true">
    <Face piglet={piglet} mood={mood}/>
  </svg>
}

pub view Face(piglet: Piglet, mood: Mood) {
  <g class="coat-{piglet.name} {mood.name}"><Head/></g>
}

const hind_half =
  "M0 -39 C-30 -39 -56 -43 -86 -43 A43 43 0 0 0 -86 43 C-56 43 -30 39 0 39 A39 39 0 0 0 0 -39Z"

const front_half = "M0 -39 L80 -36 V36 L0 39 A39 39 0 0 1 0 -39Z"

// One group curls and another flinches, since Chromium paints an SVG element without its `rotate`
// while its `transform` is animated.
view Hind(children: view()) {
  <g class="curling"><g class="hind">children()</g></g>
}

view Legs(x: Int) {
  for (shift, tilt) in [(11, -20), (-9, 8)] key shift {
    <g transform="translate({x + shift} 28) rotate({tilt})">
      <g class="leg">
        <path class="part" d="M-9 0 L-7.5 24 H7.5 L9 0Z"/>
        <path class="trotter" d="M-7.5 21 H7.5 L7 29 H2 L0 25 L-2 29 H-7Z"/>
      </g>
    </g>
  }
}

view Head() {
  <g class="head">
    <path class="part ear" d="M100 -36 Q112 -56 130 -48 Q134 -34 122 -22Z"/>
    <ellipse class="part" cx="95" rx="42" ry="41"/>
    <path class="part ear" d="M88 -33 Q76 -54 56 -47 Q52 -26 68 -17 Q82 -20 88 -33Z"/>
    <ellipse class="cheek" cx="83" cy="16" rx="11" ry="8"/>
    <ellipse class="part nose" cx="128" cy="9" rx="18" ry="16"/>
    <path class="nostrils" d="M124 6 v6 M135 5 v6"/>
    <g class="open-eyes">
      for x in [92, 117] {
        <ellipse class="pupil" cx={x} cy={-8 - (x - 92) / 5} rx="4.6" ry="5.6"/>
        <circle class="glint" cx={x + 1} cy={-10 - (x - 92) / 5} r="1.7"/>
      }
    </g>
    <path class="line shut-eyes" d="M84 -7 q7 8 15 0 M111 -15 q6 6 12 0"/>
    <path class="line smile" d="M97 22 q6 8 15 5"/>
    <path class="line scowl" d="M83 -20 l17 7 M125 -24 l-14 7 M97 29 q6 -7 14 -1"/>
  </g>
}

view Markings(piglet: Piglet) {
  <g class="markings">
    match piglet {
      :dot | :otis => {
        <ellipse cx="-96" cy="-16" rx="16" ry="13"/>
        <ellipse cx="-52" cy="-14" rx="11" ry="9"/>
        <circle cx="-18" cy="-20" r="8"/>
        <circle cx="-28" cy="0" r="4"/>
      }
      :fig => <path class="stripes" d="M-112 -16 Q-70 -30 -8 -23 M-116 0 Q-70 -12 -8 -6"/>
      :truffle => <path d="M-46 -41 L-14 -39 Q-22 -14 -14 12 L-48 17 Q-56 -12 -46 -41Z"/>
      :mabel => <path d="M-62 -42 L-86 -43 A43 43 0 0 0 -129 2 C-100 14 -56 -8 -62 -42Z"/>
      :clover | :biscuit | :pip => <path class="freckles" d="M-96 -12 h0 M-82 -18 h0 M-80 -5 h0"/>
    }
  </g>
}
