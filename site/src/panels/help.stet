// The dialog that explains the game.
import widgets/dialog
import widgets/shortcuts
import ../keys
import ../rules/hex { Cell }
import ../rules/pose { Pose }
import ../rules/wish { Bond, Want }
import ../scene/badge { BadgeIcon }
import ../scene/figure { Figure }
import ../scene/geometry { center }
import ../scene/marks { Anatomy, Daydream }
import ./legend { Legend }
import ./words

pub view Help(on.close) {
  <dialog.Dialog class="help" aria-label="How to play" on.close={on.close()}>
    <div class="row">
      <h2>"How to play"</h2>
      <button class="ghost end" on.click={on.close()}>"Close"</button>
    </div>
    <p>"Fit every piglet into the straw and grant every wish, and the heap will start to snore."</p>
    <Diagram/>
    <dl class="meanings">
      <Meaning want={:about(:friend, :pip)}>"Share at least one whole cell edge with Pip."</Meaning>
      <Meaning want={:about(:rival, :pip)}>"Share no edge at all."</Meaning>
      <Meaning want={:about(:pillow, :pip)}>
        "Have any edge of the head against Pip’s belly."
      </Meaning>
      <Meaning want={:about(:no_snout, :pip)}>"Pip may touch, but not with a snout edge."</Meaning>
      <Meaning want={:warmth(3)}>
        "Have piglets against three edges of the back, no more and no fewer. The fence doesn’t count."
      </Meaning>
    </dl>
    <h3>"Daydreams"</h3>
    <Dream bond={:friend}>
      "A round bubble is a missed friend. This piglet wants to touch Pip."
    </Dream>
    <Dream bond={:pillow}>
      "A striped cushion is a missed pillow. This piglet wants its head on Pip’s belly."
    </Dream>
    <h3>"Moving piglets"</h3>
    <p>
      "Drag a piglet, and use the buttons to turn it, curl it or roll it over. "
      "One that doesn’t fit clambers on top, touching nobody, until there’s room."
    </p>
    <p>
      "It’s quicker to choose a piglet, and trace three empty cells from its tail to its snout."
    </p>
    <h3>"Swapping two piglets"</h3>
    <p>
      "Choose a piglet, press Swap, and then tap another piglet or its card. "
      "Each takes the other’s place exactly, in the pen or the yard, unless one is pinned. "
      "To call it off, press Swap again or Escape, or tap the empty straw."
    </p>
    <h3>"Who has to do with whom"</h3>
    <p>
      "Choose a piglet, and each belly and snout that its wishes name gets a thick outline, on whoever is lying down. "
      "On the other cards, each line that names it is underlined."
    </p>
    <h3>"Checking your start"</h3>
    <p class="explained">
      <BadgeIcon piglet={:dot} is_pinned={false} is_starred={true}/>
      "Check asks Mum whether the piglets that are lying down can all stay as they are. "
      "If they can’t, she stars the fewest that have to move. She moves nobody until you ask for a Hint."
    </p>
    <h3>"Pinning what’s right"</h3>
    <p class="explained">
      <BadgeIcon piglet={:dot} is_pinned={true} is_starred={false}/>
      "Pin holds the chosen piglet where it lies. Nothing moves it until you unpin it, not even Hint or All out. "
      "If your pins rule out every correct heap, Mum stars the fewest that have to come out."
    </p>
    <details>
      <summary>"Keys"</summary>
      <shortcuts.Sheet commands={keys.bindings}/>
    </details>
  </dialog.Dialog>
}

view Diagram() {
  <div class="diagram">
    <svg
      viewBox="-170 -70 740 225"
      role="img"
      aria-label="A straight back has four edges, and a curled one has five"
    >
      for i, pose in [Pose {}, Pose { waist: Cell { q: 4 }, is_curled: true }] key i {
        <g transform="translate({center(pose.waist).svg()})">
          <Figure
            piglet={if pose.is_curled { :dot } else { :pip }}
            mood={:content}
            is_curled={pose.is_curled}
          />
        </g>
        <Anatomy pose={pose}/>
      }
      <text x="0" y="108">"A straight back has 4 edges,"</text>
      <text x="0" y="138">"and a curled one has 5."</text>
    </svg>
    <Legend/>
  </div>
}

view Meaning(want: Want, children: view()) {
  <dt>{words.request(want)}</dt>
  <dd>children()</dd>
}

view Dream(bond: Bond, children: view()) {
  <p class="dream">
    <svg viewBox="-26 -26 52 52" aria-hidden="true">
      <Daydream dreamer={:dot} bond={bond} about={:pip}/>
    </svg>
    children()
  </p>
}
