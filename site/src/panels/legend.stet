// Names the colors of the outline round the selected piglet.
import ../rules/pose { Part }

pub view Legend() {
  <p class="legend">
    for part in Part.all { <span class="part-{part.name}">{part.name}</span> }
  </p>
}
