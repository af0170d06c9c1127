// The barn's floor and its lantern, which goes out when the heap is asleep.
pub view Backdrop(is_dark: Bool) {
  <div class="backdrop" class.lights-out={is_dark} aria-hidden="true">
    <div class="lamplight"></div>
    <div class="moonlight"></div>
    <svg class="lantern" viewBox="-50 -70 100 140">
      <ellipse cy="51" rx="40" ry="8" opacity="0.3"/>
      <path class="wire" d="M-20 -34 C-34 -74 34 -74 20 -34"/>
      <path class="glass" d="M-15 -26 C-36 0 -28 26 -16 36 H16 C28 26 36 0 15 -26Z"/>
      <path class="wick" d="M0 -8 C14 12 11 28 0 28 C-11 28 -14 12 0 -8Z"/>
      <path class="wire" d="M-18 -28 C-44 -20 -40 30 -22 40 M18 -28 C44 -20 40 30 22 40"/>
      <path class="tin" d="M-22 -24 L-10 -42 H10 L22 -24Z M-18 32 H18 L28 50 H-28Z"/>
    </svg>
  </div>
}
