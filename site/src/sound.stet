// When the piglets are heard.
import storage
import ./moods
import ./speaker { Noise, Speaker }

const breaths = 6

live setting = storage.slot("piglets-sound", true)
pub live is_on = @setting.value

pub fn toggle() {
  @setting.set(not @is_on)
  respond(:grunt)
}

// Call this for a click or a key whose noise will come later.
pub fn get_ready() {
  if @is_on { Speaker.switch_on() }
}

// Makes a noise in answer to something that the player has just done.
pub fn respond(noise: Noise) {
  if not @is_on { return }
  Speaker.switch_on()
  Speaker.play(noise, 1.0)
}

// The snoring fades away, so that a tab that's left open goes quiet.
task snoring {
  run while moods.is_asleep and @is_on

  // A heap that was finished in another tab is heard from there.
  if not Window.is_visible() { return }
  for breath in 0..breaths {
    loudness = 1.0 - F64(breath) / F64(breaths)
    await sleep(400ms)
    Speaker.play(:snore, loudness)
    await sleep(1500ms)
    Speaker.play(:whistle, loudness)
    await sleep(1700ms)
  }
}
