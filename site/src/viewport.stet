// The window's shape, for what CSS can't arrange by itself.

const low = "(max-height: 31.25rem)"

pub var size = Window.size()
var is_low = Window.matches_media(low)

// Such as a phone that's on its side.
pub live is_low_and_wide = @is_low and 10 * @size.0 >= 17 * @size.1

task follow_window {
  loop {
    await Window.wait_for(["resize"])
    @size = Window.size()
    @is_low = Window.matches_media(low)
  }
}
