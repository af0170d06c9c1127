// The window's shape, for what CSS can't arrange by itself.

pub var size = Window.size()

// Such as a phone that's on its side.
pub live is_low_and_wide = @size.1 <= 500 and 10 * @size.0 >= 17 * @size.1

task follow_window {
  loop {
    await Window.wait_for(["resize"])
    @size = Window.size()
  }
}
