// The window's shape, for what CSS can't arrange by itself.

const layouts: Str = embed "../layouts.css"
const low = query_in(layouts, "low")
const scrolling = query_in(layouts, "scrolling")

// Finds a layout's media query as the page is built, and fills in the sizes that it names.
fn query_in(sheet: Str, layout: Str) -> Text {
  var query = between(between(sheet, "@custom-variant {layout} \{", "@slot"), "@media ", " \{")
  while query.contains("theme(") {
    name = between(query, "theme(", ")")
    query = query.replace("theme({name})", between(sheet, "{name}: ", ";"))
  }

  query
}

fn between(text: Str, start: Str, end: Str) -> Text {
  rest = text.cut_text(start).1 else panic("layouts.css lacks a layout or a size")
  rest.cut_text(end).0
}

pub var size = Window.size()
var is_low = Window.matches_media(low)

// Such as a phone that's on its side.
pub live is_low_and_wide = @is_low and 10 * @size.0 >= 17 * @size.1

pub fn is_scrolling() -> Bool { Window.matches_media(scrolling) }

task follow_window {
  loop {
    await Window.wait_for(["resize"])
    @size = Window.size()
    @is_low = Window.matches_media(low)
  }
}
