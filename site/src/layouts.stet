// What the code needs to know of the layouts. It's read from layouts.css when the page is built, so
// that no edge is written here too.
const styles: Str = embed "../layouts.css"

const stacked_screens = query_under("/* Stacked,")

// Whether the minutes are under the board, rather than beside it.
pub fn is_stacked() -> Bool { Window.matches_media(stacked_screens) }

// The first media query after the comment that begins this way.
fn query_under(comment: Str) -> Text {
  section = styles.cut_text(comment).1 else panic("layouts.css has no such comment")
  rule = section.cut_text("@media").1 else panic("there's no query under that comment")
  rule.cut('{').0.trim()
}
