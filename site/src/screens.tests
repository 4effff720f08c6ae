// Screens for the tests of the layouts and of scrolling, and checks on what's in sight.
import random
import test_tabs { BoundingBox, BrowserTab, css, open_blank_tab }

import ./helpers { frames_per_second }

pub data Screen { width: Int, height: Int }

pub fn screen(width: Int, height: Int) -> Screen { Screen { width, height } }

// Phones, folding phones, a tablet and a laptop.
pub const named_screens: List<Screen> = [
  screen(414, 640), screen(412, 660), screen(540, 720), screen(673, 841), screen(768, 1024),
  screen(720, 540), screen(360, 640), screen(844, 390), screen(1280, 800),
]

// README.md promises a fit on any screen that's at least as wide and as tall as one of these.
const smallest_screens: List<Screen> = [screen(360, 640), screen(720, 540), screen(844, 390)]

// Screens on which the page has to fit. A layout is tightest where it gives way to another, so
// these have the sizes on either side of each edge, the extremes, and then some at random.
pub fn promised_screens() -> List<Screen> {
  widths = sizes_at_edges("width") + smallest_screens.map(it => it.width) + [3840]
  heights = sizes_at_edges("height") + smallest_screens.map(it => it.height) + [2160]
  var screens = Set<Screen>()
  for width in widths.sorted() {
    for height in heights.sorted() { _ = screens.add(screen(width, height)) }
  }

  var rng = random.new(1)
  for _ in 0..60 {
    _ = screens.add(screen(rng.between(360, 1400), rng.between(390, 1300)))
  }

  screens.keys().filter(
    it => smallest_screens.any(least => it.width >= least.width and it.height >= least.height)
  )
}

const page_styles: Str = embed "../layouts.css"
const dialog_styles: Str = embed "invitation.css"

// Each comparison in a media query, such as `(width <= 800px)`, gives two sizes, here 800 and 801.
fn sizes_at_edges(axis: Str) -> List<Int> {
  var sizes = List<Int>()
  for rule in "{page_styles}{dialog_styles}".split_text("@media").list()[1..] {
    for condition in rule.cut('{').0.split('(').list()[1..] {
      [name, comparison, pixels] =
        condition.cut(')').0.words().list() else panic("a query isn't written as layouts.css asks")
      if name != axis { continue }

      edge = pixels.replace("px", "").to_int() else panic("an edge isn't in pixels")
      sizes.extend(if comparison is "<=" | ">" { [edge, edge + 1] } else { [edge - 1, edge] })
    }
  }

  sizes
}

test "the promised screens are on both sides of each kind of edge, in both style sheets" {
  screens = promised_screens()
  for (width, height) in [(800, 780), (801, 781), (699, 700), (700, 701), (720, 600), (720, 601)] {
    expect screens.has(screen(width, height))
  }
}

// Motion is reduced, so that nothing is measured while it's sliding into place.
pub fn open_on(size: Screen, number: Int = 7, has_touch: Bool = true) -> BrowserTab {
  tab = open_blank_tab()
  if has_touch { tab.add_touch_screen() }
  tab.resize(size.width, size.height)
  tab.set_reduced_motion(true)
  tab.visit("/?summit={number}")
  tab.set_frame_rate(frames_per_second)
  tab
}

pub fn expect_inside(box: BoundingBox, frame: BoundingBox) {
  expect box.x >= frame.x and box.x + box.width <= frame.x + frame.width
  expect box.y >= frame.y and box.y + box.height <= frame.y + frame.height
}

pub fn expect_on_screen(box: BoundingBox, size: Screen) {
  frame = BoundingBox { x: 0.0, y: 0.0, width: F64(size.width), height: F64(size.height) }
  expect_inside(box, frame)
}

pub const newest_entry = ".minutes li:first-child"

pub fn expect_newest_entry_to_show(tab: BrowserTab, size: Screen) {
  entry = tab.bounding_box(css(newest_entry))
  expect_inside(entry, tab.bounding_box(css(".minutes")))
  expect_on_screen(entry, size)
}
