// Screens for the tests of the layouts and of scrolling, and checks on what's in sight.
import random
import test_tabs { BoundingBox, BrowserTab, css, open_blank_tab }

import ./helpers { frames_per_second }

pub data Screen { width: Int, height: Int }

pub fn screen(width: Int, height: Int) -> Screen { Screen { width, height } }

// Phones, folding phones, a tablet and a laptop.
pub const named_screens: List<Screen> = [
  screen(414, 640), screen(412, 660), screen(540, 720), screen(673, 841), screen(768, 1024),
  screen(720, 540), screen(360, 640), screen(844, 390), screen(1280, 800),
]

// Screens on which the page has to fit. A layout is tightest where it gives way to another, so
// these have the sizes on either side of those that the styles name, and then some at random.
pub fn promised_screens() -> List<Screen> {
  widths = [360, 500, 501, 600, 699, 700, 720, 800, 801, 844, 1000, 1001, 3840]
  heights = [390, 500, 501, 540, 600, 601, 640, 680, 681, 700, 701, 780, 781, 1000, 1001, 2160]
  var screens = widths.flat_map(width => heights.map(height => screen(width, height)))
  var rng = random.new(1)
  for _ in 0..60 {
    screens.push(screen(rng.between(360, 1400), rng.between(390, 1300)))
  }

  smallest = [screen(360, 640), screen(720, 540), screen(844, 390)]
  screens.filter(it => smallest.any(least => it.width >= least.width and it.height >= least.height))
}

// Motion is reduced, so that nothing is measured while it's sliding into place.
pub fn open_on(size: Screen, number: Int = 7, has_touch: Bool = true) -> BrowserTab {
  tab = open_blank_tab()
  if has_touch { tab.add_touch_screen() }
  tab.resize(size.width, size.height)
  tab.set_reduced_motion(true)
  tab.visit("/?summit={number}")
  tab.set_frame_rate(frames_per_second)
  tab
}

pub fn expect_inside(box: BoundingBox, frame: BoundingBox) {
  expect box.x >= frame.x and box.x + box.width <= frame.x + frame.width
  expect box.y >= frame.y and box.y + box.height <= frame.y + frame.height
}

pub fn expect_on_screen(box: BoundingBox, size: Screen) {
  frame = BoundingBox { x: 0.0, y: 0.0, width: F64(size.width), height: F64(size.height) }
  expect_inside(box, frame)
}

pub const newest_entry = ".minutes li:first-child"

pub fn expect_newest_entry_to_show(tab: BrowserTab, size: Screen) {
  entry = tab.bounding_box(css(newest_entry))
  expect_inside(entry, tab.bounding_box(css(".minutes")))
  expect_on_screen(entry, size)
}
