import test_tabs { BoundingBox, BrowserTab, css }

import ./helpers { open_reveal, turn_to_chapter }
import ./sample_games { usual_loss, usual_win }

with test_tabs

// Where an element's transform first moves it to.
fn place_of(tab: BrowserTab, target: Str) -> Point? {
  transform = try tab.attribute(target, "transform")
  (pair, _) = (try transform.strip_prefix("translate(")).cut(')')
  (x, y) = pair.cut(' ')
  point(try x.to_float(), try (try y).to_float())
}

test "every tile pairs a card with its own road" {
  tab = open_reveal(usual_loss)
  turn_to_chapter(tab, 5)
  expect tab.texts(css(".tile text")).chunks(2).map(pair => pair.join(": ")) == [
    "parrot: Phoenix Road", "railway: Marvel Mile", "garden: Eden Walk",
    "castle: Majestic Mall", "speech: Eloquent Row", "hotel: Palace Parade",
    "weather: Halcyon Drive", "coffee: Nectar Street", "navy: Gallant Quay",
  ]
}

test "every line has its grievance at one end, and its town at the other" {
  tab = open_reveal(usual_loss)
  turn_to_chapter(tab, 5)
  for (grievance, first, last, town) in [
    ("late", "parrot", "garden", "Little Hurry"),
    ("smelly", "castle", "hotel", "Fragrant Wells"),
    ("wobbly", "weather", "navy", "Nimble Ford"),
    ("lumpy", "parrot", "weather", "Shapely Down"),
    ("loud", "railway", "coffee", "Market Lively"),
    ("ancient", "garden", "navy", "Old Timeless"),
    ("damp", "parrot", "navy", "Dewy Hollow"),
    ("dull", "garden", "weather", "Restful Green"),
  ] {
    start = try place_of(tab, css(".tile", showing: first))
    end = try place_of(tab, css(".tile", showing: last))

    // The grid's edge is half a tile past each end, and the words are just outside that.
    for (word, edge) in [(grievance, start.toward(end, -0.25)), (town, start.toward(end, 1.25))] {
      expect (try place_of(tab, css(".line text", text: word))).distance_to(edge) < 25.0
    }
  }
}

test "the gold line is clear of the pieces' names, in a row, a column or a diagonal" {
  set_time_limit(120s)

  // The loss lights a column, and the win's double threat lights a row and a diagonal.
  is_lost = each(true, false)
  tab = open_reveal(if is_lost { usual_loss } else { usual_win })
  turn_to_chapter(tab, 4)

  strikes = tab.bounding_boxes(css(".strike"))
  expect strikes.size == if is_lost { 3 } else { 6 }
  for name in tab.bounding_boxes(css(".tile text")) {
    for box in strikes {
      // A box leaves out the width of the stroke.
      inked = BoundingBox {
        x: box.x - 4.0,
        y: box.y - 4.0,
        width: box.width + 8.0,
        height: box.height + 8.0,
      }

      expect not inked.overlaps(name)
    }
  }
}
