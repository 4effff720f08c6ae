import test_tabs { BrowserTab, css }

import ./deal { Deal }
import ./geometry { clearance, point }
import ./helpers {
  open_summit, open_with_a_friend, play_card, play_road, play_square, road, subject_at, swap_to,
}

with test_tabs

test "a card that's claimed is a road that's claimed, and the other way round" {
  tab = open_summit()
  play_card(tab, :parrot)
  swap_to(tab, "Compliments")
  expect tab.is_visible("Claim three roads that meet at a town.")
  expect tab.texts(css(".blue .road-name")) == ["Phoenix Road"]
  expect tab.texts(css(".red .road-name")) == ["Palace Parade"]
  expect tab.texts(css(".road-piece:has(.stripes) .road-name")) == ["Palace Parade"]

  play_road(tab, "Marvel Mile")
  swap_to(tab, "Complaints")
  expect tab.texts(css(".blue .subject")) == ["parrot is", "railway is"]
  expect tab.texts(css(".red .subject")) == ["garden is", "hotel is"]
}

test "each road is drawn through the towns that it says it serves, and no others" {
  tab = open_summit()
  swap_to(tab, "Compliments")
  expect tab.name_of(css(".tint-1")) == "Marvel Mile, serving Market Lively and Little Hurry"
  expect tab.count(css(".town-name")) == 8
  for name in tab.texts(css(".town-name")) {
    place = tab.attribute(css(".town", showing: name), "transform") else panic("no town")
    spot = place.replace("translate(", "").replace(")", "")
    for square in squares {
      outline = tab.attribute(css(".tint-{square} .paving"), "d") else panic("no road")
      expect outline.contains(spot) == tab.name_of(css(".tint-{square}")).contains(name)
    }
  }
}

test "a click claims the road that's under it, and a click on a town or a field claims none" {
  tab = open_summit()
  swap_to(tab, "Compliments")
  click_at(tab, 413.0, 335.0)  // Restful Green.
  click_at(tab, 160.0, 330.0)  // Between Marvel Mile and Majestic Mall.
  expect tab.count(css(".road-piece.open")) == 9
  click_at(tab, 83.0, 400.0)
  expect tab.texts(css(".blue .road-name")) == ["Marvel Mile"]
}

// Clicks at a point that's given in the picture's own units.
fn click_at(tab: BrowserTab, x: F64, y: F64) {
  tab.point_at(css(".stage"), x, y)
  tab.pointer_down()
  tab.pointer_up()
}

test "each road's name is drawn at the spot that its plan keeps clear" {
  tab = open_summit()
  swap_to(tab, "Compliments")
  deal = Deal(7)
  stage = tab.bounding_box(css(".stage"))
  for square, name in tab.bounding_boxes(css(".road-name")) {
    middle = point(name.x + name.width / 2.0 - stage.x, name.y + name.height / 2.0 - stage.y)
    path = deal.road_path(square)
    planned = point_along(path, length(path) * deal.plan.routes[square].name_at)
    expect planned.distance_to(middle * (720.0 / stage.width)) < 12.0
  }
}

test "a click on a road claims it, even just beside a road that crosses it" {
  tab = open_summit()
  swap_to(tab, "Compliments")
  click_at(tab, 252.0, 211.0)  // Eden Walk, just before it goes under Majestic Mall.
  expect tab.texts(css(".blue .road-name")) == ["Eden Walk"]
}

// The middle of a road, with a point at every unit of the way.
fn center_line(deal: Deal, square: Square) -> List<Point> {
  path = deal.road_path(square)
  List.filled_by(length(path).to_int_clamped(0, 2000), step => point_along(path, F64(step)))
}

// Spots along a road that are this far to each side of its middle, and clear of the towns.
fn spots_beside(deal: Deal, middle: [Point], offset: F64, spacing: Int) -> List<Point> {
  var spots = List<Point>()
  for step in 1..middle.size by spacing {
    sideways = (middle[step] - middle[step - 1]).turned(90.0) * offset
    spots.extend([middle[step] + sideways, middle[step] - sideways])
  }

  spots.filter(spot => clearance(spot, deal.plan.sites.map(site => site.at)) > 30.0)
}

test "wherever a road runs close to another, the pointer is on the one that shows" {
  set_time_limit(120s)

  // These have one of each of the atlas's plans. The rest are their reflections.
  deal = Deal(each(25, 37, 9, 48, 5))
  tab = open_summit(deal.number)
  swap_to(tab, "Compliments")

  middles = squares.map(square => center_line(deal, square))
  var tried = 0
  for square, middle in middles {
    others = squares.filter(other => other != square).flat_map(other => middles[other])
    for spot in spots_beside(deal, middle, 9.0, 7) {
      // A road is 30 wide with its curbs.
      if not (17.0 < clearance(spot, others) < 26.0) { continue }
      tab.point_at(css(".stage"), spot.x, spot.y)
      expect tab.texts(css(".road-piece:hover")) == [deal.boards.roads[square].subject.road_name]
      tried += 1
    }
  }

  expect tried > 30
}

test "a click that just misses a road claims it" {
  set_time_limit(120s)

  square = each(0, 4, 8)
  deal = Deal(7)
  others = squares.filter(other => other != square).flat_map(other => center_line(deal, other))
  spot =
    try spots_beside(deal, center_line(deal, square), 19.0, 7).max_by(it => clearance(it, others))

  tab = open_summit()
  swap_to(tab, "Compliments")
  click_at(tab, spot.x, spot.y)
  expect tab.texts(css(".blue .road-name")) == [deal.boards.roads[square].subject.road_name]
}

test "only a road that can be claimed has a verge to click" {
  tab = open_with_a_friend()
  play_square(tab, 0, :cards)
  expect tab.count(css(".verge")) == 8
  tab.press_in(road(subject_at(tab, 4).road_name), "enter")
  expect tab.count(css(".road-piece")) == 9 and tab.count(css(".verge")) == 0
}
