// The plans that maps are drawn from. Nine roads through eight towns tangle easily, so these were
// picked out as ones that are easy to read, and atlas.tests checks that they are.
import ./geometry { Point, picture_size, point }
import ./grid { Line }

// Where a town stands, and the middle of its name.
pub data Site { at: Point, name_at: Point }

// `bend` is as for `curve_through`, and the road's name is centered `name_at` of the way along it.
pub data Route { stops: List<Line>, bend: F64, name_at: F64 }

// A plan is the grid turned inside out. It has a town's site for each line, and a road's route for
// each square.
pub data Plan { sites: [Site; 8], routes: [Route; 9] }

pub fn Plan.mirrored(self) -> Plan { @reflected(it => point(picture_size - it.x, it.y)) }

pub fn Plan.upended(self) -> Plan { @reflected(it => point(it.x, picture_size - it.y)) }

fn Plan.reflected(self, reflect: fn(Point) -> Point) -> Plan {
  var plan = self
  for edit each in plan.sites {
    each = Site { at: reflect(each.at), name_at: reflect(each.name_at) }
  }

  for edit route in plan.routes { route.bend = -route.bend }
  plan
}

fn site(x: F64, y: F64, name_x: F64, name_y: F64) -> Site {
  Site { at: point(x, y), name_at: point(name_x, name_y) }
}

const originals = [
  Plan {
    sites: [
      site(578, 118, 635, 75),
      site(200, 299, 131, 315),
      site(499, 628, 455, 675),
      site(232, 550, 177, 593),
      site(655, 351, 592, 314),
      site(379, 113, 429, 66),
      site(427, 366, 366, 327),
      site(88, 160, 71, 112),
    ],
    routes: [
      Route { stops: [0, 6, 3], bend: -4, name_at: 0.76 },
      Route { stops: [4, 0], bend: 15, name_at: 0.42 },
      Route { stops: [0, 5, 7], bend: -5, name_at: 0.62 },
      Route { stops: [1, 3], bend: 2, name_at: 0.48 },
      Route { stops: [7, 1, 6, 4], bend: 11, name_at: 0.82 },
      Route { stops: [5, 1], bend: 4, name_at: 0.44 },
      Route { stops: [7, 3, 2], bend: 36, name_at: 0.38 },
      Route { stops: [2, 4], bend: -13, name_at: 0.43 },
      Route { stops: [5, 6, 2], bend: -6, name_at: 0.24 },
    ],
  },
  Plan {
    sites: [
      site(463, 90, 439, 42),
      site(592, 614, 600, 662),
      site(393, 269, 434, 221),
      site(596, 325, 527, 340),
      site(159, 84, 90, 78),
      site(324, 641, 381, 684),
      site(408, 491, 339, 508),
      site(240, 320, 171, 334),
    ],
    routes: [
      Route { stops: [6, 3, 0], bend: 35, name_at: 0.76 },
      Route { stops: [4, 0], bend: -12, name_at: 0.55 },
      Route { stops: [0, 7, 5], bend: 22, name_at: 0.16 },
      Route { stops: [1, 3], bend: 29, name_at: 0.51 },
      Route { stops: [4, 7, 6, 1], bend: 14, name_at: 0.85 },
      Route { stops: [5, 1], bend: 0, name_at: 0.56 },
      Route { stops: [7, 2, 3], bend: -6, name_at: 0.72 },
      Route { stops: [4, 2], bend: 4, name_at: 0.35 },
      Route { stops: [5, 6, 2], bend: 14, name_at: 0.69 },
    ],
  },
  Plan {
    sites: [
      site(615, 124, 650, 76),
      site(515, 450, 469, 497),
      site(319, 639, 257, 677),
      site(388, 129, 383, 81),
      site(614, 591, 631, 639),
      site(149, 481, 80, 491),
      site(121, 329, 66, 285),
      site(306, 336, 255, 290),
    ],
    routes: [
      Route { stops: [0, 3, 6], bend: 13, name_at: 0.72 },
      Route { stops: [4, 0], bend: 11, name_at: 0.72 },
      Route { stops: [0, 7, 5], bend: 6, name_at: 0.81 },
      Route { stops: [3, 1], bend: -18, name_at: 0.63 },
      Route { stops: [6, 7, 1, 4], bend: -8, name_at: 0.51 },
      Route { stops: [5, 1], bend: 1, name_at: 0.71 },
      Route { stops: [2, 7, 3], bend: -10, name_at: 0.77 },
      Route { stops: [4, 2], bend: -6, name_at: 0.54 },
      Route { stops: [6, 5, 2], bend: 21, name_at: 0.68 },
    ],
  },
  Plan {
    sites: [
      site(376, 220, 435, 180),
      site(587, 610, 656, 606),
      site(260, 433, 193, 463),
      site(403, 488, 367, 536),
      site(635, 406, 576, 446),
      site(122, 622, 74, 668),
      site(319, 84, 352, 36),
      site(144, 245, 80, 211),
    ],
    routes: [
      Route { stops: [3, 0, 6], bend: 5, name_at: 0.40 },
      Route { stops: [4, 0], bend: 7, name_at: 0.44 },
      Route { stops: [5, 7, 0], bend: -38, name_at: 0.45 },
      Route { stops: [3, 1], bend: -10, name_at: 0.51 },
      Route { stops: [7, 6, 4, 1], bend: -44, name_at: 0.49 },
      Route { stops: [5, 1], bend: 17, name_at: 0.50 },
      Route { stops: [7, 2, 3], bend: 13, name_at: 0.30 },
      Route { stops: [4, 2], bend: 1, name_at: 0.27 },
      Route { stops: [5, 2, 6], bend: 29, name_at: 0.68 },
    ],
  },
  Plan {
    sites: [
      site(263, 268, 195, 295),
      site(652, 328, 657, 376),
      site(471, 655, 540, 657),
      site(90, 138, 147, 96),
      site(303, 495, 248, 538),
      site(511, 87, 520, 39),
      site(497, 401, 563, 432),
      site(137, 489, 68, 485),
    ],
    routes: [
      Route { stops: [6, 0, 3], bend: 13, name_at: 0.78 },
      Route { stops: [4, 0], bend: 26, name_at: 0.48 },
      Route { stops: [7, 0, 5], bend: 21, name_at: 0.24 },
      Route { stops: [3, 1], bend: -11, name_at: 0.55 },
      Route { stops: [1, 6, 4, 7], bend: 12, name_at: 0.50 },
      Route { stops: [1, 5], bend: 13, name_at: 0.52 },
      Route { stops: [3, 7, 2], bend: 23, name_at: 0.77 },
      Route { stops: [2, 4], bend: -5, name_at: 0.48 },
      Route { stops: [5, 6, 2], bend: -3, name_at: 0.78 },
    ],
  },
]

pub const plans: List<Plan> =
  originals.flat_map(plan => [plan, plan.mirrored(), plan.upended(), plan.mirrored().upended()])
