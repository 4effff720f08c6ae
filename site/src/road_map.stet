// The second board: roads with flattering names, and the towns where they meet.
import ./atlas { Site }
import ./geometry { Point, length, point_along, svg_path }
import ./grid { Side, Square, squares }
import ./phrasebook { Town }
import ./piece { Piece }
import ./scene { Scene }
import ./wording

pub view Roads(scene: Scene, on.pick: Square) {
  // The verges give a finger more to hit. They lie under all the roads, so that none takes a click
  // that landed on another road.
  <g aria-hidden="true">
    for square in squares.filter(it => scene.is_open(it)) {
      <path
        class="verge"
        role="presentation"
        d={svg_path(scene.deal.road_path(square))}
        on.click={on.pick(square)}
      />
    }
  </g>
  for square in squares {
    road = scene.deal.boards.roads[square]
    path = scene.deal.road_path(square)
    <Piece
      class="road-piece tint-{square}"
      scene={scene}
      square={square}
      label={wording.directions(road)}
      on.pick={on.pick(square)}
    >
      <Paving path={path} owner={scene.position.owners[square]}/>
      <RoadName
        square={square}
        name={road.subject.road_name}
        path={path}
        at={scene.deal.plan.routes[square].name_at}
      />
    </Piece>
  }
  for line, site in scene.deal.plan.sites key line {
    <TownMark town={scene.deal.town(line)} site={site} is_marked={scene.lit.has(line)}/>
  }
}

view Paving(path: [Point], owner: Side?) {
  live outline = svg_path(path)

  <path class="halo" d={@outline}/>
  if owner is not none { <path class="flash" d={@outline}/> }
  <path class="curb" d={@outline}/>

  // Red's roads have a striped curb, for those who can't tell them by color.
  if owner == Side.red { <path class="stripes" d={@outline}/> }
  <path class="paving" d={@outline}/>
}

view RoadName(square: Square, name: Str, path: [Point], at: F64) {
  // Text on a path that heads left would be upside down, so it goes on the reversed path.
  live is_backward = heads_left(path, at)
  live offset = 100.0 * (if @is_backward { 1.0 - at } else { at })

  <path
    id="road-{square}"
    fill="none"
    d={svg_path(if @is_backward { path.reversed() } else { path.list() })}
  />
  <text class="road-name" dy="6">
    <textPath href="#road-{square}" startOffset="{@offset.to_fixed(1)}%">{name}</textPath>
  </text>
}

fn heads_left(path: [Point], at: F64) -> Bool {
  distance = length(path) * at
  point_along(path, distance + 10.0).x < point_along(path, distance - 10.0).x
}

view TownMark(town: Town, site: Site, is_marked: Bool) {
  <g class="town" class.marked={is_marked} transform="translate({site.at.svg()})">
    if is_marked { <circle class="beacon" r="35"/> }
    <circle class="wall" r="26"/>
    <path class="houses" d="M -15 11 V -1 H -4 V -8 H 4 V 2 H 15 V 11 Z M -4 11 V -1 M 4 11 V 2"/>
    <path class="roofs" d="M -17 -1 l 7 -8 l 7 8 Z M -6 -8 l 6 -11 l 6 11 Z M 3 2 l 7 -7 l 7 7 Z"/>
    <g class="town-name" transform="translate({(site.name_at - site.at).svg()})">
      for row, word in town.title.split(' ').list() key row {
        <text y={row * 19 - 4}>"{word} "</text>
      }
    </g>
  </g>
}
