// The board that only the interpreter sees: noughts and crosses on a slate.
import ./geometry { Point, picture_size, point, svg_path }
import ./grid { Line, Side, Square, line_numbers, lines, squares }
import ./poses { tile, tile_size }
import ./scene { Scene }

pub view Slate() {
  <rect class="slate" width={picture_size} height={picture_size}/>
}

pub view Tiles(scene: Scene) {
  for line in line_numbers { <LineNames scene={scene} line={line}/> }
  for square in squares { <Tile scene={scene} square={square}/> }
}

view Tile(scene: Scene, square: Square) {
  live subject = scene.deal.boards.cards[square].subject
  live owner = scene.position.owners[square]

  <g
    class="tile"
    class.blue={@owner == Side.blue}
    class.red={@owner == Side.red}
    class.faded={scene.is_dim(square)}
    class.wanted={scene.is_wanted(square)}
    data-taker={scene.taker(square)?.name}
    transform="translate({tile(square).svg()})"
  >
    <rect x={tile_size / -2.0} y={tile_size / -2.0} width={tile_size} height={tile_size} rx="6"/>
    if scene.taker(square) is not none {
      <path class="taking" d="M -84 -84 H 84 V 84 H -84 Z"/>
    }
    <text class="typed" y="-60">{@subject.name}</text>
    <text class="flattering" y="72">{@subject.road_name}</text>
    if @owner == Side.blue { <circle class="mark" r="36" role="img" aria-label="nought"/> }
    if @owner == Side.red {
      <path class="mark" d="M -33 -33 L 33 33 M 33 -33 L -33 33" role="img" aria-label="cross"/>
    }
    // These go on top, since a cross would hide most of a diagonal's.
    for line in scene.lit.filter(it => lines[it].has(square)) {
      <path class="strike" d={svg_path(strike(line))}/>
    }
  </g>
}

// A line, with its grievance at one end and its town at the other.
view LineNames(scene: Scene, line: Line) {
  <g class="line" class.lit={scene.lit.has(line)}>
    <path d={svg_path([past_end(line, -1.0, 6.0), past_end(line, 1.0, 6.0)])}/>
    <text class="typed" transform={name_place(line, -1.0)}>{scene.deal.grievances[line].name}</text>
    <text class="flattering" transform={name_place(line, 1.0)}>{scene.deal.town(line).title}</text>
  </g>
}

// The step from one square of a line to the next.
fn stride(line: Line) -> Point { tile(lines[line][1]) - tile(lines[line][0]) }

// A tile's own stretch of a lit line. A row's runs between the tile's names, and any other stops
// short of them.
fn strike(line: Line) -> List<Point> {
  reach = if stride(line).y == 0.0 { 0.51 } else { 0.24 }
  [stride(line) * -reach, stride(line) * reach]
}

// A point that's `margin` outside the grid. `end` is -1 for the line's start, and 1 for its finish.
fn past_end(line: Line, end: F64, margin: F64) -> Point {
  tile(lines[line][1])
    + (stride(line) * 1.5 + point(margin, 0).turned(stride(line).degrees())) * end
}

fn name_place(line: Line, end: F64) -> Text {
  "translate({past_end(line, end, 22.0).svg()}) rotate({stride(line).degrees() - 90.0}) translate(0 6)"
}
