// The board that only the interpreter sees: noughts and crosses on a slate.
import ./geometry { Point, picture_size, svg_path }
import ./grid { Line, Side, line_numbers, lines, squares }
import ./poses { tile, tile_size }
import ./scene { Scene }

pub view Slate() {
  <rect class="slate" width={picture_size} height={picture_size}/>
}

pub view Tiles(scene: Scene) {
  for line in line_numbers { <LineNames scene={scene} line={line}/> }
  for square in squares {
    subject = scene.deal.boards.cards[square].subject
    owner = scene.position.owners[square]
    <g
      class="tile"
      class.blue={owner == Side.blue}
      class.red={owner == Side.red}
      class.dim={scene.is_dim(square)}
      class.wanted={scene.is_lit(square) and owner is none}
      transform="translate({tile(square).svg()})"
    >
      <rect x={tile_size / -2.0} y={tile_size / -2.0} width={tile_size} height={tile_size} rx="6"/>
      <text class="typed" y="-60">{subject.name}</text>
      <text class="flattering" y="72">{subject.road_name}</text>
      match owner {
        some(:blue) => <circle class="mark" r="36" role="img" aria-label="nought"/>
        some(:red) => <path
          class="mark"
          d="M -33 -33 L 33 33 M 33 -33 L -33 33"
          role="img"
          aria-label="cross"
        />
        none => {}
      }
    </g>
  }
}

// A line, with its grievance at one end and its town at the other.
view LineNames(scene: Scene, line: Line) {
  live middle = tile(lines[line][1])
  live stride = tile(lines[line][2]) - @middle

  <g class="line" class.lit={scene.lit.has(line)}>
    <path d={svg_path([@middle - @stride * 1.57, @middle + @stride * 1.57])}/>
    <text class="typed" transform={across(@middle - @stride * 1.65, @stride)}>
      {scene.deal.grievances[line].name}
    </text>
    <text class="flattering" transform={across(@middle + @stride * 1.65, @stride)}>
      {scene.deal.town(line).title}
    </text>
  </g>
}

// Sets text at a spot, square to a direction.
fn across(spot: Point, direction: Point) -> Text {
  "translate({spot.svg()}) rotate({direction.degrees() - 90.0}) translate(0 6)"
}
