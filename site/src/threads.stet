// The gold thread that ties a set together. On the map it shrinks to a point, which is the town.
// The map and the grid each take over from it as they come into focus.
import ./blend { Blend }
import ./geometry { svg_path }
import ./grid { lines }
import ./poses
import ./scene { Scene }

pub view Threads(scene: Scene, mix: Blend) {
  <g class="threads" aria-hidden="true" opacity={1.0 - mix.detail(:map) - mix.detail(:grid)}>
    for line in scene.lit {
      outline = svg_path(poses.pins(scene.deal, line, mix))
      <path class="thread-edge" d={outline} pathLength="1"/>
      <path class="thread" d={outline} pathLength="1"/>
    }
    // The tags come after all the threads, so that no thread strikes out a word.
    for line in scene.lit {
      for i, pin in poses.pins(scene.deal, line, mix) key i {
        tilt = scene.deal.places[lines[line][i]].tilt
        <g transform="translate({pin.svg()}) rotate({tilt})">
          <Tag word={scene.deal.grievances[line].name} opacity={mix.share(:cards).sqrt()}/>
          <circle r={6.0 + 20.0 * mix.share(:map).powi(3)}/>
        </g>
      }
    }
  </g>
}

// It lies exactly over the same word on its card.
view Tag(word: Str, opacity: F64) {
  <g class="tag" opacity={opacity}>
    <rect x="-13" y="-14" width={word.size * 13 + 35} height="28" rx="6"/>
    <text x="14" y="7">{word}</text>
  </g>
}
