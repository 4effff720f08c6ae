// The picture of the game, which turns from one form into another whenever `form` changes.
import ./blend { Blend }
import ./card_table { Cards, Leather }
import ./form { Form }
import ./geometry { picture_size, svg_path }
import ./grid { Square, squares }
import ./poses
import ./road_map { Roads }
import ./scene { Scene }
import ./scenery { Scenery }
import ./slate { Slate, Tiles }
import ./threads { Threads }

pub view Stage(scene: Scene, form: Form, change_time: Duration, on.pick: Square) {
  var mix = Blend(form)

  // A piece that's on the move could be hit by a click that was meant for another.
  live is_still = @mix.is_settled_on(form)
  live shown = Scene { ..scene, is_playable: scene.is_playable and @is_still }

  task change_form {
    restart on form

    if Window.matches_media("(prefers-reduced-motion: reduce)") { @mix = Blend(form) }
    var last_frame = await Window.next_frame()
    while not @mix.is_settled_on(form) {
      now = await Window.next_frame()
      @mix.move_toward(form, (now - last_frame) / F64(change_time.ms()))
      last_frame = now
    }
  }

  <svg
    class="stage"
    viewBox="0 0 {picture_size} {picture_size}"
    role="group"
    aria-label="The board"
  >
    <Leather/>
    <g opacity={@mix.share(:map)}><Scenery deal={scene.deal}/></g>
    <g opacity={@mix.share(:grid)}><Slate/></g>
    if @mix.is_moving() { <Ribbons scene={scene} mix={@mix}/> }
    for each in Form.all {
      if @mix.detail(each) == 0.0 { continue }
      <g opacity={@mix.detail(each)}>
        match each {
          :cards => <Cards scene={@shown} on.pick={on.pick(value)}/>
          :map => <Roads scene={@shown} on.pick={on.pick(value)}/>
          :grid => <Tiles scene={scene}/>
        }
      </g>
    }
    <Threads scene={scene} mix={@mix}/>
  </svg>
}

// The pieces while they're between forms.
view Ribbons(scene: Scene, mix: Blend) {
  live width = poses.ribbon_width(mix)

  <g class="ribbons" aria-hidden="true" style.--paved="{(mix.share(:map) * 100.0).round()}%">
    for square in squares {
      outline = svg_path(poses.ribbon(scene.deal, square, mix))
      <g
        class="tint-{square}"
        class.blue={scene.position.holds(:blue, square)}
        class.red={scene.position.holds(:red, square)}
        class.dim={scene.is_dim(square)}
      >
        <path class="hem" d={outline} stroke-width={@width + 4.0 * mix.share(:map)}/>
        <path class="ribbon" d={outline} stroke-width={@width}/>
      </g>
    }
    for line in 0..8 {
      for i, pin in poses.pins(scene.deal, line, mix) key i {
        <circle class="pin" cx={pin.x} cy={pin.y} r={4.0 + 22.0 * mix.share(:map).powi(3)}/>
      }
    }
  </g>
}
