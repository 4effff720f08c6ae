// What a card and a road have in common, which is that an envoy can claim one.
import ./grid { Side, Square }
import ./scene { Scene }
import ./wording

// SVG has no buttons, so this makes a group behave as one. Enter's default is prevented because
// a last move sends the focus to a real button, which the same key would then press.
pub view Piece(scene: Scene, square: Square, label: Str, on.pick, children: view(), ...g) {
  live owner = scene.position.owners[square]
  live is_open = scene.is_open(square)

  // Tab skips a debrief's pieces, since the focus would light one as if it were being offered.
  <g
    role="button"
    tabindex={if @owner is none and scene.next_move is none { 0 } else { -1 }}
    aria-label={label}
    aria-description={@owner.map(side => wording.stamp(scene.opponent, side))}
    aria-disabled={not @is_open}
    class.open={@is_open}
    class.blue={@owner == Side.blue}
    class.red={@owner == Side.red}
    class.dim={scene.is_dim(square)}
    class.wanted={scene.is_wanted(square)}
    data-taker={scene.taker(square)?.name}
    on.click={if @is_open { on.pick() }}
    on.keydown.enter.prevent={if @is_open { on.pick() }}
    on.keydown.space.prevent={if @is_open { on.pick() }}
    ...
  >
    children()
  </g>
}
