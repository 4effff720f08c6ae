// What a card and a road have in common, which is that an envoy can claim one.
import ./grid { Side }
import ./wording

// SVG has no buttons, so this makes a group behave as one.
pub view Piece(label: Str, owner: Side?, is_playable: Bool, on.pick, children: view(), ...g) {
  live is_open = is_playable and owner is none

  <g
    role="button"
    tabindex={if owner is none { 0 } else { -1 }}
    aria-label={label}
    aria-description={owner.map(side => wording.stamp(side))}
    aria-disabled={not @is_open}
    class.open={@is_open}
    class.blue={owner == Side.blue}
    class.red={owner == Side.red}
    on.click={if @is_open { on.pick() }}
    on.keydown.enter={if @is_open { on.pick() }}
    on.keydown.space.prevent={if @is_open { on.pick() }}
    ...
  >
    children()
  </g>
}
