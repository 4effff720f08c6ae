// Draws the island that the roads are on.
import ./deal { Deal }
import ./geometry { picture_size, svg_path }
import ./island { Landmark }

pub view Scenery(deal: Deal) {
  live country = island.survey(deal)
  live coast = "{svg_path(@country.coast)} Z"

  <g class="scenery" aria-hidden="true">
    <rect class="sea" width={picture_size} height={picture_size}/>
    for i, ripple in @country.ripples key i {
      <path class="ripple" d="M {ripple.svg()} m -12 0 q 4 -5 8 0 t 8 0 t 8 0"/>
    }
    <path class="shallows" d={@coast} stroke-width="44"/>
    <path class="shallows" d={@coast} stroke-width="20"/>
    <path class="land" d={@coast}/>
    for i, landmark in @country.landmarks key i { <Sketch landmark={landmark}/> }
    <g class="compass" transform="translate({@country.compass.svg()})">
      <circle r="19"/>
      <path d="M 0 -30 L 5 -5 L 30 0 L 5 5 L 0 30 L -5 5 L -30 0 L -5 -5 Z"/>
      <text y="-35">"N"</text>
    </g>
  </g>
}

view Sketch(landmark: Landmark) {
  <g class="sketch" transform="translate({landmark.at.svg()})">
    match landmark.feature {
      :tree => <path class="tree" d="M 0 11 V 4 a 7.5 7.5 0 1 1 0.1 0"/>
      :pine => <path class="pine" d="M 0 12 V 6 H -8 L 0 -13 L 8 6 H 0"/>
      :hill => <path class="hill" d="M -22 10 L -2 -15 L 22 10 M -2 -15 l 2 9 l -4 5 l 3 7"/>
    }
  </g>
}
