// The first board: complaint cards on a leather table.
import icons { Icon }

import ./boards { Card }
import ./geometry { picture_size }
import ./grid { Square, squares }
import ./phrasebook { Subject }
import ./piece { Piece }
import ./poses { card_size }
import ./scene { Scene }
import ./wording

table icon_of(subject: Subject) -> icons.Drawing {
  :soup    => icons.soup
  :anthem  => icons.music
  :hotel   => icons.bed_double
  :speech  => icons.megaphone
  :railway => icons.train_front
  :crown   => icons.crown
  :weather => icons.cloud_rain
  :coffee  => icons.coffee
  :museum  => icons.landmark
  :parrot  => icons.bird
  :navy    => icons.sailboat
  :cake    => icons.cake_slice
  :garden  => icons.flower_2
  :castle  => icons.castle
}

pub view Leather() {
  <radialGradient id="lamplight" r="0.75">
    <stop offset="0" stop-color="#35604f"/>
    <stop offset="1" stop-color="#162e27"/>
  </radialGradient>
  <rect width={picture_size} height={picture_size} fill="url(#lamplight)"/>
  <rect
    class="tooling"
    x="12"
    y="12"
    width={picture_size - 24.0}
    height={picture_size - 24.0}
    rx="6"
  />
}

pub view Cards(scene: Scene, on.pick: Square) {
  // The Tab key follows the markup, so the cards go in the order that they lie.
  for square in squares.sorted_by(it => scene.deal.places[it].seat) {
    place = scene.deal.places[square]
    card = scene.deal.boards.cards[square]
    <Piece
      class="card-piece"
      transform="translate({place.at.svg()}) rotate({place.tilt})"
      scene={scene}
      square={square}
      label={wording.complaint(card)}
      on.pick={on.pick(square)}
    >
      <Face
        card={card}
        stamp={scene.position.owners[square].map(side => wording.stamp(scene.opponent, side))}
      />
      if scene.taker(square) is not none {
        <rect class="taking" x="-91" y="-91" width="182" height="182" rx="3"/>
      }
    </Piece>
  }
}

view Face(card: Card, stamp: Text?) {
  <rect class="shadow" x="-93" y="-90" width={card_size} height={card_size} rx="8"/>
  <g class="face">
    <rect class="paper" x="-96" y="-96" width={card_size} height={card_size} rx="6"/>
    <path class="band" d="M -96 -28 V -90 q 0 -6 6 -6 H 90 q 6 0 6 6 V -28 Z"/>
    <g class="heading">
      <text class="your" x="-80" y="-69">"Your"</text>
      <text class="subject" x="-80" y="-41">"{card.subject.name} is"</text>
      <Icon name={icon_of(card.subject)} x="54" y="-89" width="30" height="30"/>
    </g>
    for row, grievance in card.grievances key row {
      <g transform="translate({poses.bullet(row).svg()})">
        <circle class="bullet" r="4"/>
        <text class="grievance" x="14" y="7">{grievance.name}</text>
      </g>
    }
    if stamp is some(word) {
      <g transform="translate(66 64) rotate(-14)"><Seal word={word}/></g>
    }
  </g>
}

view Seal(word: Str) {
  <g class="seal">
    <circle r="27"/>
    <text y="4.5">{word}</text>
  </g>
}
