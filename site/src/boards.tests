// A sound pair of boards, written out by hand.
fn sound_draft() -> Draft {
  pieces: [(Subject, List<Grievance>); 9] = [
    (:soup, [:cold, :loud, :smelly]),
    (:anthem, [:cold, :tiny]),
    (:hotel, [:cold, :dull, :costly]),
    (:speech, [:late, :loud]),
    (:railway, [:late, :tiny, :smelly, :costly]),
    (:crown, [:late, :dull]),
    (:weather, [:damp, :loud, :costly]),
    (:coffee, [:damp, :tiny]),
    (:museum, [:damp, :dull, :smelly]),
  ]

  var cards = [Card { subject: :soup, grievances: [] }; 9]
  var roads = [Road { subject: :soup, towns: [] }; 9]
  for square, (subject, grievances) in pieces {
    cards[square] = Card { subject, grievances }
    roads[square] = Road { subject, towns: grievances.map(grievance => grievance.town) }
  }

  Draft { cards, roads }
}

test "a sound pair is accepted" { expect verify(sound_draft()) is not none }

test "three cards that win where their roads don't are refused" {
  var draft = sound_draft()
  for square in [0, 1, 3] { draft.cards[square].grievances.push(:lumpy) }
  expect verify(draft) is none
}

test "three roads that win where their cards don't are refused" {
  var draft = sound_draft()
  for square in [0, 1, 3] { draft.roads[square].towns.push(:shapely_down) }
  expect verify(draft) is none
}

test "a pair that has lost any one grievance or town is refused" {
  square = each(0..9)
  var short_card = sound_draft(), short_road = sound_draft()
  _ = short_card.cards[square].grievances.pop()
  _ = short_road.roads[square].towns.pop()
  expect verify(short_card) is none and verify(short_road) is none
}

test "two cards for one road are refused" {
  var draft = sound_draft()
  draft.cards[1].subject = :soup
  draft.roads[1].subject = :soup
  expect verify(draft) is none
}
