import icons { Icon }
import widgets/tabs

import ./card_table
import ./geometry { picture_size }
import ./road_map
import ./scenery { Scenery }
import ./session
import ./summit { Board }
import ./wording

view Page() {
  <main class="summit">
    <header class="masthead">
      <h1>"Lost in " <em>"Polite"</em> " Translation"</h1>
      <p>"One envoy collects complaints. The other hears only compliments."</p>
    </header>
    <section class="briefing">
      <h2 role="status">{wording.headline(session.current)}</h2>
      <p>{wording.goal(session.current.showing)}</p>
    </section>
    <div class="table">
      <BoardTabs/>
      <tabs.Panel id="boards"><Stage/></tabs.Panel>
    </div>
  </main>
}

view BoardTabs() {
  <tabs.Tabs
    id="boards"
    aria-label="Your board"
    items={Board.all}
    selected={session.current.showing}
    on.select={session.show(value)}
  >
    view label(board) {
      match board {
        :cards => { <Icon name={icons.frown}/> "Complaints" }
        :map => { <Icon name={icons.map}/> "Compliments" }
      }
    }
  </tabs.Tabs>
}

view Stage() {
  live deal = session.current.deal
  live position = session.current.game.position

  <svg
    class="stage"
    viewBox="0 0 {picture_size} {picture_size}"
    role="group"
    aria-label="The board"
  >
    match session.current.showing {
      :cards => {
        <card_table.Leather/>
        <card_table.Cards
          deal={@deal}
          position={@position}
          is_playable={session.is_your_turn}
          on.pick={session.pick(value)}
        />
      }
      :map => {
        <Scenery deal={@deal}/>
        <road_map.Roads
          deal={@deal}
          position={@position}
          is_playable={session.is_your_turn}
          on.pick={session.pick(value)}
        />
      }
    }
  </svg>
}
