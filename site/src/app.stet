import ./card_table
import ./geometry { picture_size }
import ./session
import ./wording

view Page() {
  <main class="summit">
    <header class="masthead">
      <h1>"Lost in " <em>"Polite"</em> " Translation"</h1>
      <p>"One envoy collects complaints. The other hears only compliments."</p>
    </header>
    <section class="briefing">
      <h2 role="status">{wording.headline(session.current)}</h2>
      <p>"Claim three cards that share a grievance."</p>
    </section>
    <div class="table">
      <svg
        class="stage"
        viewBox="0 0 {picture_size} {picture_size}"
        role="group"
        aria-label="The board"
      >
        <card_table.Leather/>
        <card_table.Cards
          deal={session.current.deal}
          position={session.current.game.position}
          is_playable={session.is_your_turn}
          on.pick={session.pick(value)}
        />
      </svg>
    </div>
  </main>
}
