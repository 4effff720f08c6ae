import icons { Icon }
import widgets/tabs

import ./debrief_panel { DebriefPanel }
import ./form { Form }
import ./interpreter { Aside }
import ./invitation { Invitation, Terms }
import ./minutes { Minutes }
import ./mode
import ./reveal_panel { ChapterTabs, RevealPanel }
import ./session
import ./stage { Stage }
import ./wording

view Page() {
  var is_inviting = false

  fn begin(terms: Terms) {
    @is_inviting = false
    mode.begin_summit(terms.opponent, terms.opener)
  }

  <main class="summit">
    <header class="masthead">
      <h1>"Lost in " <em>"Polite"</em> " Translation"</h1>
      <p>"One envoy collects complaints. The other hears only compliments."</p>
      <div class="row">
        <span class="docket">"Summit No. {session.current.deal.number}"</span>
        if session.attempt > 1 { <span class="attempt">"Attempt {session.attempt}"</span> }
        <button class="small" on.click={@is_inviting = true}>
          <Icon name={icons.handshake}/>"New summit"
        </button>
      </div>
    </header>
    // It takes the focus from a button that goes away, so that Tab carries on to the board.
    <section class="briefing" tabindex="-1">
      match mode.current {
        :playing => <Status/>
        :revealing(shown) => <RevealPanel shown={shown}/>
        :debriefing(shown) => <DebriefPanel debrief={shown}/>
      }
    </section>
    <div id="table" class="table">
      if mode.current is :revealing(shown) { <ChapterTabs shown={shown}/> } else { <BoardTabs/> }
      <tabs.Panel id="boards"><Table/></tabs.Panel>
    </div>
    <div class="notes">
      if mode.current is :playing {
        <Aside words={wording.aside(session.current)} cue={session.current.game.moves.size}/>
      }
      <Minutes
        summit={session.current}
        debrief={mode.open_debrief}
        on.choose={mode.turn_to_move(value)}
      />
    </div>
    if @is_inviting {
      <Invitation
        last={Terms { opponent: session.current.opponent, opener: session.current.game.opener }}
        on.begin={begin(value)}
        on.close={@is_inviting = false}
      />
    }
  </main>
}

view Status() {
  <div role="status">
    <h2>{wording.headline(session.current)}</h2>
    <p>{wording.explanation(session.current)}</p>
  </div>
  if session.current.game.is_over() {
    <div class="row">
      <button class="primary" autofocus on.click={mode.start_reveal()}>
        <Icon name={icons.eye}/>"Reveal what happened"
      </button>
      <button on.click={mode.start_debrief()}>"Go over the game"</button>
    </div>
  }
}

view BoardTabs() {
  live forms = Form.all.filter(it => it != :grid or mode.offers_grid)

  <tabs.Tabs
    id="boards"
    aria-label="Your board"
    items={@forms}
    selected={mode.form}
    on.select={mode.show(value)}
  >
    view label(each) {
      match each {
        :cards => { <Icon name={icons.frown}/> "Complaints" }
        :map => { <Icon name={icons.map}/> "Compliments" }
        :grid => { <Icon name={icons.grid_3x3}/> "Grid" }
      }
    }
  </tabs.Tabs>
}

view Table() {
  <Stage
    key={session.current.deal.number}
    scene={mode.scene}
    form={mode.form}
    change_time={if mode.current is :revealing(_) { 2600ms } else { 1200ms }}
    on.pick={session.pick(value)}
  />
}
