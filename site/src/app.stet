import icons { Icon }
import widgets/tabs

import ./blend
import ./interpreter { Aside }
import ./invitation { Invitation, Terms }
import ./minutes { Minutes }
import ./narration { ChapterTabs, Narration }
import ./playback
import ./session
import ./stage { Stage }
import ./summit { Board }
import ./wording

view Page() {
  var is_inviting = false

  fn begin(terms: Terms) {
    @is_inviting = false
    playback.close()
    session.begin(terms.opponent, terms.opener)
  }

  <main class="summit">
    <header class="masthead">
      <h1>"Lost in " <em>"Polite"</em> " Translation"</h1>
      <p>"One envoy collects complaints. The other hears only compliments."</p>
      <div class="row">
        <span class="docket">"Summit No. {session.current.deal.number}"</span>
        <button class="small" on.click={@is_inviting = true}>
          <Icon name={icons.handshake}/>"New summit"
        </button>
      </div>
    </header>
    <section class="briefing">
      if playback.chapter is some(chapter) { <Narration chapter={chapter}/> } else { <Status/> }
    </section>
    <div class="table">
      if playback.chapter is none { <BoardTabs/> } else { <ChapterTabs/> }
      <tabs.Panel id="boards"><Table/></tabs.Panel>
    </div>
    <div class="notes">
      if playback.chapter is none {
        <Aside words={wording.aside(session.current)} cue={session.current.game.moves.size}/>
      }
      <Minutes summit={session.current}/>
    </div>
    if @is_inviting {
      <Invitation
        last={Terms { opponent: session.current.opponent, opener: session.current.game.opener }}
        on.begin={begin(value)}
        on.close={@is_inviting = false}
      />
    }
  </main>
}

view Status() {
  <div role="status">
    <h2>{wording.headline(session.current)}</h2>
    <p>{wording.explanation(session.current)}</p>
  </div>
  if session.current.game.is_over() {
    <div class="row">
      <button class="primary" autofocus on.click={playback.start(session.current)}>
        <Icon name={icons.eye}/>"Reveal what happened"
      </button>
    </div>
  }
}

view BoardTabs() {
  <tabs.Tabs
    id="boards"
    aria-label="Your board"
    items={Board.all}
    selected={session.current.showing}
    on.select={session.show(value)}
  >
    view label(board) {
      match board {
        :cards => { <Icon name={icons.frown}/> "Complaints" }
        :map => { <Icon name={icons.map}/> "Compliments" }
      }
    }
  </tabs.Tabs>
}

// The story borrows the same stage, so that it picks up from whatever was showing.
view Table() {
  <Stage
    key={session.current.deal.number}
    scene={playback.chapter?.scene else session.picture}
    form={playback.chapter?.form else blend.form_of(session.current.showing)}
    change_time={if playback.chapter is none { 1200ms } else { 2600ms }}
    on.pick={session.pick(value)}
  />
}
