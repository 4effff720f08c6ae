import icons { Icon }
import widgets/tabs

import ./debrief_panel { DebriefPanel }
import ./form { Form, form_of }
import ./interpreter { Aside }
import ./invitation { Invitation, Terms }
import ./minutes { Minutes }
import ./playback
import ./reveal_panel { ChapterTabs, RevealPanel }
import ./review
import ./session
import ./stage { Stage }
import ./wording

// The story and the debrief borrow the table's stage, so each picks up from whatever was showing.
live scene = playback.chapter?.scene else review.current?.scene() else session.picture
live form = playback.chapter?.form else review.current?.form else form_of(session.current.showing)

fn go_over() {
  review.start(session.current, @form)
  playback.close()
}

fn try_again() {
  debrief = review.current else return
  session.try_again_from(debrief.move, debrief.next_opponent)
  review.close()
}

view Page() {
  var is_inviting = false

  fn begin(terms: Terms) {
    @is_inviting = false
    playback.close()
    if review.current?.form.board() is some(board) { session.show(board) }
    review.close()
    session.begin(terms.opponent, terms.opener)
  }

  <main class="summit">
    <header class="masthead">
      <h1>"Lost in " <em>"Polite"</em> " Translation"</h1>
      <p>"One envoy collects complaints. The other hears only compliments."</p>
      <div class="row">
        <span class="docket">"Summit No. {session.current.deal.number}"</span>
        if session.attempt > 1 { <span class="attempt">"Attempt {session.attempt}"</span> }
        <button class="small" on.click={@is_inviting = true}>
          <Icon name={icons.handshake}/>"New summit"
        </button>
      </div>
    </header>
    // It takes the focus from a button that goes away, so that Tab carries on to the board.
    <section class="briefing" tabindex="-1">
      if playback.chapter is some(chapter) {
        <RevealPanel chapter={chapter} on.go_over={go_over()}/>
      } else if review.current is some(debrief) {
        <DebriefPanel debrief={debrief} on.try_again={try_again()}/>
      } else {
        <Status/>
      }
    </section>
    <div id="table" class="table">
      if playback.chapter is none { <BoardTabs/> } else { <ChapterTabs/> }
      <tabs.Panel id="boards"><Table/></tabs.Panel>
    </div>
    <div class="notes">
      if playback.chapter is none and review.current is none {
        <Aside words={wording.aside(session.current)} cue={session.current.game.moves.size}/>
      }
      <Minutes summit={session.current} debrief={review.current} on.choose={review.turn_to(value)}/>
    </div>
    if @is_inviting {
      <Invitation
        last={Terms { opponent: session.current.opponent, opener: session.current.game.opener }}
        on.begin={begin(value)}
        on.close={@is_inviting = false}
      />
    }
  </main>
}

view Status() {
  <div role="status">
    <h2>{wording.headline(session.current)}</h2>
    <p>{wording.explanation(session.current)}</p>
  </div>
  if session.current.game.is_over() {
    <div class="row">
      <button class="primary" autofocus on.click={playback.start(session.current)}>
        <Icon name={icons.eye}/>"Reveal what happened"
      </button>
      <button on.click={go_over()}>"Go over the game"</button>
    </div>
  }
}

view BoardTabs() {
  live has_grid = review.current is not none and playback.has_shown_grid
  live forms = Form.all.filter(it => it != :grid or @has_grid)

  fn show(chosen: Form) {
    if review.current is not none {
      review.show(chosen)
    } else if chosen.board() is some(board) {
      session.show(board)
    }
  }

  <tabs.Tabs
    id="boards"
    aria-label="Your board"
    items={@forms}
    selected={@form}
    on.select={show(value)}
  >
    view label(each) {
      match each {
        :cards => { <Icon name={icons.frown}/> "Complaints" }
        :map => { <Icon name={icons.map}/> "Compliments" }
        :grid => { <Icon name={icons.grid_3x3}/> "Grid" }
      }
    }
  </tabs.Tabs>
}

view Table() {
  <Stage
    key={session.current.deal.number}
    scene={@scene}
    form={@form}
    change_time={if playback.chapter is none { 1200ms } else { 2600ms }}
    on.pick={session.pick(value)}
  />
}
