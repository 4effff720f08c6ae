import icons { Icon }
import widgets/tabs

import ./blend
import ./minutes { Minutes }
import ./session
import ./stage { Stage }
import ./summit { Board }
import ./wording

view Page() {
  <main class="summit">
    <header class="masthead">
      <h1>"Lost in " <em>"Polite"</em> " Translation"</h1>
      <p>"One envoy collects complaints. The other hears only compliments."</p>
    </header>
    <section class="briefing">
      <h2 role="status">{wording.headline(session.current)}</h2>
      <p>{wording.explanation(session.current)}</p>
    </section>
    <div class="table">
      <BoardTabs/>
      <tabs.Panel id="boards"><Table/></tabs.Panel>
    </div>
    <div class="notes"><Minutes summit={session.current}/></div>
  </main>
}

view BoardTabs() {
  <tabs.Tabs
    id="boards"
    aria-label="Your board"
    items={Board.all}
    selected={session.current.showing}
    on.select={session.show(value)}
  >
    view label(board) {
      match board {
        :cards => { <Icon name={icons.frown}/> "Complaints" }
        :map => { <Icon name={icons.map}/> "Compliments" }
      }
    }
  </tabs.Tabs>
}

view Table() {
  <Stage
    scene={session.picture}
    form={blend.form_of(session.current.showing)}
    change_time={1200ms}
    on.pick={session.pick(value)}
  />
}
