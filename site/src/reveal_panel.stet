// The words and the controls that go with the reveal's animation.
import icons { Icon }
import widgets/tabs

import ./interpreter { Aside }
import ./mode
import ./reveal { Reveal }

pub view RevealPanel(shown: Reveal) {
  <div class="reveal-panel" aria-live="polite">
    <h2>{shown.chapter().title}</h2>
    <Aside words={shown.chapter().text} cue={shown.position}/>
  </div>
  <div class="row">
    <button autofocus on.click={mode.play_or_pause()}>
      if shown.is_at_end() {
        <Icon name={icons.rotate_ccw}/>"Watch again"
      } else if shown.is_running {
        <Icon name={icons.pause}/>"Pause"
      } else {
        <Icon name={icons.play}/>"Play"
      }
    </button>
    <button class="ghost" on.click={mode.return_to_table()}>"Back to the table"</button>
    if shown.is_at_end() {
      <button on.click={mode.start_debrief()}>"Go over the game"</button>
    }
  </div>
}

// A click on the tab that's already selected sends no `on.select`, but does bring it the focus.
pub view ChapterTabs(shown: Reveal) {
  <tabs.Tabs
    id="boards"
    aria-label="Chapters"
    items={List.filled_by(shown.chapters.size, i => i)}
    selected={shown.position}
    on.select={mode.turn_to_chapter(value)}
    on.focusin={mode.pause()}
  >
    view label(i) {
      chapter = shown.chapters.get(i) else return
      <span>{i + 1}</span>
      <span class="short-title" aria-hidden="true">{chapter.short_title}</span>
      <span class="sr-only">". {chapter.title}"</span>
      if i == shown.position and shown.is_running {
        <span class="countdown" style.animation-duration="{chapter.reading_time().ms()}ms"></span>
      }
    }
  </tabs.Tabs>
}
