// The words and the controls that go with the reveal's animation.
import icons { Icon }
import widgets/tabs

import ./interpreter { Aside }
import ./playback
import ./reveal_words { Chapter }

pub view RevealPanel(chapter: Chapter, on.go_over) {
  <div class="reveal-panel" aria-live="polite">
    <h2>{chapter.title}</h2>
    <Aside words={chapter.text} cue={playback.position}/>
  </div>
  <div class="row">
    <button autofocus on.click={playback.play_or_pause()}>
      if playback.is_at_end {
        <Icon name={icons.rotate_ccw}/>"Watch again"
      } else if playback.is_playing {
        <Icon name={icons.pause}/>"Pause"
      } else {
        <Icon name={icons.play}/>"Play"
      }
    </button>
    <button class="ghost" on.click={playback.close()}>"Back to the table"</button>
    if playback.is_at_end {
      <button on.click={on.go_over()}>"Go over the game"</button>
    }
  </div>
}

// A click on the tab that's already selected sends no `on.select`, but does bring it the focus.
pub view ChapterTabs() {
  <tabs.Tabs
    id="boards"
    aria-label="Chapters"
    items={List.filled_by(playback.chapters.size, i => i)}
    selected={playback.position}
    on.select={playback.turn_to(value)}
    on.focusin={playback.pause()}
  >
    view label(i) {
      chapter = playback.chapters.get(i) else return
      <span>{i + 1}</span>
      <span class="short-title" aria-hidden="true">{chapter.short_title}</span>
      <span class="sr-only">". {chapter.title}"</span>
      if i == playback.position and playback.is_playing {
        <span class="countdown" style.animation-duration="{chapter.reading_time().ms()}ms"></span>
      }
    }
  </tabs.Tabs>
}
