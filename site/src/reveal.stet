// A finished summit that's being revealed, a chapter at a time.
import ./reveal_words { Chapter, tell }
import ./summit { Summit }

pub type Reveal {
  pub readonly chapters: List<Chapter>,
  // The chapter that's showing, counting from 0.
  pub readonly position: Int = 0,
  // Whether it goes on to the next by itself.
  pub readonly is_running: Bool = true,
}

pub fn Reveal.new(summit: Summit) -> Reveal { Reveal { chapters: tell(summit) } }

pub fn Reveal.chapter(self) -> read Chapter { @chapters[@position] }

pub fn Reveal.is_at_end(self) -> Bool { @position == @chapters.size - 1 }

// Someone who chooses a chapter gets to stay on it.
pub fn Reveal.turn_to(edit self, chosen: Int) {
  @position = chosen
  @pause()
}

pub fn Reveal.pause(edit self) { @is_running = false }

pub fn Reveal.play_or_pause(edit self) {
  if @is_at_end() { @position = 0 }
  @is_running = not @is_running
}

pub fn Reveal.advance(edit self) {
  @position += 1
  if @is_at_end() { @pause() }
}
