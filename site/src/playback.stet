// Plays the interpreter's story, a chapter at a time.
import ./reveal_words { Chapter }
import ./summit { Summit }

// This is empty unless the story is being told.
pub var chapters: List<Chapter> = []
pub var position = 0
pub var is_playing = false

// Until the story has shown the grid, the rest of the page keeps it secret.
pub var has_shown_grid = false

pub live chapter: Chapter? = @chapters.get(@position)
pub live is_at_end = @position == @chapters.size - 1

pub fn start(summit: Summit) {
  @chapters = reveal_words.tell(summit)
  show(0)
  @is_playing = true
}

pub fn close() {
  @chapters = []
  @is_playing = false
}

// Someone who chooses a chapter gets to stay on it.
pub fn turn_to(chosen: Int) {
  show(chosen)
  pause()
}

pub fn pause() { @is_playing = false }

pub fn play_or_pause() {
  if @is_at_end { show(0) }
  @is_playing = not @is_playing
}

fn show(chosen: Int) {
  @position = chosen
  if @chapters[chosen].form == :grid { @has_shown_grid = true }
}

task advance {
  run while @is_playing

  while not @is_at_end {
    await sleep(@chapters[@position].reading_time())
    show(@position + 1)
  }

  @is_playing = false
}
