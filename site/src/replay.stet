// Plays back how the cuts relaxed. They've done so already, so it's safe to interrupt.
import ./rules/network { Network }
import ./shop

const layouts_per_second = 45.0

// The layouts that led up to the bench's own, which can be played like a film.
pub live reel = shop.committed.relaxed?.visible_steps() else []

// Which of them is showing, or none for the last.
pub var playhead: Int? = none

// A layout on the way to the right weights, which shows while the apprentice evens them out.
pub var evening: Network? = none

pub live layout = @playhead.map(at => @evening else @reel[at])

pub action play(lead_in: List<Network>) {
  restart if running

  if @reel.is_empty() { return }
  @playhead = 0
  @evening = lead_in.first()
  started = await Window.next_frame()
  loop {
    at = ((await Window.next_frame() - started) / 1000.0 * layouts_per_second).to_int_clamped(0)
    if at >= lead_in.size + @reel.size { break }
    @evening = lead_in.get(at)
    @playhead = max(at - lead_in.size, 0)
  }

  @evening = none
  @playhead = none
}

pub fn scrub(at: Int) {
  shop.come_to_rest()
  if 0 <= at < @reel.size - 1 { @playhead = at }
}

pub fn finish() {
  play.stop()
  @evening = none
  @playhead = none
}
