// The state of the game, and everything that the player can do to it.
import extra/undo { History }
import ./geometry/point { Point }
import ./progress
import ./rules/bench { Bench }
import ./rules/film
import ./rules/gesture { Gesture, Hold }
import ./rules/menu { Job, Rank }
import ./rules/network { Network }

const layouts_per_second = 45.0

pub var job_number = 0
pub live job = menu.jobs[@job_number]

// Each job keeps its cuts and its history while the player looks at another.
var benches = menu.jobs.map(fresh_bench)
var histories = menu.jobs.map(_ => History<Bench>.new(max_steps: 100))

pub live can_undo = @histories[@job_number].can_undo()
pub live can_redo = @histories[@job_number].can_redo()

// What the tools and the keys act on.
pub var chosen: Hold? = none

// Only the hand that began a drag can go on with it.
pub type Hand = pointer(id: Int) | keyboard

pub var drag: Gesture? = none
var dragged_by = Hand.keyboard

// Why the last thing that the player tried didn't work.
pub var refusal: Text? = none

// The bench as it looks now, with any drag that's under way.
pub live current = @drag?.draft else @benches[@job_number]

// The layouts that led up to the bench's own, which can be played like a film.
pub live reel = @current.relaxed?.visible_steps() else []

// Which of them is showing, or none for the last.
pub var playhead: Int? = none

// A layout on the way to the right weights, which shows while the apprentice evens them out.
pub var evening: Network? = none

pub live shown = if @playhead is some(at) and @drag?.draft is none {
  @evening else @reel[at]
} else {
  @current.network
}

pub live weights = @shown.weights(@job.ticket.total())

// This waits until the relaxed cuts are the ones that are showing.
pub live verdict: Rank? = if @current.relaxed is not none and @playhead is none {
  @job.rank(@shown.centimeters())
} else {
  none
}

fn fresh_bench(uncut: Job) -> Bench { Bench(uncut.ticket, Network { slab: uncut.slab }) }

// Drops any drag or animation, and shows the bench as it stands.
pub fn come_to_rest() {
  @drag = none
  @chosen = none
  @refusal = none
  play.stop()
  @evening = none
  @playhead = none
}

// The cuts relax at once, and the animation only replays that, so it's safe to interrupt.
fn commit(changed: Bench, lead_in: List<Network> = []) {
  come_to_rest()
  @histories[@job_number].record(@benches[@job_number])
  @benches[@job_number] = changed.settled()
  if @current.relaxed is not none { progress.keep(@job, @current.network) }
  if not Window.matches_media("(prefers-reduced-motion: reduce)") { play(lead_in) }
}

pub action play(lead_in: List<Network>) {
  restart if running

  if @reel.is_empty() { return }
  @playhead = 0
  @evening = lead_in.first()
  started = await Window.next_frame()
  loop {
    at = ((await Window.next_frame() - started) / 1000.0 * layouts_per_second).to_int_clamped(0)
    if at >= lead_in.size + @reel.size { break }
    @evening = lead_in.get(at)
    @playhead = max(at - lead_in.size, 0)
  }

  @evening = none
  @playhead = none
}

pub fn scrub(at: Int) {
  come_to_rest()
  if 0 <= at < @reel.size - 1 { @playhead = at }
}

pub fn choose_job(number: Int) {
  come_to_rest()
  @job_number = number
}

pub fn press(by: Hand, at: Point, reach: F64) { begin(by, Gesture(bench_showing(), at, reach)) }

// A drag that catches the cuts in the middle of a replay starts from where they are.
fn bench_showing() -> Bench {
  if @playhead is none { @current } else { @current.reshaped(@shown) }
}

fn begin(by: Hand, begun: Gesture) {
  if @drag is not none and by != @dragged_by { return }
  play.stop()
  @refusal = none
  @dragged_by = by
  @drag = begun
}

pub fn move(by: Hand, to: Point) {
  if by != @dragged_by { return }
  if edit @drag is some(drag) { drag.move_to(to) }
}

pub fn nudge(step: Point) {
  hold = @chosen else return
  if @drag is none and Gesture.holding(bench_showing(), hold) is some(begun) {
    begin(:keyboard, begun)
  }

  if @drag is some(drag) { move(:keyboard, drag.stroke.to + step) }
}

pub fn choose_next(step: Int) {
  holds = gesture.holds(@current).map(it => it.0)
  if holds.is_empty() { return }
  at = holds.find_where(hold => @chosen == hold).map(it => it + step) else 0
  @chosen = holds[at.floor_mod(holds.size)]
}

pub fn cancel(by: Hand) {
  if @drag is not none and by == @dragged_by { come_to_rest() }
}

pub fn release(by: Hand) {
  if by != @dragged_by { return }
  ended = @drag.take() else return
  come_to_rest()
  if ended.draft is some(draft) {
    commit(draft)
  } else if not ended.is_drag {
    @chosen = ended.cut_clicked().map(cut => Hold.handle(:cut(cut)))
  } else if ended.hold == :knife {
    @refusal = if @current.has_every_portion() {
      "Every portion is cut already. To cut another way, click a cut and remove it."
    } else {
      "That stroke didn't divide anything. Drag right across a portion."
    }
  }

  if by == :keyboard { @chosen = ended.hold }
}

pub fn halve() {
  commit_or_refuse(@current.halved(), "There's no room for another cut there.")
}

pub fn flip() {
  some(:handle(:cut(cut))) = @chosen else return
  commit_or_refuse(
    @current.flipped(cut),
    "That cut can't be flipped. It needs a junction inside the slab, and room to turn.",
  )
}

pub fn remove() {
  some(:handle(:cut(cut))) = @chosen else return
  commit_or_refuse(
    @current.without(cut),
    "The other cuts would tangle without that one. Remove one of them first.",
  )
}

fn commit_or_refuse(changed: Bench?, reason: Str) {
  if changed is some(possible) { commit(possible) } else { @refusal = reason }
}

// The apprentice saves the player from weighing out each new arrangement, once they've done one.
pub fn even_out() {
  if progress.best(@job_number) is none {
    @refusal =
      "Fill this ticket once by hand. After that, the apprentice will even out the weights for you."
  } else if film.even_out(@current.network, @job.ticket, @current.matching) is some(layouts) {
    commit(@current.reshaped(layouts[layouts.size - 1]), lead_in: hurried(layouts))
  } else {
    @refusal = "The cuts get in each other's way. Bring the weights closer by hand, and ask again."
  }
}

// Skips enough layouts that the rest play in a second or so.
fn hurried(layouts: [Network]) -> List<Network> {
  stride = layouts.size / 50 + 1
  List.filled_by(layouts.size / stride, at => layouts[at * stride])
}

pub fn start_over() { commit(fresh_bench(@job)) }

pub fn put_back(layout: Network) { commit(Bench(@job.ticket, layout)) }

pub fn step_back() {
  come_to_rest()
  @histories[@job_number].undo(edit @benches[@job_number])
}

pub fn step_forward() {
  come_to_rest()
  @histories[@job_number].redo(edit @benches[@job_number])
}
