// What the player has hold of, by a pointer or by the keyboard.
import ./geometry/point { Point }
import ./replay
import ./rules/bench { Bench }
import ./rules/gesture { Gesture, Hold }
import ./rules/knife
import ./shop

// What the tools and the keys act on.
pub var chosen: Hold? = none

// It's on the board, and will still be there if a drag is dropped.
tested claim if @chosen is some(hold) {
  gesture.holds(shop.current).any(it => it.0 == hold)
    and gesture.holds(shop.committed).any(it => it.0 == hold)
}

// Only the hand that began a drag can go on with it.
pub type Hand = pointer(id: Int) | keyboard

pub var drag: Gesture? = none
var dragged_by = Hand.keyboard

pub fn press(by: Hand, at: Point, reach: F64) { begin(by, Gesture(bench_showing(), at, reach)) }

// A drag that catches the cuts in the middle of a replay starts from where they are.
pub fn bench_showing() -> Bench {
  if replay.playhead is none { shop.current } else { shop.current.reshaped(shop.shown) }
}

fn begin(by: Hand, begun: Gesture) {
  if @drag is not none and by != @dragged_by { return }
  replay.play.stop()
  shop.forget_refusal()
  @dragged_by = by
  @drag = begun
}

pub fn move(by: Hand, to: Point) {
  if by != @dragged_by { return }
  if edit @drag is some(drag) { drag.move_to(to) }
}

pub fn nudge(step: Point) {
  hold = @chosen else return
  if @drag is none and Gesture.holding(bench_showing(), hold) is some(begun) {
    begin(:keyboard, begun)
  }

  if @drag is some(drag) { move(:keyboard, drag.stroke.to + step) }
}

pub fn choose_next(step: Int) {
  holds = gesture.holds(shop.committed).map(it => it.0)
  if holds.is_empty() or @drag is not none { return }
  shop.forget_refusal()
  at = holds.find_where(hold => @chosen == hold).map(it => it + step) else 0
  @chosen = holds[at.floor_mod(holds.size)]
}

pub fn cancel(by: Hand) {
  if @drag is not none and by == @dragged_by { shop.come_to_rest() }
}

pub fn release(by: Hand) {
  if by != @dragged_by { return }
  ended = @drag.take() else return
  shop.come_to_rest()
  if ended.draft is some(draft) {
    shop.commit(draft)
  } else if not ended.is_drag {
    @chosen = ended.cut_clicked().map(cut => Hold.handle(:cut(cut)))
  } else if ended.hold == :knife {
    shop.refuse(
      if shop.current.has_every_portion() {
        "Every portion is cut already. To cut another way, click a cut and remove it."
      } else if knife.reaches(shop.current.network, ended.stroke) {
        "There's no room for a cut there. Try farther from the rim and the other cuts."
      } else {
        "That stroke didn't divide anything. Drag right across a portion."
      }
    )
  }

  // The arrows keep their handle until there's a result to look at.
  if by == :keyboard and shop.committed.relaxed is none { @chosen = ended.hold }
}

pub fn let_go() {
  @drag = none
  @chosen = none
}
