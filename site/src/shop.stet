// The state of the game, and everything that the player can do to it.
import ./geometry/point { Point }
import ./rules/bench { Bench }
import ./rules/gesture { Gesture }
import ./rules/menu { Job }
import ./rules/network { Network }

pub var job_number = 0
pub live job = menu.jobs[@job_number]

// Each job keeps its cuts while the player looks at another.
var benches = menu.jobs.map(fresh_bench)

pub var drag: Gesture? = none

// Why the last thing that the player tried didn't work.
pub var refusal: Text? = none

// The bench as it looks now, with any drag that's under way.
pub live current = @drag?.draft else @benches[@job_number]
pub live shown = @current.network
pub live weights = @shown.weights(@job.ticket.total())

fn fresh_bench(chosen: Job) -> Bench { Bench(chosen.ticket, Network { slab: chosen.slab }) }

// Drops whatever belonged to the bench as it was.
pub fn let_go() {
  @drag = none
  @refusal = none
}

fn commit(changed: Bench) {
  let_go()
  @benches[@job_number] = changed
}

pub fn choose_job(number: Int) {
  let_go()
  @job_number = number
}

pub fn press(at: Point, reach: F64) {
  @refusal = none
  @drag = Gesture(@current, at, reach)
}

pub fn move(to: Point) {
  if edit @drag is some(drag) { drag.move_to(to) }
}

pub fn release() {
  ended = @drag.take() else return
  if ended.draft is some(draft) {
    commit(draft)
  } else if ended.is_drag and ended.hold == :knife {
    @refusal = if @current.has_every_portion() {
      "Every portion is cut already. To cut another way, remove a cut first."
    } else {
      "That stroke didn't divide anything. Drag right across a portion."
    }
  }
}
