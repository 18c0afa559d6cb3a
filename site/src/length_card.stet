// How long the cuts are, and how much relaxing took off them.
import icons { Icon }
import ./progress/tickets
import ./replay
import ./rules/network { Centimeters }
import ./shop

pub view LengthCard() {
  <section class="paper">
    <h2 class="eyebrow">"Total cut"</h2>
    <p class="length">"{shop.shown.centimeters()} " <small>"cm"</small></p>
    if shop.current.relaxed is some(relaxed) and replay.evening is none {
      <Saving before={relaxed.first().centimeters()} after={relaxed.last().centimeters()}/>
      <Replay/>
    } else {
      <p class="note">
        "When every weight is right, your cuts relax to show how much shorter they could be."
      </p>
    }
    <p class="note versus" role="status">
      if shop.verdict is not none and shop.friends_cut is some(theirs) {
        <Versus own={shop.shown.centimeters()} theirs={theirs.centimeters()}/>
      }
    </p>
    if shop.verdict is some(:record | :master)
        and tickets.jobs.get(shop.job_number + 1) is some(next) {
      <button class="primary" on.click={shop.choose_job(next)}>
        "Next ticket"<Icon name={icons.arrow_right}/>
      </button>
    }
  </section>
}

view Saving(before: Centimeters, after: Centimeters) {
  percent = 100.0 * F64((before - after).units) / F64(before.units)

  <p class="note saving">
    if before == after {
      "These cuts were relaxed already."
    } else {
      "Relaxing took "
      <b>"{before - after} cm"</b>
      " off your {before}, which is {percent.to_fixed(1)}%."
    }
  </p>
}

view Versus(own: Centimeters, theirs: Centimeters) {
  if own < theirs {
    <b>"You beat your friend's cut by {theirs - own} cm!"</b>
  } else if own == theirs {
    <b>"You tied your friend's cut."</b>
  } else {
    <strong>"You missed your friend's cut by {own - theirs} cm."</strong>
  }
}

view Replay() {
  last = replay.reel.size - 1
  at = replay.playhead else last

  <div class="replay">
    <button class="icon ghost small" aria-label="Watch again" on.click={replay.play([])}>
      <Icon name={icons.play}/>
    </button>
    <input
      type="range"
      aria-label="From your cut to the relaxed one"
      min="0"
      max={last}
      value={at}
      on.focus={replay.scrub(at)}
      on.input={replay.scrub(value)}
    />
  </div>
}
