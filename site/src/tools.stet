// The changes that a button or a key makes to the cuts.
import ./hands
import ./progress/own_layouts
import ./rules/bench { Bench }
import ./rules/film
import ./rules/network { Network }
import ./shop

pub fn halve() {
  commit_or_refuse(shop.current.halved(), "There's no room for another cut there.")
}

pub fn flip() {
  cut = chosen_cut() else return
  commit_or_refuse(
    shop.current.flipped(cut),
    "That cut can't be flipped. It needs a junction inside the slab, and room to turn.",
  )
}

pub fn remove() {
  cut = chosen_cut() else return
  commit_or_refuse(
    shop.current.without(cut),
    "The other cuts would tangle without that one. Remove one of them first.",
  )
}

fn chosen_cut() -> Int? {
  if hands.chosen is some(:handle(:cut(cut))) { return cut }
  shop.refuse("First click a cut on the board to choose it.")
  none
}

fn commit_or_refuse(changed: Bench?, reason: Str) {
  if changed is some(possible) { shop.commit(possible) } else { shop.refuse(reason) }
}

// The apprentice saves the player from weighing out each new arrangement, once they've done one.
pub fn even_out() {
  if own_layouts.stars[shop.job_number] == 0 {
    shop.refuse(
      "Fill this ticket once by hand. After that, the apprentice will even out the weights for you."
    )
  } else if film.even_out(shop.current.network, shop.job.ticket, shop.current.matching)
      is some(layouts) {
    shop.commit(shop.current.reshaped(layouts[layouts.size - 1]), lead_in: hurried(layouts))
  } else {
    shop.refuse(
      "The cuts get in each other's way. Bring the weights closer by hand, and ask again."
    )
  }
}

// Skips enough layouts that the rest play in a second or so.
fn hurried(layouts: [Network]) -> List<Network> {
  stride = layouts.size / 50 + 1
  List.filled_by(layouts.size / stride, at => layouts[at * stride])
}
