// The line above the board, which says what to do next.
import ./hands
import ./replay
import ./rules/film
import ./rules/menu { Rank }
import ./rules/network { Centimeters, Cut }
import ./shop

live advice = shop.refusal else next_step()

// Whatever the line says to flip or remove, the buttons will.
tested claim if shop.refusal is none and @advice.lower_ascii().contains("flip") {
  any index, cut in shop.current.network.cuts {
    shop.current.flipped(index) is not none
      and (if @advice.contains("red spot") { film.pinched_cuts(shop.shown).has(cut) })
      and (if @advice.contains("chosen") { hands.chosen == some(:handle(:cut(index))) })
  }
}

tested claim if shop.refusal is none and @advice.lower_ascii().contains("remove") {
  hands.chosen is some(:handle(:cut(index))) and shop.current.without(index) is not none
}

// The line never speaks for everyone while the page holds a shorter layout.
tested claim if @advice.contains("Nobody") {
  (every own in shop.best_layouts { own.centimeters() >= shop.shown.centimeters() })
    and if shop.friends_cut is some(theirs) { theirs.centimeters() >= shop.shown.centimeters() }
}

fn next_step() -> Text {
  (cut, ordered) = (shop.weights.size, shop.job.ticket.orders.size)
  if hands.chosen is some(:handle(:cut(index))) and hands.drag is none and not replay.play.running {
    can_remove = shop.current.without(index) is not none
    return "You've chosen the red cut. {uses_of_a_cut(can_flip(index), can_remove)}"
  }

  if cut == 1 {
    return "Drag across the slab to cut it. This ticket needs {ordered} portions."
  }

  if cut < ordered {
    return "That's {cut} of {ordered} portions. Drag across one to divide it."
  }

  if replay.evening is not none { return "The apprentice is evening out the weights…" }
  if replay.play.running {
    return "Every weight is right. Now the cuts relax like soap film…"
  }

  if shop.verdict is some(rank) { return comment_on(rank) }
  if shop.current.relaxed is not none {
    return "The dashes are your own cuts, from before they relaxed."
  }

  if shop.current.is_filled() {
    return "Every weight is right. Let go, and the cuts will relax."
  }

  "Now get the weights right. Drag a dark dot to move a junction, or drag a cut to bow it."
}

fn can_flip(cut: Int) -> Bool { shop.current.flipped(cut) is not none }

fn can_flip_any(cuts: [Cut]) -> Bool {
  for index, cut in shop.current.network.cuts {
    if cuts.has(cut) and can_flip(index) { return true }
  }

  false
}

table uses_of_a_cut(is_flippable: Bool, is_removable: Bool) -> Str {
  true  | true  => "Flip it to change the neighbors, or remove it."
  true  | false => "Flip it to change the neighbors."
  false | true  => "Drag it to bow it, or remove it."
  false | false => "Drag it to bow it."
}

fn comment_on(rank: Rank) -> Text {
  (length, record, best) = (shop.shown.centimeters(), shop.job.record, shop.job.best_known)
  match rank {
    :master if length < best => "That's {best - length} cm shorter than the best known length!"
    :master if holds_shorter_than(length) => "A master's cut!"
    :master => "A master's cut! Nobody has found a shorter one for this ticket."
    :record => "You beat the shop's record by {record - length} cm! {suggestion()}"
    :filled if length == record => "That ties the shop's record. {suggestion()}"
    :filled => "That's {length - record} cm over the shop's record. {suggestion()}"
  }
}

// A friend or the player may have beaten the best known length, which stays as it is.
fn holds_shorter_than(length: Centimeters) -> Bool {
  [shop.best_layouts.first(), shop.friends_cut].any(
    held => held is some(it) and it.centimeters() < length
  )
}

fn suggestion() -> Text {
  (pinched, orders) = (film.pinched_cuts(shop.shown), shop.job.ticket.orders)
  if can_flip_any(pinched) {
    "The cut in the red spot wants to vanish, so click it and flip it."
  } else if not pinched.is_empty() {
    "The cut in the red spot has no room to turn, so take a fresh slab and slice another way."
  } else if shop.weights.size == 2 {
    "Try crossing the slab somewhere else."
  } else {
    ways = ways_to_rearrange(can_flip_any(shop.shown.cuts), orders.any(it => it != orders[0]))
    "To go shorter, change the neighbors: {ways}."
  }
}

table ways_to_rearrange(has_flippable_cut: Bool, has_unequal_orders: Bool) -> Str {
  true  | true  => "flip a cut, or drag a name onto another portion"
  true  | false => "flip a cut, or slice another way"
  false | true  => "slice another way, or drag a name onto another portion"
  false | false => "slice another way"
}

pub view Coach() {
  <p class="coach" class.refusal={shop.refusal is not none} role="status">{@advice}</p>
}
