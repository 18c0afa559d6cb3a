// What the line above the board says once the cuts have relaxed, or a cut is chosen.
import test_tabs { BrowserTab, css, wait }
import ./player {
  click_at, coaching, layouts_saved, length_shown, open_job, slice, store_best_cuts, swipe,
}
import ./rules/samples { level }

with test_tabs

test "the verdict says how far a length is from the record of 40.10" {
  set_time_limit(120s)
  (tilt, length, verdict) = each(
    (0.0, "40.88 cm", "That's 0.78 cm over the shop's record. To go shorter"),
    (6.0, "39.97 cm", "You beat the shop's record by 0.13 cm! To go shorter"),
  )
  tab = open_job("Moon viewing")
  store_best_cuts(tab)
  swipe(tab, -14.0, tilt, 14.0, -tilt)
  swipe(tab, tilt, 12.5, -tilt, -12.5)

  // A click on the junction in the middle chooses the short cut there.
  click_at(tab, 0.0, 0.0)
  tab.click("Flip")
  tab.click("Even out")
  wait(9s)
  expect length_shown(tab) == length and coaching(tab).starts_with(verdict)
}

test "a tie is told to cross elsewhere, and putting it back relaxes and saves nothing more" {
  set_time_limit(120s)
  tab = open_job("Tea for two")
  slice(tab, level)
  wait(6s)
  expect coaching(tab) == "That ties the shop's record. Try crossing the slab somewhere else."
  tab.press(".")
  expect coaching(tab) == "You've chosen the red cut. Drag it to bow it, or remove it."
  tab.click("Fresh slab")
  tab.click("Put back the 20.79 cm layout")
  expect tab.is_visible("These cuts were relaxed already.") and layouts_saved(tab) == ["20.79"]
}

test "the player is told when the film has pinched a cut" {
  tab = open_job("The sumo stable")
  tab.set_reduced_motion(true)
  store_best_cuts(tab)
  swipe(tab, -15.0, -3.0, 15.0, -3.0)
  swipe(tab, 0.0, 12.5, 0.0, -12.5)
  for key in ["h", "e"] { tab.press(key) }
  expect coaching(tab)
    .ends_with("The cut in the red spot wants to vanish, so click it and flip it.")
}

fn evened_out(title: Str, strokes: [(F64, F64, F64, F64)]) -> BrowserTab {
  tab = open_job(title)
  tab.set_reduced_motion(true)
  store_best_cuts(tab)
  for (x1, y1, x2, y2) in strokes { swipe(tab, x1, y1, x2, y2) }
  tab.click("Even out")
  tab
}

fn upright_strokes(places: [F64]) -> List<(F64, F64, F64, F64)> {
  places.map(x => (x, -12.0, x, 12.0))
}

const wedged_strokes = [(-15.0, 7.0, 15.0, 2.0), (9.0, -12.0, -2.0, 12.0), (-15.0, -1.0, 15.0, 2.0)]

test "a red cut that can't be flipped gets other advice" {
  set_time_limit(120s)
  tab = evened_out("The sumo stable", wedged_strokes)
  expect length_shown(tab) == "50.07 cm"
  expect coaching(tab).ends_with(
    "The cut in the red spot has no room to turn, so take a fresh slab and slice another way."
  )
}

test "a red cut that can be flipped keeps that advice" {
  set_time_limit(120s)
  tab = evened_out("Seven lucky gods", [
    (-15.0, -9.0, 15.0, 2.0), (-8.0, -12.0, 9.0, 12.0), (-15.0, 5.0, 15.0, 4.0),
    (-15.0, 8.0, 15.0, -6.0),
  ])
  expect length_shown(tab) == "64.85 cm"
  expect coaching(tab)
    .ends_with("The cut in the red spot wants to vanish, so click it and flip it.")
}

test "with no cut to flip, the advice is to slice again, or to trade orders that differ" {
  set_time_limit(120s)
  tab = evened_out("Three generations", upright_strokes([-5.0, 1.0]))
  expect length_shown(tab) == "30.07 cm"
  expect coaching(tab)
    == "That's 3.35 cm over the shop's record. To go shorter, change the neighbors: "
      + "slice another way, or drag a name onto another portion."
  other = evened_out("Moon viewing", upright_strokes([-5.0, 0.0, 5.0]))
  expect length_shown(other) == "50.96 cm"
  expect coaching(other)
    == "That's 10.86 cm over the shop's record. To go shorter, change the neighbors: "
      + "slice another way."
}

// The claims in coach.stet judge each line.
test "the line offers only what can be done, with any cut chosen or with none" {
  set_time_limit(120s)
  tab = match each(0..3) {
    0 => evened_out("Three generations", upright_strokes([-5.0, 1.0]))
    1 => evened_out("Moon viewing", upright_strokes([-5.0, 0.0, 5.0]))
    else => evened_out("The sumo stable", wedged_strokes)
  }

  expect tab.count(css(".stamp")) == 1
  tab.press(".")
  expect coaching(tab).starts_with("You've chosen the red cut.")
  for _ in 0..6 { tab.press(".") }
}
