// Filling a ticket, and the replay of the film.
import test_tabs { css, wait }
import ./player {
  aim, choose, coaching, color_on_board, hold_slice, length_shown, open_job, slice, swipe, weights,
}
import ./rules/samples { lopsided, upright }

with test_tabs

test "once the weights are right and the pointer lets go, the cuts relax" {
  set_time_limit(120s)
  tab = open_job("Tea for two")
  hold_slice(tab, upright)
  wait(1s)
  expect length_shown(tab) == "17.89 cm" and coaching(tab).contains("Let go")
  tab.pointer_up()
  always(() => tab.count(css("li.right")) == 2, () => wait(6s))
  expect length_shown(tab) == "17.09 cm"
  expect tab.texts(css(".saving")) == ["Relaxing took 0.80 cm off your 17.89, which is 4.5%."]
}

test "bowing a cut or sliding its end can make the weights right" {
  set_time_limit(120s)
  tab = open_job("Tea for two")
  slice(tab, lopsided)
  if each(true, false) { swipe(tab, -4.0, 3.0, 0.95, 3.0) } else { swipe(tab, -4.0, 9.7, 2.7, 8.3) }
  wait(6s)
  expect length_shown(tab) == "17.09 cm"
}

test "the slider goes back to the player's own cut" {
  tab = open_job("Tea for two")
  slice(tab, upright)
  tab.type("From your cut to the relaxed one", "0")
  wait(1s)
  expect length_shown(tab) == "17.89 cm" and weights(tab) == ["199.3 g", "200.7 g"]
  tab.click("Watch again")
  wait(6s)
  expect length_shown(tab) == "17.09 cm"
}

test "leaving while the cuts relax loses nothing" {
  tab = open_job("Tea for two")
  slice(tab, upright)
  choose(tab, "Moon viewing")
  wait(1s)
  expect length_shown(tab) == "0.00 cm"
  choose(tab, "Tea for two")
  expect length_shown(tab) == "17.09 cm"
}

test "the board draws the relaxed cut, with the player's own in dashes" {
  tab = open_job("Tea for two")
  slice(tab, lopsided)
  swipe(tab, -4.0, 3.0, 0.95, 3.0)
  wait(4s)

  // The player's cut bowed out to x = 0.95, and the relaxed one passes at about x = -0.8, with a
  // band of shading beside it.
  expect color_on_board(tab, 0.75, 0.0) == "#bdd494"
  expect [0.0, 0.1, 0.2].any(y => color_on_board(tab, 0.95, y) != "#bdd494")
}

test "a replay is drawn where the slider is, and a drag carries on from there" {
  tab = open_job("Tea for two")
  slice(tab, lopsided)
  swipe(tab, -4.0, 3.0, 0.95, 3.0)
  tab.type("From your cut to the relaxed one", "0")
  expect color_on_board(tab, -0.8, 0.0) == "#f7c1cd"
  swipe(tab, 0.95, 0.1, -4.0, 0.1)
  expect weights(tab) == ["124.0 g", "276.0 g"]
}

test "with the slider back, the pointer offers to grab the cut that's showing" {
  set_time_limit(120s)
  tab = open_job("Tea for two")
  slice(tab, lopsided)
  swipe(tab, -4.0, 3.0, 0.95, 3.0)
  tab.type("From your cut to the relaxed one", "0")
  aim(tab, -0.8, 1.2)
  expect tab.count(css(".can-grab")) == 0
  aim(tab, 0.95, 0.1)
  expect tab.count(css(".can-grab")) == 1
}
