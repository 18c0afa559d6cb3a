// The knife, as the pointer uses it.
import test_tabs { BrowserTab, css }
import ./player {
  aim, coaching, color_on_board, hold_and_move, length_shown, open_job, pixels, slab, slice, swipe,
  tag_texts, weights,
}
import ./rules/samples { lopsided }

with test_tabs

test "a stroke divides the slab, and each portion shows its own order, weight and color" {
  tab = open_job("Tea for two")
  expect tag_texts(tab) == ["400.0 g"]
  slice(tab, lopsided)
  expect tag_texts(tab) == ["Sakura 76.0 g short", "Matcha 76.0 g over"]
  expect weights(tab) == ["124.0 g", "276.0 g"]
  expect color_on_board(tab, -7.0, 2.0) == "#f7c1cd" and color_on_board(tab, 3.0, 0.0) == "#bdd494"
}

test "portions stay plain until there are as many as were ordered" {
  tab = open_job("Three generations")
  swipe(tab, -15.0, 0.0, 15.0, 0.0)
  expect tag_texts(tab) == ["220.4 g", "229.6 g"]
  expect coaching(tab).starts_with("That's 2 of 3 portions.")
  expect color_on_board(tab, 3.0, -4.0) == "#faf4e8"
  swipe(tab, -2.0, 12.0, -2.0, 1.0)
  expect weights(tab) == ["229.6 g", "143.6 g", "76.8 g"]
  expect tab.texts(css("li.right .order")) == ["Yuzu 80 g"]
  expect tab.attribute(css("li.right i"), "style")?.contains("43.6%") == true
  expect tag_texts(tab) == ["Matcha 6.4 g short", "Sakura 9.6 g over", "Yuzu ✓ 76.8 g"]
  expect color_on_board(tab, 3.0, -4.0) == "#f7c1cd"
}

test "the knife won't cut more portions than were ordered, and says why" {
  tab = open_job("Tea for two")
  swipe(tab, -15.0, 12.0, 15.0, 12.0)
  expect coaching(tab).starts_with("That stroke didn't divide anything.")
  slice(tab, lopsided)
  swipe(tab, 6.0, -12.0, 6.0, 12.0)
  expect tag_texts(tab).size == 2 and coaching(tab).starts_with("Every portion is cut already.")
}

// These show only until every portion is cut.
fn plain_weights(tab: BrowserTab) -> List<F64> {
  tag_texts(tab)
    .map(text => text.strip_suffix(" g")?.to_float() else panic("it's a weight"))
    .sorted()
}

test "a stroke right across a portion divides it, though a cut lies against the rim" {
  set_time_limit(120s)
  tab = open_job("The sumo stable")
  is_dragged = each(false, true)
  if is_dragged {
    swipe(tab, -15.0, 3.0, 15.0, 3.0)
    hold_and_move(tab, 0.0, 3.0, 0.0, 3.5)
    for step in 8..=18 { aim(tab, 0.0, F64(step) / 2.0) }
    tab.pointer_up()
  } else {
    swipe(tab, -15.0, 4.0, 15.0, 9.0)
  }

  (large, halves) = if is_dragged { (453.7, [219.2, 234.5]) } else { (491.8, [240.2, 251.6]) }
  expect plain_weights(tab)[1].is_near(large, 0.2)
  for x in -7..=7 {
    swipe(tab, F64(x), -12.0, F64(x), 12.0)
    heaviest = plain_weights(tab).reversed()
    expect heaviest[0] < large - 50.0
    if x == 0 {
      expect heaviest[0].is_near(halves[1], 1.0) and heaviest[1].is_near(halves[0], 1.0)
    }

    tab.press("ctrl+z")
  }
}

test "a stroke over a cut that skims a dent divides one portion or both" {
  set_time_limit(120s)
  tab = open_job("The sumo stable")
  swipe(tab, -15.0, 4.0, 15.0, 9.0)
  expect plain_weights(tab) == [48.2, 491.8]
  swipe(tab, -3.0, -12.0, -3.0, 12.0)
  expect plain_weights(tab) == [48.8, 169.8, 321.4]
  expect coaching(tab).starts_with("That's 3 of 5 portions.")
  tab.click("Undo")
  expect plain_weights(tab) == [48.2, 491.8]
  swipe(tab, 3.0, -12.0, 3.0, 12.0)
  for _ in 0..2 {
    expect plain_weights(tab) == [17.3, 31.6, 178.8, 312.3] and length_shown(tab) == "41.21 cm"
    tab.reload()
  }
}

test "a stroke that has no room is told so, and one that falls short is told to go right across" {
  tab = open_job("The sumo stable")
  swipe(tab, -15.0, 3.0, 15.0, 3.0)
  for (from, to) in [(1.5, 4.5), (-9.3, -9.3)] {
    swipe(tab, -15.0, from, 15.0, to)
    expect coaching(tab)
      == "There's no room for a cut there. Try farther from the rim and the other cuts."
  }

  swipe(tab, 0.0, -12.0, 0.0, -6.0)
  expect coaching(tab) == "That stroke didn't divide anything. Drag right across a portion."
  expect tag_texts(tab).size == 2
}

test "a second finger can't take over a stroke, and an interrupted one cuts nothing" {
  tab = open_job("Tea for two")
  start = pixels(tab, lopsided.from.x, lopsided.from.y)
  end = pixels(tab, lopsided.to.x, lopsided.to.y)
  tab.finger_down(slab, start.0, start.1)
  tab.finger_move(slab, end.0, end.1)
  tab.finger_down(slab, 400.0, 50.0, finger: 2)
  tab.finger_move(slab, 500.0, 90.0, finger: 2)
  tab.finger_up(finger: 2)
  expect weights(tab) == ["124.0 g", "276.0 g"]
  tab.cancel_touch()
  expect tag_texts(tab) == ["400.0 g"]
}
