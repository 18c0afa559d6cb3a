// The weights and lengths of straight cuts here were worked out apart from the page, by clipping a
// polygon of 20,000 sides.
import test_tabs { BrowserTab, becomes_true, css, open_tab, wait }
import ./commands { Command }
import ./geometry/path
import ./geometry/point { Point }
import ./player {
  aim, choose, click_at, coaching, color_on_board, hold_and_move, hold_slice, layouts_saved,
  length_shown, open_job, pixels, press_all, slab, slice, stars, stars_listed, store_best_cuts,
  store_rail, swipe, tag_texts, title_shown, titles_listed, weights,
}
import ./rules/menu
import ./rules/samples { best_layout, level, lopsided, rail_of_pairs, upright }
import ./rules/shaping
import ./toppings { Topping }

with test_tabs

test "each flap of the curtain brings its own ticket and slab" {
  tab = open_tab("/")
  expect tab.texts(css(".order")) == ["Sakura 200 g", "Matcha 200 g"]
  tab.click(css("[role=tab]", showing: "Three generations"))
  expect tab.texts(css(".order")) == ["Sakura 220 g", "Matcha 150 g", "Yuzu 80 g"]
  expect tab.is_visible("Each may be up to 5 g over or under.")
}

test "a stroke divides the slab, and each portion shows its own order, weight and color" {
  tab = open_job("Tea for two")
  expect tag_texts(tab) == ["400.0 g"]
  slice(tab, lopsided)
  expect tag_texts(tab) == ["Sakura 76.0 g short", "Matcha 76.0 g over"]
  expect weights(tab) == ["124.0 g", "276.0 g"]
  expect color_on_board(tab, -7.0, 2.0) == "#f7c1cd" and color_on_board(tab, 3.0, 0.0) == "#bdd494"
}

test "portions stay plain until there are as many as were ordered" {
  tab = open_job("Three generations")
  swipe(tab, -15.0, 0.0, 15.0, 0.0)
  expect tag_texts(tab) == ["220.4 g", "229.6 g"]
  expect coaching(tab).starts_with("That's 2 of 3 portions.")
  expect color_on_board(tab, 3.0, -4.0) == "#faf4e8"
  swipe(tab, -2.0, 12.0, -2.0, 1.0)
  expect weights(tab) == ["229.6 g", "143.6 g", "76.8 g"]
  expect tab.texts(css("li.right .order")) == ["Yuzu 80 g"]
  expect tab.attribute(css("li.right i"), "style")?.contains("43.6%") == true
  expect tag_texts(tab) == ["Matcha 6.4 g short", "Sakura 9.6 g over", "Yuzu ✓ 76.8 g"]
  expect color_on_board(tab, 3.0, -4.0) == "#f7c1cd"
}

test "the knife won't cut more portions than were ordered, and says why" {
  tab = open_job("Tea for two")
  swipe(tab, -15.0, 12.0, 15.0, 12.0)
  expect coaching(tab).starts_with("That stroke didn't divide anything.")
  slice(tab, lopsided)
  swipe(tab, 6.0, -12.0, 6.0, 12.0)
  expect tag_texts(tab).size == 2 and coaching(tab).starts_with("Every portion is cut already.")
}

// These show only until every portion is cut.
fn plain_weights(tab: BrowserTab) -> List<F64> {
  tag_texts(tab)
    .map(text => text.strip_suffix(" g")?.to_float() else panic("it's a weight"))
    .sorted()
}

test "a stroke right across a portion divides it, though a cut lies against the rim" {
  set_time_limit(120s)
  tab = open_job("The sumo stable")
  is_dragged = each(false, true)
  if is_dragged {
    swipe(tab, -15.0, 3.0, 15.0, 3.0)
    hold_and_move(tab, 0.0, 3.0, 0.0, 3.5)
    for step in 8..=18 { aim(tab, 0.0, F64(step) / 2.0) }
    tab.pointer_up()
  } else {
    swipe(tab, -15.0, 4.0, 15.0, 9.0)
  }

  (large, halves) = if is_dragged { (453.7, [219.2, 234.5]) } else { (491.8, [240.2, 251.6]) }
  expect plain_weights(tab)[1].is_near(large, 0.2)
  for x in -7..=7 {
    swipe(tab, F64(x), -12.0, F64(x), 12.0)
    heaviest = plain_weights(tab).reversed()
    expect heaviest[0] < large - 50.0
    if x == 0 {
      expect heaviest[0].is_near(halves[1], 1.0) and heaviest[1].is_near(halves[0], 1.0)
    }

    tab.press("ctrl+z")
  }
}

test "a stroke that has no room is told so, and one that falls short is told to go right across" {
  tab = open_job("The sumo stable")
  swipe(tab, -15.0, 3.0, 15.0, 3.0)
  for (from, to) in [(1.5, 4.5), (-9.3, -9.3)] {
    swipe(tab, -15.0, from, 15.0, to)
    expect coaching(tab)
      == "There's no room for a cut there. Try farther from the rim and the other cuts."
  }

  swipe(tab, 0.0, -12.0, 0.0, -6.0)
  expect coaching(tab) == "That stroke didn't divide anything. Drag right across a portion."
  expect tag_texts(tab).size == 2
}

test "dragging a tag onto another portion trades their orders" {
  tab = open_job("Tea for two")
  slice(tab, lopsided)
  swipe(tab, -7.5, 0.0, 6.0, -2.0)
  expect weights(tab) == ["276.0 g", "124.0 g"]
}

test "each ticket keeps its cuts while another is open" {
  tab = open_job("Tea for two")
  slice(tab, lopsided)
  choose(tab, "Moon viewing")
  expect tag_texts(tab) == ["480.0 g"]
  choose(tab, "Tea for two")
  expect weights(tab) == ["124.0 g", "276.0 g"]
}

test "cuts that don't fill the ticket yet are still there after a reload" {
  tab = open_job("Tea for two")
  slice(tab, lopsided)
  tab.reload()
  expect tag_texts(tab) == ["Sakura 76.0 g short", "Matcha 76.0 g over"]
}

test "a reload keeps each tab on its own open ticket" {
  (first, second) = (open_job("Moon viewing"), open_job("New Year's Eve"))
  for tab in [first, second] { tab.reload() }
  expect title_shown(first) == "Moon viewing" and tag_texts(first) == ["480.0 g"]
  expect title_shown(second) == "New Year's Eve" and tag_texts(second) == ["800.0 g"]
}

type Step = slice | halve | nudge | trade | flip | remove | undo | redo | fresh_slab

fn take_step(tab: BrowserTab, step: Step) {
  match step {
    :slice => {
      tab.press("n")
      slice(tab, lopsided)
    }
    :halve => press_all(tab, "n h")
    :nudge => press_all(tab, ". shift+down")
    :trade => swipe(tab, 0.0, -4.0, 3.0, 4.0)
    :flip => press_all(tab, ". . . f")
    :remove => press_all(tab, ". x")
    :undo => press_all(tab, "ctrl+z")
    :redo => press_all(tab, ". x ctrl+z ctrl+shift+z")
    :fresh_slab => press_all(tab, "n")
  }
}

test "whatever was done last to unfinished cuts, a reload brings them back as they were" {
  set_time_limit(120s)
  tab = open_job("Three generations")
  swipe(tab, -15.0, 0.0, 15.0, 0.0)
  swipe(tab, -2.0, 12.0, -2.0, 1.0)
  before = tag_texts(tab).sorted()
  take_step(tab, each(Step.all))
  left = (tag_texts(tab).sorted(), length_shown(tab))
  expect left.0 != before
  tab.reload()
  expect (tag_texts(tab).sorted(), length_shown(tab)) == left
}

test "a second finger can't take over a stroke, and an interrupted one cuts nothing" {
  tab = open_job("Tea for two")
  start = pixels(tab, lopsided.from.x, lopsided.from.y)
  end = pixels(tab, lopsided.to.x, lopsided.to.y)
  tab.finger_down(slab, start.0, start.1)
  tab.finger_move(slab, end.0, end.1)
  tab.finger_down(slab, 400.0, 50.0, finger: 2)
  tab.finger_move(slab, 500.0, 90.0, finger: 2)
  tab.finger_up(finger: 2)
  expect weights(tab) == ["124.0 g", "276.0 g"]
  tab.cancel_touch()
  expect tag_texts(tab) == ["400.0 g"]
}

test "once the weights are right and the pointer lets go, the cuts relax" {
  set_time_limit(120s)
  tab = open_job("Tea for two")
  hold_slice(tab, upright)
  wait(1s)
  expect length_shown(tab) == "17.89 cm" and coaching(tab).contains("Let go")
  tab.pointer_up()
  always(() => tab.count(css("li.right")) == 2, () => wait(6s))
  expect length_shown(tab) == "17.09 cm"
  expect tab.texts(css(".saving")) == ["Relaxing took 0.80 cm off your 17.89, which is 4.5%."]
}

test "bowing a cut or sliding its end can make the weights right" {
  set_time_limit(120s)
  tab = open_job("Tea for two")
  slice(tab, lopsided)
  if each(true, false) { swipe(tab, -4.0, 3.0, 0.95, 3.0) } else { swipe(tab, -4.0, 9.7, 2.7, 8.3) }
  wait(6s)
  expect length_shown(tab) == "17.09 cm"
}

test "the slider goes back to the player's own cut" {
  tab = open_job("Tea for two")
  slice(tab, upright)
  tab.type("From your cut to the relaxed one", "0")
  wait(1s)
  expect length_shown(tab) == "17.89 cm" and weights(tab) == ["199.3 g", "200.7 g"]
  tab.click("Watch again")
  wait(6s)
  expect length_shown(tab) == "17.09 cm"
}

test "leaving while the cuts relax loses nothing" {
  tab = open_job("Tea for two")
  slice(tab, upright)
  choose(tab, "Moon viewing")
  wait(1s)
  expect length_shown(tab) == "0.00 cm"
  choose(tab, "Tea for two")
  expect length_shown(tab) == "17.09 cm"
}

test "a chosen cut can be removed, and that can be undone and redone" {
  tab = open_job("Tea for two")
  expect tab.is_disabled("Undo") and tab.is_disabled("Fresh slab")
  slice(tab, upright)
  wait(6s)
  tab.click("Remove")
  expect coaching(tab) == "First click a cut on the board to choose it."
  click_at(tab, -0.8, 1.2)
  tab.click("Flip")
  expect coaching(tab).starts_with("That cut can't be flipped.")
  tab.click("Remove")
  expect tag_texts(tab) == ["400.0 g"] and tab.is_disabled("Remove")
  tab.click("Undo")
  expect length_shown(tab) == "17.09 cm"
  tab.press("ctrl+shift+z")
  expect tag_texts(tab) == ["400.0 g"]
}

test "flipping a cut brings a third portion between the two that it parted" {
  tab = open_job("Three generations")
  swipe(tab, -15.0, 0.0, 15.0, 0.0)
  swipe(tab, -2.0, 12.0, -2.0, 1.0)
  expect color_on_board(tab, 0.0, 2.0) == "#bdd494"
  click_at(tab, -2.0, 4.0)
  tab.click("Flip")
  expect color_on_board(tab, 0.0, 2.0) == "#f7c1cd"
  tab.click("Fresh slab")
  expect tag_texts(tab) == ["450.0 g"]
}

test "in the middle of a drag, Undo waits, and Escape puts things back" {
  tab = open_job("Tea for two")
  slice(tab, lopsided)
  hold_and_move(tab, -4.0, 3.0, 0.95, 3.0)
  tab.press("ctrl+z")
  expect tab.count(css("li.right")) == 2
  tab.press("escape")
  tab.pointer_up()
  expect weights(tab) == ["124.0 g", "276.0 g"]
}

test "an arrow key in the middle of a stroke doesn't choose a cut that's then taken back" {
  tab = open_job("Tea for two")
  hold_slice(tab, lopsided)
  tab.press("left")
  aim(tab, -4.0, -11.0)
  expect tag_texts(tab) == ["400.0 g"]
}

test "no key but Escape does anything in the middle of a stroke" {
  set_time_limit(120s)
  tab = open_job("Three generations")
  swipe(tab, -15.0, 0.0, 15.0, 0.0)
  hold_and_move(tab, -2.0, 12.0, -2.0, 1.0)
  before = tab.screen()
  for key in Command.all.map(it => it.keys.replace("mod", "ctrl"))
      + ["left", "right", "up", "down"] {
    tab.press(key)
    expect tab.screen() == before
  }
}

test "a tie earns one star, the best known earns three, and both are kept after a reload" {
  set_time_limit(120s)
  tab = open_job("Tea for two")
  expect stars(tab) == 0
  slice(tab, level)
  wait(6s)
  expect coaching(tab).starts_with("That ties the shop's record.")
  expect tab.texts(css(".stamp b")) == ["Ticket filled"]
  expect tab.texts(css(".goals li"))
    == ["★ Fill the ticket", "☆ Beat the shop's record 20.79", "☆ Reach the best known 17.09"]
  tab.click("Fresh slab")
  slice(tab, upright)
  expect tab.count(css(".stamp")) == 0
  tab.reload()
  expect layouts_saved(tab) == ["17.09", "20.79"]
  expect stars_listed(tab)[..2] == ["★★★", "☆☆☆"]
  tab.click("Put back the 20.79 cm layout")
  wait(1s)
  expect length_shown(tab) == "20.79 cm" and stars(tab) == 3
  expect tab.texts(css(".stamp b")) == ["Ticket filled"]
  expect tab.is_visible("These rate your best so far. The stamp rates the layout on the board.")
}

test "two tabs add to the same notebook" {
  set_time_limit(120s)
  (first, second) = (open_job("Tea for two"), open_job("Tea for two"))
  hold_slice(first, level)
  slice(second, upright)
  first.pointer_up()
  expect layouts_saved(second) == ["17.09", "20.79"]
}

test "two tabs keep the unfinished cuts of different tickets, until one is filled" {
  set_time_limit(120s)
  (first, second) = (open_job("Tea for two"), open_job("Moon viewing"))
  hold_slice(first, lopsided)
  second.press("h")
  first.pointer_up()
  second.reload()
  choose(second, "Tea for two")
  expect weights(second) == ["124.0 g", "276.0 g"]
  swipe(second, -4.0, 3.0, 0.95, 3.0)
  first.reload()
  expect tag_texts(first) == ["400.0 g"] and layouts_saved(first) == ["17.09"]
  choose(first, "Moon viewing")
  expect tag_texts(first).size == 2
}

test "the apprentice evens out the weights, but only of a ticket that's been filled by hand" {
  set_time_limit(120s)
  tab = open_job("Tea for two")
  expect tab.is_disabled("Even out")
  slice(tab, lopsided)
  tab.click("Even out")
  expect coaching(tab).starts_with("Fill this ticket once by hand.")
  swipe(tab, -4.0, 3.0, 0.95, 3.0)
  tab.click("Undo")
  tab.click("Even out")
  expect coaching(tab).starts_with("The apprentice is evening out")
  wait(6s)
  expect length_shown(tab) == "17.09 cm"
  tab.click("Undo")
  expect weights(tab) == ["124.0 g", "276.0 g"]
}

test "a ticket can be filled with the keyboard alone" {
  tab = open_job("Tea for two")
  for key in [".", "h", "h", "."] { tab.press(key) }
  expect tag_texts(tab).size == 2 and tab.has_text(css(".board"), "The cut between")
  tab.press("x")
  expect tag_texts(tab) == ["400.0 g"]
  for key in ["h", "."] { tab.press(key) }
  for _ in 0..20 {
    if tab.count(css("li.right")) < 2 { tab.press("left") }
  }

  wait(6s)
  expect length_shown(tab) == "17.09 cm"
}

test "choosing a cut by its key answers the request to choose one" {
  tab = open_job("Tea for two")
  for key in ["h", "x"] { tab.press(key) }
  expect coaching(tab).starts_with("First click a cut")
  tab.press(".")
  expect coaching(tab).starts_with("You've chosen the red cut.")
}

test "each key that works takes a refusal away" {
  set_time_limit(120s)
  tab = open_job("Moon viewing")
  tab.press("h")
  for key in ["h", "ctrl+z", "ctrl+shift+z", "escape", ".", ",", "left", "n"] {
    for first in ["escape", "f"] { tab.press(first) }
    expect tab.count(css(".refusal")) == 1
    tab.press(key)
    expect tab.count(css(".refusal")) == 0
  }
}

test "a held arrow key is a drag, which is dropped if the board loses the focus" {
  tab = open_job("Tea for two")
  slice(tab, lopsided)
  tab.press(".")
  tab.key_down("left")

  // A bow of 0.2 cm on a cut of 19.2 cm moves two thirds of their product, which weighs 2.9 g.
  expect weights(tab) == ["121.1 g", "278.9 g"]
  tab.focus("Fresh slab")
  tab.key_up("left")
  expect weights(tab) == ["124.0 g", "276.0 g"]
}

test "beating the record leads on to the next ticket, and the help leaves the board alone" {
  tab = open_job("Tea for two")
  expect not tab.is_visible("Next ticket")
  slice(tab, upright)
  wait(4s)
  tab.click("How to play")
  tab.press("n")
  tab.click("Back to the board")
  tab.click("Next ticket")
  expect tag_texts(tab) == ["450.0 g"]
}

test "the largest ticket is evened out and relaxed, and fits a phone" {
  set_time_limit(120s)
  tab = open_job("New Year's Eve")
  store_best_cuts(tab)
  for _ in 0..7 { tab.press("h") }
  tab.click("Even out")
  expect becomes_true(20s, () => tab.count(css(".stamp")) == 1)
  expect tab.count(css("li.right")) == 8
  tab.resize(360, 740)
  expect not tab.overflows_horizontally(css("html"))
}

test "on a phone, every handle of the largest ticket is drawn over the tags" {
  set_time_limit(120s)
  tab = open_job("New Year's Eve")
  tab.resize(390, 844)
  store_best_cuts(tab)
  tab.click("Put back the 63.92 cm layout")
  wait(1s)
  expect tab.count(css(".tag ~ #overlay")) == 1 and tab.count(css("#overlay ~ *")) == 0
  layout = best_layout(menu.jobs[7])
  for handle in shaping.handles(layout) {
    (across, down) = pixels(tab, handle.position(layout).x, handle.position(layout).y)
    color = tab.color_at(css("#overlay"), across, down)
    expect color.a == 255 and color.r == if handle is :junction(_) { 0x24 } else { 0xff }
  }
}

test "all twenty flaps are in sight above the board, and large enough for a finger" {
  set_time_limit(120s)
  tab = open_job("Tea for two")
  for (width, own) in [(1060, 4), (1280, 12), (390, 12)] {
    store_rail(tab, rail_of_pairs(own))
    tab.resize(width, 844)
    (flaps, board) = (tab.bounding_boxes(css("[role=tab]")), tab.bounding_box(slab))
    expect flaps.size == 8 + own and not tab.overflows_horizontally(css("html"))
    expect flaps.all(it => it.width >= 44.0 and it.height >= 44.0 and it.y + it.height < board.y)
    expect board.y + board.height <= 844.0
    expect not tab.bounding_box("New ticket").overlaps(tab.bounding_box(css("main")))
  }

  for at, title in titles_listed(tab) {
    tab.click(css("[role=tab]:nth-child({at + 1})"))
    expect title_shown(tab) == title
  }
}

test "the whole board fits each screen, whichever way it's held" {
  set_time_limit(120s)
  tab = open_tab("/")
  for (short, long) in [(360, 740), (320, 568), (390, 844), (600, 800), (768, 1024), (480, 1400)] {
    for (width, height) in [(short, long), (long, short)] {
      tab.resize(width, height)
      box = tab.bounding_box(slab)
      expect box.height <= F64(height) and not tab.overflows_horizontally(css("html"))
      expect box.width > F64(short) / 2.0 and (box.width / box.height).is_near(31.0 / 26.0, 0.001)
    }
  }
}

test "a notebook that can't be read doesn't stop the game" {
  tab = open_job("Tea for two")
  tab.store(:local, "notebook", `{"pages": 3}`)
  tab.reload()
  slice(tab, upright)
  expect layouts_saved(tab) == ["17.09"]
}

test "random clicks and keys break nothing" {
  set_time_limit(120s)
  tab = open_job("Moon viewing")
  store_best_cuts(tab)
  for _ in 0..3 { tab.press("h") }
  tab.run_random_steps(60)
}

test "the sound stays off after a reload" {
  tab = open_tab("/")
  tab.click("Mute")
  tab.reload()
  expect tab.is_visible("Unmute")
}

test "the board draws the relaxed cut, with the player's own in dashes" {
  tab = open_job("Tea for two")
  slice(tab, lopsided)
  swipe(tab, -4.0, 3.0, 0.95, 3.0)
  wait(4s)

  // The player's cut bowed out to x = 0.95, and the relaxed one passes at about x = -0.8, with a
  // band of shading beside it.
  expect color_on_board(tab, 0.75, 0.0) == "#bdd494"
  expect [0.0, 0.1, 0.2].any(y => color_on_board(tab, 0.95, y) != "#bdd494")
}

test "a replay is drawn where the slider is, and a drag carries on from there" {
  tab = open_job("Tea for two")
  slice(tab, lopsided)
  swipe(tab, -4.0, 3.0, 0.95, 3.0)
  tab.type("From your cut to the relaxed one", "0")
  expect color_on_board(tab, -0.8, 0.0) == "#f7c1cd"
  swipe(tab, 0.95, 0.1, -4.0, 0.1)
  expect weights(tab) == ["124.0 g", "276.0 g"]
}

test "with the slider back, the pointer offers to grab the cut that's showing" {
  set_time_limit(120s)
  tab = open_job("Tea for two")
  slice(tab, lopsided)
  swipe(tab, -4.0, 3.0, 0.95, 3.0)
  tab.type("From your cut to the relaxed one", "0")
  aim(tab, -0.8, 1.2)
  expect tab.count(css(".can-grab")) == 0
  aim(tab, 0.95, 0.1)
  expect tab.count(css(".can-grab")) == 1
}

fn thumbnail_outline(tab: BrowserTab, color: Str) -> List<Point> {
  corners = tab.attribute(css("polygon[fill='{color}']"), "points") else panic("it has corners")
  corners.words().list().filter_map(corner => {
    (x, y) = corner.cut(',')
    some(Point(try x.to_float(), -(try y?.to_float())))
  })
}

test "each tag lies on its own portion, and a thumbnail has the board's colors" {
  tab = open_job("Blossom picnic")
  store_best_cuts(tab)
  tab.click("Put back the 39.20 cm layout")
  wait(1s)
  canvas = tab.bounding_box(slab)
  for at, box in tab.bounding_boxes(css(".tag")) {
    topping = Topping.all.first_where(it => tag_texts(tab)[at].starts_with(it.label))
      else panic("a tag names a topping")
    x = ((box.x + box.width / 2.0 - canvas.x) / canvas.width - 0.5) * 31.0
    y = (0.5 - (box.y + box.height / 2.0 - canvas.y) / canvas.height) * 26.0
    expect color_on_board(tab, x, y) == "{topping.color}"
    expect path.encloses(thumbnail_outline(tab, "{topping.color}"), Point(x, y))
  }
}

test "the verdict says how far a length is from the record of 40.10" {
  set_time_limit(120s)
  (tilt, length, verdict) = each(
    (0.0, "40.88 cm", "That's 0.78 cm over the shop's record. To go shorter"),
    (6.0, "39.97 cm", "You beat the shop's record by 0.13 cm! To go shorter"),
  )
  tab = open_job("Moon viewing")
  store_best_cuts(tab)
  swipe(tab, -14.0, tilt, 14.0, -tilt)
  swipe(tab, tilt, 12.5, -tilt, -12.5)

  // A click on the junction in the middle chooses the short cut there.
  click_at(tab, 0.0, 0.0)
  tab.click("Flip")
  tab.click("Even out")
  wait(9s)
  expect length_shown(tab) == length and coaching(tab).starts_with(verdict)
}

test "the player is told when the film has pinched a cut" {
  tab = open_job("The sumo stable")
  tab.set_reduced_motion(true)
  store_best_cuts(tab)
  swipe(tab, -15.0, -3.0, 15.0, -3.0)
  swipe(tab, 0.0, 12.5, 0.0, -12.5)
  for key in ["h", "e"] { tab.press(key) }
  expect coaching(tab)
    .ends_with("The cut in the red spot wants to vanish, so click it and flip it.")
}

fn evened_out(title: Str, strokes: [(F64, F64, F64, F64)]) -> BrowserTab {
  tab = open_job(title)
  tab.set_reduced_motion(true)
  store_best_cuts(tab)
  for (x1, y1, x2, y2) in strokes { swipe(tab, x1, y1, x2, y2) }
  tab.click("Even out")
  tab
}

const wedged_strokes = [(-15.0, 7.0, 15.0, 2.0), (9.0, -12.0, -2.0, 12.0), (-15.0, -1.0, 15.0, 2.0)]

test "a red cut that can't be flipped gets other advice" {
  set_time_limit(120s)
  tab = evened_out("The sumo stable", wedged_strokes)
  expect length_shown(tab) == "50.07 cm"
  expect coaching(tab).ends_with(
    "The cut in the red spot has no room to turn, so take a fresh slab and slice another way."
  )
}

test "a red cut that can be flipped keeps that advice" {
  set_time_limit(120s)
  tab = evened_out("Seven lucky gods", [
    (-15.0, -9.0, 15.0, 2.0), (-8.0, -12.0, 9.0, 12.0), (-15.0, 5.0, 15.0, 4.0),
    (-15.0, 8.0, 15.0, -6.0),
  ])
  expect length_shown(tab) == "64.85 cm"
  expect coaching(tab)
    .ends_with("The cut in the red spot wants to vanish, so click it and flip it.")
}

// The claims in coach.stet judge each line.
test "the line offers only what can be done, with any cut chosen or with none" {
  set_time_limit(120s)
  tab = match each(0..3) {
    0 => evened_out("Three generations", [(-5.0, -12.0, -5.0, 12.0), (1.0, -12.0, 1.0, 12.0)])
    1 => evened_out("Moon viewing", [
      (-5.0, -12.0, -5.0, 12.0), (0.0, -12.0, 0.0, 12.0), (5.0, -12.0, 5.0, 12.0),
    ])
    else => evened_out("The sumo stable", wedged_strokes)
  }

  expect tab.count(css(".stamp")) == 1
  tab.press(".")
  expect coaching(tab).starts_with("You've chosen the red cut.")
  for _ in 0..6 { tab.press(".") }
}

test "a saved layout that doesn't fill its ticket earns no stars, however short it is" {
  tab = open_job("Tea for two")
  ends = `"junctions": [{"on_rim": 0.0}, {"on_rim": 1.2}]`
  cuts = `"cuts": [{"from": 0, "to": 1, "left": 0, "right": 1}]`
  tab.store(:local, "notebook", `{"pages": {"tea": [{` + "{ends}, {cuts}" + `}]}}`)
  expect stars_listed(tab)[0] == "☆☆☆" and tab.count(css(".layouts button")) == 0
  store_best_cuts(tab)
  expect stars_listed(tab).count(it => it == "★★★") == 8
}
