// Going between tickets, the tools, and the page as a whole.
import test_tabs { BrowserTab, css, open_tab, wait }
import ./geometry/path
import ./geometry/point { Point }
import ./player {
  choose, click_at, coaching, color_on_board, length_shown, open_job, slab, slice, store_best_cuts,
  swipe, tag_texts, title_shown, weights, write,
}
import ./rules/samples { big_tee_within, lopsided, upright }
import ./toppings { Topping }

with test_tabs

test "each flap of the curtain brings its own ticket and slab" {
  tab = open_tab("/")
  expect tab.texts(css(".order")) == ["Sakura 200 g", "Matcha 200 g"]
  tab.click(css("[role=tab]", showing: "Three generations"))
  expect tab.texts(css(".order")) == ["Sakura 220 g", "Matcha 150 g", "Yuzu 80 g"]
  expect tab.is_visible("Each may be up to 5 g over or under.")
}

test "each ticket keeps its cuts while another is open" {
  tab = open_job("Tea for two")
  slice(tab, lopsided)
  choose(tab, "Moon viewing")
  expect tag_texts(tab) == ["480.0 g"]
  choose(tab, "Tea for two")
  expect weights(tab) == ["124.0 g", "276.0 g"]
}

test "beating the record leads on to the next ticket, and the help leaves the board alone" {
  tab = open_job("Tea for two")
  expect not tab.is_visible("Next ticket")
  slice(tab, upright)
  wait(4s)
  tab.click("How to play")
  tab.press("n")
  tab.click("Back to the board")
  tab.click("Next ticket")
  expect tag_texts(tab) == ["450.0 g"]
}

test "the shop's last ticket leads on only once there's a written one" {
  set_time_limit(120s)
  tab = open_job("New Year's Eve")
  store_best_cuts(tab)
  tab.click("Put back the 63.92 cm layout")
  wait(6s)
  expect tab.count(css(".stamp")) == 1 and not tab.is_visible("Next ticket")
  write(tab, big_tee_within(2))
  choose(tab, "New Year's Eve")
  tab.click("Next ticket")
  expect title_shown(tab) == "Big tee"
}

test "dragging a tag onto another portion trades their orders" {
  tab = open_job("Tea for two")
  slice(tab, lopsided)
  swipe(tab, -7.5, 0.0, 6.0, -2.0)
  expect weights(tab) == ["276.0 g", "124.0 g"]
}

test "a chosen cut can be removed, and that can be undone and redone" {
  tab = open_job("Tea for two")
  expect tab.is_disabled("Undo") and tab.is_disabled("Fresh slab")
  slice(tab, upright)
  wait(6s)
  tab.click("Remove")
  expect coaching(tab) == "First click a cut on the board to choose it."
  click_at(tab, -0.8, 1.2)
  tab.click("Flip")
  expect coaching(tab).starts_with("That cut can't be flipped.")
  tab.click("Remove")
  expect tag_texts(tab) == ["400.0 g"] and tab.is_disabled("Remove")
  tab.click("Undo")
  expect length_shown(tab) == "17.09 cm"
  tab.press("ctrl+shift+z")
  expect tag_texts(tab) == ["400.0 g"]
}

test "flipping a cut brings a third portion between the two that it parted" {
  tab = open_job("Three generations")
  swipe(tab, -15.0, 0.0, 15.0, 0.0)
  swipe(tab, -2.0, 12.0, -2.0, 1.0)
  expect color_on_board(tab, 0.0, 2.0) == "#bdd494"
  click_at(tab, -2.0, 4.0)
  tab.click("Flip")
  expect color_on_board(tab, 0.0, 2.0) == "#f7c1cd"
  tab.click("Fresh slab")
  expect tag_texts(tab) == ["450.0 g"]
}

test "the apprentice evens out the weights, but only of a ticket that's been filled by hand" {
  set_time_limit(120s)
  tab = open_job("Tea for two")
  expect tab.is_disabled("Even out")
  slice(tab, lopsided)
  tab.click("Even out")
  expect coaching(tab).starts_with("Fill this ticket once by hand.")
  swipe(tab, -4.0, 3.0, 0.95, 3.0)
  tab.click("Undo")
  tab.click("Even out")
  expect coaching(tab).starts_with("The apprentice is evening out")
  wait(6s)
  expect length_shown(tab) == "17.09 cm"
  tab.click("Undo")
  expect weights(tab) == ["124.0 g", "276.0 g"]
}

fn thumbnail_outline(tab: BrowserTab, color: Str) -> List<Point> {
  corners = tab.attribute(css("polygon[fill='{color}']"), "points") else panic("it has corners")
  corners.words().list().filter_map(corner => {
    (x, y) = corner.cut(',')
    some(Point(try x.to_float(), -(try y?.to_float())))
  })
}

test "each tag lies on its own portion, and a thumbnail has the board's colors" {
  tab = open_job("Blossom picnic")
  store_best_cuts(tab)
  tab.click("Put back the 39.20 cm layout")
  wait(1s)
  canvas = tab.bounding_box(slab)
  for at, box in tab.bounding_boxes(css(".tag")) {
    topping = Topping.all.first_where(it => tag_texts(tab)[at].starts_with(it.label))
      else panic("a tag names a topping")
    x = ((box.x + box.width / 2.0 - canvas.x) / canvas.width - 0.5) * 31.0
    y = (0.5 - (box.y + box.height / 2.0 - canvas.y) / canvas.height) * 26.0
    expect color_on_board(tab, x, y) == "{topping.color}"
    expect path.encloses(thumbnail_outline(tab, "{topping.color}"), Point(x, y))
  }
}

test "random clicks and keys break nothing" {
  set_time_limit(120s)
  tab = open_job("Moon viewing")
  store_best_cuts(tab)
  for _ in 0..3 { tab.press("h") }
  tab.run_random_steps(60)
}
