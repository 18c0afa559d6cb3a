// How the page fits screens of each size.
import test_tabs { becomes_true, css, open_tab, wait }
import ./player { open_job, pixels, slab, store_best_cuts, store_rail, title_shown, titles_listed }
import ./rules/menu
import ./rules/samples { best_layout, rail_of_pairs }
import ./rules/shaping

with test_tabs

test "the largest ticket is evened out and relaxed, and fits a phone" {
  set_time_limit(120s)
  tab = open_job("New Year's Eve")
  store_best_cuts(tab)
  for _ in 0..7 { tab.press("h") }
  tab.click("Even out")
  expect becomes_true(20s, () => tab.count(css(".stamp")) == 1)
  expect tab.count(css("li.right")) == 8
  tab.resize(360, 740)
  expect not tab.overflows_horizontally(css("html"))
}

test "on a phone, every handle of the largest ticket is drawn over the tags" {
  set_time_limit(120s)
  tab = open_job("New Year's Eve")
  tab.resize(390, 844)
  store_best_cuts(tab)
  tab.click("Put back the 63.92 cm layout")
  wait(1s)
  expect tab.count(css(".tag ~ #overlay")) == 1 and tab.count(css("#overlay ~ *")) == 0
  layout = best_layout(menu.jobs[7])
  for handle in shaping.handles(layout) {
    (across, down) = pixels(tab, handle.position(layout).x, handle.position(layout).y)
    color = tab.color_at(css("#overlay"), across, down)
    expect color.a == 255 and color.r == if handle is :junction(_) { 0x24 } else { 0xff }
  }
}

test "all twenty flaps are in sight above the board, and large enough for a finger" {
  set_time_limit(120s)
  tab = open_job("Tea for two")
  for (width, own) in [(1060, 4), (1280, 12), (390, 12)] {
    store_rail(tab, rail_of_pairs(own))
    tab.resize(width, 844)
    (flaps, board) = (tab.bounding_boxes(css("[role=tab]")), tab.bounding_box(slab))
    expect flaps.size == 8 + own and not tab.overflows_horizontally(css("html"))
    expect flaps.all(it => it.width >= 44.0 and it.height >= 44.0 and it.y + it.height < board.y)
    expect board.y + board.height <= 844.0
    expect not tab.bounding_box("New ticket").overlaps(tab.bounding_box(css("main")))
  }

  for at, title in titles_listed(tab) {
    tab.click(css("[role=tab]:nth-child({at + 1})"))
    expect title_shown(tab) == title
  }
}

test "the whole board fits each screen, whichever way it's held" {
  set_time_limit(120s)
  tab = open_tab("/")
  for (short, long) in [(360, 740), (320, 568), (390, 844), (600, 800), (768, 1024), (480, 1400)] {
    for (width, height) in [(short, long), (long, short)] {
      tab.resize(width, height)
      box = tab.bounding_box(slab)
      expect box.height <= F64(height) and not tab.overflows_horizontally(css("html"))
      expect box.width > F64(short) / 2.0 and (box.width / box.height).is_near(31.0 / 26.0, 0.001)
    }
  }
}
