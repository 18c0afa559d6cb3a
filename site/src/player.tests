// Steps for page tests. Places on the board are in centimeters from its middle, with y pointing up.
// The weights and lengths that page tests expect of straight cuts were worked out apart from the
// page, by clipping a polygon of 20,000 sides.
import json
import test_tabs { BrowserTab, TestColor, css, open_tab, wait }
import ./rules/challenge
import ./rules/chords { Stroke }
import ./rules/network { Network }
import ./rules/rail { Rail }
import ./rules/samples { best_cuts }
import ./rules/slip { Slip }

pub const slab = css("#mochi")

pub fn open_page(address: Str = "/", browser: Str = "tab") -> BrowserTab {
  tab = open_tab(address, browser: browser)
  tab.set_frame_rate(4)
  tab
}

pub fn open_job(title: Str) -> BrowserTab {
  tab = open_page()
  choose(tab, title)
  tab
}

pub fn choose(tab: BrowserTab, title: Str) { tab.click(css("[role=tab]", showing: title)) }

pub fn pixels(tab: BrowserTab, x: F64, y: F64) -> (F64, F64) {
  box = tab.bounding_box(slab)
  (box.width * (0.5 + x / 31.0), box.height * (0.5 - y / 26.0))
}

pub fn aim(tab: BrowserTab, x: F64, y: F64) {
  (across, down) = pixels(tab, x, y)
  tab.point_at(slab, across, down)
}

pub fn hold_and_move(tab: BrowserTab, x1: F64, y1: F64, x2: F64, y2: F64) {
  aim(tab, x1, y1)
  tab.pointer_down()
  aim(tab, x2, y2)
}

pub fn swipe(tab: BrowserTab, x1: F64, y1: F64, x2: F64, y2: F64) {
  hold_and_move(tab, x1, y1, x2, y2)
  tab.pointer_up()
}

// This makes a stroke, and doesn't let go.
pub fn hold_slice(tab: BrowserTab, made: Stroke) {
  hold_and_move(tab, made.from.x, made.from.y, made.to.x, made.to.y)
}

pub fn slice(tab: BrowserTab, made: Stroke) {
  hold_slice(tab, made)
  tab.pointer_up()
}

pub fn click_at(tab: BrowserTab, x: F64, y: F64) { swipe(tab, x, y, x, y) }

pub fn press_all(tab: BrowserTab, keys: Str) {
  for key in keys.words() { tab.press(key) }
}

pub fn color_on_board(tab: BrowserTab, x: F64, y: F64) -> Text {
  (across, down) = pixels(tab, x, y)
  color = tab.color_at(slab, across, down)
  "#{color.r.hex(2)}{color.g.hex(2)}{color.b.hex(2)}"
}

pub fn tag_texts(tab: BrowserTab) -> List<Text> { tab.texts(css(".tag")) }
pub fn coaching(tab: BrowserTab) -> Text { tab.texts(css(".coach"))[0] }
pub fn title_shown(tab: BrowserTab) -> Text { tab.texts(css(".ticket h2"))[0] }
pub fn titles_listed(tab: BrowserTab) -> List<Text> { tab.texts(css("[role=tab] .sr-only")) }
pub fn stars_listed(tab: BrowserTab) -> List<Text> { tab.texts(css(".stars")) }
pub fn stars(tab: BrowserTab) -> Int { tab.count(css(".met")) }
pub fn weights(tab: BrowserTab) -> List<Text> { tab.texts(css(".weight")) }
pub fn lengths_to_beat(tab: BrowserTab) -> List<Text> { tab.texts(css(".goals b")) }
pub fn layouts_saved(tab: BrowserTab) -> List<Text> { tab.texts(css(".layouts button")) }
pub fn set_aside(tab: BrowserTab) -> List<Text> { tab.texts(css(".set-aside button")) }
pub fn length_shown(tab: BrowserTab) -> Text { tab.texts(css(".length"))[0] }
pub fn friends_length(tab: BrowserTab) -> List<Text> { tab.texts(css(".rival")) }
pub fn comparison(tab: BrowserTab) -> Text { tab.texts(css(".versus")).join("") }

pub fn everything_saved(tab: BrowserTab) -> List<Text?> {
  tab.stored_keys(:local).map(key => tab.stored(:local, key))
}

pub fn stored_rail(tab: BrowserTab) -> Rail {
  json.decode<Rail>(tab.stored(:local, "rail") else panic("it's saved"))
}

pub fn store_rail(tab: BrowserTab, hung: Rail, is_heard: Bool = true) {
  tab.store(:local, "rail", json.encode(hung), is_heard: is_heard)
}

// This gives each of the shop's tickets three stars, which also unlocks Even out.
pub fn store_best_cuts(tab: BrowserTab) { tab.store(:local, "notebook", best_cuts) }

pub fn fill_in(tab: BrowserTab, written: Slip) {
  tab.click("New ticket")
  tab.type("Title", written.title)
  for at, order in written.orders {
    if at >= 2 { tab.click("Add an order") }
    tab.type("Order {at + 1}", "{order}")
  }

  tab.type("Margin", "{written.margin}")
  tab.click("Slab {written.slab_number}")
}

pub fn write(tab: BrowserTab, written: Slip) {
  fill_in(tab, written)
  tab.click("Write the ticket")
  wait(1s)
}

pub fn start_edit(tab: BrowserTab, label: Str, typed: Str) {
  tab.click("Edit this ticket")
  tab.type(label, typed)
  tab.click("Save")
}

pub fn set_margin(tab: BrowserTab, margin: Int) {
  start_edit(tab, "Margin", "{margin}")
  wait(6s)
  expect has_margin(tab, margin) and not tab.is_visible("Save")
}

pub fn has_margin(tab: BrowserTab, margin: Int) -> Bool {
  tab.is_visible("Each may be up to {margin} g over or under.")
}

pub fn delete(tab: BrowserTab, title: Str) {
  choose(tab, title)
  tab.click("Delete this ticket")
  tab.click("Delete")
}

pub fn copy_link(tab: BrowserTab) -> Text {
  tab.click("Challenge a friend")
  tab.click("Copy the link")
  link = tab.value("Link")
  expect link.starts_with("http") and tab.copied() == link
  tab.click("Done")
  "/#{link.cut('#').1 else panic("it has a fragment")}"
}

pub fn link_to(sent: Slip, layout: Network) -> Text { "/#{challenge.fragment_for(sent, layout)}" }

pub fn follow(tab: BrowserTab, link: Str) {
  tab.visit(link)
  wait(1s)
}
