// Playing by the keyboard, and keys in the middle of a drag.
import test_tabs { css, wait }
import ./commands { Command }
import ./player {
  aim, coaching, hold_and_move, hold_slice, length_shown, open_job, open_page, press_all, slice,
  stars, swipe, tag_texts, weights,
}
import ./rules/samples { lopsided }

with test_tabs

test "in the middle of a drag, Undo waits, and Escape puts things back" {
  tab = open_job("Tea for two")
  slice(tab, lopsided)
  hold_and_move(tab, -4.0, 3.0, 0.95, 3.0)
  tab.press("ctrl+z")
  expect tab.count(css("li.right")) == 2
  tab.press("escape")
  tab.pointer_up()
  expect weights(tab) == ["124.0 g", "276.0 g"]
}

test "an arrow key in the middle of a stroke doesn't choose a cut that's then taken back" {
  tab = open_job("Tea for two")
  hold_slice(tab, lopsided)
  tab.press("left")
  aim(tab, -4.0, -11.0)
  expect tag_texts(tab) == ["400.0 g"]
}

test "no key but Escape does anything in the middle of a stroke" {
  set_time_limit(120s)
  tab = open_job("Three generations")
  swipe(tab, -15.0, 0.0, 15.0, 0.0)
  hold_and_move(tab, -2.0, 12.0, -2.0, 1.0)
  before = tab.screen()
  for key in Command.all.map(it => it.keys.replace("mod", "ctrl"))
      + ["left", "right", "up", "down"] {
    tab.press(key)
    expect tab.screen() == before
  }
}

test "the README's first ticket goes as it says" {
  tab = open_page()
  tab.press("h")
  expect weights(tab) == ["190.4 g", "209.6 g"]
  press_all(tab, ". left left")
  wait(6s)
  expect length_shown(tab) == "17.09 cm" and tab.has_text(css(".saving"), "off your 17.47,")
  expect stars(tab) == 3
}

test "a ticket can be filled with the keyboard alone" {
  tab = open_job("Tea for two")
  for key in [".", "h", "h", "."] { tab.press(key) }
  expect tag_texts(tab).size == 2 and tab.has_text(css(".board"), "The cut between")
  tab.press("x")
  expect tag_texts(tab) == ["400.0 g"]
  for key in ["h", "."] { tab.press(key) }
  for _ in 0..20 {
    if tab.count(css("li.right")) < 2 { tab.press("left") }
  }

  wait(6s)
  expect length_shown(tab) == "17.09 cm"
}

test "the period key goes round the cuts, the junctions and the names, and says what each is" {
  set_time_limit(120s)
  tab = open_job("Three generations")
  swipe(tab, -15.0, 0.0, 15.0, 0.0)
  swipe(tab, -2.0, 12.0, -2.0, 1.0)
  var spoken = List<Text>()
  for _ in 0..11 {
    tab.press(".")
    spoken += tab.texts(css(".board [aria-live]"))
    if spoken.size == 1 {
      expect coaching(tab)
        == "You've chosen the red cut. Flip it to change the neighbors, or remove it."
    }
  }

  expect spoken[0] == "The cut between Yuzu and Sakura"
  expect spoken[3] == "An end of the cut between Yuzu and Sakura"
  expect spoken[6] == "The junction of Sakura, Matcha, Yuzu"
  expect spoken[7] == "The name of Matcha"
  expect spoken[10] == spoken[0]
}

test "choosing a cut by its key answers the request to choose one" {
  tab = open_job("Tea for two")
  for key in ["h", "x"] { tab.press(key) }
  expect coaching(tab).starts_with("First click a cut")
  tab.press(".")
  expect coaching(tab).starts_with("You've chosen the red cut.")
}

test "each key that works takes a refusal away" {
  set_time_limit(120s)
  tab = open_job("Moon viewing")
  tab.press("h")
  for key in ["h", "ctrl+z", "ctrl+shift+z", "escape", ".", ",", "left", "n"] {
    for first in ["escape", "f"] { tab.press(first) }
    expect tab.count(css(".refusal")) == 1
    tab.press(key)
    expect tab.count(css(".refusal")) == 0
  }
}

test "a held arrow key is a drag, which is dropped if the board loses the focus" {
  tab = open_job("Tea for two")
  slice(tab, lopsided)
  tab.press(".")
  tab.key_down("left")

  // A bow of 0.2 cm on a cut of 19.2 cm moves two thirds of their product, which weighs 2.9 g.
  expect weights(tab) == ["121.1 g", "278.9 g"]
  tab.focus("Fresh slab")
  tab.key_up("left")
  expect weights(tab) == ["124.0 g", "276.0 g"]
}
