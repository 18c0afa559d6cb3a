import json { Json }
import test_tabs { BrowserTab, css, open_blank_tab, role, wait }
import ./player {
  coaching, comparison, copy_link, delete, everything_saved, follow, friends_length,
  halve_first_slab, layouts_saved, length_shown, lengths_to_beat, link_to, open_job, open_page,
  swipe, tag_texts, title_shown, titles_listed, write,
}
import ./rules/apprentice { Marks }
import ./rules/menu
import ./rules/notebook { Notebook }
import ./rules/rail { Rail }
import ./rules/samples {
  best_cuts, best_layout, big_tee_within, level_cut, pair, rail_of_pairs, relaxed, upright_cut,
}

with test_tabs

const picture = css(".friend svg")

test "a friend's cut is only a length to beat, until it's beaten" {
  set_time_limit(120s)
  (sender, tab) = (open_page(browser: "friend"), open_job("Moon viewing"))
  expect not sender.is_visible("Challenge a friend")
  swipe(sender, -15.0, -0.2, 15.0, -0.2)
  follow(tab, copy_link(sender))
  expect title_shown(tab) == "Tea for two" and tag_texts(tab) == ["400.0 g"]
  expect friends_length(tab) == ["Friend's cut 20.79"] and tab.count(picture) == 0
  expect tab.count(css(".met")) == 0 and layouts_saved(tab) == []
  expect not tab.is_visible("Challenge a friend")
  swipe(tab, -4.0, -12.0, -4.0, 12.0)
  tab.click("Even out")
  expect coaching(tab).starts_with("Fill this ticket once by hand.") and comparison(tab) == ""
  tab.click("Fresh slab")
  halve_first_slab(tab)
  wait(6s)
  expect comparison(tab) == "You beat your friend's cut by 3.70 cm!" and tab.count(picture) == 1
}

test "a ticket keeps the shortest friend's cut, which a tie shows and a miss doesn't" {
  set_time_limit(120s)
  tab = open_page()
  for (cut, kept) in [(level_cut(), "20.79"), (upright_cut(), "17.09"), (level_cut(), "17.09")] {
    follow(tab, link_to(pair(0), relaxed(pair(0), cut)))
    expect friends_length(tab) == ["Friend's cut {kept}"]
  }

  tab.reload()
  expect friends_length(tab) == ["Friend's cut 17.09"]
  swipe(tab, -15.0, -0.2, 15.0, -0.2)
  wait(6s)
  expect comparison(tab) == "You missed your friend's cut by 3.70 cm."
  expect tab.count(css(".met")) == 1 and tab.count(picture) == 0
  tab.click("Fresh slab")
  halve_first_slab(tab)
  wait(6s)
  expect comparison(tab) == "You tied your friend's cut." and tab.count(picture) == 1
}

const easy_sumo = Slip {
  title: "Easy sumo",
  slab_number: 4,
  orders: [260, 70, 70, 70, 70],
  margin: 5,
}

data SavedEntry { marks: Marks }
SavedEntry is Json
data SavedRail { entries: Map<Text, SavedEntry> }
SavedRail is Json

// Reading what the page's apprentice found is much quicker than having the test's find it again.
fn stored_marks(tab: BrowserTab) -> Marks {
  json.decode<SavedRail>(tab.stored(:local, "rail") else panic("it's saved")).entries
    .values()[0].marks
}

// Saves these as the layouts of the one ticket of the player's own.
fn store_layouts(tab: BrowserTab, layouts: [Network]) {
  rail = json.decode<Rail>(tab.stored(:local, "rail") else panic("it's saved"))
  var book = Notebook()
  for layout in layouts { book.keep(rail.jobs()[0], layout) }
  tab.store(:local, "notebook", json.encode(book))
}

test "the line doesn't say that nobody has done better, when a friend or the player has" {
  set_time_limit(120s)
  sumo = best_layout(menu.jobs[3])
  (tab, has_friend) = (open_page(), each(true, false))
  tab.set_reduced_motion(true)
  if has_friend { follow(tab, link_to(easy_sumo, sumo)) } else { write(tab, easy_sumo) }
  best_known = stored_marks(tab).best_known.drawn_on(easy_sumo.slab())
  store_layouts(tab, [best_known])
  tab.click("Put back the 42.88 cm layout")
  expect lengths_to_beat(tab)[1] == "42.88" and tab.count(css(".met")) == 3
  if has_friend {
    expect friends_length(tab) == ["Friend's cut 42.04"] and coaching(tab) == "A master's cut!"
  } else {
    expect coaching(tab) == "A master's cut! Nobody has found a shorter one for this ticket."
  }

  store_layouts(tab, [best_known, sumo])
  tab.click("Put back the 42.04 cm layout")
  expect length_shown(tab) == "41.95 cm"
  expect coaching(tab) == "That's 0.93 cm shorter than the best known length!"
  tab.click("Put back the 42.88 cm layout")
  expect coaching(tab) == "A master's cut!"
}

test "a friend's cut that ties doesn't take away that nobody has done better" {
  set_time_limit(120s)
  tab = open_page()
  if each(false, true) {
    follow(tab, link_to(pair(0), relaxed(pair(0), upright_cut())))
  }

  halve_first_slab(tab)
  wait(6s)
  expect coaching(tab) == "A master's cut! Nobody has found a shorter one for this ticket."
}

test "a link has the shortest layout, and not the one on the board" {
  set_time_limit(120s)
  sender = open_page(browser: "friend")
  write(sender, Slip { ..big_tee_within(6), title: "餅 & <b>tea</b> #1?" })
  halve_first_slab(sender)
  sender.click("Fresh slab")
  swipe(sender, -15.0, -0.2, 15.0, -0.2)
  tab = open_page(address: copy_link(sender))
  wait(1s)
  expect title_shown(tab) == "餅 & <b>tea</b> #1?" and friends_length(tab) == ["Friend's cut 17.09"]
  expect lengths_to_beat(tab) == lengths_to_beat(sender)
}

test "a link reaches the same ticket, though its orders were written in another sequence" {
  set_time_limit(120s)
  (sender, tab) = (open_page(browser: "friend"), open_page())
  write(sender, Slip { title: "Uneven", slab_number: 1, orders: [276, 124], margin: 2 })
  write(tab, Slip { title: "Other", slab_number: 1, orders: [124, 276], margin: 2 })
  for player in [sender, tab] { swipe(player, -4.0, -12.0, -4.0, 12.0) }
  follow(tab, copy_link(sender))
  expect titles_listed(tab)[8..] == ["Other"] and friends_length(tab) == ["Friend's cut 16.61"]
  expect tab.count(picture) == 1
}

test "a bad link is refused with the reason, and changes nothing" {
  set_time_limit(120s)
  tab = open_job("Moon viewing")
  tab.press("h")
  before = (tab.screen(), everything_saved(tab))
  layout = relaxed(big_tee_within(6), upright_cut())
  whole = link_to(big_tee_within(6), layout)
  for (link, reason) in [
    ("{whole[..whole.size / 2]}", "can't be read"),
    (link_to(big_tee_within(2), layout), "doesn't fill its ticket"),
    (
      link_to(Slip { ..big_tee_within(6), orders: [240, 210, 30] }, layout),
      "doesn't fill its ticket",
    ),
    (link_to(big_tee_within(11), layout), "The margin is 2 to 10 whole grams."),
  ] {
    follow(tab, link)
    expect tab.has_text(role(:alert), reason)
    tab.click("Back to the board")
    expect (tab.screen(), everything_saved(tab)) == before
  }
}

test "with twelve tickets, a link to a new one is refused, and a link to one of them is taken" {
  set_time_limit(120s)
  tab = open_page()
  tab.store(:local, "rail", json.encode(rail_of_pairs(12)))
  before = everything_saved(tab)
  follow(tab, link_to(big_tee_within(6), upright_cut()))
  expect tab.has_text(role(:alert), "keeps twelve tickets") and everything_saved(tab) == before

  // This beats the best known length, which stays as it was.
  follow(tab, link_to(pair(5), relaxed(pair(5), upright_cut())))
  expect title_shown(tab) == "Pair 5" and friends_length(tab) == ["Friend's cut 17.09"]
  expect lengths_to_beat(tab)[1] == "17.89" and tab.count(role(:alert)) == 0
}

test "a received ticket stays deleted after a reload, and is as new when it's written again" {
  set_time_limit(120s)
  tab = open_page(address: link_to(big_tee_within(6), upright_cut()))
  wait(1s)
  halve_first_slab(tab)
  expect tab.count(css(".met")) == 3 and friends_length(tab) == ["Friend's cut 17.89"]
  delete(tab, "Big tee")
  tab.reload()
  wait(1s)
  expect titles_listed(tab).size == 8
  expect everything_saved(tab).all(text => text?.contains("cuts") == false)
  write(tab, big_tee_within(6))
  expect tag_texts(tab) == ["480.0 g"] and tab.count(css(".met")) == 0
  expect layouts_saved(tab) == [] and friends_length(tab) == []
}

test "a link that's canceled while the apprentice works adds nothing" {
  tab = open_page(address: link_to(big_tee_within(6), upright_cut()))
  tab.click("Cancel")
  wait(1s)
  expect tab.address() == "/" and everything_saved(tab) == []
}

test "stars and unfinished cuts from before there were challenges are still there after one" {
  set_time_limit(120s)
  tab = open_blank_tab()
  ends = `"junctions":[{"on_rim":0.0},{"on_rim":1.2}]`
  cuts = `"cuts":[{"from":0,"to":1,"left":0,"right":1,"bow":0.0}]`
  tab.store(:local, "unfinished", `{"tea":{` + "{ends},{cuts}" + `,"is_named_by_hand":false}}`)
  tab.store(:local, "notebook", best_cuts)
  for sent in [big_tee_within(6), pair(0)] { follow(tab, link_to(sent, upright_cut())) }
  expect tab.texts(css(".stars")).count(stars => stars == "★★★") == 8
  expect title_shown(tab) == "Tea for two" and tag_texts(tab).size == 2
}
