import json { Json }
import test_tabs { BrowserTab, css, open_blank_tab, role, wait }
import ./player {
  coaching, comparison, copy_link, delete, everything_saved, follow, friends_length, layouts_saved,
  length_shown, lengths_to_beat, link_to, open_job, open_page, slice, stars, stars_listed,
  store_best_cuts, store_rail, stored_rail, tag_texts, title_shown, titles_listed, write,
}
import ./rules/apprentice { Marks }
import ./rules/menu
import ./rules/notebook { Notebook }
import ./rules/samples {
  best_layout, big_tee_within, level, level_cut, lopsided, pair, rail_of_pairs, relaxed, upright,
  upright_cut,
}

with test_tabs

const picture = css(".friend svg")

test "a friend's cut is only a length to beat, until it's beaten" {
  set_time_limit(120s)
  (sender, tab) = (open_page(browser: "friend"), open_job("Moon viewing"))
  expect not sender.is_visible("Challenge a friend")
  slice(sender, level)
  follow(tab, copy_link(sender))
  expect title_shown(tab) == "Tea for two" and tag_texts(tab) == ["400.0 g"]
  expect friends_length(tab) == ["Friend's cut 20.79"] and tab.count(picture) == 0
  expect stars(tab) == 0 and layouts_saved(tab) == []
  expect not tab.is_visible("Challenge a friend")
  slice(tab, lopsided)
  tab.click("Even out")
  expect coaching(tab).starts_with("Fill this ticket once by hand.") and comparison(tab) == ""
  tab.click("Fresh slab")
  slice(tab, upright)
  wait(6s)
  expect comparison(tab) == "You beat your friend's cut by 3.70 cm!" and tab.count(picture) == 1
}

test "a ticket lists the shortest friend's cut, which a tie shows and a miss doesn't" {
  set_time_limit(120s)
  tab = open_page()
  for (cut, kept) in [(level_cut(), "20.79"), (upright_cut(), "17.09"), (level_cut(), "17.09")] {
    follow(tab, link_to(pair(0), relaxed(pair(0), cut)))
    expect friends_length(tab) == ["Friend's cut {kept}"]
  }

  tab.reload()
  expect friends_length(tab) == ["Friend's cut 17.09"]
  slice(tab, level)
  wait(6s)
  expect comparison(tab) == "You missed your friend's cut by 3.70 cm."
  expect stars(tab) == 1 and tab.count(picture) == 0
  tab.click("Fresh slab")
  slice(tab, upright)
  wait(6s)
  expect comparison(tab) == "You tied your friend's cut." and tab.count(picture) == 1
}

const easy_sumo = Slip {
  title: "Easy sumo",
  slab_number: 4,
  orders: [260, 70, 70, 70, 70],
  margin: 5,
}

data SavedEntry { marks: Marks }
SavedEntry is Json
data SavedRail { entries: Map<Text, SavedEntry> }
SavedRail is Json

// Reading what the page's apprentice found is much quicker than having the test's find it again.
fn stored_marks(tab: BrowserTab) -> Marks {
  json.decode<SavedRail>(json.encode(stored_rail(tab))).entries.values()[0].marks
}

// Saves these as the layouts of the one ticket of the player's own.
fn store_layouts(tab: BrowserTab, layouts: [Network]) {
  job = stored_rail(tab).jobs()[0]
  var book = Notebook()
  for layout in layouts { book.keep(job, layout) }
  tab.store(:local, "notebook", json.encode(book))
}

test "the line doesn't say that nobody has done better, when a friend or the player has" {
  set_time_limit(120s)
  sumo = best_layout(menu.jobs[3])
  (tab, has_friend) = (open_page(), each(true, false))
  tab.set_reduced_motion(true)
  if has_friend { follow(tab, link_to(easy_sumo, sumo)) } else { write(tab, easy_sumo) }
  best_known = stored_marks(tab).best_known.drawn_on(easy_sumo.slab())
  store_layouts(tab, [best_known])
  tab.click("Put back the 42.88 cm layout")
  expect lengths_to_beat(tab)[1] == "42.88" and stars(tab) == 3
  if has_friend {
    expect friends_length(tab) == ["Friend's cut 42.04"] and coaching(tab) == "A master's cut!"
  } else {
    expect coaching(tab) == "A master's cut! Nobody has found a shorter one for this ticket."
  }

  store_layouts(tab, [best_known, sumo])
  tab.click("Put back the 42.04 cm layout")
  expect length_shown(tab) == "41.95 cm"
  expect coaching(tab) == "That's 0.93 cm shorter than the best known length!"
  tab.click("Put back the 42.88 cm layout")
  expect coaching(tab) == "A master's cut!"
}

test "a friend's cut that ties doesn't take away that nobody has done better" {
  set_time_limit(120s)
  tab = open_page()
  if each(false, true) {
    follow(tab, link_to(pair(0), relaxed(pair(0), upright_cut())))
  }

  slice(tab, upright)
  wait(6s)
  expect coaching(tab) == "A master's cut! Nobody has found a shorter one for this ticket."
}

test "a link has the shortest layout, and not the one on the board" {
  set_time_limit(120s)
  sender = open_page(browser: "friend")
  write(sender, Slip { ..big_tee_within(6), title: "餅 & <b>tea</b> #1?" })
  slice(sender, upright)
  sender.click("Fresh slab")
  slice(sender, level)
  tab = open_page(address: copy_link(sender))
  wait(1s)
  expect title_shown(tab) == "餅 & <b>tea</b> #1?" and friends_length(tab) == ["Friend's cut 17.09"]
  expect lengths_to_beat(tab) == lengths_to_beat(sender)
}

test "a link reaches the same ticket, though its orders were written in another sequence" {
  set_time_limit(120s)
  (sender, tab) = (open_page(browser: "friend"), open_page())
  write(sender, Slip { title: "Uneven", slab_number: 1, orders: [276, 124], margin: 2 })
  write(tab, Slip { title: "Other", slab_number: 1, orders: [124, 276], margin: 2 })
  for player in [sender, tab] { slice(player, lopsided) }
  follow(tab, copy_link(sender))
  expect titles_listed(tab)[8..] == ["Other"] and friends_length(tab) == ["Friend's cut 16.61"]
  expect tab.count(picture) == 1
}

test "a bad link is refused with the reason, and changes nothing" {
  set_time_limit(120s)
  tab = open_job("Moon viewing")
  tab.press("h")
  before = (tab.screen(), everything_saved(tab))
  layout = relaxed(big_tee_within(6), upright_cut())
  whole = link_to(big_tee_within(6), layout)
  for (link, reason) in [
    ("{whole[..whole.size / 2]}", "can't be read"),
    (link_to(big_tee_within(2), layout), "doesn't fill its ticket"),
    (
      link_to(Slip { ..big_tee_within(6), orders: [240, 210, 30] }, layout),
      "doesn't fill its ticket",
    ),
    (link_to(big_tee_within(11), layout), "The margin is 2 to 10 whole grams."),
  ] {
    follow(tab, link)
    expect tab.has_text(role(:alert), reason)
    tab.click("Back to the board")
    expect (tab.screen(), everything_saved(tab)) == before
  }
}

test "with twelve tickets, a link to a new one is refused, and a link to one of them is taken" {
  set_time_limit(120s)
  tab = open_page()
  store_rail(tab, rail_of_pairs(12))
  before = everything_saved(tab)
  follow(tab, link_to(big_tee_within(6), upright_cut()))
  expect tab.has_text(role(:alert), "keeps twelve tickets") and everything_saved(tab) == before

  // This beats the best known length, which stays as it was.
  follow(tab, link_to(pair(5), relaxed(pair(5), upright_cut())))
  expect title_shown(tab) == "Pair 5" and friends_length(tab) == ["Friend's cut 17.09"]
  expect lengths_to_beat(tab)[1] == "17.89" and tab.count(role(:alert)) == 0
}

test "a received ticket stays deleted after a reload, and is as new when it's written again" {
  set_time_limit(120s)
  tab = open_page(address: link_to(big_tee_within(6), upright_cut()))
  wait(1s)
  slice(tab, upright)
  expect stars(tab) == 3 and friends_length(tab) == ["Friend's cut 17.89"]
  delete(tab, "Big tee")
  tab.reload()
  wait(1s)
  expect titles_listed(tab).size == 8
  expect everything_saved(tab).all(text => text?.contains("cuts") == false)
  write(tab, big_tee_within(6))
  expect tag_texts(tab) == ["480.0 g"] and stars(tab) == 0
  expect layouts_saved(tab) == [] and friends_length(tab) == []
}

test "a link that's canceled while the apprentice works adds nothing" {
  tab = open_page(address: link_to(big_tee_within(6), upright_cut()))
  tab.click("Cancel")
  wait(1s)
  expect tab.address() == "/" and everything_saved(tab) == []
}

test "stars and unfinished cuts from before there were challenges are still there after one" {
  set_time_limit(120s)
  tab = open_blank_tab()
  ends = `"junctions":[{"on_rim":0.0},{"on_rim":1.2}]`
  cuts = `"cuts":[{"from":0,"to":1,"left":0,"right":1,"bow":0.0}]`
  tab.store(:local, "unfinished", `{"tea":{` + "{ends},{cuts}" + `,"is_named_by_hand":false}}`)
  store_best_cuts(tab)
  for sent in [big_tee_within(6), pair(0)] { follow(tab, link_to(sent, upright_cut())) }
  expect stars_listed(tab).count(it => it == "★★★") == 8
  expect title_shown(tab) == "Tea for two" and tag_texts(tab).size == 2
}
