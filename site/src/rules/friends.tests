import ./samples { big_tee_within, level_cut, relaxed, tee, upright_cut }

const tea = menu.jobs[0]

test "the cut to beat is the shortest so far that fills the ticket" {
  var sent = FriendsCuts(), kept = List<Network?>()
  for layout in [tee, level_cut(), upright_cut(), level_cut()] {
    sent.keep(tea, layout)
    kept.push(sent.to_beat(tea))
  }

  expect kept == [none, level_cut(), upright_cut(), upright_cut()]
  expect sent.to_beat(Job { ..tea, id: "another" }) is none
}

test "a saved cut that doesn't fill the ticket is ignored, and doesn't keep out a longer one" {
  var sent = FriendsCuts()
  sent.set_all(tea, [Network { ..level_cut(), junctions: [:on_rim(0.0), :on_rim(1.2)] }])
  expect sent.to_beat(tea) is none
  sent.keep(tea, level_cut())
  expect sent.to_beat(tea) == level_cut()
}

fn with_margin(margin: Int) -> Job {
  Job { ..tea, id: "written", ticket: big_tee_within(margin).ticket() }
}

test "a cut that a narrower margin sets aside comes back, though longer ones came meanwhile" {
  var sent = FriendsCuts()
  for margin in [10, 6, 2] {
    // The straight cut fills every margin, so it's kept from the first time that it's sent.
    expect sent.to_beat(with_margin(margin)) == if margin == 10 { none } else { upright_cut() }
    sent.keep(with_margin(margin), upright_cut())
    sent.keep(with_margin(margin), relaxed(big_tee_within(margin), upright_cut()))
  }

  expect [2, 5, 6, 10].map(margin => sent.to_beat(with_margin(margin))?.centimeters())
    == [17.21, 17.21, 17.09, 16.95]
  sent.forget(with_margin(2))
  expect sent == FriendsCuts()
}

test "a save from before tickets could be edited still reads" {
  saved = `{"shortest":{"tea":` + json.encode(Sketch.of(level_cut())) + "}}"
  expect json.decode<FriendsCuts>(saved).to_beat(tea) == level_cut()
}

test "a list of cuts is saved just as earlier versions read it" {
  (job, layouts) = (with_margin(6), [upright_cut(), level_cut()])
  [first, second] = layouts.map(it => json.encode(Sketch.of(it))) else panic("there are two")
  saved = `{"shortest":{"written":` + first + `},"earlier":{"written":[` + second + "]}}"
  var sent = FriendsCuts()
  sent.set_all(job, layouts)
  expect json.encode(sent) == saved and json.decode<FriendsCuts>(saved).all(job) == layouts
}
