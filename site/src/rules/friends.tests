import ./samples { level_cut, tee, upright_cut }

const tea = menu.jobs[0]

test "only the shortest cut that fills the ticket is kept" {
  var sent = FriendsCuts(), kept = List<Network?>()
  for layout in [tee, level_cut(), upright_cut(), level_cut()] {
    sent.keep(tea, layout)
    kept.push(sent.layout(tea))
  }

  expect kept == [none, level_cut(), upright_cut(), upright_cut()]
  expect sent.layout(Job { ..tea, id: "another" }) is none
}

test "a saved cut that doesn't fill the ticket is ignored, and doesn't keep out a longer one" {
  var sent = FriendsCuts()
  sent.shortest[tea.id] = Sketch { junctions: [:on_rim(0.0), :on_rim(1.2)], cuts: level_cut().cuts }
  expect sent.layout(tea) is none
  sent.keep(tea, level_cut())
  expect sent.layout(tea) == level_cut()
}
