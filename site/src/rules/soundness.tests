import ./samples { disc, halves, lumpy, tee }
import ./survey { agrees_with_survey }

// Two level cuts make three bands, with portion 1 in the middle.
const bands = Network {
  slab: disc,
  junctions: [:on_rim(2.9), :on_rim(0.2), :on_rim(-2.9), :on_rim(-0.2)],
  cuts: [Cut { from: 0, to: 1, left: 0, right: 1 }, Cut { from: 2, to: 3, left: 1, right: 2 }],
}

test "ordinary divisions are sound" {
  network = each(Network { slab: lumpy }, halves, tee, bands)
  expect is_sound(network) and agrees_with_survey(network)
}

test "a cut can't be bowed across another" {
  var network = bands
  network.cuts[0].bow = 1.0  // This sags by 5.3 cm, and the band is 4.4 cm tall.
  expect not is_sound(network) and not agrees_with_survey(network)
}

test "a cut can't be bowed off the slab" {
  var network = halves
  network.cuts[0].bow = each(1.7, -1.7, F64.nan())
  expect not is_sound(network)
}

test "a junction can't leave the slab or crowd another" {
  var network = tee
  network.junctions[0] = :inside(each(Point(0.0, -10.1), Point(0.0, 9.7), Point(F64.nan(), 0.0)))
  expect not is_sound(network)
}

test "the end of a cut can't pass another on the rim" {
  var network = tee
  network.junctions[2] = :on_rim(-1.0)
  expect not is_sound(network)
}

test "nonsense is refused without a panic" (junctions: List<Junction>, cuts: List<Cut>) {
  network = Network { slab: disc, junctions, cuts }
  expect not is_sound(network) or agrees_with_survey(network)
}
