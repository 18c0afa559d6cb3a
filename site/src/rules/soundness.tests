import random
import ./knife
import ./samples { disc, halves, lumpy, stroke, tee }
import ./search { random_start }
import ./survey { agrees_with_survey }

// Two level cuts make three bands, with portion 1 in the middle.
const bands = Network {
  slab: disc,
  junctions: [:on_rim(2.9), :on_rim(0.2), :on_rim(-2.9), :on_rim(-0.2)],
  cuts: [Cut { from: 0, to: 1, left: 0, right: 1 }, Cut { from: 2, to: 3, left: 1, right: 2 }],
}

test "ordinary divisions are sound" {
  network = each(Network { slab: lumpy }, halves, tee, bands)
  expect is_sound(network) and agrees_with_survey(network)
}

test "a cut can't be bowed across another" {
  var network = bands
  network.cuts[0].bow = 1.0  // This sags by 5.3 cm, and the band is 4.4 cm tall.
  expect not is_sound(network) and not agrees_with_survey(network)
}

test "a cut can't be bowed off the slab" {
  var network = halves
  network.cuts[0].bow = each(1.7, -1.7, F64.nan())
  expect not is_sound(network)
}

test "a junction can't leave the slab or crowd another" {
  var network = tee
  network.junctions[0] = :inside(each(Point(0.0, -10.1), Point(0.0, 9.7), Point(F64.nan(), 0.0)))
  expect not is_sound(network)
}

test "the end of a cut can't pass another on the rim" {
  var network = tee
  network.junctions[2] = :on_rim(-1.0)
  expect not is_sound(network)
}

test "nonsense is refused without a panic" (junctions: List<Junction>, cuts: List<Cut>) {
  network = Network { slab: disc, junctions, cuts }
  expect not is_sound(network) or agrees_with_survey(network)
}

test "a cut inside the slab has to name the portions that are really beside it" {
  cross = knife.slice(halves, stroke(0.0, 12.0, 0.0, -12.0), 4)
  middle = cross.cuts.find_where(cut => cross.arc(cut).length() < 2.0) else panic("it's staggered")
  var renamed = copy cross
  renamed.cuts[middle] = Cut { ..cross.cuts[middle], left: each(0..4), right: each(0..4) }
  expect is_sound(renamed) == (renamed == cross)
}

test "a portion can't be in two pieces, or have a hole" {
  // This is an island in the top half, whose own lower part is named as the bottom half is.
  var network = halves
  network.junctions += [:inside(Point(-3.0, 5.0)), :inside(Point(3.0, 5.0))]
  network.cuts += [
    Cut { from: 2, to: 3, left: 0, right: 2, bow: -1.0 },
    Cut { from: 2, to: 3, left: 2, right: 1 },
    Cut { from: 2, to: 3, left: 1, right: 0, bow: 1.0 },
  ]
  expect agrees_with_survey(network) and not is_sound(network)
}

test "junctions stay half a centimeter apart" {
  (spacing, is_enough) = each((0.49, false), (0.51, true))
  var network = bands
  network.junctions[3] = :on_rim(0.2 - spacing / 10.0)
  expect is_sound(network) == is_enough
}

// One cut, which takes a bite out of the disc.
fn bite(turn: F64, bow: F64) -> Network {
  Network {
    slab: disc,
    junctions: [:on_rim(turn), :on_rim(0.0)],
    cuts: [Cut { ..halves.cuts[0], bow }],
  }
}

// A straight bite has an area of 50 (turn - sin(turn)), so these are 2.9 and 3.2.
test "a crumb isn't a portion" {
  expect not is_sound(bite(0.71, 0.0)) and is_sound(bite(0.73, 0.0))
}

test "a cut can't be bowed into most of a circle" {
  expect is_sound(bite(0.4, 2.15)) and not is_sound(bite(0.4, 2.25))
}

test "cuts that meet leave room for the knife between them" {
  (wedge, is_enough) = each((0.14, false), (0.16, true))
  var network = tee
  network.junctions[2] = :on_rim(wedge)
  expect is_sound(network) == is_enough
}

type Damage = renamed | sides_swapped | rejoined | moved | bowed | doubled | dropped

// Nonsense seldom gets past the first check, so this starts from a real division.
test "a damaged division is refused, unless it's still a real one" (seed: u16) {
  var network = random_start(lumpy, 2 + Int(seed) % 7, seed), rng = random.new(seed)
  (index, junction) = (rng.below(network.cuts.size), rng.below(network.junctions.size))
  cut = network.cuts[index]
  match each(Damage.all) {
    :renamed => network.cuts[index].left = rng.below(network.portion_count())
    :sides_swapped => network.cuts[index] = Cut { ..cut, left: cut.right, right: cut.left }
    :rejoined => network.cuts[index].to = junction
    :moved => network.junctions[junction] = :inside(Point(rng.normal(), rng.normal()) * 6.0)
    :bowed => network.cuts[index].bow = rng.normal()
    :doubled => network.cuts.push(Cut { ..cut, bow: rng.normal() })
    :dropped => _ = network.cuts.remove(index)
  }

  expect not is_sound(network) or agrees_with_survey(network)
}
