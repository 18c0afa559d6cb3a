import random
import ./knife
import ./samples { disc, halves, lumpy, stroke, tee }
import ./search { random_start }
import ./survey { agrees_with_survey }

fn pairs(network: Network) -> List<(Int, Int)> {
  network.neighbors().map(((a, b)) => (min(a, b), max(a, b))).sorted()
}

test "removing a cut joins the portions beside it" {
  expect remove(halves, 0) == Network { slab: disc }
  expect remove(tee, 1)?.weights(400.0) == [200.0, 200.0]
}

test "a cut from rim to rim can't be flipped" { expect flip(halves, 0) is none }

test "flipping a cut that ends on the rim parts its portions" {
  expect flip(tee, 1).map(pairs) == [(0, 2), (1, 2)]
}

test "flipping the middle of a cross makes neighbors of the other two quarters" {
  cross = knife.slice(halves, stroke(0.0, 12.0, 0.0, -12.0), 4)
  middle = cross.cuts.find_where(cut => cross.arc(cut).length() < 2.0) else panic("it's staggered")
  flipped = flip(cross, middle) else panic("there's room")
  expect [pairs(cross), pairs(flipped)].sorted()
    == [[(0, 1), (0, 2), (0, 3), (1, 3), (2, 3)], [(0, 1), (0, 2), (1, 2), (1, 3), (2, 3)]]
}

test "flips keep the count of portions, and a removal takes one away" (seed: u16) {
  count = 3 + Int(seed) % 6
  var network = random_start(lumpy, count, seed), rng = random.new(seed)
  for _ in 0..6 {
    network = flip(network, rng.below(network.cuts.size)) else network
  }

  expect network.portion_count() == count and agrees_with_survey(network)
  joined = remove(network, rng.below(network.cuts.size)) else return
  expect joined.portion_count() == count - 1 and agrees_with_survey(joined)
}
