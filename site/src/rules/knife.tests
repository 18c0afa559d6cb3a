import random { Rng }
import ../geometry/path
import ./menu
import ./samples { bowed, disc, halves, lumpy, stroke, tee }
import ./search { random_start }
import ./shaping
import ./survey { agrees_with_survey }

const whole = Network { slab: disc }

test "a stroke that goes most of the way cuts from edge to edge" {
  sliced = slice(whole, stroke(-12.0, 5.0, 2.0, 5.0), 4)

  // A chord halfway to the rim is 17.32 long, and cuts off 19.55% of a disc.
  expect sliced.weights(400.0) == [78.2, 321.8]
  expect sliced.length().is_near(17.32, 0.01)
}

test "a level stroke through the very middle cuts in either direction" {
  start = each(-12.0, 12.0)
  expect slice(whole, stroke(start, 0.0, -start, 0.0), 4).weights(400.0) == [200.0, 200.0]
}

test "a tap, a nick or a miss cuts nothing" {
  tried =
    each(stroke(1.0, 1.0, 1.0, 1.0), stroke(-12.0, 0.0, -8.0, 0.0), stroke(-12.0, 11.0, 12.0, 11.0))
  expect slice(whole, tried, 4) == whole
}

test "a stroke that stops at a cut divides only its own side" {
  sliced = slice(halves, stroke(0.0, 12.0, 0.0, -1.0), 4)
  expect sliced.weights(400.0) == [100.0, 200.0, 100.0]
}

test "a stroke across a cut divides both sides, and always staggers the junctions the same way" {
  x = F64(each(0..20)) * 0.137
  sliced = slice(halves, stroke(x, 12.0, x, -12.0), 4)
  expect sliced.portion_count() == 4 and sliced.cuts.size == 5
  expect sliced.position(4).distance_to(Point(x + 1.0, 0.0)) < 1e-9
}

test "the knife stops once there are enough portions" {
  expect slice(halves, stroke(0.0, -12.0, 0.0, 12.0), 3).weights(400.0) == [200.0, 100.0, 100.0]
  expect slice(halves, stroke(0.0, -12.0, 0.0, 12.0), 2) == halves
}

test "halving takes the short way across the largest portion" {
  halved = each(halve_largest(tee), plain_knife.halve_largest(tee))
    else panic("the bottom half can be halved")
  expect halved.weights(400.0)[..2] == [100.0, 100.0]
  expect halved.length().is_near(40.0, 0.3)
}

test "any run of strokes leaves a real division" (seed: u16) {
  expect agrees_with_survey(random_start(lumpy, 2 + Int(seed) % 8, seed))
}

fn any_point(edit rng: Rng) -> Point { Point(rng.float() - 0.5, rng.float() - 0.5) * 26.0 }

// Random cuts, some of them dragged until they stop against the rim or each other.
pub fn crowded(edit rng: Rng) -> Network {
  var network = random_start(menu.jobs[rng.below(8)].slab, 2 + rng.below(3), rng.below(100000))
  for _ in 0..=rng.below(3) {
    (handle, target) =
      (rng.choice(shaping.handles(network)) else panic("it's cut"), any_point(edit rng))
    for _ in 0..3 { network = shaping.pull(network, handle, target) }
  }

  network
}

// Whether a new cut from edge to edge of a portion would plainly have room. It goes by the outline
// alone: the cut ends well away from the junctions, leaves the edge at 17 degrees or more, and has
// more than a crumb on each side.
fn has_room(network: Network, portion: Int, made: Stroke) -> Bool {
  (edge, length) = (network.outline(portion), made.from.distance_to(made.to))
  middle = made.from.mix(made.to, 0.5)
  for step in 1..100 {
    share = F64(step) / 100.0
    needed = min(0.3 * length * min(share, 1.0 - share), 0.3)
    if path.distance(edge, made.from.mix(made.to, share)) < needed { return false }
  }

  network.positions().all(it => min(it.distance_to(made.from), it.distance_to(made.to)) > 1.1)
    and path.encloses(edge, middle)
    and path.distance(edge, middle) > 1.7
}

// Strokes from edge to edge of a portion, along a random line.
fn strokes_across(network: Network, portion: Int, edit rng: Rng) -> List<Stroke> {
  (from, to, edge) = (any_point(edit rng), any_point(edit rng), network.outline(portion))
  stops = path.crossings(edge + edge[..1], from, to).map(it => it.along_line).sorted()
  List.filled_by(stops.size / 2, at => Stroke {
    from: from.mix(to, stops[2 * at]),
    to: from.mix(to, stops[2 * at + 1]),
  })
}

// Returns each network that a stroke made.
fn expect_roomy_strokes_to_divide(seed: Int) -> List<Network> {
  var rng = random.new(seed), results = List<Network>()
  network = crowded(edit rng)
  for _ in 0..20 {
    portion = rng.below(network.portion_count())
    strokes = strokes_across(network, portion, edit rng)
    for made in strokes.filter(it => has_room(network, portion, it)) {
      sliced = slice(network, made, 8)
      expect sliced.areas()[portion] < network.areas()[portion] - 2.0
      expect sliced.portion_count() == network.portion_count() + 1
      results.push(sliced)
    }
  }

  results
}

test "a stroke across a portion divides it if the new cut has room" (seed: u16) {
  set_time_limit(120s)
  _ = expect_roomy_strokes_to_divide(seed)
}

// These have a cut against a dent, along the rim at its end, in a fine wedge, and beside a crumb.
test "cuts that give way to the knife still leave a real division" {
  set_time_limit(120s)
  seed = each(49044, 1619, 1976, 3803, 21550, 27163)
  expect expect_roomy_strokes_to_divide(seed).all(agrees_with_survey)
}

// The cut is bowed up by 5.46 cm, on a circle of radius 11.88. What's above y = 2 is 40.01 cm².
test "a stroke across the bulge of one cut divides it" {
  start = each(-8.5, 8.5)
  sliced = slice(bowed(-1.0), stroke(start, 2.0, -start, 2.0), 4)
  expect sliced.portion_count() == 3 and agrees_with_survey(sliced)
  expect sliced.areas().sorted()[0].is_near(40.01, 0.1)
}
