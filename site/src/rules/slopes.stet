// How a network's measurements change as each of its numbers does.
import ../geometry/point { Point }
import ./network { Cut, Network }

// One number that can be changed without changing who's next to whom.
pub type Dial = sideways(junction: Int) | upward(junction: Int) | bow(cut: Int)

pub fn dials(network: Network) -> List<Dial> {
  var found = List.filled_by(network.cuts.size, cut => Dial.bow(cut))
  for junction in 0..network.junctions.size {
    found.push(:sideways(junction))
    if network.rim_angle(junction) is none { found.push(:upward(junction)) }
  }

  found
}

// The angles are scaled so that one unit of any dial moves the cuts by about a centimeter.
pub fn turn(edit network: Network, dial: Dial, amount: F64) {
  match dial {
    :bow(cut) => network.cuts[cut].bow += amount / 2.0
    :sideways(junction) => shift(edit network, junction, Point(amount, 0.0))
    :upward(junction) => shift(edit network, junction, Point(0.0, amount))
  }
}

fn shift(edit network: Network, junction: Int, by: Point) {
  network.junctions[junction] = match network.junctions[junction] {
    :inside(point) => :inside(point + by)
    :on_rim(angle) => :on_rim(angle + by.x / 10.0)
  }
}

fn Dial.moves(self, index: Int, cut: Cut) -> Bool {
  match self {
    :bow(bowed) => bowed == index
    :sideways(junction) | :upward(junction) => cut.touches(junction)
  }
}

// The slopes of the total length, and of each portion's area, with one entry for each dial.
pub data Slopes { length: List<F64>, areas: List<List<F64>> }

// A slope is found by turning a dial this far, and measuring again.
const hair = 1e-6

pub fn measure(network: Network, dials: [Dial]) -> Slopes {
  flat = List.filled(dials.size, 0.0)
  var slopes = Slopes { length: flat, areas: List.filled(network.portion_count(), flat) }
  lengths = network.cuts.map(cut => network.arc(cut).length())
  terms = network.cuts.map(cut => network.area_term(cut))
  var turned = copy network
  for at, dial in dials {
    turn(edit turned, dial, hair)
    for index, cut in turned.cuts {
      if not dial.moves(index, cut) { continue }
      slopes.length[at] += (turned.arc(cut).length() - lengths[index]) / hair
      gain = (turned.area_term(cut) - terms[index]) / hair
      slopes.areas[cut.left][at] += gain
      slopes.areas[cut.right][at] -= gain
    }

    turn(edit turned, dial, -hair)
  }

  slopes
}

// The slope of any other measurement.
pub fn of(network: Network, dials: [Dial], measurement: fn(Network) -> F64) -> List<F64> {
  now = measurement(network)
  var slope = List<F64>(), turned = copy network
  for dial in dials {
    turn(edit turned, dial, hair)
    slope.push((measurement(turned) - now) / hair)
    turn(edit turned, dial, -hair)
  }

  slope
}
