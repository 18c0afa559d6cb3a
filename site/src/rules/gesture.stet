// One press, drag and release on the board. A gesture works on its own draft of the bench, so
// dropping it undoes it.
import ../geometry/path
import ../geometry/point { Point }
import ./bench { Bench }
import ./chords { Stroke }
import ./network { Network }
import ./shaping { Handle }

// A tag is the label in the middle of a portion, which names its order.
pub type Hold = knife | handle(Handle) | tag(portion: Int)

pub fn tag_position(network: Network, portion: Int) -> Point {
  path.roomiest_point(network.outline(portion))
}

// What a press here takes hold of, if a pointer can be `reach` centimeters off its mark.
pub fn hold_at(bench: Bench, point: Point, reach: F64) -> Hold {
  network = bench.network
  var choices: List<(Hold, F64)> = [(:knife, reach)]

  // A junction is favored over the cuts that meet there, but not so much that a short one can't be
  // picked by its middle.
  for junction, position in network.positions() {
    choices.push((:handle(:junction(junction)), position.distance_to(point) * 0.75))
  }

  for index, cut in network.cuts {
    arc = network.arc(cut)
    to_side = max(path.distance(arc.trace(), point), reach * 0.9)
    choices.push((:handle(:cut(index)), min(to_side, arc.middle().distance_to(point))))
  }

  if bench.has_every_portion() {
    for portion in 0..network.portion_count() {
      choices.push(
        (:tag(portion), max(tag_position(network, portion).distance_to(point) - 1.0, reach * 0.95))
      )
    }
  }

  choices.min_by(choice => choice.1).map(choice => choice.0) else :knife
}

pub type Gesture {
  pub readonly hold: Hold,
  pub readonly stroke: Stroke,
  // What letting go would leave, or none if it would change nothing.
  pub readonly draft: Bench? = none,
  pub readonly is_drag: Bool = false,
  start: Bench,
  reach: F64,
}

pub fn Gesture.new(take start: Bench, point: Point, reach: F64) -> Gesture {
  Gesture {
    hold: hold_at(start, point, reach),
    stroke: Stroke { from: point, to: point },
    start,
    reach,
  }
}

// Everything that the keyboard can take hold of, and where it is.
pub fn holds(bench: Bench) -> List<(Hold, Point)> {
  network = bench.network
  tag_count: Size = if bench.has_every_portion() { network.portion_count() } else { 0 }
  shaping.handles(network).map(handle => (Hold.handle(handle), handle.position(network)))
    + List.filled_by(tag_count, portion => (Hold.tag(portion), tag_position(network, portion)))
}

pub fn Gesture.holding(take start: Bench, hold: Hold) -> Gesture? {
  (_, point) = try holds(start).first_where(it => it.0 == hold)
  Gesture { hold, stroke: Stroke { from: point, to: point }, start, reach: 0.0 }
}

pub fn Gesture.move_to(edit self, point: Point) {
  @stroke.to = point

  // A hand shakes a little during a click.
  if point.distance_to(@stroke.from) > @reach / 4.0 { @is_drag = true }
  if not @is_drag { return }
  @draft = match @hold {
    :knife => @start.sliced(@stroke)
    :handle(handle) =>
      (@draft else @start).pulled(handle, handle.position(@start.network) + point - @stroke.from)
    :tag(portion) =>
      other_portion_at(@start.network, point, portion).map(other => @start.traded(portion, other))
  }
}

// The cut that a click chooses. A very short cut hides behind its junctions, so a click on a
// junction chooses the shortest one there.
pub fn Gesture.cut_clicked(self) -> Int? {
  network = @start.network
  match @hold {
    :handle(:cut(index)) => index
    :handle(:junction(junction)) => {
      meeting = network.cuts.filter(cut => cut.touches(junction))
      network.cuts.find(try meeting.min_by(cut => network.arc(cut).length()))
    }
    :knife | :tag(_) => none
  }
}

fn other_portion_at(network: Network, point: Point, own: Int) -> Int? {
  for portion in 0..network.portion_count() {
    if portion != own and path.encloses(network.outline(portion), point) { return portion }
  }

  none
}
