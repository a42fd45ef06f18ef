// A gap in a field wall, and what it is to walk through one.
import shading { Vec2 }
import ./lattice { Cell, center_of }

// `arrow` is a unit vector that points straight through it. A post is `half_width` to each side.
pub data Gateway { middle: Vec2, arrow: Vec2, half_width: F32 }

pub fn Gateway.between(left: Vec2, right: Vec2) -> Gateway {
  Gateway {
    middle: left.mix(right, 0.5),
    arrow: (right - left).normalize_or_zero().perpendicular(),
    half_width: (right - left).length() / 2,
  }
}

pub fn Gateway.posts(self) -> [Vec2; 2] {
  reach = @arrow.perpendicular() * @half_width
  [@middle + reach, @middle - reach]
}

// The same gap, with its arrow turned so that it leads away from a point.
pub fn Gateway.leading_from(self, point: Vec2) -> Gateway {
  if @is_past(point) { Gateway { ..self, arrow: -@arrow } } else { self }
}

// What a step adds to the tally: 1 if it goes through along the arrow, and -1 if against it.
pub fn Gateway.passage(self, from: Cell, to: Cell) -> Int {
  (start, end) = (center_of(from), center_of(to))

  // A post is thicker than a step is long, so no step goes half inside it and half outside.
  if @is_past(start) == @is_past(end) or not (@is_between_posts(start) and @is_between_posts(end)) {
    return 0
  }

  if @is_past(end) { 1 } else { -1 }
}

// Standing still counts nothing, and walking back takes away just what walking there added.
pub proof fn going_back_undoes_it(gateway: Gateway, here: Cell, there: Cell) {
  claim gateway.passage(here, here) == 0
  claim gateway.passage(there, here) == -gateway.passage(here, there)
}

// A `barrier` is the gateway of a shut gate, if there is one. It stands between cells and takes up
// none, so a gate can be shut however many sheep are in its gateway.
pub fn is_stopped_by(barrier: Gateway?, from: Cell, to: Cell) -> Bool {
  barrier is some(gateway) and gateway.passage(from, to) != 0
}

// What all of the sheep add to the tally in one tick.
pub spec fn Gateway.passages(self, earlier: [Cell], later: [Cell]) -> Int {
  range_list(0, later.size).sum(sheep => @passage(earlier[sheep], later[sheep]))
}

// No sheep has gone through, either way. A tally that stands still wouldn't show that much.
pub spec fn Gateway.lets_none_through(self, earlier: [Cell], later: [Cell]) -> Bool {
  every sheep in 0..later.size { @passage(earlier[sheep], later[sheep]) == 0 }
}

fn Gateway.is_past(self, point: Vec2) -> Bool { (point - @middle).dot(@arrow) > 0 }

fn Gateway.is_between_posts(self, point: Vec2) -> Bool {
  @arrow.cross(point - @middle).abs() < @half_width
}
