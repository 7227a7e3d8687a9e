// Draws a plan as a yard seen from above. The cattle walk from left to right, so their own left is
// up. Each pen stands beside the three places that its pass leads to, and is as tall as they are.
import ../rules/passes { Place, Plan, Side }

pub const lane_length = 120.0
const margin = 16.0
const gap = 12.0
const title_height = 32.0
const padding = 9.0

pub data Point { x: F64, y: F64 }

// `head` is how many animals it will have held by the end.
pub data Corral { place: Place, head: Int, x: F64, y: F64, width: F64, height: F64 }

// `stride` is the length of the space that one animal stands in.
pub data YardMap { width: F64, height: F64, stride: F64, corrals: Map<Place, Corral> }

// The plan has to have a pass.
pub fn map_of(plan: Plan) -> YardMap {
  head = plan.passes[0].calls.size
  columns = F64(depth_of(plan.start, plan))
  corral_width = max(220.0, (1060.0 - (columns - 1.0) * lane_length) / columns)
  var map = YardMap {
    width: columns * (corral_width + lane_length) - lane_length + 2.0 * margin,
    height: 0.0,
    // The animals shrink as the herd grows, so that the yard stays about the same size.
    stride: min(34.0, (370.0 * corral_width / F64(head)).sqrt()),
    corrals: Map(),
  }

  first = Corral { place: plan.start, head, x: margin, y: margin, width: corral_width, height: 0.0 }
  map.height = map.add(first, plan) + 2.0 * margin
  map
}

fn depth_of(place: Place, plan: Plan) -> Int {
  :pen(number) = place else return 1
  onward = Side.all.filter_map(side => plan.passes[number - 1].exits.toward(side))
  1 + (onward.map(next => depth_of(next, plan)).max() else 0)
}

// Adds a corral and all that it leads to, and returns the height that they take.
fn YardMap.add(edit self, take corral: Corral, plan: Plan) -> F64 {
  across = ((corral.width - 2.0 * padding) / @stride).floor()
  corral.height = title_height + (F64(corral.head) / across).ceil() * @breadth() + padding
  if corral.place is :pen(number) {
    pass = plan.passes[number - 1]
    var y = corral.y
    for side in Side.all {
      place = pass.exits.toward(side) else continue
      head = pass.calls.count((_, call) => call == side)
      y += @add(Corral { ..corral, place, head, x: corral.x + corral.width + lane_length, y }, plan)
        + gap
    }

    corral.height = max(corral.height, y - gap - corral.y)
  }

  @corrals[corral.place] = corral
  corral.height
}

fn YardMap.breadth(self) -> F64 { @stride * 0.56 }

// Where the animal that came in after `earlier` others stands. The far end fills first, and they
// spread out over whatever room there is, a little out of line.
pub fn YardMap.spot(self, place: Place, earlier: Int) -> Point {
  corral = @corrals[place]
  (length, room) = (corral.width - 2.0 * padding, corral.height - title_height - padding)
  even_rows = (F64(corral.head) * (room / @breadth()) / (length / @stride)).sqrt()
  rows = even_rows.round().to_int_clamped(1, corral.head)
  (step_x, step_y) = (length / F64(corral.head.ceil_div(rows)), room / F64(rows))
  stray_x = wobble(earlier) * max(0.0, step_x - @stride * 0.8) / 2.0
  stray_y = wobble(earlier + corral.head) * max(0.0, step_y - @breadth() * 0.8) / 2.0
  Point {
    x: corral.x + corral.width - padding - (F64(earlier / rows) + 0.5) * step_x + stray_x,
    y: corral.y + title_height + (F64(earlier % rows) + 0.5) * step_y + stray_y,
  }
}

// A number from -1 to 1 that looks random, and is always the same for one seed.
pub fn wobble(seed: Int) -> F64 { (F64(seed) * F64(seed + 7) * 12.9898).sin() }

pub fn YardMap.entrance(self, place: Place) -> Point {
  corral = @corrals[place]
  Point { x: corral.x, y: corral.y + corral.height / 2.0 }
}

// A pass's gate is level with the place that's straight ahead of it.
pub fn YardMap.gate(self, straight: Place) -> Point {
  ahead = @entrance(straight)
  Point { x: ahead.x - lane_length, y: ahead.y }
}
