// Walks the herd through the yard by what the sheets say. Time is counted in passes, so 1.5 is
// halfway through the second.
import ../rules/animal { Animal, tag_order }
import ../rules/passes { Place, Plan }
import ./map { Point, YardMap, wobble }

// The part of a pass that one animal's walk takes.
const walk_time = 0.2

data Walk { start: F64, to: Place, from: Point, gate: Point, entrance: Point, spot: Point }

// One animal's day. It begins at `home`, in the first pen, and stands at its `slant` when idle.
pub type Route {
  pub key tag: Text,
  pub is_calf: Bool,
  home: Point,
  slant: F64,
  walks: List<Walk> = [],
}

pub data Pose { at: Point, degrees: F64 }

pub fn routes_for(herd: [Animal], plan: Plan, map: YardMap) -> List<Route> {
  // A calf walks right behind its mother.
  queue = herd.sorted_by(animal => (tag_order(animal.leader()), animal.mother is not none))
  var routes = List.filled_by(queue.size, at => {
    Route {
      tag: queue[at].tag,
      is_calf: queue[at].mother is not none,
      home: map.spot(plan.start, at),
      slant: 20.0 * wobble(at + 3),
    }
  })

  var arrivals = Map<Place, Int>()
  for index, pass in plan.passes {
    var gone = 0
    for edit route in routes {
      side = pass.calls.get(route.tag) else continue
      to = pass.exits.toward(side) else panic("a sheet never uses a side that's shut")
      route.walks.push(Walk {
        start: F64(index) + (0.99 - walk_time) * F64(gone) / F64(pass.calls.size - 1),
        to,
        from: route.walks.last()?.spot else route.home,
        gate: map.gate(pass.exits.straight),
        entrance: map.entrance(to),
        spot: map.spot(to, arrivals.get(to) else 0),
      })

      arrivals.increment(to)
      gone += 1
    }
  }

  routes
}

// An animal counts as having left its pen once it's through the gate.
pub fn head_at(routes: [Route], time: F64) -> Map<Place, Int> {
  var head = Map<Place, Int>()
  for route in routes {
    head.increment(
      route.walks.last_where(walk => walk.start + walk_time / 2.0 < time)?.to else :pen(1)
    )
  }

  head
}

pub fn Route.pose(self, time: F64) -> Pose {
  walk = @walks.last_where(it => it.start < time) else return Pose { at: @home, degrees: @slant }
  part = (time - walk.start) / walk_time
  if part >= 1.0 { return Pose { at: walk.spot, degrees: @slant } }
  (behind, ahead) = (walk.point(part - 0.02), walk.point(part + 0.02))
  Pose { at: walk.point(part), degrees: (ahead.y - behind.y).atan2(ahead.x - behind.x) * 57.3 }
}

// A walk has three legs: up to the gate, along the lane, and across the corral.
fn Walk.point(self, part: F64) -> Point {
  leg = part * 3.0
  if leg < 1.0 { return between(@from, @gate, leg) }
  if leg < 2.0 { return between(@gate, @entrance, leg - 1.0) }
  between(@entrance, @spot, leg - 2.0)
}

// The same S-shaped curve that the lanes are drawn with.
fn between(from: Point, to: Point, part: F64) -> Point {
  eased = part * part * (3.0 - 2.0 * part)
  Point { x: from.x + (to.x - from.x) * part, y: from.y + (to.y - from.y) * eased }
}
