import ../rules/assign { Seat }
import ../rules/fixtures { steer }
import ../rules/passes { plan_passes }
import ./map { Corral, map_of }

type Head = Int where 1 <= it <= 30

fn is_inside(point: Point, corral: Corral) -> Bool {
  corral.x < point.x < corral.x + corral.width and corral.y < point.y < corral.y + corral.height
}

fn are_apart(a: Corral, b: Corral) -> Bool {
  a.x != b.x or a.y + a.height < b.y or b.y + b.height < a.y
}

test "every animal walks from the first pen to a spot of its own in its group" (
  first: Head,
  second: Head,
  more: List<Head>,
) {
  var seats = Map<Text, Seat>(), herd = List<Animal>()
  for group, head in [first, second] + more[..min(more.size, 10)] {
    for number in 0..head {
      herd.push(steer("{group}-{number}", 400))
      seats["{group}-{number}"] = Seat { group }
    }
  }

  plan = plan_passes(seats)
  map = map_of(plan)
  for place, corral in map.corrals {
    expect corral.x + corral.width < map.width and corral.y + corral.height < map.height
    expect map.corrals.all((other_place, other) => place == other_place or are_apart(corral, other))
  }

  var spots = Set<Text>()
  for route in routes_for(herd, plan, map) {
    expect is_inside(route.pose(0.0).at, map.corrals[:pen(1)])
    end = route.pose(F64(plan.passes.size)).at
    expect is_inside(end, map.corrals[:group(seats[route.tag].group)])
    spots.add("{end.x} {end.y}")
  }

  expect spots.size == herd.size
}
