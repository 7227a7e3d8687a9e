// The yard at one moment of the rehearsal.
import ../rules/passes { Pass, Place, Side }
import ../state
import ../views/marks { hue, place_hue }
import ./map { Corral, YardMap, lane_length }
import ./rehearsal { Route, head_at }

pub view YardDrawing(map: YardMap, routes: [Route], time: F64) {
  live head = head_at(routes, time)

  <svg viewBox="0 0 {map.width} {map.height}" role="img" aria-label="The yard, seen from above">
    for pass in state.sorting.plan.passes key pass.pen { <Lanes map={map} pass={pass}/> }
    for place, corral in map.corrals key place {
      <Fence corral={corral} head={@head.get(place) else 0}/>
    }
    for route in routes {
      mob = state.sorting.mob_of(route.tag) else continue
      pose = route.pose(time)
      size = map.stride / if route.is_calf { 29.0 } else { 21.0 }
      <g
        class="beast {hue(mob)}"
        transform="translate({pose.at.x} {pose.at.y}) rotate({pose.degrees}) scale({size})"
      >
        <rect class="body" x="-9.5" y="-4.3" width="14.5" height="8.6" rx="3.8"/>
        <path
          class="face"
          d="M4 -2.2L4.6 -4.6L6.3 -2.3L9.3 -1.5Q10.3 0 9.3 1.5L6.3 2.3L4.6 4.6L4 2.2Z"
        />
      </g>
    }
    for pass in state.sorting.plan.passes key pass.pen {
      gate = map.gate(pass.exits.straight)
      <g class="gate" class.working={F64(pass.pen - 1) < time < F64(pass.pen)}>
        <circle cx={gate.x + 7.0} cy={gate.y} r="14"/>
        <text x={gate.x + 7.0} y={gate.y + 5.0} text-anchor="middle">"{pass.pen}"</text>
      </g>
    }
  </svg>
}

view Lanes(map: YardMap, pass: Pass) {
  live gate = map.gate(pass.exits.straight)

  for side in Side.all {
    end = map.entrance(pass.exits.toward(side) else continue)
    third = lane_length / 3.0
    <path
      class="lane"
      d="M{@gate.x} {@gate.y}C{@gate.x + third} {@gate.y} {end.x - third} {end.y} {end.x} {end.y}"
    />
  }
  for side in Side.all {
    end = map.entrance(pass.exits.toward(side) else continue)
    <text
      class="side"
      x={end.x - 6.0}
      y={end.y + if side == :right { 25.0 } else { -16.0 }}
      text-anchor="end"
    >
      {side.label}
    </text>
  }
}

view Fence(corral: Corral, head: Int) {
  // This leaves room for the count, at about seven units to a letter.
  live letters = ((corral.width - 90.0) / 7.3).to_int_clamped(8, 80)

  <g class="corral {place_hue(corral.place)}">
    <rect x={corral.x} y={corral.y} width={corral.width} height={corral.height} rx="9"/>
    <text class="name" x={corral.x + 11.0} y={corral.y + 21.0}>
      {shortened(title(corral.place), @letters)}
    </text>
    <text class="count" x={corral.x + corral.width - 11.0} y={corral.y + 21.0} text-anchor="end">
      "{head} of {corral.head}"
    </text>
  </g>
}

fn title(place: Place) -> Text {
  match place {
    :pen(1) => "The whole herd"
    :pen(number) => "Pen {number}"
    :group(index) => state.sorting.mobs.get(index).map(mob => "{mob.letter} · {mob.name}") else ""
  }
}

fn shortened(text: Str, letters: Int) -> Text {
  if text.char_count() <= letters { text } else { "{text.first_bytes(letters - 1)}…" }
}
