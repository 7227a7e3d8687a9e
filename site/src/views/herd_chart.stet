// Every animal as a dot, by its age and weight, in the color of its group.
import time { Date }
import ../rules/animal { Animal }
import ../rules/group { Group }
import ../rules/sorting { Mob }
import ../state
import ./animal_dialog { open_animal }
import ./marks { hue, kilos }
import ./steady

// The edges of the plot, inside a drawing of 560 by 380.
const left = 44.0
const right = 548.0
const top = 22.0
const bottom = 342.0

const days_in_a_month = 30.4375
const age_marks = [6, 12, 24, 36, 60, 96, 144, 240]

data Scale { months: F64, kg: Int }

fn months_old(animal: Animal, day: Date) -> F64 {
  F64(max(0, time.days_between(animal.born, day))) / days_in_a_month
}

fn scale_for(animals: [Animal], day: Date) -> Scale {
  var scale = Scale { months: 36.0, kg: 600 }
  for animal in animals {
    scale.months = max(scale.months, months_old(animal, day) * 1.05)
    scale.kg = max(scale.kg, (animal.kg / 100 + 1) * 100)
  }

  scale
}

// Age goes by its square root, since most of the sorting is among the young.
fn Scale.x(self, months: F64) -> F64 { left + (right - left) * min(months / @months, 1.0).sqrt() }

fn Scale.y(self, kg: Int) -> F64 { bottom - (bottom - top) * min(F64(kg) / F64(@kg), 1.0) }

// `focus` is the group that's being edited, whose animals and limits are picked out.
pub view HerdChart(focus: Group?) {
  live scale = scale_for(state.ranch.herd.animals.values(), state.ranch.day)

  <svg class="chart" viewBox="0 0 560 380" role="img" aria-label="The herd by age and weight">
    <Axes scale={@scale}/>
    for index, mob in steady.sorting.mobs key index {
      <g class={hue(mob)} class.faded={focus is some(group) and mob.id != group.id}>
        if focus is some(group) and mob.id == group.id { <Limits group={group} scale={@scale}/> }
        for animal in mob.animals { <Dot animal={animal} mob={mob} scale={@scale}/> }
      </g>
    }
  </svg>
}

// A click is only a shortcut. With a keyboard, the same record opens from the Herd screen.
view Dot(animal: Animal, mob: Mob, scale: Scale) {
  live day = state.ranch.day

  <circle
    class="dot"
    role="presentation"
    class.waiting={animal.is_waiting(@day)}
    cx={scale.x(months_old(animal, @day))}
    cy={scale.y(animal.kg)}
    r={if animal.mother is none { 4.6 } else { 3.2 }}
    data-tip="{animal.tag} · {animal.kind(@day)}, {kilos(animal.kg)} · {mob.name}"
    on.click={open_animal(animal.tag)}
  />
}

view Axes(scale: Scale) {
  for kg in 0..=scale.kg by (if scale.kg > 1000 { 200 } else { 100 }) {
    <line class="grid" x1={left} x2={right} y1={scale.y(kg)} y2={scale.y(kg)}/>
    <text class="kg-mark" x={left - 8.0} y={scale.y(kg) + 4.0} text-anchor="end">"{kg}"</text>
  }
  for months in age_marks if F64(months) <= scale.months {
    x = scale.x(F64(months))
    <line class="grid" x1={x} x2={x} y1={top} y2={bottom}/>
    <text class="age-mark" x={x} y={bottom + 16.0} text-anchor="middle">"{months}"</text>
  }
  <text x={left - 8.0} y="10" text-anchor="end">"kg"</text>
  <text x={(left + right) / 2.0} y="376" text-anchor="middle">"Age in months"</text>
}

// Shades the weights and ages that a group's clauses let in.
view Limits(group: Group, scale: Scale) {
  live box = box_for(group, scale)

  if @box.left < @box.right and @box.top < @box.bottom {
    <rect
      class="limits"
      x={@box.left}
      y={@box.top}
      width={@box.right - @box.left}
      height={@box.bottom - @box.top}
    />
  }
}

data Edges { left: F64, right: F64, top: F64, bottom: F64 }

fn box_for(group: Group, scale: Scale) -> Edges {
  var box = Edges { left, right, top, bottom }
  for clause in group.clauses {
    match clause {
      :weight(:at_least, kg) => box.bottom = min(box.bottom, scale.y(kg))
      :weight(:under, kg) => box.top = max(box.top, scale.y(kg))
      :age(:at_least, months) => box.left = max(box.left, scale.x(F64(months)))
      :age(:under, months) => box.right = min(box.right, scale.x(F64(months)))
      else => {}
    }
  }

  box
}
