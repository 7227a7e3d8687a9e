// Small pieces that every screen uses.
import icons { Icon }
import ../rules/passes { Place, Side }
import ../rules/sorting { Mob }
import ../rules/tally { Spot }
import ../state

const hue_count = 12

// The class that gives an element its group's color, as --hue.
pub fn hue(mob: Mob) -> HtmlName {
  if mob.id is some(id) { "tint-{id % hue_count}" } else { "tint-rest" }
}

// A group's letter, on an ear tag of its color. The letter still tells groups apart on paper.
pub view EarTag(mob: Mob) { <span class="ear-tag {hue(mob)}">{mob.letter}</span> }

pub fn head(count: Int) -> Text { "{count.with_commas()} head" }

pub fn kilos(kg: Int) -> Text { "{kg.with_commas()} kg" }

// Names up to `limit` of them, as in "7, 8 and 3 more".
pub fn first_few(items: [Text], limit: Size) -> Text {
  if items.size <= limit { return items.join(", ") }
  "{items[..limit].join(", ")} and {(items.size - limit).with_commas()} more"
}

// Where an animal is, as in "101 is in pen 2" or "101 is missing".
pub fn standing(spot: Spot) -> Text {
  name = spot.name(state.sorting)
  if spot is :aside | :missing { name } else { "in {name}" }
}

pub view Arrow(side: Side) {
  <Icon
    name={match side {
      :left => icons.arrow_big_left
      :straight => icons.arrow_big_up
      :right => icons.arrow_big_right
    }}
  />
}

// Where a side of the gate leads.
pub view Destination(place: Place) {
  <span class="destination">
    match place {
      :pen(number) => "Pen {number}, to wait for pass {number}"
      :group(index) => if state.sorting.mobs.get(index) is some(mob) {
        <EarTag mob={mob}/>{mob.name}
      }
    }
  </span>
}

// The color of the group that a place is, or a plain one for a pen.
pub fn place_hue(place: Place) -> HtmlName {
  if place is :group(index) and state.sorting.mobs.get(index) is some(mob) {
    hue(mob)
  } else {
    "tint-pen"
  }
}
