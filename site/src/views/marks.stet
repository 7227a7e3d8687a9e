// Small pieces that every screen uses.
import ../rules/sorting { Mob }

const hue_count = 12

// The class that gives an element its group's color, as --hue.
pub fn hue(mob: Mob) -> HtmlName {
  if mob.id is some(id) { "tint-{id % hue_count}" } else { "tint-rest" }
}

// A group's letter, on an ear tag of its color. The letter still tells groups apart on paper.
pub view EarTag(mob: Mob) { <span class="ear-tag {hue(mob)}">{mob.letter}</span> }

pub fn head(count: Int) -> Text { "{count.with_commas()} head" }

pub fn kilos(kg: Int) -> Text { "{kg.with_commas()} kg" }
