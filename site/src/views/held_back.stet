// The animals that fit a sale group's clauses, and that medicine keeps out of it.
import locale
import time { Date }
import ../rules/animal { Animal }
import ../rules/family { held_through }
import ../state
import ./animal_dialog { open_animal }
import ./marks { EarTag }
import ./steady

pub view HeldBack() {
  live sales = steady.sorting.mobs.filter(mob => not mob.held.is_empty())

  <section class="panel">
    <h2>"Held back from sale"</h2>
    if @sales.is_empty() {
      <p class="muted">"Medicine isn't keeping any animal out of a sale."</p>
    }
    for sale in @sales key sale.letter {
      families = sale.held.group_by(animal => animal.leader())
      <h3>"From {sale.name}"</h3>
      <ul>
        for animal in sale.held {
          mob = steady.sorting.mob_of(animal.tag) else continue
          <li>
            <button class="link" on.click={open_animal(animal.tag)}>
              <strong>{animal.tag}</strong>
            </button>
            <span class="reason">{reason(animal, families[animal.leader()], state.ranch.day)}</span>
            <span class="goes-to"><EarTag mob={mob}/>{mob.name}</span>
          </li>
        }
      </ul>
    }
  </section>
}

fn reason(animal: Animal, family: [Animal], day: Date) -> Text {
  if animal.waits_through(day) is some(last) {
    // A sale is booked by this date, so it can't be the only one if another of them waits longer.
    if held_through(family, day) is some(later) and later > last {
      return "Waiting through {locale.date(last)}, and its family through {locale.date(later)}"
    }

    return "Waiting through {locale.date(last)}"
  }

  if animal.mother is some(mother) {
    "Stays with its mother, {mother}"
  } else {
    "Her calf is waiting"
  }
}
