// A cow and her unweaned calves are sorted as one. Any other animal is a family by itself.
import time { Date }
import ./animal { Animal }
import ./herd { Herd }

// `members` has the leader too.
pub data Family { leader: Animal, members: List<Animal> }

pub fn Family.kg(self) -> Int { @members.sum(animal => animal.kg) }

pub fn Family.is_waiting(self, day: Date) -> Bool { @members.any(animal => animal.is_waiting(day)) }

pub fn Family.was_treated_within(self, days: Int, day: Date) -> Bool {
  @members.any(animal => animal.treatments.any(dose => time.days_between(dose.given, day) <= days))
}

// The last day on which medicine keeps a family's `members` from a sale, or none if it's clear.
pub fn held_through(members: [Animal], day: Date) -> Date? {
  claim every sale: Date {
    if sale >= day {
      members.any(animal => animal.is_waiting(sale)) == (result is some(last) and sale <= last)
    }
  }

  members.filter_map(animal => animal.waits_through(day)).max()
}

// The herd's families, by their leaders' tags.
pub fn families_of(herd: Herd) -> Map<Text, Family> {
  claim every _, animal in herd.animals { result.has(animal.leader()) }
  claim every tag, family in result {
    herd.animals.get(tag) == family.leader
      and family.leader.mother is none
      and family.members == herd.animals.values().filter(animal => animal.leader() == tag)
  }

  var families = Map<Text, Family>()
  animals = herd.animals.values()
  for at, animal in animals {
    invariant every done in animals[..at] { families.has(done.leader()) }
    invariant every tag, family in families {
      herd.animals.get(tag) == family.leader
        and family.leader.mother is none
        and family.members == animals[..at].filter(done => done.leader() == tag)
    }

    tag = animal.leader()
    families.get_or_insert(tag, Family { leader: herd.animals[tag], members: [] }).members
      .push(animal)
  }

  families
}
