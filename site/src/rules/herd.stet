// The herd, in which every tag is one animal's and every unweaned calf has its mother.
import json { Json }
import ./animal { Animal, Tag, Treatment }

pub type Problem =
  | repeated_tag(tag: Text)
  | missing_mother(calf: Text, mother: Text)
  | unfit_mother(calf: Text, mother: Text)

Problem is Shown {
  fn text(self) -> Text {
    match self {
      :repeated_tag(tag) => "Two animals have the tag {tag}."
      :missing_mother(calf, mother) => "The mother of calf {calf}, {mother}, isn't in the herd."
      :unfit_mother(calf, mother) =>
        "{mother} can't be the mother of calf {calf}. A mother has to be a weaned female."
    }
  }
}

pub fn can_be_mother(animal: Animal) -> Bool { animal.sex == :female and animal.mother is none }

pub type Herd { pub readonly animals: Map<Text, Animal> }
  claim every tag, animal in @animals { animal.tag == tag }
  claim every _, calf in @animals {
    if calf.mother is some(tag) { @animals.get(tag) is some(mother) and can_be_mother(mother) }
  }

pub Herd is Json

pub fn Herd.new() -> Herd { Herd { animals: Map() } }

// Fails with the first Problem that it finds.
pub fn Herd.of(list: [Animal]) -> Herd {
  claim if succeeds {
    every animal in list { result.animals.get(animal.tag) == animal }
  }

  var animals = Map<Text, Animal>()
  for animal in list {
    if animals.has(animal.tag) { fail Problem.repeated_tag(animal.tag) }
    animals[animal.tag] = animal
  }

  for tag, calf in animals {
    mother_tag = calf.mother else continue
    mother = animals.get(mother_tag) else fail Problem.missing_mother(tag, mother_tag)
    if not can_be_mother(mother) { fail Problem.unfit_mother(tag, mother_tag) }
  }

  Herd { animals }
}

pub fn Herd.adding(self, animal: Animal) -> Herd { Herd.of(@animals.values() + [animal]) }

// Replaces the record that has `tag`. If the tag itself has changed, her calves are still hers.
pub fn Herd.replacing(self, tag: Str, replacement: Animal) -> Herd {
  var list = @animals.values()
  for edit animal in list {
    if animal.tag == tag {
      animal = replacement
    } else if animal.mother == tag {
      animal.mother = replacement.tag
    }
  }

  Herd.of(list)
}

// Fails if that would leave an unweaned calf without its mother.
pub fn Herd.without(self, tags: Set<Text>) -> Herd {
  Herd.of(@animals.values().filter(animal => not tags.has(animal.tag)))
}

pub fn Herd.treating(self, tags: Set<Text>, dose: Treatment) -> Herd {
  @changing(tags, animal => animal.treatments.push(dose))
}

pub fn Herd.weaning(self, tags: Set<Text>) -> Herd {
  @changing(tags, animal => animal.mother = none)
}

fn Herd.changing(self, tags: Set<Text>, change: fn(edit Animal)) -> Herd {
  var list = @animals.values()
  for edit animal in list {
    if tags.has(animal.tag) { change(edit animal) }
  }

  Herd.of(list)
}
