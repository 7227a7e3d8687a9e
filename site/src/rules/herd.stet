// The herd, in which every tag is one animal's and every unweaned calf has its mother.
import json { Json }
import ./alike { are_alike }
import ./animal { Animal, Tag, Treatment }

pub type Problem =
  | repeated_tag(tag: Text)
  | alike_tags(one: Text, other: Text)
  | missing_mother(calf: Text, mother: Text)
  | unfit_mother(calf: Text, mother: Text)
  | younger_mother(calf: Text, mother: Text)

Problem is Shown {
  fn text(self) -> Text {
    match self {
      :repeated_tag(tag) => "Two animals have the tag {tag}."
      :alike_tags(one, other) => "The tags {one} and {other} are alike. "
        + "Spell one animal's tag one way, or retag one of the two."
      :missing_mother(calf, mother) => "The mother of calf {calf}, {mother}, isn't in the herd."
      :unfit_mother(calf, mother) =>
        "{mother} can't be the mother of calf {calf}. A mother has to be a weaned female."
      :younger_mother(calf, mother) => "Calf {calf} has to be younger than its mother, {mother}."
    }
  }
}

pub fn can_be_mother(animal: Animal) -> Bool { animal.sex == :female and animal.mother is none }

pub type Herd { pub readonly animals: Map<Text, Animal> }
  claim every tag, animal in @animals { animal.tag == tag }
  claim every _, calf in @animals {
    if calf.mother is some(tag) { @animals.get(tag) is some(mother) and can_be_mother(mother) }
  }

pub Herd is Json

pub fn Herd.new() -> Herd { Herd { animals: Map() } }

// Fails with the first Problem that it finds.
pub fn Herd.of(list: [Animal]) -> Herd {
  claim succeeds == is_a_herd(list)
  claim if succeeds {
    every animal in list { result.animals.get(animal.tag) == animal }
  }

  claim if succeeds {
    every _, animal in result.animals { list.has(animal) }
  }

  var animals = Map<Text, Animal>()
  for at, animal in list {
    invariant list[..at].all_distinct(done => done.tag)
    invariant every done in list[..at] { animals.get(done.tag) == done }
    invariant every tag, known in animals { known.tag == tag and list[..at].has(known) }

    if animals.has(animal.tag) { fail Problem.repeated_tag(animal.tag) }
    animals[animal.tag] = animal
  }

  for tag, calf in animals {
    mother_tag = calf.mother else continue
    mother = animals.get(mother_tag) else fail Problem.missing_mother(tag, mother_tag)
    if not can_be_mother(mother) { fail Problem.unfit_mother(tag, mother_tag) }
  }

  Herd { animals }
}

spec fn is_a_herd(list: [Animal]) -> Bool {
  list.all_distinct(animal => animal.tag) and every calf in list {
    if calf.mother is some(tag) {
      any mother in list { mother.tag == tag and can_be_mother(mother) }
    }
  }
}

spec fn Herd.has_mother_for(self, animal: Animal) -> Bool {
  if animal.mother is some(tag) { @animals.get(tag) is some(mother) and can_be_mother(mother) }
}

// Fails if a calf isn't younger than its mother, and either has one of `tags`. This is asked of
// what's being entered, and isn't one of Herd's rules, so that a save with such a pair still opens.
pub fn Herd.check_births(self, tags: Set<Text>) {
  for tag, calf in @animals {
    mother = calf.mother else continue
    if (tags.has(tag) or tags.has(mother)) and calf.born <= @animals[mother].born {
      fail Problem.younger_mother(tag, mother)
    }
  }
}

// Fails if `tag` is new to the herd, and is alike to any but `own`, the one that it replaces.
fn Herd.check_spelling(self, tag: Str, own: Str?) {
  if @animals.has(tag) { return }
  for other, _ in @animals {
    if other != own and are_alike(other, tag) { fail Problem.alike_tags(other, tag) }
  }
}

// Whether every pair of alike tags was already in `before`. A Herd may have such a pair, so that an
// older save still opens, but nothing that's entered may bring one in.
pub spec fn Herd.has_no_new_alike_tags(self, before: Herd) -> Bool {
  every one, _ in @animals {
    every other, _ in @animals {
      if one != other and are_alike(one, other) {
        before.animals.has(one) and before.animals.has(other)
      }
    }
  }
}

// Each edit below claims the whole record that it leaves under every tag, so none of them can lose
// a treatment or a calf's mother along the way.

pub fn Herd.adding(self, animal: Animal) -> Herd {
  spec is_tag_free = every other, _ in @animals { not are_alike(other, animal.tag) }
  claim succeeds == (is_tag_free and @has_mother_for(animal))
  claim if succeeds { result.has_no_new_alike_tags(self) }
  claim if succeeds {
    every tag: Text {
      result.animals.get(tag) == if tag == animal.tag { some(animal) } else { @animals.get(tag) }
    }
  }

  @check_spelling(animal.tag, none)
  Herd.of(@animals.values() + [animal])
}

// Replaces the record that has `tag`. If the tag itself has changed, her calves are still hers.
pub fn Herd.replacing(self, tag: Str, replacement: Animal) -> Herd {
  spec is_tag_free = replacement.tag == tag
    or every other, _ in @animals { other == tag or not are_alike(other, replacement.tag) }
  spec has_calves = any _, calf in @animals { calf.mother == tag }
  claim if is_tag_free
      and replacement.mother != tag
      and @has_mother_for(replacement)
      and (can_be_mother(replacement) or not has_calves) {
    succeeds
  }

  claim if succeeds { result.has_no_new_alike_tags(self) }
  claim if succeeds and @animals.has(tag) { result.animals.get(replacement.tag) == replacement }
  claim if succeeds {
    every other, was in @animals {
      mother = if was.mother == tag { some(replacement.tag) } else { was.mother }
      other == tag or result.animals.get(other) == Animal { ..was, mother }
    }
  }

  claim if succeeds {
    every other, _ in result.animals {
      other == replacement.tag or (other != tag and @animals.has(other))
    }
  }

  if replacement.tag != tag { @check_spelling(replacement.tag, tag) }
  var list = @animals.values()
  for edit animal in list {
    if animal.tag == tag {
      animal = replacement
    } else if animal.mother == tag {
      animal.mother = replacement.tag
    }
  }

  Herd.of(list)
}

// Fails if that would leave an unweaned calf without its mother.
pub fn Herd.without(self, tags: Set<Text>) -> Herd {
  claim fails == any tag, calf in @animals {
    calf.mother is some(mother) and tags.has(mother) and not tags.has(tag)
  }

  claim if succeeds {
    every tag: Text {
      result.animals.get(tag) == if tags.has(tag) { none } else { @animals.get(tag) }
    }
  }

  Herd.of(@animals.values().filter(animal => not tags.has(animal.tag)))
}

pub fn Herd.treating(self, tags: Set<Text>, dose: Treatment) -> Herd {
  claim succeeds and every tag, _ in result.animals { @animals.has(tag) }
  claim succeeds and every tag, was in @animals {
    result.animals.get(tag) is some(now)
      and now.treatments == (if tags.has(tag) { was.treatments + [dose] } else { was.treatments })
      and Animal { ..now, treatments: was.treatments } == was
  }

  @changing(tags, animal => animal.treatments.push(dose))
}

pub fn Herd.weaning(self, tags: Set<Text>) -> Herd {
  claim succeeds and every tag, _ in result.animals { @animals.has(tag) }
  claim succeeds and every tag, was in @animals {
    result.animals.get(tag) == if tags.has(tag) { Animal { ..was, mother: none } } else { was }
  }

  @changing(tags, animal => animal.mother = none)
}

fn Herd.changing(self, tags: Set<Text>, change: fn(edit Animal)) -> Herd {
  var list = @animals.values()
  for edit animal in list {
    if tags.has(animal.tag) { change(edit animal) }
  }

  Herd.of(list)
}
