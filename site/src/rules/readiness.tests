import random
import ./fixtures { calf, cow, herd_of, small_ranch, steer }
import ./passes { Side }
import ./ranches { ranch_from }
import ./strays { Unsorted, count_unsorted, to_put_right }
import ./tally { spot_at }

test "a cow with twins needs both, and it's the whole family that may be away" {
  herd = herd_of([cow("1", 400), calf("2", 90, "1"), calf("3", 90, "1"), steer("4", 400)])
  ranch = Ranch { ..small_ranch(), herd }
  sorting = sort_herd(ranch)
  (away, parted): (List<Text>, List<Text>) =
    each(([], []), (["3"], ["3"]), (["1"], ["2", "3"]), (["1", "2", "3"], []))
  sorted = Tally.of(ranch, []).rest_as_listed(sorting.plan.passes[0])
  tally = Tally.of(ranch, [sorted] + away.map(tag => Entry.of(tag, :missing)))
  pairs = readiness_of(1, tally, herd, sorting)
  expect pairs.parted_calves == parted and pairs.is_ready() == parted.is_empty()
  expect pairs.short == away.size and pairs.head == 3 - away.size
}

test "strays and the missing are listed by place and then by tag" {
  ranch = small_ranch()
  moves: List<(Text, Spot)> = [
    ("101", :missing), ("102", :aside), ("105", :group(0)), ("103", :group(3)), ("104", :group(0)),
    ("302", :pen(2)), ("201", :pen(2)), ("203", :group(3)),
  ]
  tally = Tally.of(ranch, moves.map(((tag, spot)) => Entry.of(tag, spot)))
  expect to_put_right(tally, sort_herd(ranch)) == ["302", "104", "105", "103", "102", "101"]
  expect count_unsorted(tally, sort_herd(ranch)) == Unsorted { strays: 5, missing: 1, in_pens: 3 }
}

// A slow model, from the tickets' words. It walks an animal through the passes to find its route.
fn route_of(tag: Str, sorting: Sorting) -> List<Spot> {
  var route: List<Spot> = [:pen(1)]
  while route[route.size - 1] is :pen(number) {
    pass = sorting.plan.passes[number - 1]
    route.push(spot_at(pass.exits.toward(pass.calls[tag]) else panic("that side is shut")))
  }

  route
}

fn check_against_the_model(ranch: Ranch, sorting: Sorting, entries: [Entry]) {
  tags = ranch.herd.animals.keys()
  spots = Map.of(tags, tag => {
    (tag, entries.filter_map(entry => entry.moves.get(tag)).last() else Spot.pen(1))
  })

  missing = tags.filter(tag => spots[tag] == :missing)
  left = tags.filter(tag => {
    family =
      ranch.herd.animals.values().filter(it => it.leader() == ranch.herd.animals[tag].leader())
    entries.last_where(entry => entry.moves.has(tag))?.left_there == tag
      and spots[tag] is :group(index)
      and ranch.groups.get(index)?.trucks is none
      and family.all(member => spots[member.tag] == spots[tag])
      and not (sorting.mobs[index].is_sale and family.any(member => member.is_waiting(ranch.day)))
  })

  strays = tags.filter(tag => {
    not missing.has(tag) and not left.has(tag) and not route_of(tag, sorting).has(spots[tag])
  })

  in_pens = tags.count(tag => spots[tag] is :pen(_) and not strays.has(tag))
  tally = Tally.of(ranch, entries)
  expect tally.spots == spots
  expect to_put_right(tally, sorting).sorted() == (strays + missing).sorted()
  expect count_unsorted(tally, sorting)
    == Unsorted { strays: strays.size, missing: missing.size, in_pens }

  for index, mob in sorting.mobs {
    route = route_of((mob.animals.first() else continue).tag, sorting)
    present = tags.filter(tag => spots[tag] == :group(index))
    own = mob.animals.map(animal => animal.tag)
    short = own.count(tag => spots[tag] is :missing | :aside or left.has(tag))
    is_ready = tags.all(tag => spots[tag] != route[route.size - 2])
      and own.count(tag => present.has(tag)) + short == own.size
      and present.all(tag => not strays.has(tag))
      and ranch.herd.animals.all((tag, animal) => present.has(tag) == present.has(animal.leader()))
    found = readiness_of(index, tally, ranch.herd, sorting)
    expect (found.is_ready(), found.head, found.short) == (is_ready, present.size, short)
    if is_ready and ranch.groups.get(index)?.trucks is not none {
      listed = sorting.loads(mob).flat_map(load => load.map(animal => animal.tag))
      expect present.all(tag => listed.has(tag))
    }

    expect found.left_here.sorted() == present.filter(tag => left.has(tag)).sorted()
  }
}

test "a day with a few slips agrees with a slow model after every entry" (seed: u64) {
  ranch = ranch_from(seed)
  sorting = sort_herd(ranch)
  tags = ranch.herd.animals.keys()
  var rng = random.new(seed), entries = List<Entry>()
  for pass in sorting.plan.passes {
    while rng.chance(0.5) {
      way = pass.exits.toward(Side.all[rng.below(3)]).map(place => spot_at(place)) else Spot.missing
      entries.push(Entry.of(tags[rng.below(tags.size)], if rng.chance(0.2) { :aside } else { way }))
      check_against_the_model(ranch, sorting, entries)
    }

    entries.push(Tally.of(ranch, entries).rest_as_listed(pass))
    check_against_the_model(ranch, sorting, entries)
  }
}

test "so does a day on which whole families stray, and some are left there" (seed: u64) {
  ranch = ranch_from(seed)
  sorting = sort_herd(ranch)
  animals = ranch.herd.animals.values()
  var rng = random.new(seed), entries = List<Entry>()
  for pass in sorting.plan.passes { entries.push(Tally.of(ranch, entries).rest_as_listed(pass)) }
  if entries.is_empty() { return }

  for _ in 0..5 {
    leader = animals[rng.below(animals.size)].leader()
    group = sorting.seats[animals[rng.below(animals.size)].tag].group
    for animal in animals {
      if animal.leader() != leader or rng.chance(0.2) { continue }
      is_left = group != sorting.seats[leader].group and rng.chance(0.8)
      left_there = if is_left { some(Text(animal.tag)) } else { none }
      entries.push(Entry { ..Entry.of(animal.tag, :group(group)), left_there })
      check_against_the_model(ranch, sorting, entries)
    }
  }
}
