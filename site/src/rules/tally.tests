import json
import ./fixtures { herd_of, small_ranch, steer }
import ./ranches { ranch_from }
import ./sorting { sort_herd }

test "an animal stands where its latest entry put it, or else in pen 1" {
  herd = herd_of(["10", "9", "A1", "2"].map(tag => steer(tag, 400)))
  tally = Tally.of(Ranch { ..small_ranch(), herd }, [
    Entry.of("A1", :missing), Entry.of("2", :group(0)), Entry.of("77", :aside),
    Entry.of("A1", :pen(2)),
  ])
  expect tally.tags_at(:pen(1)) == ["9", "10"] and tally.tags_at(:pen(2)) == ["A1"]
  expect tally.tags_at(:group(0)) == ["2"] and tally.spots.size == 4
}

test "the rest are those in the pen, and only those on its sheet go as listed" {
  ranch = small_ranch()
  second = sort_herd(ranch).plan.passes[1]
  tally = Tally.of(ranch, ["101", "103", "301"].map(tag => Entry.of(tag, :pen(2))))
  expect tally.rest_as_listed(second).moves.map((tag, spot) => (tag, spot))
    == [("101", :group(0)), ("301", :group(1))]
  expect tally.rest_missing(second).moves.map((tag, spot) => (tag, spot))
    == [("101", :missing), ("103", :missing), ("301", :missing)]
}

test "if every pass goes as listed, each animal ends in its own group" (seed: u64) {
  ranch = ranch_from(seed)
  sorting = sort_herd(ranch)
  if sorting.plan.passes.is_empty() { return }

  var entries = List<Entry>()
  for pass in sorting.plan.passes { entries.push(Tally.of(ranch, entries).rest_as_listed(pass)) }

  tally = Tally.of(ranch, entries)
  for index, mob in sorting.mobs {
    expect tally.tags_at(:group(index)) == mob.animals.map(animal => animal.tag)
  }
}

test "an entry that leaves nobody is saved as it always was" {
  saved = `{"moves":{"203":{"group":2}}}`
  expect json.decode<Entry>(saved) == Entry.of("203", :group(2))
  expect json.encode(Entry.of("203", :group(2))) == saved
}
