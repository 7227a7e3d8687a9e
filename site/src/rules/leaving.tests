import ./fixtures { calf, cow, dosed, herd_of, small_ranch }
import ./sorting { sort_herd }

fn left(tag: Str, spot: Spot) -> Entry { Entry { ..Entry.of(tag, spot), left_there: some(tag) } }

fn left_after(entries: [Entry]) -> List<Text> {
  Tally.of(small_ranch(), entries).left_there.keys().sorted()
}

test "an animal stays left until a later entry records it, even in the same place" {
  entries: List<Entry> = [left("203", :group(2)), left("105", :group(1))]
  expect left_after(entries + [Entry.of("101", :group(2))]) == ["105", "203"]
  spot: Spot = each(:group(2), :group(3), :pen(2), :aside, :missing)
  expect left_after(entries + [Entry.of("203", spot)]) == ["105"]
}

test "no entry leaves a stranger, or an animal that isn't in a group" {
  expect left_after([
    left("77", :group(2)),
    left("203", each(:pen(2), :aside, :missing, :group(4))),
  ]) == []
}

test "no entry leaves a waiting animal or its mother in a sale group" {
  tags: List<Text> = ["103", "202", "302"]
  expect left_after(tags.map(tag => left(tag, :group(1)))) == []
  expect left_after([left("103", :group(3)), left("202", :group(2)), left("302", :group(2))])
    == tags
}

test "a cow or a calf only counts as left while they stand together" {
  pair: List<Entry> = [left("201", :group(2)), left("301", :group(2))]
  expect left_after(pair) == ["201", "301"]
  (moved, other) = each(("201", "301"), ("301", "201"))
  parted = pair + [Entry.of(moved, each(:group(1), :pen(2), :aside, :missing))]
  expect left_after(parted) == []
  expect left_after(parted + [Entry.of(moved, :group(2))]) == [other]
}

// What a press says of `tag` in the sale group B, with just `tags` standing there.
fn answer(tag: Str, tags: [Text], animals: [Animal]) -> Text {
  var ranch = Ranch { ..small_ranch(), herd: herd_of(animals) }
  ranch.groups[1].clauses = [:sex(:steer)]
  tally = Tally.of(ranch, tags.map(other => Entry.of(other, :group(1))))
  entry = leave_in(1, tag, tally, ranch, sort_herd(ranch)) catch why { return "{why}" }
  expect entry == left(tag, :group(1))
  "left"
}

test "a cow and her twins can be left only when all three are there" {
  family = [cow("1", 400), calf("2", 90, "1"), calf("3", 90, "1")]
  tag = each("1", "2")
  expect answer(tag, ["1", "2", "3"], family) == "left"
  expect answer(tag, ["1", "2"], family)
    == "Calf 3 has to be with its mother 1. Bring them together first."
}

test "a mother's medicine keeps her calf out of a sale through its last day, and no longer" {
  (days, said) = each(
    (7, "1 is in its waiting period, so 2 can't be left in a group that's for sale."),
    (6, "left"),
  )
  family = [dosed(cow("1", 400), "2027-01-01", days), calf("2", 90, "1")]
  expect answer("2", ["1", "2"], family) == said
}
