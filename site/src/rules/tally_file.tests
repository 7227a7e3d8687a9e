import ./fixtures { herd_of, small_ranch, steer }
import ./ranch { Ranch }
import ./sorting { sort_herd }
import ./tally { Entry }

test "rows are in counting order, and a spreadsheet won't change a tag or run a name" {
  herd = herd_of([steer("10", 300), steer("9", 500), steer("007", 300), steer("11", 300)])
  var ranch = Ranch { ..small_ranch(), herd }
  ranch.groups[0].name = "=Novillos, gordos"
  entries = [Entry.of("10", :group(0)), Entry.of("9", :aside), Entry.of("007", :missing)]
  text = write_tally(Tally.of(ranch, entries), sort_herd(ranch))
  expect text.starts_with("\u{feff}")
    and text.lines() == [
      "tag,group,stands",
      `"'007","Steers","missing"`,
      `"9","'=Novillos, gordos","held aside"`,
      `"10","Steers","'=Novillos, gordos"`,
      "11,Steers,pen 1",
    ]
}

test "an animal's group is the one that it was left in" {
  ranch = small_ranch()
  left = Entry { ..Entry.of("203", :group(2)), left_there: "203" }
  rows = write_tally(Tally.of(ranch, [left, Entry.of("101", :group(2))]), sort_herd(ranch)).lines()
  expect rows.has("203,Steers,Steers") and rows.has("101,Export steers,Steers")
}
