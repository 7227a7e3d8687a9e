// The tally as a CSV file.
import csv
import ./animal { tag_order }
import ./sorting { Sorting }
import ./tally { Spot, Tally }

pub fn write_tally(tally: Tally, sorting: Sorting) -> Text {
  var out = csv.Writer.for_people(',', [:words, :words, :words])
  out.write_row(["tag", "group", "stands"])
  for tag in tally.spots.keys().sorted_by(tag => tag_order(tag)) {
    own = Spot.group(tally.group_of(tag, sorting) else panic("it's in the herd"))
    row: List<Text> = [tag, own.name(sorting), tally.spots[tag].name(sorting)]
    out.write_row(row)
  }

  // Without this mark, Excel gets the accents wrong.
  "\u{feff}{out.take_text()}"
}
