import random { Rng }
import test_tabs { BrowserTab, css }
import unicode
import ../rules/fixtures { herd_of, small_ranch, steer }
import ../rules/ranch { Ranch }
import ./at_the_gate { latest, start_at_the_gate }
import ./herd_steps { choose_csv, csv_of }
import ./visit { go_to, open_ranch }

with test_tabs

fn calls(tab: BrowserTab, typed: Str) -> List<Text> {
  tab.type("Ear tag", typed)
  tab.texts(css(".call"))
}

test "a tag gets the same side as on the sheet, pass by pass" {
  tab = open_ranch("/gate")
  expect tab.texts(css(".setup"))
    == ["Left C Steers", "Straight Pen 2, to wait for pass 2", "Right D The rest"]
  expect calls(tab, "301") == ["301 Straight Pen 2, to wait for pass 2"]
  expect calls(tab, "03") == ["103 Left C Steers", "203 Right D The rest"]
  tab.press("enter")
  expect tab.value("Ear tag") == ""
  tab.click("Pass 2")
  tab.reload()
  expect calls(tab, "301") == ["301 Left B Pairs for sale"]
}

test "a stray is sent back to where it belongs, and a stranger is held aside" {
  tab = open_ranch("/gate?pass=2")
  expect calls(tab, "103") == ["103 Not in this pass It belongs in C Steers"]
  expect calls(tab, "77").is_empty()
    and tab.has_text(css(".calls"), "No tag in the herd ends in 77")
}

test "a pass that has gone falls back to the first, and one group has none" {
  expect calls(open_ranch("/gate?pass=9"), "103") == ["103 Left C Steers"]
  tab = open_ranch("/gate", Ranch { ..small_ranch(), groups: [] })
  expect tab.has_text(css("hgroup"), "nothing to sort") and tab.count(css("input")) == 0
}

test "a whole tag comes before the longer ones that end in it" {
  var ranch = small_ranch()
  ranch.herd = ranch.herd.adding(steer("1", 300))
  expect calls(open_ranch("/gate", ranch), "1").map(call => call.cut(' ').0)
    == ["1", "101", "201", "301"]
}

// An arrow is known by the edge that runs out to its tip: down and left, up, or down and right.
test "the big arrow points the way that its word says" {
  tab = open_ranch("/gate")
  for (tag, edge) in [("103", "l-6.94 6.94"), ("101", "l-7.086-7.086"), ("203", "l6.94 6.94")] {
    tab.type("Ear tag", tag)
    expect (tab.attribute(css(".call b path"), "d") else "").contains(edge)
  }
}

// The steers whose tags begin with B are heavy enough to export.
fn ranch_with(tags: [Text]) -> Ranch {
  animals = tags.map(tag => steer(tag, if tag.starts_with("B") { 500 } else { 400 }))
  Ranch { ..small_ranch(), herd: herd_of(animals) }
}

test "B1 can be found with a phone's number pad, among A1, A11, A21 and so on" {
  tab = open_ranch("/gate", ranch_with(List.filled_by(70, at => Text("A{at + 1}")) + ["B1"]))
  expect tab.attribute(css("#tag"), "inputmode") == "numeric"
  expect calls(tab, "1").has("B1 Left A Export steers")
}

test "a tag that's alike to what's typed matches too, ahead of those that only end in it" {
  tab = open_ranch("/gate", ranch_with(["1007", "7", "UY-12", "21-5", "B9"]))
  for (typed, tags) in [
    ("007", "7 1007"),
    ("0007", "7"),
    ("7", "7 1007"),
    ("uy 012", "UY-12"),
    ("021-05", "21-5"),
    ("215", "21-5"),
    ("012", ""),
  ] {
    expect calls(tab, typed).map(call => call.cut(' ').0).join(" ") == tags
  }
}

test "an alike tag doesn't crowd out one that the number pad has to reach" {
  tab = open_ranch("/gate", ranch_with(["007", "A7", "B7", "C7", "D7", "E7", "F7"]))
  expect tab.attribute(css("#tag"), "inputmode") == "numeric"
  expect calls(tab, "7").map(call => call.cut(' ').0) == ["A7", "B7", "C7", "D7", "E7", "F7"]
}

test "every animal can be found with the keys that the page offers" {
  pattern = each("LN", "L 0N", "NL", "N-L-27")
  letters = ["A", "B", "C", "D", "E", "F", "G"][..each(1, 6, 7)]
  tags = letters.flat_map(letter => {
    ["1", "11", "101"].map(number => pattern.replace("L", letter).replace("N", number))
  })

  tab = open_ranch("/gate", ranch_with(tags + ["B9"]))
  has_only_digits = tab.attribute(css("#tag"), "inputmode") == "numeric"
  for tag in tags {
    keys = if has_only_digits {
      unicode.split_suffix_where(tag, key => key.is_digit()).1
    } else {
      tag[..]
    }

    expect calls(tab, keys).any(call => call.starts_with("{tag} "))
  }
}

// The gate, for a file of these rows and the ten head's groups.
fn gate_for(rows: [Str]) -> BrowserTab {
  tab = open_ranch("/herd")
  choose_csv(tab, csv_of(rows))
  tab.click("Replace")
  expect tab.is_visible("Opened a herd of {rows.size} head.")
  go_to(tab, "At the gate")
  tab
}

fn found(tab: BrowserTab, typed: Str) -> List<Text> {
  tab.type("Ear tag", typed)
  tab.texts(css(".call > strong"))
}

test "a space in a tag doesn't hide it, or leave another animal's call as the only one" {
  tab = gate_for([
    "UY 012 345,steer,2024-01-01,500,,,Ivermectin,2027-01-05,42",
    "UY052345,steer,2024-01-01,500,,,,,",
    "UY 019 876,steer,2024-01-01,500,,,,,",
  ])
  tab.click("Start sorting")
  for typed in ["9876", "019876"] {
    expect calls(tab, typed) == ["UY 019 876 Straight A Export steers"]
  }

  expect found(tab, "2345") == ["UY 012 345", "UY052345"]
  tab.click("Next")
  expect tab.is_visible("Nothing was recorded for 2345.")
    and tab.is_visible("There are no entries yet.")
  tab.type("Ear tag", "2345")
  tab.click("Pick UY 012 345")
  expect tab.texts(css(".call")) == ["UY 012 345 Left C Steers"]
}

test "nor does a hyphen or a dot, and the tag that's spelled as it was typed comes first" {
  tab = gate_for([
    "215,steer,2024-01-01,500,,,,,",
    "21-5,steer,2024-01-01,300,,,,,",
    "4.373,steer,2024-01-01,300,,,,,",
  ])
  expect found(tab, "215") == ["215", "21-5"] and found(tab, "21-5") == ["21-5", "215"]
  expect calls(tab, "4373") == ["4.373 Straight C Steers"]
  for typed in [".", "-", ". -"] { expect found(tab, typed) == [] }
}

const breaks: List<Text> = ["", "", " ", "-", ".", "\u{a0}", "\u{2010}", "\u{2011}", " - "]

fn broken_up(edit rng: Rng, plain: Str) -> Text {
  var broken = ""
  for char in plain.chars { broken.add("{char}{breaks[rng.below(breaks.size)]}") }
  broken
}

test "however a tag and its end are broken up, the end finds just the tags that have it" {
  var rng = random.new(u64(each(0..12))), plain_of = Map<Text, Text>()
  for letter in ["A", "B", "C", "D", "E", "F"] {
    plain = "{letter}{rng.between(1, 2)}{rng.between(1, 2)}{rng.between(1, 2)}"
    plain_of[broken_up(edit rng, plain) + "7"] = plain + "7"
  }

  tab = open_ranch("/gate", ranch_with(plain_of.keys()))
  for _, plain in plain_of {
    end = plain[rng.below(plain.size)..]
    letters = found(tab, broken_up(edit rng, end)).map(tag => Text(tag[..1]))
    expect letters.sorted()
      == plain_of.values().filter(other => other.ends_with(end)).map(other => Text(other[..1]))
  }
}

test "a whole tag that's typed without its dot comes before longer ones, and a last dot matches" {
  tab = open_ranch("/gate", ranch_with(["1.4373", "24373", "43.73", "B9."]))
  expect found(tab, "437-3") == ["43.73", "1.4373", "24373"]
  expect found(tab, ".") == ["B9."] and found(tab, "9") == ["B9."]
}

test "six matches are shown and the others counted, and Next records none of them" {
  light: List<Text> = List.filled_by(7, at => "{10 * at + 1}")
  herd = herd_of(light.map(tag => steer(tag, 400)) + [steer("71", 500)])
  tab = start_at_the_gate(Ranch { ..small_ranch(), herd })
  expect found(tab, "1") == ["1", "11", "21", "31", "41", "51"]
  expect tab.texts(css(".calls > p")) == ["…and 2 more. Type more of the tag."]
  tab.click("Next")
  expect tab.is_visible("Nothing was recorded for 1.")
    and latest(tab) == "There are no entries yet."
  expect calls(tab, "71") == ["71 Left A Export steers"]
}
