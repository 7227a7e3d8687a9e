// The proofs end at the lists of tags and sides. These tests go on from there: a crew moves each
// animal by nothing but the words on the page, and has to end with the groups that were assigned.
import test_tabs { BrowserTab, css }
import ../rules/animal { Animal }
import ../rules/fixtures { herd_of, steer, today }
import ../rules/group { Group, Trucks }
import ../rules/ranch { Ranch }
import ../rules/ranches { ranch_from }
import ../rules/sample { sample_ranch }
import ../rules/sorting { sort_herd }
import ./visit { open_ranch }

with test_tabs

// Where each animal stands, by its tag, in the words that the page has for that place.
type Yard = Map<Text, Text>

// What a crew reads for one pass: where each open side leads, and which side each tag takes.
data Orders { leads_to: Map<Text, Text>, calls: List<(Text, Text)> }

fn pen(number: Int) -> Text { "Pen {number}, to wait for pass {number}" }

fn first_word(text: Str) -> Text { text.cut(' ').0 }

fn after_first_word(text: Str) -> Text { text.cut(' ').1 else panic("“{text}” is one word") }

fn whole_herd_in_pen_1(ranch: Ranch) -> Yard {
  Map.of(ranch.herd.animals.keys(), tag => (tag, pen(1)))
}

fn assigned(ranch: Ranch) -> Yard {
  var yard: Yard = Map()
  for mob in sort_herd(ranch).mobs {
    for animal in mob.animals { yard[animal.tag] = "{mob.letter} {mob.name}" }
  }

  yard
}

// The orders have to name every animal in the pen once, and no other.
fn run_pass(edit yard: Yard, number: Int, orders: Orders) {
  in_pen = yard.filter((_, place) => place == pen(number)).keys()
  expect orders.calls.map(call => call.0).sorted() == in_pen.sorted()
  for (tag, side) in orders.calls { yard[tag] = orders.leads_to[side] }
}

fn expect_sorted(yard: Yard, passes: Int, ranch: Ranch) {
  if passes == 0 {
    expect Set.of(assigned(ranch).values()).size == 1
  } else {
    expect yard == assigned(ranch)
  }
}

fn read_sheet(tab: BrowserTab, number: Int, is_by_tag: Bool) -> Orders {
  sheet = ".sheet:nth-child({number})"
  var orders = Orders { leads_to: Map(), calls: [] }
  for at, heading in tab.texts(css("{sheet} .lane h3")) {
    lane = "{sheet} .lane:nth-child({at + 1})"
    side = ["Left", "Straight", "Right"].first_where(word => heading.starts_with(word))
      else panic("“{heading}” isn't a side")
    orders.leads_to[side] = tab.texts(css("{lane} .destination")).join("")
    if not is_by_tag {
      for tag in tab.texts(css("{lane} li")) { orders.calls.push((tag, side)) }
    }
  }

  if is_by_tag {
    orders.calls =
      tab.texts(css("{sheet} li")).map(line => (first_word(line), after_first_word(line)))
  }

  source = if number == 1 { "the whole herd" } else { "pen {number}" }
  expect tab.texts(css("{sheet} hgroup p")) == ["Run {source}, {orders.calls.size} head"]
  expect (tab.count(css("{sheet} .shut")) == 1) == not orders.leads_to.has("Right")
  orders
}

fn follow_the_sheets(tab: BrowserTab, ranch: Ranch, is_by_tag: Bool) {
  titles = tab.texts(css(".sheet:not(.loading) h2"))
  var yard = whole_herd_in_pen_1(ranch)
  for at, title in titles {
    expect title == "Pass {at + 1} of {titles.size}"
    run_pass(edit yard, at + 1, read_sheet(tab, at + 1, is_by_tag))
  }

  expect_sorted(yard, titles.size, ranch)
}

// Each list is checked against the ranch's own records and limits, as a buyer would at the ramp.
fn load_the_trucks(tab: BrowserTab, ranch: Ranch) {
  var sheet = tab.count(css(".sheet:not(.loading)"))
  for index, group in ranch.groups {
    trucks = group.trucks else continue
    count = tab.texts(css(".loading h2")).count(title => title.starts_with("{group.name}, truck "))
    expect count <= trucks.count

    var loaded = List<Text>()
    for truck in 1..=count {
      sheet += 1
      tags = tab.texts(css(".sheet:nth-child({sheet}) li"))
      load = tags.map(tag => ranch.herd.animals[tag])
      kg = load.sum(animal => animal.kg)
      expect tab.texts(css(".sheet:nth-child({sheet}) hgroup"))
        == ["{group.name}, truck {truck} of {count} Load {load.size} head, {kg.with_commas()} kg"]
      expect 0 < load.size <= trucks.head and kg <= trucks.kg
      expect load.all(animal => tags.has(animal.mother else animal.tag))
      expect not (group.is_sale and load.any(animal => animal.is_waiting(ranch.day)))
      loaded.extend(tags)
    }

    expect loaded.sorted()
      == sort_herd(ranch).mobs[index].animals.map(animal => animal.tag).sorted()
  }

  expect tab.count(css(".sheet")) == sheet
}

fn work_from_paper(ranch: Ranch) {
  for is_by_tag in [false, true] {
    tab = open_ranch(if is_by_tag { "/passes?listing=by_tag" } else { "/passes" }, ranch)
    tab.set_printing(true)
    follow_the_sheets(tab, ranch, is_by_tag)
    load_the_trucks(tab, ranch)
    tab.close()
  }
}

// Every tag of the herd is typed in every pass, so a stray has to be sent back to where it stands.
fn work_from_the_screen(ranch: Ranch) {
  tab = open_ranch("/gate", ranch)
  passes = tab.texts(css("[role=tab]"))
  var yard = whole_herd_in_pen_1(ranch)
  for at, pass in passes {
    tab.click(pass)
    leads_to = Map.of(tab.texts(css(".setup")), line => (first_word(line), after_first_word(line)))
    var calls = List<(Text, Text)>()
    for tag, place in yard {
      tab.type("Ear tag", tag.lower_ascii())
      call = tab.texts(css(".call"))[0]
      if place == pen(at + 1) {
        side = first_word(after_first_word(call))
        expect call == "{tag} {side} {leads_to[side]}"
        calls.push((tag, side))
      } else {
        expect call == "{tag} Not in this pass It belongs in {place}"
      }
    }

    run_pass(edit yard, at + 1, Orders { leads_to, calls })
  }

  expect_sorted(yard, passes.size, ranch)
}

// With ten lone steers, the first pass leads only to pens, and the last has a side shut.
fn ten_equal_groups() -> Ranch {
  animals: List<Animal> = List.filled_by(10, at => steer("{at + 1}", 400))
  groups = List.filled_by(9, id => Group { id, name: "Lot {id}", trucks: Trucks { head: 1 } })
  Ranch { day: today, herd: herd_of(animals), groups }
}

// These run in Chromium, at a few seconds a ranch, so they take thirty seeds and not hundreds.
test "either kind of sheet sorts and loads many ranches" {
  set_time_limit(120s)
  work_from_paper(ranch_from(u64(each(0..30))))
}

test "the screen at the gate sorts many ranches" {
  set_time_limit(120s)
  work_from_the_screen(ranch_from(u64(each(0..30))))
}

// This is the brief's last rule, with nothing but the printed words to go by.
test "either kind of sheet sorts and loads the sample" {
  set_time_limit(120s)
  work_from_paper(sample_ranch(today))
}

test "pens that feed other pens are followed, on paper and at the gate" {
  set_time_limit(120s)
  ranch = ten_equal_groups()
  expect sort_herd(ranch).plan.passes[0].exits.right is some(:pen(_))
  work_from_paper(ranch)
  work_from_the_screen(ranch)
}
