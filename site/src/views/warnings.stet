// Every warning that goes above a screen: its order, where it goes on paper, and its words.
// notices.stet draws them on screen, and a Sheet prints those that it's given from here.
import locale
import time { Date }
import ../behind
import ../entries
import ../permits { Refusal }
import ../rules/alike { alike_sets }
import ../rules/sample { made_up_head }
import ../rules/strays { waiting_in_sales }
import ../rules/tally { Tally }
import ../state
import ../under_way
import ./marks { head, standing }

// They come in this order, on screen and on paper.
pub table Warning    | paper: Paper {
  unreadable_save    | :once
  tab_is_behind      | :once
  waiting_in_a_sale  | :tally_sheet
  unreadable_entries | :tally_sheet
  sorting_under_way  | :nowhere
  another_plan       | :once
  alike_tags         | :every_page
  made_up_herd       | :every_sheet
  another_day        | :every_sheet
}

// A sheet repeats its warnings on each of its pages, since a page may be picked up by itself. A
// screen that has no sheet is printed with its own notices. style.css gives the classes their
// effect.
pub table Paper | class: Literal {
  nowhere       | "screen-only"

  // At the top of the first page, ahead of any sheet.
  once          | ""

  // Not on a pass's sheet or a loading list, which no entry changes.
  tally_sheet   | "left-to-sheets"
  every_sheet   | "left-to-sheets"

  // On every sheet, and on each page of a screen that has none.
  every_page    | "left-to-sheets on-every-page"
}

pub live on_plan_sheets = printed([:every_sheet, :every_page])
pub live on_the_tally_sheet = printed([:tally_sheet, :every_sheet, :every_page])

fn printed(papers: [Paper]) -> List<Text> {
  Warning.all.filter(warning => papers.has(warning.paper)).filter_map(warning => words_of(warning))
}

// The gate repeats these beside its tag box.
pub live about_the_tally = [@waiting_in_a_sale, @unreadable_entries].filter_map(words => words)

// It's none if there's nothing to warn of.
pub fn words_of(warning: Warning) -> Text? {
  match warning {
    :unreadable_save => if state.is_unreadable {
      "What was saved in this browser couldn't be read, so this is the sample herd. "
        + "Download the old save before you change anything or start sorting."
    } else {
      none
    }
    :tab_is_behind => if behind.is_behind { "{Refusal.behind}" } else { none }
    :waiting_in_a_sale => @waiting_in_a_sale
    :unreadable_entries => @unreadable_entries
    :sorting_under_way => under_way.plan_code.map(code => "Plan {code} can't be changed.")
    :another_plan => @another_plan
    :alike_tags => @alike_tags
    :made_up_herd => @made_up_herd
    :another_day => @another_day
  }
}

live waiting_in_a_sale = if entries.tally is some(tally) { medicine_warning(tally) } else { none }

fn medicine_warning(tally: Tally) -> Text? {
  (herd, day) = (state.ranch.herd, state.ranch.day)
  tags = waiting_in_sales(tally, herd, state.sorting, day)
  first = try tags.first()
  last_day = herd.animals[first].waits_through(day) else panic("it's waiting")
  warning = "{first} is {standing(tally.spots[first])}, which is for sale, "
    + "and is waiting through {locale.date(last_day)}."
  if tags.size == 1 { return warning }
  others = (tags.size - 1).with_noun("other waiting animal is", "other waiting animals are")
  "{warning} {others} in a sale group too."
}

live unreadable_entries = entries_warning(entries.unreadable_count)

fn entries_warning(count: Int) -> Text? {
  if entries.tally is none or count == 0 { return none }
  "{count.with_noun("entry", "entries")} couldn't be read, so the tally may be wrong."
}

// This tab has changes that it couldn't save, or the save has been lost.
live another_plan = plan_warning(under_way.plan_code)

fn plan_warning(being_sorted: Text?) -> Text? {
  if being_sorted is none or being_sorted == state.plan_code { return none }
  "This tab shows plan {state.plan_code}, which isn't the one being sorted. Don't sort by it."
}

// Only an older save or its backup can have brought in alike tags. The tags are a value of their
// own, since most changes leave them as they were.
live herd_tags = Set.of(state.ranch.herd.animals.keys())
live alike_tags = alike_warning(alike_sets(@herd_tags))

fn alike_warning(sets: [List<Text>]) -> Text? {
  first = try sets.first()
  warning = "The tags {first[0]} and {first[1]} are alike. "
    + "If they're one animal, it could be sold while it's waiting."
  others = sets.sum(set => set.size * (set.size - 1) / 2) - 1
  if others == 0 { return warning }
  "{warning} {others.with_noun("other pair is", "other pairs are")} alike too."
}

// So that nobody takes the sample's sheets to the yard.
live made_up_herd = sample_warning(made_up_head(state.ranch), state.ranch.herd.animals.size)

fn sample_warning(made_up: Int, count: Int) -> Text? {
  if made_up == 0 { return none }
  if made_up == count { return "This herd is made up." }
  "{made_up} of these {head(count)} {if made_up == 1 { "is" } else { "are" }} made up."
}

// A plan for a later day may sell an animal that's still waiting today, so it's never left unsaid.
live another_day = day_warning(state.ranch.day, state.today)

fn day_warning(day: Date, today: Date) -> Text? {
  if day == today { return none }
  if day < today {
    return "This plan is for {locale.date(day)}, which has passed."
  }

  "This plan is for {locale.date(day)}. "
    + "Don't sell from it before then, since some animals may still be waiting."
}
