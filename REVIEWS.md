# Reviews

## 2027-01-09, at 321464f

Two more bugs, both seen in the built page in Chromium, and neither in a proved rule. The code
hasn't changed since the review below, so its three still stand. This one looked where that didn't:
at the Herd screen, the forms, the group editor, paper and other sizes of screen. "The ten head" is
the tests' ranch, and the sorting day is 2027-01-09.

### Bugs, worst first

**1. A press on "For sale" can be lost just after a number is typed, so a waiting steer stays on the
truck.**

- Input: take the ten head, with Export steers not yet marked for sale. Edit that group, type 510
  over its weight of 450, and click "For sale" next, without pressing Enter or Tab.
- Right: the group has the new weight and is for sale, so 103 is held back. It's waiting through
  January 29. The same click does that after typing 400.
- Seen: the weight changes, the switch moves up from under the pointer, and it stays off. There's no
  message, though the switch does show as off. The loading list for Export steers has 101 and 103.
  A tap at 390 by 844 is lost too.
- It happens on the sample as well. Edit Growing steers, turn on "Limit to truckloads", type 3 in
  Trucks, and click "For sale". A click on Done is lost after typing 2 in Export steers' Trucks.

**2. On a tablet, or a phone on its side, the tally cuts the last digits off its strays' tags.**

- Input: with the sample's groups, open this file and start sorting. Record `0002` and `0003` as
  "Went left", and go to Tally in a window of 820 by 1180, or 844 by 390.

      tag,sex,born,kg,pregnancy,mother,medicine,treated,waiting_days
      858000012340001,steer,2024-01-01,500,,,,,
      858000012340002,steer,2024-01-01,300,,,Ivermectin,2027-01-05,42
      858000012340003,steer,2024-01-01,300,,,,,

- Right: each row shows its whole tag, as it does at 390 and 1,024 pixels wide, and on paper. The
  crew goes by the last digits, and has to know which animal a button records.
- Seen: both rows read "858000012340…", and are the same in every other cell. One is the treated
  steer in the sale group, and nothing says which "Put right" is his. The lines above the table have
  whole tags, but not those that are held aside or missing. Tags of 15 digits were cut at each width
  tried from 780 to 844, and fitted at 768 and 880.

### For the owner to decide

Each was tried. They look deliberate, or are outside what's promised, but could hurt.

- **Searching the herd drops the ticks.** In the ten head, search for 101 and tick it, search for
  102 and tick it, and press Treat. Only 102 gets the dose, and 101 stays on the sale's truck. The
  only sign is "Treat 1 animal", since the dialog and its toast name no tags. Retagging a ticked
  animal drops its tick too. Ticks do last through sorting and paging.
- **A second dose in extra columns is dropped without a word.** I gave a steer an old dose, and then
  `Fluazuron,2027-01-06,60` under `medicine2,treated2,waiting_days2`, or under blank headings. The
  file opens with only the old dose, so he's clear for sale. Nothing names the columns left unread.
- **A ditto mark in the tag column becomes an animal.** With the mark quoted, as a spreadsheet saves
  it, an animal tagged `"` gets that row's dose, and the steer above it is put on sale. `8.58E+14`,
  a spreadsheet's short form of a long tag, is taken as a tag too.
- **Undo doesn't say what it took back.** Treat 101, go to At the gate before sorting has started,
  and press Ctrl+Z outside the tag box. The treatment is gone, with no message.
- **A dose that's given in the yard can't be entered** until Finish sorting, which clears the tally.
  So the tally can't warn of that animal in a sale group.

### Tried, with nothing found

- Ticking across pages, by range and under a filter, and then treating or removing. Editing a dose
  with bad numbers or half a date, the mother's box, and Back with a record open.
- Some 20 more CSV files, with other separators and line ends, short and long rows, repeated
  headings and stray quotes. A backup and a CSV file with odd medicines came back whole, and the
  backup gave the same code in another time zone.
- A tab that was frozen, or left and returned to by Back, while another tab treated, recorded, or
  finished and started a new sorting. Starting to sort while another tab asks about Replace, a
  browser with no storage, and tags typed at a scanner's speed.
- The sheets as PDF pages, in dark mode and with tags of up to 22 characters. Montevideo's time
  zone, sorting days in the years 1000 and 9999, and odd addresses.
- Reordering, deleting and restoring groups, double clicks on Start and Finish sorting, and the
  rehearsal and the gate with 15 passes.

No real phone or printer was tried, and the proved rules weren't compared with a model again.

## 2027-01-08, at 8198962

Three bugs, all seen in the built page in Chromium. None is in a proved rule. "The ten head" is the
tests' ranch, plan 67DD41, and the sorting day is 2027-01-08.

### Bugs, worst first

**1. A tab whose save has failed erases what another tab saves, so a treated steer goes on sale.**

- Input: open the ten head under Herd in two tabs. In the first, open a CSV file that's too big to
  save (3,500 steers with 25 treatments each), and press Replace. It says that it couldn't save. In
  the second, treat 102 today with 28 waiting days. That's saved, and 102 moves to C Steers. Some
  seconds later, press Undo in the first.
- Right: 102 keeps its treatment, or the page asks first. README.md said that one tab doesn't erase
  another's records, and SPEC.md that a waiting animal never joins a sale group.
- Seen: the treatment is gone from both tabs and from the save, and 102 is back in A Export steers,
  which is for sale. Neither tab warns, and the second tab's Undo is disabled.
- It doesn't take Undo. Treat 105, fill the browser's storage, and treat 101, which isn't saved. In
  a second tab, make room by removing 105 and 203, and treat 102. Now remove 203 in the first tab.
  102's treatment is lost in the same way, and 105 is back.

**2. The gate misses a tag whose last digits have a space among them, and can give another
animal's call.**

- Input: with the sample's groups, open this file, start sorting, and go to At the gate.

      tag,sex,born,kg,pregnancy,mother,medicine,treated,waiting_days
      UY 012 345,steer,2024-01-01,500,,,Ivermectin,2027-01-05,42
      UY052345,steer,2024-01-01,500,,,,,
      UY 019 876,steer,2024-01-01,500,,,,,

- Right: `9876` finds UY 019 876, and `2345` offers both of the others to pick from. The screen says
  "Type the last digits of a tag", and asks for a number pad. Spaces don't tell animals apart
  anywhere else. README.md's "each tag that ends in it" allows this only if the space counts.
- Seen: `9876` gives "No tag in the herd ends in 9876. Hold that animal aside.", and `019876` does
  likewise. `2345`, typed for the treated steer, gives one call: UY052345, Straight, to the sale
  group. Next records that animal, and after "The rest went as listed" the sale group is Ready. The
  wrong call takes a herd whose tags are spaced in two ways, but any spaced tag can be missed.

**3. Two groups with one name have loading lists that can't be told apart.**

- Input: steers 101 and 103, with 103 waiting. Two groups named Steers, with no clauses and a truck
  each. Only the first is for sale.
- Right: each list says which group it's for. Groups may share a name, and new ones do. The pass
  sheets and the tally give their letters.
- Seen: both lists are headed "Steers, truck 1 of 1", with one day and code, and no letter or sale
  mark. Nothing on the page with 103 says that it isn't for the sale's truck.

### For the owner to decide

Each was tried. They look deliberate, or are outside what's promised, but could hurt.

- **Leaving a stray can overfill a truck's group.** Leave 104 in A of the ten head. A is Ready with
  3 head and 1,480 kg, for a truck of 2 head and 1,200 kg. The tally says that the loading lists
  don't have it, but not that the group is over its limit.
- **A cow or calf can't be left without the other, even outside a sale.** The ticket has no such
  refusal. And with calf 302 held aside, its mother's group stays Not ready, which invites the false
  "Put right" that the ticket complains of.
- **Ready goes by the sorting day.** With that set 30 days ahead, both sale groups are Ready today
  with 103 and 302 in them, still waiting. Only the general notice about the day warns of it.
- **A damaged file can free an animal for sale, with no warning.** I tried a CSV file cut short
  inside its last number (42 waiting days read as 4), and a backup with 28 changed to 2.
- **So can a date with its month first.** A dose on 12/10/2026, meant as December 10, is read as
  October 12, and its 42 days are over.
- **Some spellings aren't alike.** UY-7 and UY–7 (an en dash) open as two animals with no warning,
  and the untreated one is put on sale. 4373 and 4.373 are two as well. An older save's 007 and 7
  are warned of, but the untreated one is still put on sale.
- **A mother's tag makes a calf at any age.** A file that gives a 48-month, 520 kg steer its dam has
  him sorted as her calf.
- **A treated cow's calf is for sale as soon as it's weaned.**
- **A killed browser loses entries without saying so.** Killed a second after 103 was recorded going
  the wrong way, it came back still sorting, with "There are no entries yet".
- **The browser's Back button can lead to the last sorting's pass.** From Tally, after Finish and
  Start, it showed pass 2. The number was beside the tag box.

### Tried, with nothing found

- 30 random ranches against a separate model, with ties, edges of weight, age and waiting, and cows
  with several calves: loading lists, following the sheets, and the fewest trips. Then 870 random
  steps on their tallies, 109 of which left a stray, comparing head, short, ready, strays and left.
- Leaving in a second tab, the download, Finish sorting's count, and the kept pass through a reload.
- Double clicks and taps on the gate's and the tally's buttons, and Ctrl+Z inside fields.
- Tags of 15 digits and a long group name at 390 by 450, and in the tally's print layout.
- Odd tags, numbers and dates in CSV files and their round trip, one file twice, replacing the herd
  and undoing it, a backup and a save cut short, and bad numbers in a group's fields.
- 10,000 head with 30 groups. The slowest screen was Passes, at under 4 seconds.

No real phone or printer was tried.
