# Aparte

A web page that divides a herd of cattle into groups, and plans the passes through a three-way gate
so that the animals are handled as little as they can be. *Aparte* is what that work is called in
Uruguay. There's no server, and everything stays in the browser. It's written in Stet, whose pages
are experimental, and it has only been tried in Chromium.

    stet run --watch    # serves it at http://127.0.0.1:8080
    stet test           # runs the tests
    stet prove          # proves the claims
    stet release        # writes the site to site/dist

A host has to serve the site at its top, and answer /herd, /passes, /gate and /tally with
index.html.

## Using it

It opens on a made-up herd, so you can try everything first. Every change is saved, and Undo takes
back the last 50. Once you've changed the herd, the page asks before it replaces it.

1. **Herd.** Open a CSV file or add animals by hand. Tick several to treat, wean or remove them.
   Download a backup, or open one, to keep everything safe or to take it to another browser.
2. **Groups.** Build each group from clauses about sex, weight, age, pregnancy, calves and
   treatments. Mark it for sale, limit it to truckloads, and drag it up or down the order.
3. **Passes.** Rehearse the day in a drawing of the yard. Then print a left, straight and right list
   by ear tag for each pass, and a loading list for each truck. Every page has the plan's code, so
   pages whose codes differ don't belong together.
4. **At the gate.** Type the last digits of a tag, and see which way it goes. While you're sorting,
   press Next to record that it did, or record another way. Or enter only the mistakes, and then
   press "The rest went as listed".
5. **Tally.** See who stands where, put the strays right or leave them where they stand, and see
   which groups are ready to leave.

Press "Start sorting", under Passes, At the gate or Tally, to hold the plan still and keep a tally
until you've finished.

A herd file needs all nine headings, in any order. Repeat an animal's row for each treatment. A date
with slashes has its day first. A file with any mistake in it is refused whole.

    tag,sex,born,kg,pregnancy,mother,medicine,treated,waiting_days
    201,female,2020-10-01,430,empty,,,,
    301,bull,20/09/2026,90,,201,Ivermectin,2027-01-05,42

## How it decides

The brief leaves these open.

- Tags that differ only in case, in the kind or number of spaces, or in marks that don't show are
  one animal's.
- Two tags are *alike* if they match once you take out every space, then every hyphen that isn't
  between two digits, and read each run of digits as a number. So 007 and 7 are, and so are UY-7 and
  UY007, but 21-5 and 215 aren't. Alike tags are never merged or respelled. A file that has two is
  refused, even if one is in the mother's column, and so is a form that would bring one in.
- An older save or its backup may have alike tags. It opens, and every screen and printed page warns
  of the first pair in counting order, and counts the others. Three alike tags make three pairs.
- Ticks last through searching, filtering, sorting and paging, until they're used or cleared, or you
  leave the Herd screen. Treat, Wean and Remove act on all of them, and the screen counts them, and
  those that are out of sight. Treat names the first 20 by tag, and counts the rest.
- A tick stays with an animal whose tag you edit. If Undo, a file or another tab takes a ticked tag
  out of the herd, the screen and Treat name it, and the press acts on the others.
- Groups choose in order, and an animal joins the first that it fits and that has room. Whoever is
  left stays in a last group, which is never for sale.
- What's typed in a group is saved at Enter, or when you leave the field. If you leave it by a click
  or a tap, the Groups screen shows the new plan once that press is over, so nothing moves under it.
- Waiting days count from the day after the dose. So 28 days from January 1 hold an animal through
  January 29. A dose that's dated after the sorting day holds it too, and one with 0 days never
  does.
- Waiting periods and ages are worked out for the sorting day. The page warns when that isn't today.
  It knows no medicines, so the waiting days are whatever you enter from the label.
- A month of age is complete on the day of the month that the animal was born on, or on the 1st of
  the next if there's no such day. Born on January 31, it's 0 months old on February 28, and 1 month
  old on March 1.
- "At least" includes its limit, and "under" doesn't. Only a female fits a pregnancy clause.
  "Treated in the last 30 days" counts a dose given 30 days before the sorting day, and any that's
  dated later.
- A cow and her unweaned calves move as one, and are judged by her. But medicine given to any of
  them counts for all, so a treated calf keeps its mother out of a sale. "Waiting through" is an
  animal's own date, and "Held back from sale" adds its family's if that's later.
- A weaned calf waits only for its own doses, from the day that it's weaned.
- Trucks are filled in the order that you choose, such as heaviest first. In a tie the lower ear tag
  boards first, with 9 before 10, so the order of the records never changes the plan. Each takes the
  first truck with room, and a calf counts as a head. That order stands even where another packing
  would take more. A group's trucks share one pen, and are parted at the ramp by their loading
  lists.
- The plan makes the fewest trips through the gate, and assumes a pen for each lot that's waiting.
  The biggest lot of each pass goes straight. Left and right are the animal's own.

While sorting is under way:

- From "Start sorting" until "Finish sorting", nothing in any tab changes the herd, the groups or
  the sorting day. Every screen says so, with the plan's code. It lasts through a reload and past
  midnight. Looking up, rehearsing, printing and downloading go on as before.
- Starting and finishing change neither the plan nor its code, and aren't steps for Undo.
- Sorting can't start in a browser that can't save the plan, since a reload would lose it. A tab
  that shows another plan, because it has changes that it couldn't save, says not to sort by it.
- It only holds this browser. To hold the phone's copy too, press "Start sorting" there. Each
  browser then has a tally of its own.
- "At the gate" returns to the pass that this tab last showed, until a reload on another screen.
  After finishing it leads to pass 1, and a gate that's still open goes there when sorting starts
  again. The pass's number is beside the tag box, sorting or not.

The tally:

- While sorting is under way, the tally has each animal in a pen, in a group, held aside or missing.
  That's where its latest entry put it, or else pen 1. A plan with no passes has no tally.
- What's typed at the gate matches each tag that ends in it or is alike to it, sorting or not. It
  also matches one that ends in it once spaces, hyphens and dots are taken out of both, unless
  nothing else was typed. So 215 brings up 21-5, after 215 itself, though the two aren't alike.
- Next records the way that's shown if just one animal matches or has been picked, and it's on this
  pass's sheet. Otherwise Next empties the box, and says that nothing was recorded.
- Any animal can be recorded in any pass, as taking an open side or as held aside, wherever the
  tally had it. "The rest went as listed" records those in the pen that are on its sheet, and "The
  rest are missing" all that are in the pen.
- One press is one entry, even if it moves nobody, but a button with nobody to record makes none.
  "Take back" undoes the latest entry, whichever tab or pass made it.
- A *stray* is held aside, or stands off its planned route: in another group that it hasn't been
  left in, or in a pen whose sheet doesn't list it. Strays and the missing are listed by place and
  then by tag. The pens come first, and then the groups, held aside and missing. "Put right" records
  one in its own group.
- A group is *ready* when the pen whose pass lets it out is empty, each of its animals stands in it
  or is missing, held aside or left in another group, no stray stands in it, and no cow or unweaned
  calf stands in it without the other. It's *short* by its own animals that are missing, held aside
  or left in another group.
- While an animal that's waiting on the sorting day stands in a sale group, every screen warns of
  the first by tag, with its own date, and counts the others. The printed tally does too. The
  sheets don't, since no entry changes them.
- The tally lasts through a reload, and entries from two tabs both count. An entry is refused if the
  browser can't save it, or the tab shows another plan. Such a tab can't show the tally or its
  warning either. Entries aren't steps for Undo, and backups leave them out.
- An entry that can't be read back is left out, and every screen says that the tally may be wrong.
- "Download the tally" gives each animal's tag, its own group or the one that it was left in, and
  where it stands. Where two groups have one name, the tally adds their letters.
- If the tally has entries, "Finish sorting" asks first, even in a tab that shows another plan and
  so can't count or download it. Finishing clears the tally.

Leaving a stray where it stands:

- A stray that stands in a group has "Leave it there", which is one entry. The animal then counts as
  one of that group, whatever its clauses, and is no longer a stray. The tally names it there, by
  tag, with its planned group. That lasts until a later entry records it, even in the same place.
- **The rules about medicine and calves come first.** It's refused in a sale group if the animal,
  its mother or any of that cow's unweaned calves is waiting on the sorting day. It's refused in any
  group unless the cow and all her unweaned calves stand there. Each of them takes its own press.
- If a later entry parts such a family, those that were left are strays again for as long as it's
  parted.
- It's refused in any group that's limited to truckloads, even one with room, since the animal is on
  none of its loading lists. One that an older page left in such a group is a stray again.
- It's also refused if another tab has just moved or left that animal.
- The calls, the sheets and the loading lists still follow the plan. So an animal that's been left
  stays on its planned group's list, as a missing one does.

Saves and backups:

- The browser holds about 5 MB, or 3,000 head with 24 treatments each. Past that the page says that
  it can't save, and a backup still has the changes.
- If another tab then saves a change, the tab that couldn't save refuses every change, Undo, Redo
  and Start sorting until it's reloaded, and every screen there says why. A backup from it keeps
  what it shows. Starting or finishing a sorting in another tab isn't a change. Nor is a tally
  entry, which either tab can make while it shows the plan that's being sorted.
- A backup is one file with all that the page keeps, except whether sorting is under way, and the
  tally. Whatever ranch the page holds can be backed up and opened again, so the forms' other checks
  aren't made on one.
- Opening one asks first, unless the page has only the untouched sample, and Undo takes it back. A
  file that isn't a whole backup, or whose herd repeats a tag or lacks a calf's mother, is refused.
- When a save can't be read, the notice offers its text to download, until the page next saves.

## The rules that it keeps

These are **proved**, for every herd, set of groups and day. The proofs cover what the page works
out from the records, groups and entries that it's given. Reading those in, saving them and showing
the answers are only tested. The proofs also don't rule out the page stopping with an error.

Medicine and calves:

- The plan never puts an animal that's waiting on the sorting day in a group that's marked for sale.
- "Waiting through" is exact. From the sorting day on, the animal is waiting on every day up to that
  date, and on none after it. The same goes for a family's date.
- The plan puts an unweaned calf in its mother's group and on her loading list, and no pass sends
  them different ways.

Groups and trucks:

- Each animal is listed once, in one group. It fits that group's clauses, or its mother does if it's
  unweaned. The clauses, and ages in months, mean what "How it decides" says.
- It only passes by an earlier group that it fits if medicine keeps it out of that sale, or if no
  truck there has room. Each group lists just those animals as held back, or as left off.
- Each animal of a group with trucks is on just one loading list. No list is over its truck's limit
  of head or of kilos, and no group has more lists than trucks.
- They board in the chosen order, with a tie settled by ear tag. An animal only passes a truck by if
  those ahead of it have left no room there for it and its calves.

Passes:

- Following the passes puts every animal in exactly its assigned group. Each pass lists every animal
  in its pen and no other, on one side each, and never uses a side that's shut.
- No other plan gives the same groups in fewer trips through the gate, for any number of groups.
  That covers every plan that starts with the herd in one pen and runs a whole pen at each pass,
  even one that parts a group and joins it up again.
- A bigger group never leaves in a later pass than a smaller one.

The herd's records:

- Adding, editing, removing, treating or weaning changes what it says and nothing else. No other
  treatment or mother is lost, and a cow with a new tag keeps her calves. That's proved of the herd
  as one tab has it. That saving it keeps other tabs' work is only checked and tested, as below.
- The herd takes every treatment and weaning. It only refuses another edit if a new tag is the same
  as another's or alike to it, or if a calf's mother would be missing or not a weaned female. The
  forms refuse more, which is only tested.
- No herd that's read from a CSV file has two alike tags, and adding or editing an animal never
  brings in a pair. That's **checked** each time, and what's proved is that the check misses no
  pair. Working out whether two tags are alike is only tested.
- A backup always opens again, with the same records, groups, day and sample mark.
- A herd never has two animals with one tag, or an unweaned calf whose mother isn't in it. That rule
  is **checked** on every edit, and whenever a file or a save is opened. What's proved is that no
  herd gets round the check.

The tally, whatever has been recorded. "Waiting" here means on the sorting day, even if that isn't
today:

- It has every animal in exactly one place, which is where its latest entry put it, or else pen 1.
- "The rest went as listed" moves just those in the pen that are on its sheet, each to where the
  sheet sends it. "The rest are missing" marks all that are in the pen, and no others.
- A group is called ready just when the four conditions in "How it decides" hold. A ready group has
  only animals that were planned for it or left there. It has no cow or unweaned calf without the
  other, and no waiting animal if it's for sale.
- Every animal that stands in a ready group with trucks is on one of that group's loading lists.
- An animal counts as left just when its latest entry left it in a group with no trucks, its whole
  family stands there, and none of them is waiting if that group is for sale.
- "Leave it there" is allowed for just the strays in a group that meet those conditions.
  Like any entry it can still be refused, as when the browser can't save it, which is only tested.
- A group's head counts just those that stand in it. An animal that's been left is counted and named
  only in the group where it stands. A group is short by just its own animals that are missing, held
  aside or left in another.
- The medicine warning counts every waiting animal that stands in a sale group, and no other.
- If Finish sorting's three counts are all 0, every animal is in its own group or has been left in
  another. Then no cow and calf are apart, and no waiting animal is in a sale group.
- Saving or removing an entry writes only to the tally's own part of the browser's storage.

Two rules are **checked** on every change: that nothing changes while sorting is under way, and that
a tab which couldn't save doesn't write over what another has saved since. The compiler checks that
no code can save the herd, the groups or the day except by way of those checks.

These are only **tested**:

- All that's drawn or printed. A simulated crew sorts 31 small ranches by nothing but the words on
  the page: by the lists by side, by the lists by ear tag, and by typing every tag at the gate in
  every pass. It checks each loading list too, and does the sample on paper. Other page tests read
  back the totals, dates, chart and yard. test/paper.py prints 700 head to a PDF, and checks that
  every page has its title, code and warnings.
- The forms, including that each choice saves the clause or the order that its words say, and that
  they refuse a record that can't be true, such as a dose before birth or a calf older than its
  mother.
- That a click or a tap straight after typing in a group keeps the entry and does its own job. Taps
  were tried in a window of 390 by 844, and not on a phone.
- That Treat, Wean and Remove get just the animals that were ticked. Treat is tried after random
  searches, filters, sorts, pages and new tags.
- Reading and writing CSV files, saving and Undo, and that one tab doesn't erase another's records.
  Every kind of change is tried after a failed save, and so are random days in two tabs. A browser
  has no lock between tabs, so of two saves in the same few milliseconds, one could be lost.
- That tags which look the same are read as one, which tags are alike, and the warning about them.
  The proofs about medicine take two alike tags in an older save for two animals.
- That each control is disabled or refused while sorting is under way, even in a tab that hasn't yet
  heard, and that the plan lasts through a reload and past midnight. A browser has no lock between
  tabs, so a change in the same few milliseconds as another tab's Start could get in. If that
  changed the plan, every screen would say not to sort by it.
- The rest of the tally: which tags match, what each press records, keeping the entries in order
  through a reload and between tabs, the refusals, the download, and that no entry changes the
  sheets or the code. So are which animals are strays, which have "Leave it there", and the order of
  the lists. The strays and counts are compared with a slow model. test/paper.py prints a tally with
  699 missing, and one with 150 left in a group.
- That "At the gate" returns to the last pass, and to pass 1 in the next sorting.
- That the pass's number, the tag box, one call and its buttons fit in 390 by 450 pixels, as do
  three matches to pick from. More matches have to be scrolled to. That was tried in a window of
  that size, and not on a phone.
- That a backup gives the same sheets and code in another browser, and that a damaged one is
  refused. A backup has no checksum, so one that's been edited into another valid ranch opens.
- That tags are in counting order, that no loading list is empty, that the order of the records
  changes nothing, and that the plan's code changes with the plan. The code has six characters, so
  two plans could share one by a chance of about one in 17 million.

It has been tried with 3,000 head, where a change takes about half a second and the rehearsal is
jerky. An entry takes about 50 ms there, with 6,000 before it, or 150 ms on a Tally screen that
names 2,500 as left. A browser that's killed can lose its last minute of entries, and a printed
tally lists at most 10,000 strays and missing. The browser holds the only copy of your records, so
download a backup now and then. The CSV file doesn't have the groups' rules.

## The code

- site/src/rules has the rules and their claims, with no vars or views. Start at sorting.stet, or
  for the tally at tally.stet. Four files there are only for the proofs: loading.stet and turns.stet
  for the trucks, and huffman.stet and fewest.stet for the fewest trips.
- site/src/state.stet has what's saved and holds it still, and site/src/entries.stet keeps the
  tally's entries. site/src/views has the screens, and site/src/yard the rehearsal.

It uses Stet's look, data table, sortable list, zoomable picture, undo, uploads, icons, dialogs,
toasts, tabs, menus, tooltips, shortcuts and combobox. It leaves these:

- The data table for the sheets, which are lists in columns that have to print whole, and for the
  tally's groups, which are a verdict and its reasons. The strays are in one.
- The table's own checkboxes, which lose their ticks at every search or filter. The page draws its
  own, over the table's rules for a selection.
- The table's editable grid, since a record's treatments and mother are checked together, in a form.
- The combobox at the gate, where the matches are calls to read at arm's length, and Enter mustn't
  choose among several.
- The range slider for clauses, since a limit is an exact number and usually has one end.
