# Aparte

Aparte is a web page for a foreman who needs more groups of cattle than his gate has sides. He says
who belongs in each group. The page divides the herd, and prints a left, straight or right list for
each pass through a three-way gate, so that the animals are handled as little as they can be. It
keeps animals that are waiting after medicine out of sales, and calves with their mothers.

*Aparte* is what that work is called in Uruguay. There's no server, and everything stays in the
browser. The page is written in Stet, and these commands run it from this folder:

    stet run --watch    # serves it at http://127.0.0.1:8080
    stet test           # runs the tests
    stet prove          # proves the claims
    stet release        # writes the site to site/dist

A host has to serve the site at its top, and answer /herd, /passes, /gate and /tally with
index.html.

## From a file to the printed passes

The page opens on a made-up herd with six groups, and this example uses those groups as they come.
If you've changed them, start in a private window.

1. Save these lines as herd.csv. Steer 103 has had medicine, and cow 201 has two calves.

       tag,sex,born,kg,pregnancy,mother,medicine,treated,waiting_days
       101,steer,2024-01-01,520,,,,,
       102,steer,2024-01-01,500,,,,,
       103,steer,2024-01-01,530,,,Ivermectin,2027-01-05,42
       201,female,2020-10-01,430,empty,,,,
       202,female,2020-10-01,440,empty,,,,
       203,female,2020-10-01,410,pregnant,,,,
       301,bull,20/09/2026,90,,201,,,
       302,female,2026-09-20,85,,201,,,

2. Under **Herd**, press "Open a CSV file" and choose it. This is also where you add animals by
   hand, treat, wean or remove them, and download or open a backup.
3. Under **Groups**, set the sorting day to January 8, 2027, so that you get the answers below. The
   page will warn that the day has passed. It shows that 103 is held back from sale through February
   16. This is also where you build each group from clauses about sex, weight, age, pregnancy,
   calves and treatments, mark it for sale, limit it to truckloads, and drag it up or down the
   order.
4. Press "Plan the passes". The **Passes** screen has 2 passes and 11 trips through the gate, which
   you can rehearse in a drawing of the yard.
5. Press "Print the sheets". Each page has the plan's code, which is 3CC72C, and pages whose codes
   differ don't belong together. The sheets say this:

| Pass | Left | Straight | Right |
|-|-|-|-|
| 1, the whole herd | 201, 301 and 302 to C Cows with calves | 103, 202 and 203 to pen 2 | 101 and 102 to A Export steers |
| 2, from pen 2 | 203 to D In calf | 202 to B Cull cows | 103 to F Growing steers |

Two loading lists follow them. One has 101 and 102 (1,020 kg), and the other has 202 (440 kg).

The crew can work from that paper alone. Or press "Start sorting", and go to **At the gate**. Type
the last digits of a tag to see which way it goes, and press Next to record that it did. You can
instead enter only the mistakes, and then press "The rest went as listed". The **Tally** screen
shows who stands where, and which groups are ready to leave.

## The rules, and how sure each is

- A rule that's **proved** holds for every herd, set of groups, day and list of entries. The proofs
  cover what the page works out from those, and don't rule out its stopping with an error. Reading
  them in, saving them, and all that's drawn or printed are only tested.
- A rule that's **checked** is tested by the page itself each time, and it refuses what would break
  the rule.
- A rule that's **only tested** has been tried on chosen or random cases.

### Medicine and calves

An animal is *waiting* until its waiting days are over, and they count from the day after the dose.
So 28 days from January 1 last through January 29. A dose that's dated after the sorting day counts
too, and one with 0 days never does. Waiting periods and ages are worked out for the sorting day,
even if that isn't today. A *family* is a cow with her unweaned calves, or any other animal alone.

Proved:

- The plan never puts a waiting animal in a group that's marked for sale.
- An unweaned calf is in its mother's group and on her loading list, and no pass sends them
  different ways.
- A family is judged by the cow, but medicine given to any of them counts for all. So a treated calf
  keeps its mother out of a sale, and a weaned calf waits only for its own doses.
- "Waiting through" is exact. From the sorting day on, the animal is waiting on every day up to that
  date, and on none after it. So is a family's date, which "Held back from sale" adds if it's later.

### Groups and trucks

Proved:

- Each animal is listed once, in one group. Groups choose in order, and a family joins the first
  whose clauses it fits, unless medicine keeps it out of that sale or no truck there has room. Each
  group lists just those animals as held back, or as left off. Whoever is left stays in a last
  group, which is never for sale.
- "At least" includes its limit, and "under" doesn't. Only a female fits a pregnancy clause.
  "Treated in the last 30 days" counts a dose given 30 days before the sorting day, and any that's
  dated later.
- A month of age is complete on the day of the month that the animal was born on, or on the 1st of
  the next if there's no such day. Born on January 31, it's 0 months old on February 28, and 1 month
  old on March 1.
- Each animal of a group with trucks is on just one loading list. No list is over its truck's limit
  of kilos or of head, where a calf counts as a head, and no group has more lists than trucks.
- Families board in the order that you choose, such as heaviest first, and in a tie the lower ear
  tag goes first. Each takes the first truck on which those ahead of it have left room.

Only tested:

- Tags are in counting order, with 9 before 10, and the order of the records never changes the plan.
  No loading list is empty.
- Each choice in a group saves the clause or the order that its words say.
- What's typed in a group is saved at Enter, or when you leave the field. A click or a tap that
  leaves it still does its own job, and the screen shows the new plan once that press is over.

### Passes

Left and right are the animal's own. A group's trucks share one pen, and are parted at the ramp by
their loading lists.

Proved:

- Following the passes puts every animal in exactly its assigned group. Each pass lists every animal
  in its pen and no other, on one side each, and never uses a side that's shut.
- No other plan gives the same groups in fewer trips through the gate, for any number of groups.
  That covers every plan that starts with the herd in one pen and runs a whole pen at each pass,
  even one that parts a group and joins it up again.
- A bigger group never leaves in a later pass than a smaller one.

Only tested:

- The biggest lot of each pass goes straight, and the plan's code changes with the plan.
- Every screen and every page of a sheet warns if the sorting day isn't today, or if any of the herd
  is made up.

### The herd's records

Tags that differ only in case, in the kind or number of spaces, or in marks that don't show are one
animal's. Two tags are *alike* if they match once you take out every space, then every hyphen that
isn't between two digits, and read each run of digits as a number. So 007 and 7 are, and so are UY-7
and UY007, but 21-5 and 215 aren't. Working out which tags are the same or alike is only tested.

Proved:

- Adding, editing, removing, treating or weaning changes what it says and nothing else, in the herd
  as one tab has it. No other treatment or mother is lost, and a cow with a new tag keeps her
  calves.
- The herd takes every treatment and weaning, and only refuses another edit for the next two rules.

Checked, with a proof that no herd gets round the check:

- No two animals have one tag, and an unweaned calf's mother is a weaned female in the herd. That's
  checked on every edit, and whenever a file, a backup or a save is opened.
- No CSV file or form brings in two alike tags. They're refused, and never merged or respelled.

Only tested:

- A herd file needs all nine headings, in any order, and repeats an animal's row for each treatment.
  A date with slashes has its day first. A file with any mistake is refused whole, even for an alike
  tag in the mother's column. Once you've changed the herd, the page asks before it replaces it.
- Files and forms also refuse a record that can't be true, such as a dose before birth, a calf older
  than its mother, or an animal over 30 years old.
- An older save or its backup may have alike tags, and still opens. Every screen and printed page
  warns of the first pair in counting order, and counts the others. Three alike tags make three
  pairs.
- Ticks last through searching, filtering, sorting, paging and editing a tag, until they're used or
  cleared, or you leave the Herd screen. The screen counts them, and those that are out of sight.
- Treat, Wean and Remove act on just the ticked animals. Treat names the first 20 by tag, and counts
  the rest. If Undo, a file or another tab takes a ticked tag out of the herd, the screen and Treat
  name it, and the press acts on the others.

### While sorting is under way

It's checked that from "Start sorting" until "Finish sorting", nothing in any tab changes the herd,
the groups or the sorting day. The compiler makes sure that no code can save them without that
check. The rest is only tested:

- Every screen says that sorting is under way, with the plan's code. Each control that would change
  the plan is disabled or refused, even in a tab that hasn't yet heard. Looking up, rehearsing,
  printing and downloading go on as before.
- The sorting and its tally last through a reload and past midnight. So sorting can't start in a
  browser that can't save the plan.
- Starting, finishing and the tally's entries aren't changes. They leave the plan, its sheets and
  its code as they were, and they aren't steps for Undo or part of a backup.
- A tab that shows another plan, because it has changes that it couldn't save, says not to sort by
  it. It can't show the tally or its warnings, add to it or download it.
- If the tally has entries, "Finish sorting" asks first, even in such a tab. Finishing clears it.

### At the gate

These are only tested:

- What's typed matches each tag that ends in it or is alike to it, sorting or not. It also matches
  one that ends in it once spaces, hyphens and dots are taken out of both, unless nothing else was
  typed. So 215 brings up 21-5, after 215 itself. The closest six are shown, and the rest counted.
- Next records the way that's shown if just one animal matches or has been picked, and it's on this
  pass's sheet. Otherwise Next empties the box, and says that nothing was recorded.
- Any animal can be recorded in any pass, as taking an open side or as held aside, wherever the
  tally had it.
- While sorting, "At the gate" returns to the pass that this tab last showed, until a reload on
  another screen. After finishing it leads to pass 1, and a gate that's still open goes there when
  sorting starts again. The pass's number is always beside the tag box.
- That number, the box, and either one call with its buttons or three matches to pick from fit in
  390 by 450 pixels.

### The tally

There's a tally while sorting is under way, if the plan has any passes. A *stray* is held aside, or
stands off its planned route: in another group that it hasn't been left in, or in a pen whose sheet
doesn't list it. "Put right" records a stray in its own group. "Leave it there" makes one that
stands in another group count as one of that group, whatever its clauses.

Proved, whatever has been recorded:

- Every animal is in exactly one place: a pen, a group, held aside or missing. That's where its
  latest entry put it, or else pen 1.
- "The rest went as listed" moves just those in the pen that are on its sheet, each to where the
  sheet sends it. "The rest are missing" marks all that are in the pen, and no others.
- A stray in a group may be left there just when the group isn't limited to truckloads, its whole
  family stands there, and none of them is waiting if the group is for sale. It counts as left for
  just as long as all that holds and no later entry records it, even in the same place. So it's a
  stray again while its family is parted, or if an older page left it in a group with trucks.
- A group's head counts just those that stand in it. One that's been left is counted and named only
  there. A group is *short* by just its own animals that are missing, held aside or left in another.
- A group is *ready* just when the pen whose pass lets it out is empty, each of its animals stands
  in it or is one that it's short by, no stray stands in it, and no cow or unweaned calf stands in
  it without the other.
- So a ready group has only animals that were planned for it or left there. None is waiting if it's
  for sale, and each is on one of its loading lists if it has trucks.
- The medicine warning counts every waiting animal that stands in a sale group, and no other.
- If Finish sorting's three counts are all 0, every animal is in its own group or has been left in
  another. Then no cow and calf are apart, and no waiting animal is in a sale group.
- Saving or removing an entry writes only to the tally's own part of the browser's storage.

Only tested:

- One press is one entry, even if it moves nobody, but a button with nobody to record makes none.
  Entries from two tabs both count, and "Take back" undoes the latest, whichever tab or pass made
  it.
- An entry is refused if the browser can't save it. One that can't be read back is left out, and
  every screen says that the tally may be wrong.
- The screen lists the strays and the missing by place and then by tag. The pens come first, and
  then the groups, held aside and missing. Where two groups have one name, it adds their letters.
- Each member of a family is left by its own press, which is refused if another tab has just moved
  or left that animal. Those that were left are named by tag, with their planned groups.
- The calls, the sheets and the loading lists still follow the plan. So an animal that's been left
  stays on its planned group's list, as a missing one does.
- The medicine warning names the first animal by tag, with its own date. It's on every screen and on
  the printed tally, but not on the sheets.
- "Download the tally" gives each animal's tag, its own group or the one that it was left in, and
  where it stands.

### Saves and backups

It's proved that a backup always opens again, with the same records, groups, day and sample mark, so
the forms' other checks aren't made on one. It's checked, in the same way as for sorting, that a tab
which couldn't save doesn't write over what another has saved since. The rest is only tested:

- Every change is saved, Undo takes back the last 50, and one tab doesn't erase another's records.
- When the browser is full, the page says that it can't save, and a backup still has the changes. If
  another tab then saves a change, the first refuses every change, Undo, Redo and Start sorting
  until it's reloaded, and every screen there says why. It can still make entries while it shows the
  plan that's being sorted.
- A backup is one file, which gives the same sheets and code in another browser. Opening one asks
  first, unless the page has only the untouched sample, and Undo takes it back. A file that isn't a
  whole backup is refused.
- When a save can't be read, the notice offers its text to download, until the page next saves.

## Limits

The herd's records:

- The page knows no medicines, so the waiting days are whatever you enter from the label.
- A dose that's given in the yard can't be entered until sorting is finished.
- A CSV file's extra columns are ignored, even a second dose. A ditto mark or `8.58E+14` is taken as
  a tag, and a file that's cut inside its last number opens. The file doesn't have the groups'
  rules.
- UY-7 and UY–7 (an en dash) aren't alike, nor are 4373 and 4.373. The proofs about medicine take
  two alike tags in an older save for two animals.
- A mother's tag makes a calf at any age.
- A backup has no checksum, so one that's been edited into another valid ranch opens. An animal that
  has lost its `treatments` there is taken as untreated, and a group without `is_sale` as not for
  sale.

The plan and the screens:

- The plan assumes a pen for each lot that's waiting. The boarding order stands even where another
  packing would take more.
- The plan's code has six characters, so two plans share one by a chance of about one in 17 million.
- Two groups with one name have loading lists with the same heading.
- Around 820 pixels wide, the strays' table cuts the last digits off 15-digit tags. A printed tally
  lists at most 10,000 strays and missing. On a phone, more than three matches have to be scrolled
  to.
- Undo doesn't say what it took back. The browser's Back button can lead to the last sorting's pass.

The browser:

- It holds the only copy of your records, so download a backup now and then. It has room for about 5
  MB, or 3,000 head with 24 treatments each. If it's killed, it can lose its last minute of entries.
- "Start sorting" only covers this browser. A copy on a phone has to be started there, and has a
  tally of its own.
- There's no lock between tabs. Of two saves in the same few milliseconds, one could be lost. A
  change that close to another tab's Start could get in, and if it changed the plan, every screen
  would say not to sort by it.
- With 3,000 head, a change takes about half a second and the rehearsal is jerky. An entry takes
  about 50 ms with 6,000 before it, or 150 ms on a Tally screen that names 2,500 as left.
- Stet's pages are experimental, and this one has only been tried in Chromium. Taps and small
  screens were tried in a window of a phone's size, and not on a phone.

## The code

All of it is under site/src.

- rules/ has the rules and their claims, with no vars or views. Start at sorting.stet, or at
  lookup.stet for the gate and tally.stet for the tally. Four files there are only for the proofs:
  loading.stet and turns.stet for the trucks, and huffman.stet and fewest.stet for the fewest trips.
- state.stet keeps the ranch and Undo, under_way.stet the sorting that's under way, and entries.stet
  its tally. behind.stet watches a tab that couldn't save, and permits.stet says whether a change
  may be saved.
- views/ has the screens, and yard/ the rehearsal. views/warnings.stet lists every warning, and says
  which go on paper.

The tests sit beside what they test, and read back what the page shows. In views/crew.tests, a
simulated crew sorts and loads 31 small ranches by nothing but the words on the page, from both
kinds of sheet and at the gate. Others draw random ticks and random days in two tabs, try every kind
of change while sorting and after a failed save, and compare the tally with a slow model.
test/paper.py, at the top, prints the sheets and tallies of 700 head to PDFs, and checks each page's
code and warnings. `stet test --scripts` runs it.

The page uses Stet's look, data table, sortable list, zoomable picture, undo, uploads, icons,
dialogs, toasts, tabs, menus, tooltips, shortcuts and combobox. It does without these:

- The sheets aren't data tables, since they're lists in columns that have to print whole. Nor are
  the tally's groups, which are a verdict and its reasons.
- The table's own checkboxes lose their ticks at every search or filter, so the page draws its own.
- The table's editable grid doesn't fit, since a record's treatments and mother are checked
  together, in a form.
- The gate has no combobox, since its matches are calls to read at arm's length, and Enter mustn't
  choose among several.
- A clause has no range slider, since a limit is an exact number and usually has one end.
