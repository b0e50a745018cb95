# Reviews

Bugs 1 to 3 below are fixed, and so are the questions about double clicks, high contrast, print and blank rows. The owner has settled the other questions as the page behaves today.

## 2027-01-09, of 1f756f7

Two bugs were found, both in how the page takes a click or a touch. No count, start or sum was wrong for the question on show.

### Bugs

**1. A double click on a job's remove button also removes the next job.**

- Input: in a 1440 × 800 window, open `/?show=plan&jobs=cd-1-4-night,ke-1-3-night`. Double-click job 1's trash button, with 120 ms between the clicks and the mouse still.
- Right answer: Crowfoot → Dunmere goes, and Kilnside → Eastgate stays as job 1. Nobody asked to remove it, and there's no undo. Pressing Enter twice on that button does remove just one.
- What it did: both jobs went, with no notice. The sign says "No jobs" and the address is `?show=plan`, so a reload doesn't bring the job back.
- With two jobs, it happened in all five desktop windows that were tried, from 1366 × 700 to 1920 × 1080. With three or four, it happened in the windows that were 1920 wide.

**2. On a phone, scrolling with a finger that lands on the chart of starts changes the start, and pins it.**

- Input: in Chromium's touch emulation at 390 × 800, open `/?stretches=cd&show=closure`, and scroll down to the chart. Swipe straight down from its middle, to scroll back up. Then press "Add to plan". This wasn't tried on a real phone.
- Right answer: the page scrolls, and the closure stays 02:30–06:30, with 191 trips and €815.79 lost. The job is added free, since nobody tried a start.
- What it did: the page scrolled, and the closure became 12:00–16:00, with 892 trips and €4,001.93 lost. "Pin it at" ticked itself, and the job was added pinned at 12:00. The sign and the box do show the change.
- The same swipe replaces a start that's being tried, such as 20:00. One that begins on the slider "The work takes" changed 4 hours to 9.

### For the owner to decide

- **A double click on "Add to plan" adds the job twice.** Crowfoot → Dunmere for 4 night hours then closes at both 20:00 and 02:00, and the plan has 722 trips and €5,523.38 lost, in place of 309 and €3,756.10. Two like jobs may be wanted, and both show in the plan.
- **Rounding adds up over like trips,** as README.md says of a stretch's total, and "Tolls lost" has the same drift. With 100,000 rows of `car,A,C,07:00,07:25,4.30`, closing Brindle → Crowfoot at 07:00 loses €237,000.00, where the exact part by distance is €237,493.92.
- **A file that's cut short inside a toll loads without warning.** A last row that should end in `12.35` and ends in `1` counts as €1.00. Repeated rows load too, so a day that's pasted in twice doubles every figure.
- **With tabs between cells, `1.500` loads as €1.50.** With semicolons it's refused, since it may mean €1,500, and a spreadsheet that writes it so can also write tabs.

### What was tried

All of it was in the built page, in Chromium.

- 900 random steps against a new model that shares no code with the page: picks, closures, tried starts, up to eight jobs, pins, changes, removals, refusals, files and reloads. The best starts, counts, arrows, tolls, lost tolls and the plan's download all agreed. The files had midnight crossings, entries on and beside a quarter hour, trips of 12 hours and of 300 km/h, and tolls from €0 to €10,000.
- Some 45 odd or broken files, dropped files, a mended file chosen again, closing the dialog during a load, and going back to the made-up day, which gave the same plan as before.
- Two files of a million trips, through every view. Nothing crashed. Most steps took under 3 seconds, and the slowest, downloading the trips, took 9. With trips of up to 12 hours and three free jobs on every stretch, a change to the plan took 4.5 seconds.
- Mangled links, a reload just after a change, a receipt after sorting, narrowing from the table's last page, the replay across midnight, and a 320-pixel window.

## 2027-01-09, a second look, of 8870632

One small bug was found, in the reason that a file is refused for. No count, start or sum was wrong. The code hasn't changed since the review above, so its two bugs are still open.

### Bugs

**3. A byte that isn't UTF-8, however late in a file, hides the first bad row.**

- Input: under the usual first row, put `car,Q,C,07:00,07:25,4.30`, then 1,000 good rows, and then `car,A,C,07:00,07:25,€4.30`. Save it as Windows-1252, in which € is the byte 0x80, and load it.
- Right answer: "Trip 1: “Q” isn't a junction on this motorway", which the same text gets in UTF-8. README.md says that only a file's size comes first, that it's then read from the top and refused for the first fault that's met, and that the first bad row is named.
- What it did: it said "It isn't UTF-8 text", and named no row. The file is rightly refused, and nothing is lost.

### For the owner to decide

- **A double click on "Unpin" moves the job, and leaves it pinned.** Open `/?show=plan&jobs=cd-1-4-night-22:00`, and double-click "Unpin". The job is now pinned at 02:00, with no notice, and 22:00 is gone from the link. Each click did what its button said at that moment.
- **In a high-contrast theme, the charts have no bars.** This was seen with Chromium's emulation of forced colors. At `/?stretches=cd`, the hour chart keeps only the marks for "when they entered", under the heading "When they reach Crowfoot → Dunmere". The chart of starts is empty. In a light theme, the junctions' names and the closed stretches' counts are also white on white.
- **A printed plan loses the junctions' names and the closed stretches' counts** from its diagram in the same way, unless backgrounds are printed. The jobs' own figures can be read.
- **At 320 pixels wide, the table of shares hides its cents** until it's scrolled sideways. At `/?stretches=cd&show=tolls`, €8,046.18 reads "€8,046", so the rows don't seem to add up to the total under them. At 360 pixels it fits.
- **An empty-looking last row refuses a good file.** `,,,,,`, which spreadsheets can leave, gives "“” isn't a junction", and a line of one space gives "it needs six cells". Wholly empty lines are skipped. An exit at `24:00` is refused too.
- **A dropped folder is refused with "It isn't UTF-8 text",** which doesn't say what's wrong.

### What was tried

All of it was in the built page, in Chromium, served from a subfolder.

- 120 random questions and pinned plans against a new model, for figures that the first review doesn't list: the hour chart and its marks, the classes, the grid, the average and most common journey, the shares and their price per kilometer, all 96 bars of the chart of starts, "Travel time matters here", "Each trip counts once", where the timeline draws each job, and the replay's counts and stripes around midnight and a closure's ends. Half were on the made-up day, and half on a file with midnight crossings, 12-hour trips and tolls from €0 to €10,000. All agreed.
- A click or tap on each of the 96 starts at three widths, sorting both tables by every column, and changing a pinned job's shift by keyboard in its dialog.
- Double clicks on chips, suggestions and buttons that open dialogs, and double taps on "Save" and "Cancel" where they lie over a remove button. None removed a job.
- The link after a 12-second drag, during a replay, and after leaving the page and coming back.
- Six files of a million trips loaded in a row in one tab, with sorting, and then the replay, a drag and a held key. Nothing crashed, and no step took over 3 seconds, but the heap reached 2.1 GB. That wasn't tried on a phone.
- Some 50 more odd files, with other separators, line ends, encodings, and ways of writing a toll or a time.
- Overlapping or spilling text from 320 to 2,560 pixels wide, with 20,000 trips and with a million, and dark mode.
