# Reviews

## 2027-01-09, of 1f756f7

Two bugs were found, both in how the page takes a click or a touch. No count, start or sum was wrong for the question on show.

### Bugs

**1. A double click on a job's remove button also removes the next job.**

- Input: in a 1440 × 800 window, open `/?show=plan&jobs=cd-1-4-night,ke-1-3-night`. Double-click job 1's trash button, with 120 ms between the clicks and the mouse still.
- Right answer: Crowfoot → Dunmere goes, and Kilnside → Eastgate stays as job 1. Nobody asked to remove it, and there's no undo. Pressing Enter twice on that button does remove just one.
- What it did: both jobs went, with no notice. The sign says "No jobs" and the address is `?show=plan`, so a reload doesn't bring the job back.
- With two jobs, it happened in all five desktop windows that were tried, from 1366 × 700 to 1920 × 1080. With three or four, it happened in the windows that were 1920 wide.

**2. On a phone, scrolling with a finger that lands on the chart of starts changes the start, and pins it.**

- Input: in Chromium's touch emulation at 390 × 800, open `/?stretches=cd&show=closure`, and scroll down to the chart. Swipe straight down from its middle, to scroll back up. Then press "Add to plan". This wasn't tried on a real phone.
- Right answer: the page scrolls, and the closure stays 02:30–06:30, with 191 trips and €815.79 lost. The job is added free, since nobody tried a start.
- What it did: the page scrolled, and the closure became 12:00–16:00, with 892 trips and €4,001.93 lost. "Pin it at" ticked itself, and the job was added pinned at 12:00. The sign and the box do show the change.
- The same swipe replaces a start that's being tried, such as 20:00. One that begins on the slider "The work takes" changed 4 hours to 9.

### For the owner to decide

- **A double click on "Add to plan" adds the job twice.** Crowfoot → Dunmere for 4 night hours then closes at both 20:00 and 02:00, and the plan has 722 trips and €5,523.38 lost, in place of 309 and €3,756.10. Two like jobs may be wanted, and both show in the plan.
- **Rounding adds up over like trips,** as README.md says of a stretch's total, and "Tolls lost" has the same drift. With 100,000 rows of `car,A,C,07:00,07:25,4.30`, closing Brindle → Crowfoot at 07:00 loses €237,000.00, where the exact part by distance is €237,493.92.
- **A file that's cut short inside a toll loads without warning.** A last row that should end in `12.35` and ends in `1` counts as €1.00. Repeated rows load too, so a day that's pasted in twice doubles every figure.
- **With tabs between cells, `1.500` loads as €1.50.** With semicolons it's refused, since it may mean €1,500, and a spreadsheet that writes it so can also write tabs.

### What was tried

All of it was in the built page, in Chromium.

- 900 random steps against a new model that shares no code with the page: picks, closures, tried starts, up to eight jobs, pins, changes, removals, refusals, files and reloads. The best starts, counts, arrows, tolls, lost tolls and the plan's download all agreed. The files had midnight crossings, entries on and beside a quarter hour, trips of 12 hours and of 300 km/h, and tolls from €0 to €10,000.
- Some 45 odd or broken files, dropped files, a mended file chosen again, closing the dialog during a load, and going back to the made-up day, which gave the same plan as before.
- Two files of a million trips, through every view. Nothing crashed. Most steps took under 3 seconds, and the slowest, downloading the trips, took 9. With trips of up to 12 hours and three free jobs on every stretch, a change to the plan took 4.5 seconds.
- Mangled links, a reload just after a change, a receipt after sorting, narrowing from the table's last page, the replay across midnight, and a 320-pixel window.
