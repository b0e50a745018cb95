# Who Uses This Stretch

This page helps a toll road's operator decide when to close a stretch for repairs. The booths only know where each vehicle entered and left, so the page works out who crossed each stretch and when. It shows who uses a stretch, what they pay, and which hours of closure would disturb the fewest trips. It can also arrange up to eight jobs into one plan.

It starts with 20,000 made-up trips on a branching motorway, and you can load your own. It has no server, so your trips never leave the tab.

## Running it

You need Stet, and Node 22.15 or later. Run this in the project's folder, and then open http://127.0.0.1:8080.

    stet run --watch

`stet release` writes the site to site/dist, ready to put on a host. Stet's pages are experimental, and this one has only been tried in Chromium.

## An example

Say that one crew has two stretches to repair in a night.

1. Click the arrow from Crowfoot to Dunmere, which on a wide screen is the lower of the two between them. **Who uses it?** says 4,308 trips, and the diagram, the grid and the charts now show just those.
2. Click **What do they pay?** They pay €38,690.30, which is shared by distance among all the stretches that they drove. This one gets €8,046.18.
3. Click **When to close it?** The quietest four hours are 02:30–06:30, and disturb 191 trips.
4. Click **Night, 20–06**. The best hours are now 02:00–06:00, and disturb 309 trips. Those trips pay €6,013.40, of which €3,756.10 would be lost. Click **Add to plan**.
5. Click **Clear all**, and then the arrow from Kilnside to Eastgate. Set **The work takes** to 3 hours. The best hours are 23:45–02:45, and disturb 46 trips. Click **Add to plan**.
6. Click **See the plan**. The crew can't be on both jobs at once, so the page has moved them to 20:00–00:00 and 00:00–03:00. Together they disturb 460 trips, and lose €2,083.18.
7. Click **Download plan**. You get this file, plan.csv.

```csv
job,crew,stretches,start,end,trips,first_met,tolls,lost
1,1,Crowfoot to Dunmere,20:00,00:00,413,413,3150.50,1767.28
2,1,Kilnside to Eastgate,00:00,03:00,47,47,389.95,315.90
```

There's more to try. You can click a cell of the grid, an hour or a class to narrow the trips, open any trip's receipt, or drag on the chart of starts to try other hours. **Watch the day** replays the traffic with a dot for each vehicle, and **Copy link** shares what you've asked.

### Loading your own trips

Save this as trips.csv. Then click **Trip data**, and **Load a CSV file**.

```csv
vehicle,entry,exit,entered,left,toll
car,Anchor Bay,Dunmere,23:30:00,00:25:18,6.90
van,Crowfoot,Dunmere,00:30,00:45,2.50
truck,Dunmere,Crowfoot,00:30,00:45,5.00
coach,Anchor Bay,Brindle,00:00,00:15,4.00
```

With nothing picked, the page shows 4 trips, which pay €18.40. Pick Crowfoot → Dunmere, and 2 trips are left, which pay €9.40.

The first row has to name these six columns, in this order, and each later row is one trip.

| Column | What it holds |
|-|-|
| `vehicle` | The class is `car`, `van`, `truck`, `coach` or `motorcycle`. |
| `entry`, `exit` | These are two different junctions of the diagram, each given by its name or its letter. |
| `entered`, `left` | These are times on a 24-hour clock, such as `07:30` or `07:30:15`. |
| `toll` | This is what the trip paid, in euros, from 0 to 10,000. |

The same dialog downloads the trips in this form. The [rules on files](#files) say what's refused.

## What's proved

`stet prove` proves these for any trips, made up or loaded, whenever the page works out an answer. They cover the calculations. What goes into those, and what the page shows of them, is [only tested](#whats-only-tested).

**Tolls**

- Each trip's shares add up to its toll. None is negative, and each is less than a cent from its exact part by distance.
- Each stretch gets the kept trips' shares on it, and together the stretches get exactly what those trips paid.

**Routes, times and counts**

- Every route leads from its entry to its exit without passing a junction twice.
- A trip drives exactly the stretches of its route, in order. It reaches each when a steady speed would take it there, to the nearest second, and never before its entry or after its exit.
- A trip is kept just when it fits the picks: all the picked stretches, the picked journey, one of the picked classes and one of the picked hours. Where none of a kind is picked, every trip fits.
- A trip's hour is the one in which it reaches the first picked stretch, or enters if none is picked.
- Each stretch counts each kept trip that crosses it in that direction once, and no other.
- The total, each cell of the grid, each class and each hour have just the trips that belong there, and their whole tolls. Each chart ignores its own kind of pick. The most common journeys are just those with the most trips.
- Picking a stretch, class or hour adds just that one, and picking it again takes just that one back. Putting the picked stretches in driving order neither drops nor adds one.

**Closures**

- A trip is disturbed just when its route has a closed stretch, in its own direction, that it would reach while it's closed.
- Closing both directions adds the other side of each picked stretch, and nothing else, with none listed twice.
- For every start, a closure counts each disturbed trip once.
- Of all the quarter hours that fit the shift, the best start disturbs the fewest trips, and is the earliest in the shift among equals. The start under "Travel time matters here" is chosen in the same way, but by when those stretches' trips enter the motorway.
- Under "Each trip counts once", each stretch has the trips that find it closed, and "Already counted" has one for each closed stretch that a trip meets after its first. What's left is the count on the sign.

**The plan**

- In every plan, each job fits its shift, a pinned job starts at its pin, and at no second is a crew on two jobs or a stretch closed by two. It has at most eight jobs, and at most three are free. Jobs are refused just when they can't keep to all of that.
- No allowed starts disturb fewer trips than the plan's, with each trip counted once. Among equals, job 1 starts earliest in its shift, then job 2, and so on.
- Choosing the starts changes nothing else about a job, and removing a job leaves the others in order.
- Each job has just the trips that would find it closed.
- Each disturbed trip meets exactly one job first. Each job has just those trips, their whole tolls and the tolls lost on them, and these add up to the plan's, to the cent.

**Who's disturbed, by a closure or by the plan**

- The count, the classes, the arrows and what "They pay" are of just the disturbed trips. The classes add up to the count on the sign, and their tolls to what they pay.
- What's lost is exactly the shares on each trip's receipt, from the first stretch that it finds closed to the end of its route. A trip that isn't disturbed loses nothing, and one that finds its first stretch closed loses its whole toll. No loss is negative, or more than the disturbed trips pay.

**Files**

- A file is refused for its size just when it's over 100,000,000 bytes, and the page never reads such a file.
- A file that's accepted gives from 1 to 1,000,000 trips, and none takes more than 12 hours or averages more than 300 km/h.

## What's only tested

`stet test` runs the tests, some of them in Chromium. `stet test --scripts` adds the scripts in test/.

- **No proof covers what the page asks the rules, or what it shows and downloads.** sessions.tests clicks and changes the plan at random, and compares the figures with those of model.tests, a plain model that shares no code with the rules. Other tests read back trips that were worked out by hand, and readme.tests follows the example above. After every event in a test, a `tested claim` checks that the sign and the figures under it have the same count.
- **The map and the made-up traffic** are only tested. That includes the stretches' lengths, and that the motorway has no loops.
- **Reading a file** is only tested, apart from the limits above. The tests check that a good file gives all its trips, that blank rows are skipped, and that a bad file is refused for its first fault. test/large_files.mjs gives the built page files at and over the limits.
- **The smaller figures** are only tested. Those are the average length of a trip, the price per kilometer, the picked stretches' part of the tolls, the percentages, where a vehicle is in the replay, and how times and money are written.
- **The picks' order and chips** are only tested. The tests check that the picked stretches are listed in driving order, that the page says when no journey crosses them all, and that every pick shows under each question.
- **Links** are only tested. A link shows someone else the same answers and the same plan.
- **The plan's timeline, marks and replay** are only tested. So is that a refusal gives the true reason, and leaves the plan as it was.
- **The plan's speed** is only tested. test/plan_speed.mjs holds three plans to the two time limits. The slowest case that was tried by hand, a million 12-hour trips against three short jobs on every stretch, took from 7 to 11 seconds, so it can miss the limit.
- **The layout** is only tested. Counts and the plan fit windows from 320 pixels wide, and the plan works by keyboard. A click on an arrow picks its own stretch, no tooltip takes a click, and the row of questions doesn't hide the keyboard's focus.
- **Double clicks, touch, high contrast and print** are only tested, by test/double_clicks.mjs, test/swipes.mjs and test/colors.mjs. Touch, high contrast and print are only emulated, and touch hasn't been tried on a real phone. The test of colors leaves out the dialogs.

An index or a sum that the compiler couldn't prove safe is checked as the page runs. A failed check stops that click or blanks that view, and nothing proves that none ever fails.

## The rules

The first three come from SPEC.md, and the rest settle what it leaves open.

1. A trip's toll shares add up to the cent.
2. A trip counts only on stretches along its route, in its own direction, at the time it would reach them.
3. A trip that crosses two closed stretches is disturbed once.

### Trips and picks

- A stretch is one direction of the road between two junctions. The other direction is another stretch, and stays open unless you close it too.
- A vehicle keeps a steady speed from its entry to its exit, and its times are rounded to the nearest second. Every day is the same, so a trip or a closure that passes midnight goes on into the small hours.
- Each trip's shares are rounded by themselves, so like trips have like receipts.
- Picking keeps the trips that cross **all** the picked stretches. Class, hour and journey picks narrow the first two answers further. They never narrow a closure or its lost tolls, and the closure says so.
- With several stretches picked, the hour chart goes by the first of them that a trip reaches. With none, it goes by the entry.
- Every pick shows above the diagram under all three questions and the plan, and can be taken back there. When there's no room, the chips for classes, hours and journeys wrap. The stretches' chips scroll instead, and the diagram marks each picked stretch in yellow.
- A count in the grid is exact up to 9,999. A larger one is rounded, as in "57k" or "1M", and its tooltip and spoken label give it exactly.

### Closures and lost tolls

- A closure lasts 1 to 10 hours, starts on a quarter hour, and fits within the shift.
- A trip is disturbed if it would reach the start of **any** closed stretch from the closure's first second until just before its end. One that's already on the stretch isn't disturbed, and drives out. Nobody is rerouted, so the arrows and the replay show disturbed trips along their whole routes.
- Among equally good starts, the earliest in the shift wins, since that leaves the crew time to overrun. The night runs from 20:00 through midnight, so 23:45 beats 00:00. "Any time" counts from 00:00, and the day from 07:00. The start that entry times would suggest breaks its ties the same way.
- A driver leaves the motorway just once, at the junction where the first stretch that they find closed begins. The shares on that trip's receipt for that stretch and the rest of its route are lost, to the cent. A trip that isn't disturbed loses nothing.
- "Tolls lost" is the sum of those shares, and stands beside what the disturbed trips pay, under "When to close it?" and in the plan. It follows a start that's being tried. With nobody disturbed, it's €0.00. Until there's a closed stretch or a job, neither sum shows.
- The best starts go by trips, and never by lost tolls.

### The plan

- "Add to plan" keeps the closure on show as a job, with its closed stretches, its length and its shift. Those stretches include both directions if that's on. The job gets a crew from 1 to 4. Jobs are numbered in the order added, and removing one renumbers the rest. A job's crew, length, shift and start can be changed later, together or one at a time.
- A pinned job keeps its start, and the page chooses a free job's. A job is added free, unless a start is being tried, which pins it there. The box "Pin it at" shows which it'll be, and can also pin it at the best start. A job can be pinned where it stands or at any other quarter hour, and freed again with "Unpin".
- A plan has at most eight jobs, and at most three are free. Every job fits its shift. Two jobs never overlap in time if they share a crew or a closed stretch, also across midnight, but one may start just as the other ends. A change that would break one of these limits, or leave no allowed starts, is refused with its reason and changes nothing.
- After each change, the free jobs together get the allowed starts that disturb the fewest trips over the whole plan, pinned jobs included. Each stretch is closed in its own job's hours, and a trip counts once however many jobs it meets. Among equals, job 1 starts earliest in its shift, then job 2, and so on. A change takes under two seconds on the made-up day, and under ten on that day 50 times over.
- The plan shows the trips that it disturbs, their classes, their whole tolls and the tolls lost. The diagram's arrows count those trips, and it marks each job's stretches with its number. The replay closes each job's stretches in its own hours.
- Each job shows its hours, and the trips that meet it first along their route, with their whole tolls and the tolls lost on them. Each disturbed trip meets exactly one job first, so those figures add up to the plan's, to the cent. "Found closed by" counts every trip that would find the job closed, even one that would have left at an earlier job.
- The timeline has a row for each crew. It runs from the first job, or 20:00 if that's earlier, until the last job ends. It counts a day from 07:00, so that a night reads unbroken, and no job is cut in two.
- Picks and "Clear all" never change the plan, and the three questions answer the same whatever it holds. Loading a file, or going back to the made-up day, keeps the jobs and pins, and arranges the free jobs anew.

### Links

- A link or a reload keeps the question, any start that's being tried, and the plan with its pins. It leaves out the replay, and a table's order and page.
- A link's jobs are taken in order. Any that can't be read or would be refused is left out, with a notice that counts them and gives the first one's reason. One unknown stretch makes its whole job unreadable.

### Files

- A trip file loads whole, or is refused with its reason and changes nothing. Several files that are dropped together are refused.
- A file has at most 100 MB (100,000,000 bytes) and at most 1,000,000 trips. Its size is checked first, whatever it holds. After that it's read from the top, and refused for the first fault that's met. One bad row is enough, and the reason names it.
- A file is UTF-8 text, which may begin with a byte-order mark. A byte that isn't UTF-8 makes its own row bad, and is the reason given even if that row has a bad cell too. The reason has the trip's number, or in the first row is just "It isn't UTF-8 text."
- Below the first row, a row of up to six cells that are all empty or only spaces is skipped, whichever separator the file has. Like an empty line, it isn't a trip and takes no number. Tabs and line breaks in a cell count as spaces, as they do round any cell's text. A row with anything else in any cell is judged as a trip.
- A trip that leaves earlier on the clock than it entered has passed midnight. Its row is bad if it takes more than 12 hours, or averages more than 300 km/h over its route, which includes taking no time.
- A toll is at most €10,000. In a file with semicolons, it's digits, which may be followed by a comma or a point and one or two more digits, so `7,50` loads. Other files have a decimal point, and so do the downloads.
- "Download plan" gives a row for each job, under the columns in the example. A job's stretches are in alphabetical order, and its tolls and lost tolls are those of the trips that meet it first.

### Touch, double clicks and colors

- A touch that scrolls the page, or stops it gliding, leaves everything as it was, wherever the finger lands. That includes a start that's being tried, and the replay. A tap or a sideways drag sets the start, the work's length or the replay's time.
- A double click or double tap on a button that changes the plan does just what one click does, whatever has come under the pointer meanwhile. Those buttons are "Add to plan", "Pin", "Unpin", "Save", a job's remove button and "Use the made-up day". Separate clicks, and presses of a key, all count. The device decides what's a double click, and taps also make one if they're within half a second and 24 pixels.
- In light and dark high contrast (forced colors), and in print, every name, count and bar can be read, and so can what's picked, what's closed and which start is on show. A frame marks the picked hours and the closure's hours there. The diagram stays dark, and prints so even without backgrounds.

## Known limits

- Rounding adds up over like trips, in a stretch's total and in "Tolls lost" too. If 100 cars each pay €4.30 from Anchor Bay to Crowfoot and find Brindle → Crowfoot closed, €237.00 is lost, though the exact part by distance is €237.49.
- A file loads even if it's cut short inside its last toll, so `12.35` cut to `1` counts as €1.00. It also loads if it has repeated rows, so a day that's pasted in twice doubles every figure.
- `1.500` is read as €1.50 unless the file has semicolons, where it's refused. The time `24:00` is refused too, so write `00:00`.
- A dropped folder is refused with a poor reason, "It isn't UTF-8 text."
- At 320 pixels wide, the table of shares scrolls sideways, and hides its cents until it's scrolled.

## The code

The code is in site/src, and uses the page's words. A *closure* closes some stretches for some hours, and the *plan* is a list of *jobs*, each of which is a closure with a crew.

- **rules/** has the calculations, with no vars or views. A `Forecast` has one closure's count for every start, and a `Plan` has the jobs and their starts. `ClosureImpact` and `PlanImpact` say whom each disturbs, and `Disturbed` is the part that they share. spared.stet and cube.stet count the trips for all the starts of the free jobs in one pass, and search.stet tries those that are allowed.
- **rules/files/** reads and writes CSV. Start at ticket_reader.stet, which has the order of a file's faults.
- **state.stet, closure_state.stet and plan_state.stet** hold the trips and picks, the closure and the plan.
- **map/** draws the diagram and the replay, and its subject.stet chooses whether they show the kept trips, the closure or the plan. **panels/** draws the rest.
- **slider.stet** has the slider that a finger can scroll from. **double_clicks.stet** drops the rest of a double click, when a button that changes the plan asks it to.
- **steps.tests, rules/samples.tests** and the project's **test/support** have what the tests share.

The claims are in rules/, apart from those about when a file is read, which are in app.stet. They're stated by spec functions, such as `finds_closed`, `lost_to_closure`, `Filter.asks_for` and `Ticket.time_after`. Those, model.tests and the tests' own searches by hand look like copies of the code, and are kept apart from it on purpose, so that one slip can't change both.

The page uses Stet's look, data tables, tabs, dialogs, toasts, tooltips, uploads and icons. It leaves four parts that might have fitted.

- extra/data_table isn't used for the grid, which is a heat map with a fixed order on both axes and nothing to sort or page, for a receipt, which is a route in driving order, or for the plan's jobs, which are a numbered list of at most eight, each with its own buttons and refusals.
- extra/sortable isn't used for the jobs, since they're numbered in the order added.
- extra/zoomable isn't needed, since the whole diagram fits, and turns on its side on a phone.
- widgets/range_slider can't give a shift that runs past midnight, so the shifts are three buttons.
