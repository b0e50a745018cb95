# Who Uses This Stretch

A toll road's booths know where vehicles enter and leave, but repairs are planned stretch by stretch. This page bridges the two, for 20,000 made-up trips on a branching motorway. Click a stretch, or several, and it answers three questions.

- **Who uses it?** Only the trips that crossed them all are kept, on the diagram, in the grid of entries and exits, and in the charts of hour and class. Click a cell, an hour or a class to narrow them further.
- **What do they pay?** Their tolls are shared by distance among all the stretches that they drove. Every trip has a receipt.
- **When to close it?** Say how long the work takes and when the crew works, and it finds the hours that disturb the fewest trips, and the tolls that they'd lose. Drag on the chart to try others.

*Add to plan* keeps that closure as a job for one of four crews. *The plan* arranges up to eight jobs together, so that they disturb the fewest trips, and downloads as CSV to hand on.

*Watch the day* replays the traffic with a dot for each vehicle. *Copy link* shares the question, with any start that you're trying and the plan, and *Trip data* downloads the trips as CSV or loads your own, which never leave the tab.

It's written in Stet, whose pages are experimental, and has only been tried in Chromium. It has no server.

    stet run --watch    # serves it at http://127.0.0.1:8080 (needs Node 22.15 or later)
    stet prove          # proves the claims
    stet test           # runs the tests, some of them in Chromium (--scripts adds 100 MB files, timings, gestures and colors)
    stet release        # writes the site to site/dist

## The rules

1. A trip's toll shares add up to the cent.
2. A trip counts only on stretches along its route, in its own direction, at the time it would reach them.
3. A trip that crosses two closed stretches is disturbed once.

Where the brief is silent, these rules hold.

- A stretch is one direction of the road between two junctions. The other direction stays open unless you close it too.
- A vehicle keeps a steady speed from its entry to its exit, and its times are rounded to the nearest second. Every day is the same, so a trip or a closure that passes midnight goes on into the small hours.
- Each trip's shares are rounded by themselves, so like trips have like receipts, and a stretch's total can be more than a cent from its exact part.
- With several stretches picked, the hour chart goes by the first of them that a trip reaches. With none, it goes by the entry.
- Picking keeps the trips that cross **all** the stretches, but a closure disturbs a trip at **any** of them, whatever class, hour or journey is picked.
- Every pick shows above the diagram under all three questions and the plan, and can be taken back there. Class, hour and journey picks narrow the first two answers, and the closure says that they don't narrow it. When there's no room, their chips wrap. The stretches' chips scroll instead, and the diagram marks each picked stretch in yellow.
- A trip is disturbed if it would reach the start of a closed stretch from the closure's first second until just before its end. One that's already on the stretch isn't disturbed, and drives out. Nobody is rerouted, so the arrows and the replay show disturbed trips where they would have been.
- A closure lasts 1 to 10 hours, starts on a quarter hour, and fits within the shift.
- Among equally good starts, the earliest in the shift wins, since that leaves the crew time to overrun. The night runs from 20:00 through midnight, so 23:45 beats 00:00. "Any time" counts from 00:00, and the day from 07:00. The start that entry times would suggest breaks its ties the same way.
- A touch that scrolls the page, or stops it gliding, leaves everything as it was, wherever the finger lands. That includes a start that's being tried, and the replay. A tap or a sideways drag sets the start, the work's length or the replay's time.
- In light and dark high contrast (forced colors), and in print, every name, count and bar can be read, and so can what's picked, what's closed and which start is on show. A frame marks the picked hours and the closure's hours there. The diagram stays dark, and prints so even without backgrounds.
- A count in the grid is exact up to 9,999. A larger one is rounded, as in "57k" or "1M", and its tooltip and spoken label give it exactly.
- A file loads whole, or is refused with its reason and changes nothing. One bad row refuses it, and the first is named. Several files dropped together are refused too.
- Below a file's first row, a row of up to six cells that are all empty or only spaces is skipped, whichever separator the file has. Like an empty line, it isn't a trip and takes no number. Tabs and line breaks in a cell count as spaces, as they do round any cell's text. A row with anything else in any cell is judged as a trip.
- A file has at most 100 MB (100,000,000 bytes) and at most 1,000,000 trips. Its size in bytes comes first, whatever it holds. After that it's read from the top, and refused for the first fault that's met.
- A byte that isn't UTF-8 makes its own row bad. If that's the first fault, the reason gives the trip's number and says that it isn't UTF-8 text, even if the row has another bad cell. In the first row, the reason is just "It isn't UTF-8 text". A UTF-8 file may begin with a byte-order mark.
- In a file, a trip that leaves earlier on the clock than it entered has passed midnight. Its row is bad if it takes more than 12 hours, or averages more than 300 km/h over its route, which includes taking no time.
- A toll in a file is at most €10,000. In a file with semicolons, it's digits, which may be followed by a comma or a point and one or two more digits, so `7,50` loads and `1.500` is a bad row. Other files have a decimal point, and so does the download.

### The plan

4. No crew is on two jobs at once, no stretch is closed by two at once, and every job fits its shift.
5. No allowed starts for the free jobs disturb fewer trips than the plan's.
6. Each disturbed trip meets exactly one job first, so those trips and their tolls add up to the plan's, to the cent.

- **Jobs.** "Add to plan" keeps the closure on show as a job: its closed stretches, with both directions if that's on, its length and its shift. It gets a crew from 1 to 4. Jobs are numbered in the order added, and removing one renumbers the rest. A job's crew, length, shift and start can be changed later, together or one at a time.
- **Pinned and free.** A pinned job keeps its start, and the page chooses a free job's. A job is added free, unless a start is being tried, which pins it there. The box "Pin it at" shows which it'll be, and can also pin it at the best start. A job can be pinned where it stands or at any other quarter hour, and freed again with "Unpin". A plan has at most eight jobs, and at most three are free.
- **What's allowed.** Every job fits its shift. Two jobs never overlap in time if they share a crew or a closed stretch, also across midnight, but one may start just as the other ends. A stretch's two directions are different stretches. A change that would break a limit, or leave no allowed starts, is refused with its reason and changes nothing.
- **A double click** or double tap on a button that changes the plan does just what one click does, whatever has come under the pointer meanwhile. Those are "Add to plan", "Pin", "Unpin", "Save", a job's remove button and "Use the made-up day". Separate clicks, and presses of a key, all count. The device decides what's a double click, and taps also make one if they're within half a second and 24 pixels.
- **The best starts.** After each change, the free jobs together get the allowed starts that disturb the fewest trips over the whole plan, pinned jobs included. Each stretch is closed in its own job's hours, and a trip counts once however many jobs it meets. Among equals, job 1 starts earliest in its shift, then job 2, and so on. A change takes under two seconds on the made-up day, and under ten on that day 50 times over.
- **Its view** shows the trips disturbed, their classes, their whole tolls and the tolls lost. Each job shows its hours, the trips that would find it closed, and the trips that would meet it first along their route, with those trips' whole tolls and the tolls lost on them. In that view, the arrows count the disturbed trips along their whole routes, the diagram marks each job's stretches with its number, and the replay closes each in its own hours.
- **The timeline** has a row for each crew. It runs from the first job, or 20:00 if that's earlier, until the last job ends. It counts a day from 07:00, so that a night reads unbroken, and no job is cut in two.
- **"Download plan"** gives a CSV with a row for each job, under `job,crew,stretches,start,end,trips,first_met,tolls,lost`. A job's stretches are in alphabetical order, and its tolls and lost tolls are those of the trips that meet it first.
- **The link** and a reload keep the plan, with its pins. A link's jobs are taken in order, and any that can't be read or would be refused is left out, with a notice that counts them and gives the first one's reason. One unknown stretch makes its whole job unreadable.
- Picks and "Clear all" never change the plan, and the three questions answer the same whatever it holds. Loading a file, or going back to the made-up day, keeps the jobs and pins, and arranges the free jobs anew.

### Tolls lost

7. Lost tolls are made of the shares on the trips' receipts, to the cent.

- A driver who finds a stretch closed leaves the motorway at the junction where it begins. The shares on that trip's receipt for that stretch and the rest of its route are lost. A trip that isn't disturbed loses nothing.
- "Tolls lost" is their sum, and stands beside what the disturbed trips pay, under "When to close it?" and in the plan. It follows a start that's being tried, and class, hour and journey picks don't narrow it. With nobody disturbed, it's €0.00. Until there's a closed stretch or a job, neither sum shows.
- A driver leaves only once, at the first stretch that they find closed. So a trip's loss belongs to the job that it meets first, and the jobs' losses add up to the plan's.
- It's only one more figure. The best starts go by trips, and "Found closed by" still counts a trip that would have left at an earlier job.

## Known limits

- Rounding adds up over like trips, in a stretch's total and in "Tolls lost" too. If 100 cars each pay €4.30 from Anchor Bay to Crowfoot and find Brindle → Crowfoot closed, €237.00 is lost, though the exact part by distance is €237.49.
- A file loads even if it's cut short inside its last toll, so `12.35` cut to `1` counts as €1.00. It also loads if it has repeated rows, so a day that's pasted in twice doubles every figure.
- `1.500` is read as €1.50 unless the file has semicolons, where it's refused. The time `24:00` is refused too, so write `00:00`.
- A dropped folder is refused with a poor reason, "It isn't UTF-8 text."
- At 320 pixels wide, the table of shares scrolls sideways, and hides its cents until it's scrolled.

## What's proved

These hold for any trips, made up or loaded, whenever the page works out an answer. They cover the calculations, and share two gaps.

- **What goes in is only tested:** that a file's rows become the right trips, that the stretches have the right lengths, and that a click or a link asks for the right picks, start or jobs.
- **What comes out is only tested:** that the page shows and downloads the figures that were worked out, and in the right places.

The claims are in site/src/rules, and those about when a file is read are in app.stet.

**Tolls (rule 1)**

- Each trip's shares add up to its toll. None is negative, and each is less than a cent from its exact part by distance.
- Each stretch gets the kept trips' shares on it, and together the stretches get exactly what those trips paid. The kept trips are those that fit the picks.

**Routes, times and counts (rule 2)**

- Every route leads from its entry to its exit without passing a junction twice.
- A trip drives exactly the stretches of its route, in order. It reaches each when a steady speed would take it there, to the nearest second, and never before its entry or after its exit.
- A trip is kept just when it fits the picks: all the picked stretches, the picked journey, one of the picked classes and one of the picked hours. Where none of a kind is picked, every trip fits.
- A trip's hour is the one in which it reaches the first picked stretch, or enters if none is picked.
- Each stretch counts each kept trip that crosses it in that direction once, and no other.
- The total, each cell of the grid, each class and each hour have just the trips that belong there, and those trips' whole tolls. Each chart ignores its own kind of pick, so picking an hour doesn't change the hour chart. The most common journeys are just those with the most trips.
- Picking a stretch, class or hour adds just that one, and picking it again takes just that one back. Putting the picked stretches in driving order neither drops nor adds one.

**Closures (rules 2 and 3)**

- A trip is disturbed just when its route has a closed stretch, in its own direction, that it would reach while it's closed. So it's never disturbed by a stretch that it doesn't drive, or by hours in which it isn't on the motorway.
- Closing both directions adds the other side of each picked stretch, and nothing else, with none listed twice.
- For every start, the closure's figure is the number of disturbed trips, each counted once.
- Of all the quarter hours that fit the shift, the best start disturbs the fewest trips. Among equals, it's the earliest in the shift.
- The start under "Travel time matters here" is chosen in the same way, but counts each of those stretches' trips at the time it enters the motorway.
- The figures under "Who's disturbed", and the arrows of a closure, are of just the disturbed trips. The classes add up to the count on the sign, and their tolls to what "They pay".
- Under "Each trip counts once", each stretch has the trips that find it closed, and "Already counted" has one for each closed stretch that a trip meets after its first. What's left is the count on the sign.

**The plan (rules 4 to 6)**

- In every plan, each job fits its shift, a pinned job starts at its pin, and at no second is a crew on two jobs or a stretch closed by two. It has at most eight jobs, and at most three are free.
- Jobs are refused just when they break one of those limits, or have no allowed starts. That a refusal gives the true reason, and leaves the plan as it was, is only tested.
- No allowed starts disturb fewer trips than the plan's, with each trip counted once. Among equals, job 1 starts earliest in its shift, then job 2, and so on.
- Choosing the starts changes nothing else about a job. Removing a job leaves the others in order, though the free ones may then get new starts.
- The plan's count, classes, tolls and arrows are of just the trips that meet some job in its own hours. Each job has just the trips that would find it closed.
- Each disturbed trip meets exactly one job first along its route. Each job has just those trips and their whole tolls, and together they add up to the plan's, to the cent.

**Tolls lost (rule 7)**

- A closure loses exactly the shares on each trip's receipt, from the first stretch that the trip finds closed to the end of its route. A plan does the same, with each stretch closed in its own job's hours.
- A trip that isn't disturbed loses nothing, and one that finds its first stretch closed loses its whole toll. No loss is negative, or more than the disturbed trips pay.
- A job's loss is that of the trips that meet it first, and the jobs' losses add up to the plan's, to the cent.

**Files**

- A file is refused for its size just when it's over 100,000,000 bytes, and the page never reads such a file.
- A file that's accepted gives from 1 to 1,000,000 trips, and none takes more than 12 hours or averages more than 300 km/h. That a good file is accepted, with all its rows, and that a bad one gets its true reason, are only tested.

## What's only tested

- **What the page asks the rules, and all that it draws.** No proof covers state.stet, closure_state.stet, plan_state.stet or the views. sessions.tests loads random trips, clicks at random, and compares the figures after each step with those of model.tests, a plain model that shares no code with the rules and has its own map. It does the same for random changes to a plan, whose best starts the model finds by trying them all. Other page tests read back six trips that were worked out by hand. After every event in a test, a `tested claim` checks that the sign and the figures under it have the same count.
- The table of stretches: their lengths, and that the motorway has no loops, so that a direct route is the only one.
- That the picked stretches are listed in driving order, which is tried for every set that a route takes in, and when no journey crosses them all.
- The average length of a trip, the price per kilometer, the picked stretches' part of the tolls, the percentages, and writing times and money as text.
- The made-up traffic, reading and writing a file's cells, skipping its blank rows, finding its first fault, and where a vehicle is in the replay. test/large_files.mjs gives the built page files at and over the limits.
- That every pick shows under each question, and that counts fit their cells in windows from 320 pixels wide.
- That a link shows someone else the same answers. It leaves out the replay, and a table's order and page.
- The plan's timeline, its marks on the diagram, its replay, its download and its link, and that it fits a phone and works by keyboard.
- How long a change to the plan takes. test/plan_speed.mjs holds three plans to the two limits, in the built page. The slowest case that was tried by hand, a million 12-hour trips against three short jobs on every stretch, took from 7 to 11 seconds, so it can miss the limit.
- That a click on an arrow picks its own stretch, that no tooltip takes a click, and that the row of questions doesn't hide the keyboard's focus.
- That a double click or tap changes the plan once, and that scrolling changes nothing. test/double_clicks.mjs compares one press with several on each such button, and test/swipes.mjs scrolls from every kind of control. Touch is only emulated, and hasn't been tried on a real phone.
- That the page can be read in high contrast and in print. test/colors.mjs takes away the text, the charts' bars and each mark of a state in turn, and compares the pixels. Both modes are only emulated, and it leaves out the dialogs.

## What's checked as it runs

An index or a sum that the compiler couldn't prove safe keeps a guard, which stops that click or blanks that view. Nothing proves that none is ever reached.

## The code

site/src/rules has the rules, with no vars or views. Their claims are stated by spec functions, such as `finds_closed`, `lost_to_closure`, `Filter.asks_for` and `Ticket.time_after`, which are kept apart from the code on purpose. state.stet and closure_state.stet hold what's been asked, and plan_state.stet holds the jobs. map/ draws the diagram and the replay, and panels/ draws the rest. Every slider is slider.stet's, which a finger can scroll from, and double_clicks.stet drops the rest of a double click when the plan asks it to.

spared.stet and cube.stet count the trips for all the starts of the free jobs in one pass, and search.stet tries those that are allowed.

It uses Stet's look, data tables, tabs, dialogs, toasts, tooltips, uploads and icons. It leaves four parts that might have fitted.

- extra/data_table isn't used for the grid, which is a heat map with a fixed order on both axes and nothing to sort or page, for a receipt, which is a route in driving order, or for the plan's jobs, which are a numbered list of at most eight, each with its own buttons and refusals.
- extra/sortable isn't used for the jobs, since they're numbered in the order added.
- extra/zoomable isn't needed, since the whole diagram fits, and turns on its side on a phone.
- widgets/range_slider can't give a shift that runs past midnight, so the shifts are three buttons.
