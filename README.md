# Who Uses This Stretch

A toll road's booths know where vehicles enter and leave, but repairs are planned stretch by stretch. This page bridges the two, for 20,000 made-up trips on a branching motorway. Click a stretch, or several, and it answers three questions.

- **Who uses it?** Only the trips that crossed them all are kept, on the diagram, in the grid of entries and exits, and in the charts of hour and class. Click a cell, an hour or a class to narrow them further.
- **What do they pay?** Their tolls are shared by distance among all the stretches that they drove. Every trip has a receipt.
- **When to close it?** Say how long the work takes and when the crew works, and it finds the hours that disturb the fewest trips. Drag on the chart to try others.

*Watch the day* replays the traffic with a dot for each vehicle. *Copy link* shares the question, and *Trip data* downloads the trips as CSV or loads your own, which never leave the tab.

It's written in Stet, whose pages are experimental, and has only been tried in Chromium. It has no server.

    stet run --watch    # serves it at http://127.0.0.1:8080 (needs Node 22.15 or later)
    stet prove          # proves the claims
    stet test           # runs the tests, some of them in Chromium
    stet release        # writes the site to site/dist

## The rules

1. A trip's toll shares add up to the cent.
2. A trip counts only on stretches along its route, in its own direction, at the time it would reach them.
3. A trip that crosses two closed stretches is disturbed once.

Where the brief is silent, the page decides as follows.

- A stretch is one direction of the road between two junctions. The other direction stays open unless you close it too.
- A vehicle keeps a steady speed from its entry to its exit. Every day is the same, so a trip or a closure that passes midnight goes on into the small hours.
- With several stretches picked, the hour chart goes by the first of them that a trip reaches. With none, it goes by the entry.
- Picking keeps the trips that cross **all** the stretches, but a closure disturbs a trip at **any** of them, whatever class, hour or journey is picked.
- A trip is disturbed if it would reach the start of a closed stretch from the closure's first second until just before its end. One that's already on the stretch drives out. Nobody is rerouted, so the replay shows disturbed trips where they would have been.
- A closure lasts 1 to 10 hours, starts on a quarter hour, and fits within the shift. A tie goes to the start of the shift, or else to the earliest time on the clock.
- In a loaded file, a trip that leaves earlier on the clock than it entered has passed midnight, and a toll is at most €10,000. One bad row refuses the file.

## What's proved

These are claims in site/src/rules. They hold for any trips, made up or loaded, in every call that returns.

- Each trip's shares add up to its toll. None is negative, and each is less than a cent from its exact part by distance.
- A trip's legs are exactly the stretches of its route, in order, and it reaches each within a second of when a steady speed would take it there. Each of the 169 routes leads from its entry to its exit without passing a junction twice, which the build checks by trying them all.
- A kept trip crosses every picked stretch, and if only stretches are picked, every such trip is kept.
- Each stretch's count and money come from the kept trips' legs on it and from nothing else, and together the stretches get exactly what those trips paid.
- Each hour's count is of the trips that pass the other filters and reach the first picked stretch in that hour.
- For every start, the closure's figure is the number of trips that would reach a closed stretch while it's closed, each counted once. The best start fits the shift, and no other start that fits disturbs fewer.

## What's only tested

- The filters by class, hour and journey, which cell of the grid or which class a trip falls in, and turning seconds into a time on the clock.
- The one-line test for whether a trip is disturbed, which the closure's claims take as their definition. It's tried on trips that were worked out by hand, and against a separate search of the whole made-up day.
- The closure that entry times alone would suggest, how ties are broken, and the breakdown of who's disturbed.
- The made-up traffic, the CSV file, the address and the replay.
- All that's drawn, and what the page passes to the rules. Page tests load six trips that were worked out by hand, and read back the figures, tables, bars, arrows and dots.

## The code

site/src/rules has the rules, with no vars or views. state.stet and planner.stet hold what's been asked. map/ draws the diagram and the replay, and panels/ draws the rest.

It uses Stet's look, data tables, tabs, dialogs, toasts, tooltips, uploads and icons. It leaves three parts that might have fitted.

- extra/data_table isn't used for the grid, which is a heat map with a fixed order on both axes and nothing to sort or page, or for a receipt, which is a route in driving order.
- extra/zoomable isn't needed, since the whole diagram fits, and turns on its side on a phone.
- widgets/range_slider can't give a shift that runs past midnight, so the shifts are three buttons.
