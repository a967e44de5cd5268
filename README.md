# Exhibition Booths and Exits

A floor planner for trade shows. It measures every booth's walk to an exit, spreads the crowd over the open floor, and repeats the check with each exit closed. Before you put a booth down, it shows what that booth would do to dead ends and exit loads.

It runs in the browser, with no server, and keeps the plan there. It's written in Stet, whose pages are experimental, and has been tried only in Chromium. It's a planning aid: it doesn't model queues or smoke, and its starting limits come from no building code.

    stet run --watch    # serves the page, and needs Node 22.15 or later
    stet test           # the tests that use the pointer need Chromium
    stet test --scripts # also prints the report and times the fitting, in Chromium
    stet prove

## Using it

1. Under **Hall and limits**, enter the hall's size, the crowd and the venue's limits. The page opens with a sample, and **File** has an empty hall.
2. With **Exit**, drag along a wall. With **Obstacle**, mark stages and pillars. With **Aisle** and **Keep clear**, drag out floor where no booth may stand.
3. With **Booths**, click for one or drag out a block. **Fit more booths** lines your aisles, or grows your blocks if you've drawn none, wherever that adds no trouble and closes no aisle, though it may leave more people on floor that was already cut off. It takes the first places that work, so it may not find the most. While it runs, the line above the plan counts the booths added and the places left to try. A new booth can bring more places, so that count can rise.
4. The buttons under the plan show each check, with its trouble spots numbered. With **Select**, point at a booth to see its way out. **Run a drill** shows the crowd leaving.
5. Download the **Booth list** as CSV, and print the **Report** for the venue.

Help lists the keys. The last 200 changes can be undone, until the page is reloaded or another tab changes the plan.

On a touch screen, one finger uses the tool, and a pinch zooms with any tool. A second finger, wherever on the page it lands, abandons what the first had begun, including what it selected. Nothing is then drawn or moved until every finger has lifted.

The browser keeps one plan. **New empty hall**, **Open the sample** and **Open a file** ask before they replace it, and offer to save it to a file, unless it has no exits, booths, obstacles or zones, or is the sample unchanged. Undo brings a replaced plan back. An empty hall keeps your crowd, the hall's size and the limits, and is called "Untitled show". The sample and a file bring their own. A browser that's killed can lose the last minute of changes.

## Zones, and clear floor at exits

- A *zone* is a rectangle that's an aisle, or is kept clear. It's ordinary floor in every check. It stays inside the hall, and may overlap zones, doorways and obstacles, but never a booth. A file with a booth on a zone is damaged.
- With **Select**, a click on a zone's open floor selects it, the newest where several overlap. It can then be named, moved or deleted, which makes it no newer. A drag from any other floor selects a block, which takes no zones, and a click with Shift leaves a block selected.
- A click in a doorway selects the exit, even on a zone, since the keyboard has no other way to reach an exit. So to select a zone that's all under doorways, obstacles or newer zones, move one of those first.
- An exit's *approach* is the floor in front of it, as wide as its doors, and as deep as **Clear in front of exits** says, up to the far wall. That's 0 to 20 m. It's 3 on the sample, and 0 in a plan that was saved before there was such a limit.
- A booth may stand on an approach, but each such exit has one trouble spot, with all exits open. Obstacles don't count. A booth on two approaches counts at both.
- A zone's name is always shown. It runs along the zone, and moves off obstacles and other names if there's room.
- If there's an aisle zone, **Fit more booths** tries each place where every square along one side is open floor in some aisle zone. It goes row by row from the north, and west to east, and round again until a round adds none. It never puts a booth on a zone or an approach.
- In the report's table of checks, a ▲ marks each walk, dead end and load that's over its limit.

## Booth numbers

- A booth that's laid or fitted gets the lowest free number. To number an aisle, select its booths, enter a **First number** from 1 to 9999, choose to **Count by** 1 or 2, and press **Renumber**. They're taken by their north-west corners, row by row from the north, and west to east in each row.
- Only the selected booths' numbers change, in one step to undo, or none if they had those numbers already. The same booths stay selected, through Undo and Redo too, and **Your last change** compares each booth with itself, whatever its number was.
- A count that would pass 9999 is refused, and nothing changes.
- **So is a count that would reach the number of a booth that isn't selected,** since no two booths may share one. The message gives the lowest such number. Select that booth too, or give it another number first. A number that a count by 2 steps over doesn't matter.
- The two fields start afresh when other booths are selected, or the selected ones move. **First number** also follows their lowest number, and is blank if a file gave them one outside 1 to 9999.
- If another tab renumbers the plan, this tab's selection stays with the numbers, and not with the booths.
- On the plan, a number shrinks as far as it must to fit inside its booth.

## How long fitting takes

These were measured in Chromium on a machine with four cores, for booths of 3 × 3 m. A large hall is 120 × 120 m, with 12 exits. Its aisles have 3,068 places along them.

| Hall | Booths added | Time |
|-|-|-|
| The sample | 10 | 0.6 s |
| Large, with aisles, 5,000 visitors and walks of 70 m | 1 | 7 to 9 s |
| The same, with 9,000 visitors and walks of 45 m | none | 4 to 5 s |
| The same, with 1,000 visitors and walks of 90 m | 65 when it was stopped | 50 s |
| Large, with 616 booths in blocks 4 m apart | 57 | 44 s |

So in a large hall each booth that's added takes about 0.8 s, and filling an empty one takes many minutes. A place that's refused for a walk, a load or a narrow aisle takes a few milliseconds, or about 35 with the narrowest aisle at 20 m. One that's refused only for a dead end or the booth list needs the full checks, at 0.2 to 0.5 s, so a large hall with thousands of those would still take minutes. The counts never stood still for as long as a second.

## Choices where the brief is silent

- A hall is a rectangle of 1 m squares, up to 120 m a side, with up to 12 exits. At that size a change takes about half a second, so in a large hall the preview waits for the pointer to rest.
- **A door is 1 m wide,** so an exit of 4 m may take four times the limit for people per door.
- **An exit counts all its doors, however narrow the way to them.** An exit of 20 doors that's reached through one opening of 3 m may still take 20 times that limit.
- A new exit goes in the wall that's nearest to where its drag began. Of two that are equally near, it takes the one along which the drag goes farther, not counting any part that's past a wall's end. If that's equal too, as for a click, the order is north, east, south, west.
- **The same limits apply with an exit closed,** though narrow aisles and booths in front of exits are marked only with all exits open. A figure that's exactly at its limit passes.
- **The page doesn't check how far apart exits are.** Two that touch are two exits, and are closed one at a time.
- Walks go straight or diagonally between squares, so across open floor they can be up to about 9% longer than a straight line. A booth's walk starts at its edge, on its best side. A tie between exits goes to the earlier letter.
- A dead end is floor that one rope across one aisle would shut off from every open exit. An opening of over 6 m isn't taken for an aisle, and you can change that. A rope runs along the grid, or between two corners that face each other if it passes over half a meter from anything else. A square that's right on a rope is part of the dead end.
- **A pillar hides no dead end.** A *pillar* is an obstacle of at most 2 m each way that touches no wall, booth or other obstacle, even at a corner. Dead-end floor is what it would be with no pillars, less their own squares, so an opening is measured across any pillar in it. A dead end's length is the real walk, which goes round them.
- **Anything else that splits an opening makes two ways out of it,** however close together they are. That includes a booth, a longer obstacle, and a small one that touches something.
- An exit's *share* is the visitors, times the open squares for which it's the nearest open exit, divided by all the open squares. Sealed-off floor has a share too, and those visitors are reported as cut off.
- With all exits open, each share is rounded down, and the people left over go to the largest fractions. Between equal fractions the earlier letter comes first, and those cut off come last. Closing an exit moves only that exit's people.
- Exits' signs grow with the hall, and stay clear of the numbered pins. Where exits are close together, their signs move apart along the walls, in the same order. A pin that would cover another moves aside, if there's room nearby.
- There's a fourth limit, the narrowest aisle. A narrower gap is marked as trouble, but people still walk through it.
- A booth's second exit is its nearest when the first is closed. Its verdict is the first of these that applies: no way out, in front of an exit, too far, on a long dead end, no second exit, second exit too far. It's on a long dead end if, with all exits open, any side that gives its shortest walk is in one.
- **Trouble is worse** if a spot is new, has spread, or has a worse figure, in any check. That includes a longer walk from any square that's too far out, a narrow aisle that's tighter at any point, more people on floor that was already cut off, more people to a door at an overloaded exit, and more booths in front of an exit. A booth counts against a change too if it's newly flagged in the list, is further over the walking limit, is newly on a long dead end, or is on an approach that it wasn't on.
- **Fit more booths** refuses a booth for any of that, except more people on floor that was already cut off. So it may find little room until other trouble is mended. If the number cut off with all exits open has risen, its message gives that before and after. A rise that shows only with an exit closed is told only by the preview.

## The rules, and what's proved

These are proved for every plan. Three things are only tested throughout:

- That the code gives an answer, and doesn't stop at an error.
- That a click or a key makes the change that you meant, and that the page, the report and the CSV show the figures that were worked out.
- Finding dead ends, and measuring aisles. The rules below take those as they were found.

The rules:

- **Distances follow the open aisles, and never cut through a booth.** Each distance to an exit is the length of a real route to its doors, which enters no booth or obstacle and crosses no corner of one. No route over the squares is shorter, and a square has no distance only if it has no route. (`floor.stet`, `hall.stet`, `routes.stet`, `survey.stet`)
- **A review has one check with all exits open, and one for each exit,** with that exit closed and its letter on it. In each, every open square has its shortest walk to an open exit, if there is one, and the longest walk is the longest of those. (`review.stet`, `survey.stet`)
- **Every visitor is assigned to exactly one exit, or reported as cut off.** The crowd stands on just the open squares, each counted once. Each exit's load is the people for whom it's the nearest open one, a closed exit has none, and the loads and those cut off add up to the crowd. (`crowd.stet`, `survey.stet`, `review.stet`)
- **Each exit's load, and the number cut off, is less than one person from its share,** or less than two with an exit closed. Closing an exit takes nobody from another. Which exits get the people left over by rounding is only tested. (`shares.stet`, `crowd.stet`, `survey.stet`)
- **Closing an exit never shortens anyone's walk,** from a square or from a booth, and never gives a way out to someone who had none. (`walks.stet`, `review.stet`)
- **Of equally near open exits, a visitor or a booth gets the one with the earliest letter,** in whatever order a saved plan lists them. (`plan.stet`, `survey.stet`)
- **The booth list has one row for each booth,** with the shortest walk from any square that shares a side with it, its second exit and walk, and its verdict. A booth that's OK has a walk within the limit whichever exit is closed. (`rect.stet`, `booth_list.stet`)
- **Every broken limit has a trouble spot, and nothing else has one.** That's proved for long walks, overloaded exits, booths in front of exits, long dead ends, and floor and booths with no way out. That each narrow aisle gets a spot is only tested. So are how squares are grouped into spots, and the counts of people and booths at a spot that has no way out or is in front of an exit. (`trouble.stet`, `review.stet`)
- **The preview warns whenever a trouble spot is new, has spread or has a worse figure.** If it gives no warning, no more floor is cut off or too far out, no walk or dead end that's too long has grown, no overloaded exit has more people to a door, and no more of an approach is built on. That it warns when a narrow aisle gets tighter away from its tightest point is only tested. So is that a warning about a walk or an aisle is never a false alarm. Any other warning is proved to be real. (`impact.stet`)
- **If the preview lists no booth, no booth is newly flagged in the booth list.** It matches booths by number, or by place after a renumbering. Telling a renumbering from other changes is only tested. So is listing a booth that was flagged already and is now worse off. (`booth_list.stet`)
- **A booth that's fitted cuts off no more floor, leaves no booth newly flagged, and adds no trouble that the preview would warn of,** except more people on floor that was already cut off. Each one is checked for that before it's added. It's proved that this covers every check and every booth, and that the other booths, the obstacles, exits, zones and limits stay as they were. That a harmless booth is accepted, and that no aisle is closed, is only tested. So is the quick forecast that refuses most places, which can never accept one. (`filling.stet`)
- **A booth that's fitted is on no approach, and if the plan has an aisle zone, it has a whole side on open aisle floor.** Each one is checked for that before it's added. Which places are tried, and in what order, is only tested. (`filling.stet`, `plan.stet`)
- **No booth ever stands on a zone,** and every zone is inside the hall. That holds of every plan, including one that's read from a file. (`plan.stet`)
- **Adding, moving or deleting a zone leaves the hall, exits, booths, obstacles, limits and crowd as they were.** That the checks take no notice of zones is only tested. (`plan.stet`)
- **Renumbering changes nothing in the plan but the selected booths' numbers.** Each gets a number from the count, and they rise row by row from the north, and west to east. It's refused just if the count would pass 9999 or reach another booth's number, and then nothing changes. That walks, verdicts and checks take no notice of numbers is only tested. So are the reason that a refusal gives, which booths are selected, and Undo. (`plan.stet`)
- **A new exit is in a wall that's nearest to where its drag began,** with a door for each meter of that wall that the drag covers, and no wall that's just as near would have given it more. Which of two equally good walls it takes, and its outline, are only tested. (`drags.stet`)
- **The File menu replaces a plan only if it finds no work to lose, or you agree.** What counts as work to lose, and that only **Replace** agrees, is only tested. (`state/replacing.stet`, `app.stet`)
- **An empty hall has the crowd, the size and the limits of the plan that it's made from,** and no exit, booth, obstacle or zone. That **New empty hall** makes it from the plan on the screen is only tested. (`state/replacing.stet`)
- **Booths and obstacles stay inside the hall, off each other and out of doorways, and no two booths share a number.** A saved plan is checked for this as it's read. (`plan.stet`)

## What's tested

On plans drawn at random, of up to 12 × 10 m, these are compared with slow models (`rules/model*.tests`). The models find their own sides, doors, walks and ropes.

- Every square's and booth's walk and exit, the loads, and each row of the booth list.
- Gaps, and each dead end's floor and length. The model tries a rope between every two corners of the grid, by the rule given above. Three tests do without ropes: floor that one blocked square would trap is in a dead end, a new pillar moves no other square into or out of one, wherever it stands, and an aisle that a tape measure finds too narrow is marked.
- Every check's trouble spots, with their squares, figures and pins.
- The preview's warnings, and its changes to dead ends and loads. A booth that the preview calls harmless, or that's fitted, is also held up against a separate list of harms.
- The places along aisles, and the booths that whole rounds of them give.

The forecast of one more booth is tested on drawn plans to give just the walks, loads and warnings that a whole review does (`rules/forecast.tests`).

A renumbering of a drawn plan is compared with a model that walks the hall square by square (`rules/renumbering.tests`). It's tested to change no check, to change nothing in the booth list but numbers and order, and to bring no warning, done or undone.

Adding, moving or deleting a zone on a drawn plan is tested to change no check and no row of the booth list. A drawn plan that's turned or mirrored is tested to have the same dead ends, trouble and booth list, leaving the crowd aside.

All that the page draws and does, its wording and the CSV are tested on plans made by hand. **Fit more booths** and the pins are also tested on drawn plans, and Undo, Redo and selecting by keyboard on drawn runs of steps. That a touch with two fingers changes nothing is tested on drawn touches with each tool, on an emulated screen.

A script prints the report as a PDF from the built page, on A4 and Letter, with lists of up to 66 trouble spots. Each spot has to be whole, with nothing printed over it (`test/printed_report.mjs`). Another times the fitting in large halls, where the counts have to change at least every two seconds, and the table's second hall has to be done in a minute (`test/fitting.mjs`).

## The code

In site/src, `rules/` has plain functions and their claims, `state/` has the vars and what changes them, and `views/` has the markup.

The page uses Stet's look, data_table, zoomable, undo, uploads, icons, tabs, menus, dialog, toasts, tooltips and shortcuts. It leaves extra/panes, because the side panel gains nothing from being wider and has to move under the plan on a phone.
