# Exhibition Booths and Exits

This is a floor planner for trade shows. It helps you sell as many booths as a hall can sensibly hold. It measures every booth's walk to an exit, sends the crowd to the nearest exits, and repeats that check with each exit closed. You end up with a booth list, and a report that marks the trouble spots for the venue.

It runs in your browser, with no server, and has been tried only in Chromium. To start it you need Stet, whose pages are experimental, and Node 22.15 or later. Run this, and open the address that it prints:

    stet run --watch

## Plan a small show

The plan is drawn in squares of 1 m. Here a square is given as (east, south), counted from (0, 0) in the north-west corner.

1. **Enter the hall.** The page opens with a sample, so choose **New empty hall** from **File**. Under **Hall and limits**, enter 400 visitors, a width of 30 m, a depth of 21 m and a longest walk of 40 m. Then go back to **Results**.
2. **Draw the exits.** With **Exit**, drag from (0, 9) to (0, 11), and from (29, 9) to (29, 11). Exits A and B each take "200 of 480" people, and the longest walk is 18.8 m.
3. **Lay a block.** With **Booths**, drag from (3, 3) to (26, 8). You have "16 booths on 144 m², 22% of the hall". The longest walk is now 21.7 m, and each of the three checks under the plan says "No trouble".
4. **Try one more booth.** Point at (9, 0), and don't click. The preview, "If you do this", warns of a booth with no way out, and of dead ends of 13.9 m and 22.9 m. Exit A would take 189 people, and B 211. Leave that booth out.
5. **Let the planner fit more.** With **Aisle**, drag from (0, 9) to (29, 11), and press **Fit more booths**. It says "Added 8 booths, with no new trouble.", which makes 24.
6. **Close an exit.** Press **Exit A closed**. Exit B takes "400 of 480", and the longest walk is 36.7 m, which is within your limit.
7. **Hand it to the venue.** Open **Booth list**, where all 24 are "OK", and press **Download CSV**. Its first booth is `1,,3 × 3 m,9,A,5.9,B,30.9,OK`, which has walks of 5.9 m to Exit A and 30.9 m to Exit B. Then print the **Report**, which has a map of each check, and this table. A ▲ would mark any walk, dead end or load that's over its limit.

| Check | Longest walk | Longest dead end | People at each exit | Cut off | Trouble spots |
|-|-|-|-|-|-|
| All exits open | 21.7 m | 6 m | A 200 · B 200 | 0 | 0 |
| Exit A closed | 36.7 m | 6 m | B 400 | 0 | 0 |
| Exit B closed | 36.7 m | 6 m | A 400 | 0 | 0 |

In a real hall, mark stages and pillars with **Obstacle**. With **Select**, point at a booth to see its way out, or click it to name its exhibitor. **Run a drill** shows the crowd leaving, and **Help** lists the keys.

## What "No trouble" doesn't tell you

This is a planning aid. It doesn't model queues or smoke, and its starting limits come from no building code. Look for these yourself:

- **Exits that touch count as two ways out.** They're closed one at a time, and the page doesn't check how far apart exits are.
- **An exit counts all its doors, however narrow the way to them.** An exit of 20 doors behind one opening of 3 m may still take 20 times the limit for a door.
- **A divider can hide a dead end.** Anything but a pillar that splits an opening makes two ways out of it, however close together they are. That includes a booth, a longer obstacle, and a small one that touches something.
- **A wide mouth hides a dead end too.** A bay whose opening is wider than **Widest dead end**, which starts at 6 m, counts as open floor, however deep it is.
- **An obstacle in front of an exit isn't marked.** Only booths count there. A plan that was saved before there was **Clear in front of exits** has it at 0 m, and marks no booths there either.
- **A booth can be "OK" on a dead end that appears only with an exit closed.** That check marks the dead end, but the booth list looks for dead ends only with all exits open.
- **People still walk through an aisle that's too narrow.** A gap that's under **Narrowest aisle** is marked, but the walks and the loads take no notice of it.
- **Fitting can leave more people on floor that was already cut off.** If their number rises with all exits open, its message gives it before and after. If it rises only with an exit closed, the message says "no new trouble", and only **Your last change** tells you.

## How a plan is checked

A hall is a rectangle of up to 120 m a side, with up to 12 exits. One check has all exits open, and there's one more for each exit, with that exit closed. The same limits apply in each, though narrow aisles and booths in front of exits are marked only in the first. A figure that's exactly at its limit passes.

**Walks** go straight or diagonally between squares, so across open floor they can be up to about 9% longer than a straight line. A booth's walk starts at its edge, on its best side, and its second exit is its nearest when the first is closed. A tie between exits goes to the earlier letter.

**Loads** come from a crowd that's spread evenly over the open floor. An exit's *share* is the visitors, times the open squares for which it's the nearest open exit, divided by all the open squares. Sealed-off floor has a share too, and those visitors are reported as cut off. With all exits open, each share is rounded down, and the people left over go to the largest fractions. Between equal fractions the earlier letter comes first, and those cut off come last. Closing an exit moves only that exit's people. A door is 1 m wide, so an exit of 4 m may take four times the limit for a door.

**A dead end** is floor that one rope across one aisle would shut off from every open exit. A rope runs along the grid, or between two corners that face each other if it passes over half a meter from anything else. A square that's right on the rope is part of the dead end.

**A pillar** is an obstacle of at most 2 m each way that touches no wall, booth or other obstacle, even at a corner. Dead ends are found as if there were no pillars, so an opening is measured across any pillar in it. A dead end leaves out the pillars' own squares, and its length is the real walk round them.

**An exit's approach** is the floor in front of it, as wide as its doors, and as deep as **Clear in front of exits**, up to the far wall. That's 0 to 20 m, and 3 m on the sample. You may put booths there, but each exit that has any gets one trouble spot. A booth on two approaches counts at both.

**A booth's verdict** is the first of these that applies: no way out, in front of an exit, too far, on a long dead end, no second exit, second exit too far. Otherwise it's "OK". A booth is on a dead end if any side that gives its shortest walk is in one.

**A change makes trouble worse** if, in any check, a spot is new, has spread or has a worse figure. That includes a longer walk from any square that's too far out, a narrow aisle that's tighter at any point, more people on floor that was already cut off, more people to a door at an overloaded exit, and more booths in front of an exit. A booth counts against the change too if it's newly flagged in the list, is further over the walking limit, is newly on a long dead end, or is on an approach that it wasn't on.

## Working on a plan

### Exits and zones

A new exit goes in the wall that's nearest to where its drag began. Of two that are equally near, it takes the one along which the drag goes farther, not counting any part that's past a wall's end. If that's equal too, as for a click, the order is north, east, south, west.

**Aisle** and **Keep clear** draw *zones*, where no booth may stand. A zone is ordinary floor in every check. It stays inside the hall, and may overlap other zones, doorways and obstacles.

With **Select**, a click on a zone's open floor selects it, or the newest where several overlap. You can then name, move or delete it, and naming or moving it makes it no newer. A click in a doorway selects the exit instead, so to reach a zone that's all under doorways, obstacles or newer zones, move one of those first. A drag from any floor but the selected zone's selects a block, which takes no zones, and a click with Shift keeps a block selected.

### Fit more booths

If the plan has an aisle zone, this tries each place where every square along one side of the booth is open floor in some aisle. It goes row by row from the north, and west to east, and round again until a round adds none. With no aisle zone, it grows the blocks that you've laid.

It never puts a booth on a zone or an approach, closes an aisle, or makes trouble worse, except for the people cut off, as above. So it may find little room until other trouble is mended. It takes the first places that work, and may not find the most. While it runs, the line above the plan counts the booths added and the places left, which can rise as new booths bring new places.

### Booth numbers

A new booth gets the lowest free number. To number an aisle, select its booths, enter a **First number** from 1 to 9999, choose to **Count by** 1 or 2, and press **Renumber**. The booths are taken by their north-west corners, row by row from the north, and west to east.

A count is refused if it would pass 9999, or land on the number of a booth that isn't selected. The message gives the lowest such number, so select that booth too, or give it another number first.

A renumbering is one step to undo, or none if no number changes. The same booths stay selected, through Undo and Redo too, and **Your last change** compares each booth with itself, whatever its number was. But if another tab renumbers the plan, this tab's selection stays with the numbers, and not with the booths.

The two fields start afresh when other booths are selected, or the selected ones move. **First number** follows their lowest number, and is blank if a file gave them one outside 1 to 9999.

### Saving and undoing

The browser keeps one plan, and can lose the last minute of changes if it's killed. You can undo the last 200 changes, until the page is reloaded or another tab changes the plan.

**New empty hall**, **Open the sample** and **Open a file** replace your plan, and Undo brings it back. They ask first, and offer to save it to a file, unless it's the unchanged sample or has no exits, booths, obstacles or zones. An empty hall is called "Untitled show", and keeps your crowd, size and limits. A file that breaks a rule of the plan, as with a booth on a zone, is refused as damaged.

### Touch and labels

On a touch screen, one finger uses the tool, and a pinch zooms with any tool. A second finger, wherever on the page it lands, abandons what the first had begun, including what it selected. Nothing is then drawn or moved until every finger has lifted.

A booth's number shrinks to fit inside it. A zone's name is always shown along the zone, and moves off obstacles and other names if there's room. Exits' signs grow with the hall, stay clear of the numbered pins, and move apart along the walls, in order, where exits are close. A pin that would cover another moves aside, if there's room nearby. In the report, a word of an exhibitor's name that's over about 18 letters long is cut short.

### How long it takes

In the largest hall a change takes about half a second, so in a large hall the preview waits for the pointer to rest. These times are for fitting booths of 3 × 3 m, in Chromium on four cores. The large hall is 120 × 120 m, with 12 exits, and its aisles have 3,068 places along them.

| Hall | Booths added | Time |
|-|-|-|
| The sample | 10 | 0.6 s |
| Large, with aisles, 5,000 visitors and walks of 70 m | 1 | 7 to 9 s |
| The same, with 9,000 visitors and walks of 45 m | none | 4 to 5 s |
| The same, with 1,000 visitors and walks of 90 m | 65 when it was stopped | 50 s |
| Large, with 616 booths in blocks 4 m apart | 57 | 44 s |

So each booth that's added to a large hall takes about 0.8 s, and filling an empty one takes many minutes. A place that's refused for a walk, a load or a narrow aisle takes a few milliseconds, or about 35 with the narrowest aisle at 20 m. One that's refused only for a dead end or the booth list takes 0.2 to 0.5 s, so thousands of those take minutes too.

## What's proved, and what's only tested

What's proved holds for every plan. What's only tested has been tried on some. The files are in site/src/rules, unless they say otherwise.

| Subject | Proved | Only tested |
|-|-|-|
| The page as a whole | | The code gives an answer, and doesn't stop at an error. A click, a touch or a key makes the change that you meant. The page, the report and the CSV show the figures that were worked out. |
| Dead ends and aisle widths | | They're found and measured rightly. The proofs below take them as they were found. |
| The plan (`plan.stet`) | Everything is inside the hall. Booths and obstacles stay off each other and out of doorways, no booth is on a zone, and no two booths share a number, even in a plan from a file. Adding, moving or deleting a zone leaves the hall, exits, booths, obstacles, limits and crowd alone. | The checks take no notice of zones. |
| Walks (`routes.stet`, `walks.stet`, `survey.stet`) | Each distance is that of a real route to an exit's doors, which enters no booth or obstacle and crosses no corner of one. No route over the squares is shorter, and a square has no distance only if it has no route. A tie goes to the earliest letter, however a file lists the exits. | |
| Closing an exit (`review.stet`, `survey.stet`) | There's a check with all exits open, and one with each closed. In each, every open square has its shortest walk, if it has any, and the longest walk is the longest of those. Closing an exit never shortens a walk from a square or a booth, or gives anyone a way out. | |
| Loads (`crowd.stet`, `shares.stet`, `survey.stet`) | The crowd stands on just the open squares. Every visitor goes to exactly one exit, the nearest that's open, or is reported as cut off. Each load, and the number cut off, is less than one person from its share, or less than two with an exit closed. Closing an exit takes nobody from another. | The people left over by rounding go to the right exits. |
| The booth list (`booth_list.stet`, `way_out.stet`) | Each booth has one row, with its shortest walk, its second exit and walk, and its verdict. A booth that's "OK" has a walk within the limit whichever exit is closed. | |
| Trouble spots (`trouble.stet`) | Every long walk, overload, long dead end and booth in front of an exit has a spot, and so have all floor and booths with no way out. Every spot shows a broken limit. | Each narrow aisle gets a spot. Squares are grouped into the right spots. People and booths are counted rightly at a spot that has no way out or is in front of an exit. |
| The preview's warnings (`impact.stet`) | It warns whenever a spot is new, has spread or has a worse figure. With no warning, no more floor is cut off or too far out, no long walk or long dead end has grown, no overloaded exit has more people to a door, and no more of an approach is built on. A warning that isn't about a walk or an aisle is never a false alarm. | It warns when a narrow aisle gets tighter away from its tightest point. A warning about a walk or an aisle is never a false alarm. |
| The preview's booths (`worse_booths.stet`) | If it lists no booth, none is newly flagged. Booths are matched by number, or by place after a renumbering. | It tells a renumbering from other changes. It lists a flagged booth that's now worse off. |
| Fitting (`filling.stet`) | Each booth is checked before it's added, against every check and every booth. It cuts off no more floor, leaves no booth newly flagged, and adds no trouble spot that the preview would warn of, but for more people on floor that was already cut off. It's on no approach, and has a whole side on open aisle floor if the plan has an aisle zone. The other booths, obstacles, exits, zones and limits stay as they were. | A harmless booth is accepted, and no aisle is closed. The right places are tried, in the right order. The quick forecast, which can only refuse a place, agrees with a whole review. |
| Renumbering (`renumbering.stet`) | Nothing changes but the selected booths' numbers, which come from the count and rise in the order given above. It's refused just when the rule above says, and then nothing changes. | Walks, verdicts and checks take no notice of numbers. A refusal gives the right reason. The selection and Undo follow it. |
| A new exit (`drags.stet`) | It's in a wall that's nearest to where its drag began, with a door for each meter that the drag covers. No wall that's just as near would have given it more. | It takes the right one of two equally good walls, and is outlined there. |
| The File menu (site/src/state/replacing.stet, site/src/app.stet) | It replaces a plan only if it finds no work to lose, or you agree. An empty hall has the crowd, size and limits of the plan that it's made from, and nothing in it. | It finds any work to lose. Only **Replace** agrees. The empty hall is made from the plan on the screen. |

## For programmers

    stet test           # the tests that use the pointer need Chromium
    stet test --scripts # also prints the report and times the fitting
    stet prove

In site/src, `rules/` has plain functions and their claims, `state/` has the vars and what changes them, and `views/` has the markup and its events.

The rules are tested on random plans of up to 12 × 10 m (`rules/drawn.tests`), against slow models that find their own sides, doors, walks and ropes (`rules/model*.tests`). Never merge a model or a spec function with the code that it checks. The same plans are turned, mirrored, zoned and renumbered, to see that the findings stay the same, leaving the crowd aside when they're turned or mirrored.

The page is tested mostly on plans made by hand (`rules/handmade.tests`), with the helpers in `pages.tests`, and `example.tests` runs the example above. Undo, selecting by keyboard and pinching are also tested on random runs of steps. Touch has been tried only on an emulated screen.

`test/printed_report.mjs` prints reports of up to 66 trouble spots on A4 and Letter, and checks that each spot is whole and uncovered. `test/fitting.mjs` checks that the second hall in the table of times is done in a minute, and that in large halls the counts change at least every two seconds.

The page uses Stet's look, data_table, zoomable, undo, uploads, icons, tabs, menus, dialog, toasts, tooltips and shortcuts. It leaves extra/panes, because the side panel gains nothing from being wider, and has to move under the plan on a phone. It has access to browser.Navigation only for the pinch, and `views/pinch.stet` says why.
