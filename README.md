# Exhibition Booths and Exits

A floor planner for trade shows. It measures every booth's walk to an exit, spreads the crowd over the open floor, and repeats the check with each exit closed. Before you put a booth down, it shows what that booth would do to dead ends and exit loads.

It runs in the browser, with no server, and keeps the plan there. It's written in Stet, whose pages are experimental, and has been tried only in Chromium. It's a planning aid: it doesn't model queues or smoke, and its starting limits come from no building code.

    stet run --watch    # serves the page, and needs Node 22.15 or later
    stet test           # the tests that use the pointer need Chromium
    stet prove

## Using it

1. Under **Hall and limits**, enter the hall's size, the crowd and the venue's limits. The page opens with a sample, and **File** has an empty hall.
2. With **Exit**, drag along a wall. With **Obstacle**, mark stages and pillars.
3. With **Booths**, click for one or drag out a block. **Fit more booths** grows your blocks wherever that adds no trouble and closes no aisle. It takes the first places that work, so it may not find the most.
4. The buttons under the plan show each check, with its trouble spots numbered. With **Select**, point at a booth to see its way out. **Run a drill** shows the crowd leaving.
5. Download the **Booth list** as CSV, and print the **Report** for the venue.

Help lists the keys, and every change can be undone.

## Choices where the brief is silent

- A hall is a rectangle of 1 m squares, up to 120 m a side, with up to 12 exits. At that size a change takes about half a second, so in a large hall the preview waits for the pointer to rest.
- **A door is 1 m wide,** so an exit of 4 m may take four times the limit for people per door.
- **The same limits apply with an exit closed.** A figure that's exactly at its limit passes.
- Walks go straight or diagonally between squares, so across open floor they can be up to about 9% longer than a straight line. A booth's walk starts at its edge, on its best side. A tie between exits goes to the earlier letter.
- A dead end is floor that one rope across one aisle would shut off from every open exit. An opening of over 6 m isn't taken for an aisle, and you can change that.
- An exit's *share* is the visitors, times the open squares for which it's the nearest open exit, divided by all the open squares. Sealed-off floor has a share too, and those visitors are reported as cut off.
- With all exits open, each share is rounded down, and the people left over go to the largest fractions. Between equal fractions the earlier letter comes first, and those cut off come last. Closing an exit moves only that exit's people.
- Exits' signs grow with the hall, and stay clear of the numbered pins. Where exits are close together, their signs move apart along the walls, in the same order.
- There's a fourth limit, the narrowest aisle. A narrower gap is marked as trouble, but people still walk through it.

## The rules, and what's proved

These are proved for every plan, whenever the code returns an answer.

- **Distances follow the open aisles, and never cut through a booth.** Each distance to an exit is the length of a real route to its doors, which enters no booth or obstacle and crosses no corner of one. No route over the squares is shorter, and a square has no distance only if it has no route. (`routes.stet`, `survey.stet`)
- **Every visitor is assigned to exactly one exit, or reported as cut off.** Each exit's load is the people for whom it's the nearest open one, a closed exit has none, and the loads and those cut off add up to the crowd. (`crowd.stet`, `survey.stet`)
- **Each exit's load, and the number cut off, is less than one person from its share,** or less than two with an exit closed. Closing an exit takes nobody from another. (`crowd.stet`, `survey.stet`)
- **Closing an exit never shortens anyone's walk,** from a square or from a booth, and never gives a way out to someone who had none. (`walks.stet`)
- **Of equally near open exits, a visitor or a booth gets the one with the earliest letter,** in whatever order a saved plan lists them. (`plan.stet`, `survey.stet`)
- Booths and obstacles stay inside the hall, off each other and out of doorways, and no two booths share a number. A saved plan is checked for this as it's read. (`plan.stet`)

The rest is only tested:

- What those proofs start from: the length of a step, which squares are an exit's doorway or a booth's sides, and the list of squares that the crowd stands on. Each square's and booth's walk and exit, the longest walk and the loads are compared with a slow model on generated plans.
- Which shares are rounded up. The rounding itself is proved (`shares.stet`), but not that the loads are its answer. Also that the people on the spots with no way out add up to the number cut off.
- Finding dead ends, which is compared with trying one rope at a time.
- Narrow aisles, trouble spots, the effect of a change, fitting more booths, and the booth list.
- All that the page draws and does.

## The code

In site/src, `rules/` has plain functions and their claims, `state/` has the vars and what changes them, and `views/` has the markup.

The page uses Stet's look, data_table, zoomable, undo, uploads, icons, tabs, menus, dialog, toasts, tooltips and shortcuts. It leaves extra/panes, because the side panel gains nothing from being wider and has to move under the plan on a phone.
