# Reviews

## 2027-01-08, at 379c369

One bug, in how long fitting takes. I found no wrong figure, lost work or panic. Places are in meters from the hall's north-west corner, as (east, south).

### What I tried

All of it was on the built page, in Chromium, by pointer and keyboard.

- Six random sessions of 40 steps from the sample: laying, moving, deleting, renumbering, Undo and Redo. The numbers, refusals and selection were right at each of 31 renumberings. At 24 points, each booth's two exits and walks in the CSV, and the loads with all exits open, matched a model that I wrote apart from the code.
- Odd entries, such as `1e3`, `7,01` and `30.5`, and leaving a field by a click on the plan. Clicks and drags in nine sizes of window.
- Files that were cut short, empty or doubled, or had a byte-order mark, a repeated number or a 19-digit one. Full storage, an unreadable saved plan, and two tabs.
- Exhibitors with quotes, markup or a leading `=`, and very long ones.
- The largest hall, with 12 exits and up to 1,521 booths. A change took a second at most, and the PDF of a report on 884 booths had a row for each.

### Bug: Fit more booths takes minutes to add one booth or none, in a large hall with aisles

**Input.** An empty hall of 120 × 120 m. Each wall has three exits of 4 doors, starting at 21, 57 and 93 m: A to C north, D to F south, G to I west and J to L east. Thirteen aisles, 3 m deep, cross the whole hall from west to east, starting 3, 12, 21 and so on to 111 m south. There are 5,000 visitors, the longest walk is 70 m, and the other limits are the sample's. Every check starts with one to three trouble spots. Press **Fit more booths**, at 3 × 3 m.

**Right answer.** A result in seconds. README.md says that fitting "takes about two seconds a booth" in a hall of that size.

**What it did.** It ran for 388 s, and said "Added 1 booth, with no new trouble." Nothing was added in the first two minutes, or in the last three, and it doesn't say how far it has got. With 9,000 visitors and a longest walk of 45 m, it took 263 s to say that no aisle has room. With 1,000 visitors and 90 m, it added a booth every 0.7 s. Other runs shared the machine's four cores for some of that time.

### For the owner to decide

README.md gives each of these as a choice or a gap. I tried them, and they could hurt someone.

1. **Two exits that touch pass as two ways out.** A hall of 30 × 20 m whose only doors are one 4 m opening, drawn as two exits of 2 m, has "No trouble" in every check, and its booth is "OK".
2. **A divider, or one more meter of width, hides a dead end.** A bay 6 m wide and 30 m long is a "Dead end of 30 m". With a 2 × 26 m obstacle down its middle, and aisles of 2 m allowed, every check has "No trouble". So it has if the bay is 7 m wide.
3. **Fitting can say "no new trouble" while it cuts more people off.** In a hall of 40 × 20 m with 400 visitors, the east end is walled off and has only exit C. Fitting along an aisle in the rest said "Added 14 booths, with no new trouble." With C closed, those cut off had gone from 92 to 110, which "Your last change" reported as trouble.
4. **A booth is "OK" on a dead end that appears when its exit is closed.** Halfway down a 30 m corridor that ends at exit C, the list says "OK", while the check with C closed marks a "Dead end of 30 m".
5. **An obstacle may stand on an approach.** With 6 m to be kept clear, a 6 × 2 m obstacle 3 m in front of an exit is "No trouble".
6. **A renumbering in another tab moves this tab's selection to another booth.** Select Alder Looms, booth 45, and renumber the whole sample from 1 in a second tab. The first tab now has a different booth 45 selected, and Delete removes that one.

One small thing that README.md doesn't mention: in the report's booth list, a single word that's wider than the Exhibitor column, about 18 letters, is cut off with "…".

## 2027-01-08, second review, at 4fd9045

Two small bugs, one in drawing an exit and one in the printed report. I found no wrong figure or panic, and lost no work but for the gap that README.md gives for a killed browser. The code hasn't changed since the review above, so its bug is still open.

### What I tried

All of it was on the built page, in Chromium, where the review above didn't look.

- 62 random sessions of 120 steps, in small and narrow halls, with every drawing tool. They moved and deleted exits, resized the hall and changed limits, also during a drill, a fitting or a check with an exit closed, and pressed keys in mid-drag. Wherever they opened the report, its counts of trouble spots matched the plan's, and each check's people added up to the crowd. It read the same after a reload.
- Emulated touch at three sizes of screen, clicks while zoomed and panned, and drags that begin in a corner or end off the plan.
- Keys behind dialogs and in fields, Japanese input, entries left unfinished, and 205 changes against the limit of 200 to undo.
- Searching and sorting the booth list. PDFs of the report on A4 and Letter, in dark mode, with 12 exits, and with up to 109 trouble spots in a check.
- Going Back to the page after another tab had changed the plan, and killing the browser. A change made 1 s before the kill was lost, and one made 10 s before was kept.
- The largest hall, with both limits on width at 20 m, a drill of 100,000 visitors, and up to 3,564 booths. No change took over 2 s, and no report over 6 s.

I wrote no model of dead ends or aisles, and used no real touch screen, printer or other browser.

### Bug 1: An exit that's dragged from a corner can land on the wrong wall, with one door

**Input.** From the sample, choose **New empty hall**. With **Exit**, drag along the west wall from (0, 0) to (0, 5), by pointer or keyboard.

**Right answer.** An exit of 6 doors in the west wall, which is what the same drag gives from its other end. The tool's hint says "Drag along a wall. Each meter is one door."

**What it did.** It made an exit of 1 door in the north wall, which may take 160 people and not 960, and gave no message. Each corner does this for one of its two walls: (53, 0) to (53, 5) gives one door in the north wall, (53, 35) to (48, 35) one in the east, and (0, 35) to (0, 30) one in the south. The wrong exit can be seen on the plan. A drag that begins just outside the wall, at (−1, 0), works.

### Bug 2: The printed report can put a check's heading on top of a trouble spot

**Input.** An empty hall of 90 × 60 m, with exits of 2 doors in the north and south walls, each starting at 1 m. There are 1,000 visitors, the longest walk is 70 m, **Clear in front of exits** is 0, and the other limits are the sample's. Booths of 2 × 2 m stand in 63 pairs, at (x, y) and (x + 3, y), for x of 5, 14 and so on to 77, and y of 4, 12 and so on to 52. That gives 66 trouble spots with all exits open. Save the **Report** as an A4 PDF.

**Right answer.** Each trouble spot can be read, and "Exit A closed" starts below the last. This is the paper that the venue reviews.

**What it did.** On page 5, "Exit A closed 2 trouble spots" is printed over spot 66, covering part of its number and text. With only the first two rows of pairs, which give 21 spots, it runs into the last spot's second line on page 3 of a Letter PDF. Each of those plans printed well on the other size of paper, and so did two other plans whose lists ran over a page.

### For the owner to decide

README.md doesn't mention the first two, and gives the third only as "it doesn't model queues".

1. **New empty hall sets the crowd back to 1,000, though it keeps the hall's size and the limits.** Follow step 1 of README.md in its order: enter 5,000 visitors, a width of 60 m and a longest walk of 70 m, and then choose **New empty hall**. Nothing says that the crowd has changed. With exits of 8 doors in the north and south walls, every check has "No trouble". With her 5,000, every check has trouble.
2. **A pinch on a touch screen edits the plan, unless the tool is Pan.** On a phone, with **Select**, a pinch that began on Alder Looms didn't zoom. It moved that booth 3 m north, and shut booth 23 in. With **Booths**, a pinch laid up to three. A test shows that the second finger is ignored on purpose.
3. **An exit counts all its doors, however narrow the way to them.** A hall of 40 × 30 m has 3,000 visitors, a longest walk of 70 m, and exits of 20 doors in the north and south walls. A partition across the hall, 3 m in front of each, has one opening of 3 m. With all exits open it has "No trouble", and each exit has "1,500 of 3,200", though 3 m of doors may take only 480.
