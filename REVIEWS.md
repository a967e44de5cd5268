# Reviews

## 2027-01-08, at 379c369

One bug, in how long fitting takes. I found no wrong figure, lost work or panic. Places are in meters from the hall's north-west corner, as (east, south).

### What I tried

All of it was on the built page, in Chromium, by pointer and keyboard.

- Six random sessions of 40 steps from the sample: laying, moving, deleting, renumbering, Undo and Redo. The numbers, refusals and selection were right at each of 31 renumberings. At 24 points, each booth's two exits and walks in the CSV, and the loads with all exits open, matched a model that I wrote apart from the code.
- Odd entries, such as `1e3`, `7,01` and `30.5`, and leaving a field by a click on the plan. Clicks and drags in nine sizes of window.
- Files that were cut short, empty or doubled, or had a byte-order mark, a repeated number or a 19-digit one. Full storage, an unreadable saved plan, and two tabs.
- Exhibitors with quotes, markup or a leading `=`, and very long ones.
- The largest hall, with 12 exits and up to 1,521 booths. A change took a second at most, and the PDF of a report on 884 booths had a row for each.

### Bug: Fit more booths takes minutes to add one booth or none, in a large hall with aisles

**Input.** An empty hall of 120 × 120 m. Each wall has three exits of 4 doors, starting at 21, 57 and 93 m: A to C north, D to F south, G to I west and J to L east. Thirteen aisles, 3 m deep, cross the whole hall from west to east, starting 3, 12, 21 and so on to 111 m south. There are 5,000 visitors, the longest walk is 70 m, and the other limits are the sample's. Every check starts with one to three trouble spots. Press **Fit more booths**, at 3 × 3 m.

**Right answer.** A result in seconds. README.md says that fitting "takes about two seconds a booth" in a hall of that size.

**What it did.** It ran for 388 s, and said "Added 1 booth, with no new trouble." Nothing was added in the first two minutes, or in the last three, and it doesn't say how far it has got. With 9,000 visitors and a longest walk of 45 m, it took 263 s to say that no aisle has room. With 1,000 visitors and 90 m, it added a booth every 0.7 s. Other runs shared the machine's four cores for some of that time.

### For the owner to decide

README.md gives each of these as a choice or a gap. I tried them, and they could hurt someone.

1. **Two exits that touch pass as two ways out.** A hall of 30 × 20 m whose only doors are one 4 m opening, drawn as two exits of 2 m, has "No trouble" in every check, and its booth is "OK".
2. **A divider, or one more meter of width, hides a dead end.** A bay 6 m wide and 30 m long is a "Dead end of 30 m". With a 2 × 26 m obstacle down its middle, and aisles of 2 m allowed, every check has "No trouble". So it has if the bay is 7 m wide.
3. **Fitting can say "no new trouble" while it cuts more people off.** In a hall of 40 × 20 m with 400 visitors, the east end is walled off and has only exit C. Fitting along an aisle in the rest said "Added 14 booths, with no new trouble." With C closed, those cut off had gone from 92 to 110, which "Your last change" reported as trouble.
4. **A booth is "OK" on a dead end that appears when its exit is closed.** Halfway down a 30 m corridor that ends at exit C, the list says "OK", while the check with C closed marks a "Dead end of 30 m".
5. **An obstacle may stand on an approach.** With 6 m to be kept clear, a 6 × 2 m obstacle 3 m in front of an exit is "No trouble".
6. **A renumbering in another tab moves this tab's selection to another booth.** Select Alder Looms, booth 45, and renumber the whole sample from 1 in a second tab. The first tab now has a different booth 45 selected, and Delete removes that one.

One small thing that README.md doesn't mention: in the report's booth list, a single word that's wider than the Exhibitor column, about 18 letters, is cut off with "…".
