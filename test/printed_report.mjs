#!/usr/bin/env node
// On paper, every trouble spot in the report is whole, and nothing is printed over it.
import assert from "node:assert/strict";
import { withTab } from "./support/browser.mjs";
import { faultsOnPaper, papers } from "./support/paper.mjs";

// Each pair of booths has a narrow aisle between them, which is a trouble spot.
function hallWithPairs(count) {
  const areas = Array.from({ length: count }, (_, i) => [5 + (i % 9) * 9, 4 + Math.floor(i / 9) * 8])
    .flatMap(([x, y]) => [x, x + 3].map((x) => ({ x, y, width: 2, depth: 2 })));
  return {
    visitors: 1000,
    limits: { walk: 70 },
    hall: { width: 90, depth: 60 },
    exits: [
      { letter: "a", wall: "north", start: 1, doors: 2 },
      { letter: "b", wall: "south", start: 1, doors: 2 },
    ],
    pieces: areas.map((area, i) => ({ tag: { kind: "booth", number: i + 1 }, area })),
  };
}

await withTab(async (tab) => {
  const faults = [];

  // Returns how many spots each check has.
  async function print(title, plan) {
    await tab.open(plan);
    await tab.click("Report");
    await tab.until(() => document.querySelector(".report") !== null);
    for (const paper in papers) {
      for (const fault of await faultsOnPaper(tab, paper)) faults.push(`${title}, ${paper}: ${fault}`);
    }

    return tab.run(() => [...document.querySelectorAll(".trouble")].map((list) => list.children.length));
  }

  assert.deepEqual(await print("63 pairs", hallWithPairs(63)), [66, 2, 2]);
  assert.deepEqual(await print("18 pairs", hallWithPairs(18)), [21, 2, 2]);

  assert.deepEqual(faults, []);
});
