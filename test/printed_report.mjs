#!/usr/bin/env node
// On paper, every trouble spot in the report is whole, and nothing is printed over it.
import assert from "node:assert/strict";
import { withTab } from "./support/browser.mjs";
import { faultsOnPaper, papers } from "./support/paper.mjs";

// Each pair of booths has a narrow aisle between them, which is a trouble spot.
function hallWithPairs(count) {
  const areas = Array.from({ length: count }, (_, i) => [5 + (i % 9) * 9, 4 + Math.floor(i / 9) * 8])
    .flatMap(([x, y]) => [x, x + 3].map((x) => ({ x, y, width: 2, depth: 2 })));
  return {
    visitors: 1000,
    limits: { walk: 70 },
    hall: { width: 90, depth: 60 },
    exits: [
      { letter: "a", wall: "north", start: 1, doors: 2 },
      { letter: "b", wall: "south", start: 1, doors: 2 },
    ],
    pieces: areas.map((area, i) => ({ tag: { kind: "booth", number: i + 1 }, area })),
  };
}

// A walled-in square is a trouble spot in every check, so the lists that stand side by side are long
// too. The limits give each check a few more of its own.
function hallWithSealedSquares(count) {
  const areas = Array.from({ length: count }, (_, i) => [2 + (i % 10) * 4, 3 + Math.floor(i / 10) * 4])
    .flatMap(([x, y]) => [[x, y - 1], [x - 1, y], [x + 1, y], [x, y + 1]])
    .map(([x, y]) => ({ x, y, width: 1, depth: 1 }));
  return {
    visitors: 700,
    limits: { walk: 35, narrowest_aisle: 1, widest_mouth: 1 },
    hall: { width: 42, depth: 30 + (count % 7) * 3 },
    exits: ["north", "south", "east", "west"].slice(0, 2 + (count % 3))
      .map((wall, i) => ({ letter: "abcd"[i], wall, start: i * 5, doors: 1 + i })),
    pieces: areas.map((area, i) => ({ tag: { kind: "obstacle", number: i + 1 }, area })),
  };
}

await withTab(async (tab) => {
  const faults = [];

  // Returns how many spots each check has.
  async function print(title, plan) {
    await tab.open(plan);
    await tab.click("Report");
    await tab.until(() => document.querySelector(".report") !== null);
    for (const paper in papers) {
      for (const fault of await faultsOnPaper(tab, paper)) faults.push(`${title}, ${paper}: ${fault}`);
    }

    return tab.run(() => [...document.querySelectorAll(".trouble")].map((list) => list.children.length));
  }

  assert.deepEqual(await print("63 pairs", hallWithPairs(63)), [66, 2, 2]);
  assert.deepEqual(await print("18 pairs", hallWithPairs(18)), [21, 2, 2]);

  // As a list grows, its end falls all over the sheet.
  for (let count = 0; count <= 60; count += 10) {
    await print(`${count} pairs`, hallWithPairs(count));
    const spots = await print(`${count} sealed squares`, hallWithSealedSquares(count));
    assert(spots.every((it) => it >= count));
  }

  assert.deepEqual(faults, []);
});
