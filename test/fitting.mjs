#!/usr/bin/env node
// Times "Fit more booths" in the largest hall. The page tests can't, since their clock stands still
// while the page works.
import assert from "node:assert/strict";
import { withTab } from "./support/browser.mjs";

// Thirteen aisles cross it, and there are 3,068 places along them.
function largeHall(visitors, limits) {
  const exits = ["north", "south", "west", "east"]
    .flatMap((wall) => [21, 57, 93].map((start) => ({ wall, start, doors: 4 })));
  return {
    visitors,
    limits: { clear_at_exits: 3, ...limits },
    hall: { width: 120, depth: 120 },
    exits: exits.map((exit, i) => ({ letter: "abcdefghijkl"[i], ...exit })),
    zones: Array.from({ length: 13 }, (_, i) => (
      { id: i + 1, kind: "aisle", area: { x: 0, y: 3 + i * 9, width: 120, depth: 3 } }
    )),
  };
}

// Blocks of eight booths fill most of the same hall, which has no aisle zones.
function crowdedHall(limits) {
  const starts = Array.from({ length: 38 }, (_, i) => 3 + i * 3);
  const areas = starts.filter((y) => y % 9 !== 0 && y < 100)
    .flatMap((y) => starts.filter((x) => x % 15 !== 0).map((x) => ({ x, y, width: 3, depth: 3 })));
  const pieces = areas.map((area, i) => ({ tag: { kind: "booth", number: i + 1 }, area }));
  return { ...largeHall(1000, { walk: 200, ...limits }), zones: [], pieces };
}

// This runs in the page. It reads the counts at each frame, until the fitting ends or time is up.
async function watchFitting(mostSeconds) {
  const seconds = () => performance.now() / 1000, start = seconds();
  const text = (selector) => document.querySelector(selector)?.textContent;
  [...document.querySelectorAll("button")].find((it) => it.textContent === "Fit more booths").click();
  let counts, changedAt = start, longestSilence = 0;
  while (!text(".toast") && seconds() - start < mostSeconds) {
    await new Promise(requestAnimationFrame);
    longestSilence = Math.max(longestSilence, seconds() - changedAt);
    if (text(".fitting") !== counts) [counts, changedAt] = [text(".fitting"), seconds()];
  }

  const { pieces = [] } = JSON.parse(localStorage.getItem("plan"));
  const booths = pieces.map(({ area }) => [area.x, area.y]);
  return { seconds: seconds() - start, longestSilence, counts, message: text(".toast"), booths };
}

await withTab(async (tab) => {
  async function fit(title, plan, mostSeconds) {
    await tab.open(plan);
    const run = await tab.run(watchFitting, mostSeconds);
    console.log(`${title}: ${run.seconds.toFixed(1)} s, silent for at most ${run.longestSilence.toFixed(1)} s`);
    assert(run.longestSilence <= 2, `${title}: the counts stood still for over 2 s`);
    return run;
  }

  const one = await fit("room for one", largeHall(5000, { walk: 70 }), 60);
  assert.equal(one.message, "Added 1 booth, with no new trouble.×");
  assert.deepEqual(one.booths, [[0, 42]]);
  assert(one.seconds <= 60 && one.counts === undefined);

  // The counts have to keep up whatever the work is, so a few seconds of each kind are watched.
  const roomy = await fit("aisles with room", largeHall(1000, { walk: 90 }), 5);
  assert.match(roomy.counts, /^Fitting: [1-9]\d* booths? added, [\d,]+ places left to try$/);
  await fit("blocks with room", crowdedHall({}), 5);
  await fit("blocks with narrow aisles", crowdedHall({ narrowest_aisle: 20 }), 5);
});
