// Prints the report to a PDF, and finds where its parts fell. Each part is first given a background
// color of its own, which moves nothing, and the PDF is then searched for rectangles of that color.
import { inflateSync } from "node:zlib";

// In inches.
export const papers = { A4: [8.27, 11.69], Letter: [8.5, 11] };

// Returns a sentence for each trouble spot that's missing, split, cut off or printed over.
export async function faultsOnPaper(tab, paper) {
  const parts = await tab.run(colorParts);
  const [paperWidth, paperHeight] = papers[paper];
  const { data } = await tab.send("Page.printToPDF", { paperWidth, paperHeight });
  const boxes = pagesOf(Buffer.from(data, "base64"))
    .flatMap((drawing, page) => boxesIn(drawing).map((box) => ({ ...box, page: page + 1 })));

  const faults = [];
  for (const [number, part] of parts.entries()) {
    const pieces = boxes.filter((box) => box.part === number);
    if (pieces.length === 0) faults.push(`${part.name} isn't printed`);
    if (!part.isSpot || pieces.length === 0) continue;
    const [spot] = pieces;
    if (pieces.length > 1 || spot.isClipped) faults.push(`${part.name} isn't whole, on page ${spot.page}`);
    for (const other of boxes) {
      if (other.part !== number && other.page === spot.page && overlap(spot, other)) {
        faults.push(`${parts[other.part].name} is printed over ${part.name}, on page ${spot.page}`);
      }
    }
  }

  return faults;
}

// This runs in the page. A part's number is in its green and blue, and a red of 1 marks it as ours.
function colorParts() {
  const parts = document.querySelectorAll(
    ".report :is(.trouble li, h3, .drawing, .legend li, .success, table, section > ul li)",
  );
  return [...parts].map((part, number) => {
    part.style.background = `rgb(1 ${number >> 8} ${number & 255})`;
    const isSpot = part.matches(".trouble li");
    const name = isSpot
      ? `spot ${part.firstElementChild.textContent} of "${part.closest(".map").firstElementChild.textContent}"`
      : `<${part.localName}> "${part.textContent.slice(0, 40)}"`;
    return { name, isSpot };
  });
}

// The drawing commands of each page, as Chromium writes them.
function pagesOf(pdf) {
  const text = pdf.toString("latin1");
  return [...text.matchAll(/\/Contents (\d+) 0 R/g)].map(([, id]) => {
    const head = text.match(new RegExp(`\\n${id} 0 obj\\n<<([^>]*)/Length (\\d+)>> stream\\n`));
    const start = head.index + head[0].length;
    const stream = pdf.subarray(start, start + Number(head[2]));
    return (head[1].includes("/FlateDecode") ? inflateSync(stream) : stream).toString("latin1");
  });
}

// Follows the commands that move, clip, color and fill. No part is turned, so turns are left out.
function boxesIn(drawing) {
  const boxes = [], saved = [];
  let state = { scaleX: 1, scaleY: 1, x: 0, y: 0, clips: [], part: null }, numbers = [], box = null;
  for (const word of drawing.split(/\s+/)) {
    if (/^-?[\d.]+$/.test(word)) {
      numbers.push(Number(word));
      continue;
    }

    const [a, b, c, d, e, f] = numbers, { scaleX, scaleY, x, y } = state;
    numbers = [];
    if (word === "q") saved.push({ ...state });
    if (word === "Q") state = saved.pop();
    if (word === "cm") Object.assign(state, { scaleX: scaleX * a, scaleY: scaleY * d, x: x + scaleX * e, y: y + scaleY * f });
    if (word === "rg") state.part = byte(a) === 1 ? byte(b) * 256 + byte(c) : null;
    if (word.startsWith("W") && box) state.clips = [...state.clips, box];
    if (word === "f" && box && state.part !== null && state.clips.every((clip) => overlap(box, clip))) {
      boxes.push({ ...box, part: state.part, isClipped: state.clips.some((clip) => !isInside(box, clip)) });
    }

    box = word === "re" ? between(x + scaleX * a, y + scaleY * b, x + scaleX * (a + c), y + scaleY * (b + d)) : null;
  }

  return boxes;
}

const byte = (share) => Math.round(share * 255);

function between(x1, y1, x2, y2) {
  return { left: Math.min(x1, x2), right: Math.max(x1, x2), bottom: Math.min(y1, y2), top: Math.max(y1, y2) };
}

// Backgrounds are rounded to whole pixels, which are three quarters of a point.
const rounding = 0.8;

function overlap(a, b) {
  return Math.min(a.right, b.right) - Math.max(a.left, b.left) > rounding
    && Math.min(a.top, b.top) - Math.max(a.bottom, b.bottom) > rounding;
}

function isInside(a, b) {
  return Math.max(b.left - a.left, a.right - b.right, b.bottom - a.bottom, a.top - b.top) <= rounding;
}
