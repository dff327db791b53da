#!/usr/bin/env node
// Draws boards of many shapes in Chromium, and measures every letter on every screen. It's a
// script because a page test can't ask for the size of type, or for where one letter is.
import { finish, openTab } from "./support/chromium.mjs";

const shapes = [[10, 12], [10, 11], [10, 10], [9, 9], [8, 8], [10, 1], [5, 6], [3, 12], [2, 2]];
const starredShapes = [[10, 12], [9, 9], [10, 1], [5, 6]];
const windows = [{ width: 1366, height: 850, leastType: 8 }, { width: 390, height: 800, leastType: 0 }];
const paints = "yellow green blue pink orange purple teal red lime brown indigo gray".split(" ");

const hardWords = [
  "uncomfortable", "WWWWWWWWWWWWWWWW", "I need the bathroom", "want", "misunderstanding", "I", "wheelchair",
  "mmmmmmmmmmmmmmmm", "HOMEWORK", "WARM MILK NOW", "my tummy hurts a lot", "great-grandmother's",
  "T RPWGTPK GKLTDBAE", "a hamburger bun", "Überraschungsei", "достопримечать",
  "WWWWW", "MMMMMM", "WWWWWWWWWWWWW", "I WWWW I WWWW I WWWW I", "A WOMANLY MEMORIAL", "WOMAN", "ШИШКИ",
  "my T-shirt", "merry-go-round", "wheelchair-van", "homework-ok", "grandmother's", "marshmallow?!?!",
  "I would like something different to eat", "pneumonoultramicroscopicsilicovolcanoconiosis",
];

let seed = 1;
const below = (n) => (seed = (seed * 48271) % 2147483647) % n;

// Up to 16 letters, which are sometimes capitals, and sometimes several words.
function drawnWord() {
  const letter = () => "abcdefghijklmnopqrstuvwxyz"[below(26)] + (below(9) === 0 ? " " : "");
  const word = Array.from({ length: 1 + below(16) }, letter).join("").trim();
  return below(4) === 0 ? word.toUpperCase() : word;
}

// Unless the board is all one group, no neighbors share one, and so every square has a number.
function planFor(rows, columns, picture, isOneGroup, isStarred) {
  const words = new Map(hardWords.map((word) => [word.toLowerCase(), word]));
  while (words.size < rows * columns) {
    const word = drawnWord();
    words.set(word.toLowerCase(), word);
  }

  const squares = [...words.values()].slice(0, rows * columns).map((text) => ({ text, picture }));
  const painted = squares.map((_, at) => paints[isOneGroup ? 0 : (Math.floor(at / columns) + (at % columns)) % 12]);
  const stars = isStarred ? [...squares.keys()] : [];
  return { board: { grid: { columns, squares }, paints: painted, order: [...new Set(painted)], stars }, phrases: "" };
}

// This runs in the page, and returns what's wrong there.
function inspect(wordCount, starCount, leastType) {
  const letterCount = (text) => text.match(/\p{L}/gu)?.length ?? 0;

  // Each character of an element, with the box that it's drawn in.
  function charactersOf(node) {
    if (!(node instanceof Text)) return [...node.childNodes].flatMap(charactersOf);
    return [...node.data.matchAll(/./gu)].map(({ 0: character, index }) => {
      const range = new Range();
      range.setStart(node, index);
      range.setEnd(node, index + character.length);
      return { character, box: range.getBoundingClientRect() };
    });
  }

  const numbers = [...document.querySelectorAll("main .board .turn")].map((each) => each.getBoundingClientRect());
  const words = document.querySelectorAll("main .word");
  const faults = new Set(words.length === wordCount && numbers.length > 0 ? [] : ["the board isn't drawn"]);

  // A line of text is placed to the nearest pixel.
  const slack = 0.5;
  const covers = (boxes, { left, right, top, bottom }) =>
    boxes.some((box) => Math.min(box.right - left, right - box.left, box.bottom - top, bottom - box.top) > slack);

  const stars = [...document.querySelectorAll("main .board .star")].map((each) => each.getBoundingClientRect());
  if (stars.filter((star) => star.width >= 8).length !== starCount) faults.add("the stars aren't drawn");
  if (numbers.some((number) => covers(stars, number))) faults.add("a number is under a star");

  for (const word of words) {
    const text = word.textContent;
    const size = parseFloat(getComputedStyle(word).fontSize);
    const tile = word.closest(".tile").getBoundingClientRect();
    const isPromised = leastType > 0 && letterCount(text) <= 16;
    if (isPromised && size < leastType) faults.add(`“${text}” is in type of ${size}px`);

    // This is the text with a bar wherever a line ends.
    let [drawn, lineTop] = ["", Infinity];
    for (const { character, box: { left, right, y, height } } of charactersOf(word)) {
      if (character === " ") {
        drawn += character;
        continue;
      }

      const [top, bottom] = [y + (height - size) / 2, y + (height + size) / 2];
      drawn += (top > lineTop + size / 2 ? "|" : "") + character;
      lineTop = top;

      if (Math.max(tile.left - left, right - tile.right, tile.top - top, bottom - tile.bottom) > slack) {
        faults.add(`“${text}” is cut off`);
      }

      if (covers(numbers, { left, right, top, bottom })) faults.add(`“${text}” is under a number`);
      if (covers(stars, { left, right, top, bottom })) faults.add(`“${text}” is under a star`);
    }

    const broken = drawn.split(/ \|?/).filter((run) => run.includes("|")).flatMap((run) => run.split("|"));
    if (isPromised && broken.some((line) => letterCount(line) < 3)) faults.add(`“${drawn}” leaves too few letters on a line`);
  }

  return [...faults];
}

async function faultsOf(plan) {
  const tab = await openTab(plan);
  const faults = [];
  for (const { width, height, leastType } of windows) {
    await tab.send("Emulation.setDeviceMetricsOverride", { width, height, deviceScaleFactor: 1, mobile: false });
    for (const screen of ["Plan", "Try it", "Print"]) {
      await tab.show(screen);
      const starCount = screen === "Try it" ? 0 : plan.board.stars.length;
      const found = await tab.run(inspect, plan.board.paints.length, starCount, leastType);
      faults.push(...found.map((fault) => `${width} wide, on ${screen}: ${fault}`));
    }
  }

  await tab.close();
  return faults;
}

const faults = [];
for (const isStarred of [false, true]) {
  for (const [rows, columns] of isStarred ? starredShapes : shapes) {
    for (const picture of ["", "🍎"]) {
      for (const isOneGroup of [false, true]) {
        const found = await faultsOf(planFor(rows, columns, picture, isOneGroup, isStarred));
        faults.push(...found.map((fault) => `${rows} rows of ${columns}${picture}, ${fault}`));
      }
    }
  }
}

await finish(faults);
