#!/usr/bin/env node
// Has the page say phrases in Chromium, and reads the colors that each try ends with. It's a script
// because a page test can't ask for a color.
import { finish, openTab } from "./support/chromium.mjs";

const squares = [["happy", "😊"], ["good", "😊"], ["I", ""], ["🎉", ""]].map(([text, picture]) => ({ text, picture }));
const board = { grid: { columns: 2, squares }, paints: ["yellow", "yellow", "green", "green"], order: ["yellow", "green"] };

// This runs in the page. It returns the switch's label, and the colors of the switch and the verdict.
async function watch(button) {
  [...document.querySelectorAll("button")].find((each) => each.textContent === button).click();
  const [cap, verdict] = [document.querySelector("#switch"), document.querySelector(".verdict")];
  while (verdict.textContent === "") await new Promise((resolve) => setTimeout(resolve, 20));
  await Promise.all(cap.getAnimations().map((animation) => animation.finished));
  return [cap.textContent, getComputedStyle(cap).backgroundColor, getComputedStyle(verdict).color];
}

function nameOf(color) {
  const [red, green, blue] = color.match(/[\d.]+/g).map(Number);
  const hue = (Math.atan2(Math.sqrt(3) * (green - blue), 2 * red - green - blue) * 180) / Math.PI;
  return hue > 30 && hue < 50 ? "amber" : hue > 100 && hue < 160 ? "green" : color;
}

async function endingOf(phrases, button, scheme) {
  const tab = await openTab({ board, phrases, pace: { step_tenths: 3, misses_in_ten: 0 } });
  await tab.send("Emulation.setEmulatedMedia", { features: [{ name: "prefers-color-scheme", value: scheme }] });
  await tab.show("Try it");
  const [label, ...colors] = await tab.run(watch, button);
  await tab.close();
  return [label, ...colors.map(nameOf)].join(", ");
}

// Each phrase, and whether the board has all of it.
const phrases = [["I 😊", false], ["not happy", false], ["I 😊 good", true], ["🎉", true]];

const faults = [];
for (const [phrase, isWhole] of phrases) {
  for (const [button, scheme] of [["Watch it", "light"], ["Watch a miss", "dark"]]) {
    const ending = await endingOf(phrase, button, scheme);
    if (ending !== (isWhole ? "Said it!, green, green" : "Said part of it, amber, amber")) {
      faults.push(`“${phrase}”, after ${button} in ${scheme} mode, ends with: ${ending}`);
    }
  }
}

await finish(faults);
