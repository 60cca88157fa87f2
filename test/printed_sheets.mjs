#!/usr/bin/env node
// Prints workings from Chromium, and reads back what's on each sheet. A scene can't do this, since
// its tab isn't split into sheets. The taxes here were worked out by hand.
import assert from "node:assert/strict";
import { withChromium } from "./helpers/chromium.mjs";
import { blemishesOn, papers, print, textOn, workingsOn } from "./helpers/paper.mjs";
import { call, publishYear, withServer } from "./helpers/server.mjs";

function ratesOf(limits, percents) {
  const lower = limits.map((up_to, band) => ({ up_to, rate: percents[band] }));
  return { scale: { lower, top_rate: percents.at(-1) }, source: "" };
}

const blended = ratesOf([14_000, 15_600, 48_000, 53_500, 70_000, 78_100, 180_000], [10.5, 12.82, 17.5, 21.64, 30, 30.99, 33, 39]);
const current = ratesOf([15_600, 53_500, 78_100, 180_000], [10.5, 17.5, 30, 33, 39]);

const blendedWorking = [
  "$1,470.00", "$205.12", "$5,670.00", "$1,190.20", "$4,950.00", "$2,510.19", "$33,627.00", "$1,950.00", "Total $51,572.51",
];

const priyasWorking = ["$1,638.00", "$6,632.50", "$7,380.00", "$33,627.00", "$1,950.00", "Total $51,227.50", "comparison"];
const arohasWorking = ["$1,638.00", "$6,632.50", "$450.00", "Total $8,720.50", "comparison"];

async function publishExample(writer, title, target, income, span = {}) {
  const wording = { title, purpose: { aim: "reaches", target }, story: "They earn [income].", lesson: "Only [income in band] is taxed at [band rate]." };
  const number = await call(writer, "examples/add", { details: { wording, income, span } });
  await call(writer, "examples/publish", { seen: await call(writer, "examples/one", { number }) });
}

// Corrects what visitors read of Priya in one year.
async function reword(writer, year, changes, income = 185_000) {
  const { misses, fits } = await call(writer, "review/for_year", { wanted: year });
  const { number, wording, placement } = [...misses, ...fits].find(item => item.number == 1);
  const was = { wording, income: placement.income };
  const change = { was, now: { wording: { ...wording, ...changes }, income } };
  await call(writer, "wordings/set", { number, year, change, notice: { told: [[year, { shown: income }]], reason: "A test" } });
}

async function openCalculator(tab, year, income, tax) {
  await tab.visit(`/calculator?year=${year}`);
  await tab.type("main input", income);
  await tab.shows(tax);
}

// Each Total has to come once, after all of its bands, and everything has to be legible.
function checkInOrder(sheets, workings, what) {
  const printed = sheets.map(workingsOn);
  assert.deepEqual(printed.flat(), workings.flat(), `${what}: ${JSON.stringify(printed)}`);
  assert.deepEqual(sheets.flatMap(blemishesOn).map(blemish => `${what}: ${blemish}`), []);
}

// Each working also has to be whole on one sheet.
function checkTogether(sheets, workings, what) {
  checkInOrder(sheets, workings, what);
  const printed = sheets.map(workingsOn);
  for (const working of workings) {
    assert(printed.some(sheet => sheet.join().includes(working.join())), `${what}: ${JSON.stringify(printed)}`);
  }
}

async function calculatorOnSidewaysA4(tab) {
  await openCalculator(tab, 2025, "185000", "$51,572.51");
  checkTogether(await print(tab, papers["A4 sideways"]), [blendedWorking], "the calculator");
}

async function guideWithLongSituations(tab, writer) {
  for (const [count, between] of [[36, " "], [12, "\n\n"], [36, "\n"]]) {
    await reword(writer, 2026, { story: Array(count).fill("Priya works as a surgeon and earns [income] in [year].").join(between) });
    await tab.visit("/?year=2026");
    const sheets = await print(tab, papers["upright A4"]);
    checkTogether(sheets, [priyasWorking, arohasWorking], `${count} sentences`);
    assert.equal(textOn(sheets).split("Priyaworksasasurgeonandearns$185,000in2025–26.").length - 1, count);
  }
}

// ## Any working, wherever the sheets end

// Both have as many bands as a year can, and the second has the longest figures.
const most = ratesOf(Array.from({ length: 11 }, (_, band) => (band + 1) * 16_001), Array(12).fill(12.82));
const largest = ratesOf(Array.from({ length: 11 }, (_, band) => (band + 1) * 90_000_009), Array(12).fill(99.99));
const pointsPerInch = 72;
const margins = 0.8; // Chromium's own, in inches, above and below together.

// How many inches each working takes, from its headings to the end of any comparison.
function heightsOn(sheet) {
  const tops = text => sheet.filter(piece => text.test(piece.text)).map(piece => piece.top);
  const totals = tops(/^Total$/);
  const above = total => Math.max(...tops(/^Income$/).filter(top => top < total));
  const roomForComparison = 1.2;
  return totals.map(total => (total - above(total)) / pointsPerInch + roomForComparison);
}

// A table's headings come again on each sheet that it reaches.
const lettersOn = sheets => [...textOn(sheets).replaceAll("BandIncomeRateTax", "")].sort().join("");

// Moves the end of the sheet through whatever the tab shows, and compares that with the screen.
async function checkOnEveryPaper(tab, what) {
  const workings = await tab.run(() =>
    [...document.querySelectorAll(".working")].map(working => [
      ...[...working.querySelectorAll("tbody .tax")].map(cell => cell.innerText),
      `Total ${working.querySelector("tfoot .tax").innerText}`,
      ...(working.nextElementSibling?.matches(".comparison") ? ["comparison"] : []),
    ]),
  );

  assert(workings.length > 0, what);
  for (const width of [4.13, 5.83, 8.27, 11.69]) {
    const [roll] = await print(tab, [width, 150]);
    const tallest = Math.max(...heightsOn(roll));
    for (let height = 4.13; height < 12; height += 0.55) {
      const [sheets, where] = [await print(tab, [width, height]), `${what}, on ${width} by ${height.toFixed(2)} inches`];
      if (height - margins >= tallest) checkTogether(sheets, workings, where);
      else checkInOrder(sheets, workings, where);
      assert(lettersOn(sheets) == lettersOn([roll]), `${where}: some text is lost or repeated`);
    }
  }
}

async function everyScreenOnEveryPaper(writer, technical) {
  await reword(writer, 2026, { story: "A short line.\n".repeat(20), lesson: "W".repeat(2000) });
  for (const [year, rates] of [[2030, most], [2031, largest]]) await publishYear(technical, year, rates);
  await reword(writer, 2031, { story: "She earns [income]. ".repeat(100) }, 1_000_000_000);
  const screens = {
    "the calculator": tab => openCalculator(tab, 2025, "185000", "$51,572.51"),
    "the largest calculator": tab => openCalculator(tab, 2031, "1000000000", "$1,000,000,000"),
    "the guide": tab => tab.visit("/?year=2026"),
    "the largest guide": tab => tab.visit("/?year=2031"),
    "an example's page": tab => tab.visit("/examples/1?year=2031"),
    "the editor": tab => tab.visit("/examples/1/edit"),
    "a year's editor": tab => tab.visit("/examples/1/years/2030"),
  };

  await Promise.all(
    Object.entries(screens).map(([what, open]) =>
      withChromium(async openTab => {
        const tab = await openTab();
        await tab.useCookies(writer);
        await open(tab);
        await checkOnEveryPaper(tab, what);
      }),
    ),
  );
}

await withServer(async ({ writer, technical }) => {
  await publishExample(writer, "Priya", "top", 185_000);
  await publishExample(writer, "Aroha", "third", 55_000, { first: 2026 });
  for (const [year, rates] of [[2025, blended], [2026, current], [2027, current]]) await publishYear(technical, year, rates);
  await withChromium(async openTab => {
    const tab = await openTab();
    await calculatorOnSidewaysA4(tab);
    await guideWithLongSituations(tab, writer);
  });

  await everyScreenOnEveryPaper(writer, technical);
});
