#!/usr/bin/env node
// Prints workings from Chromium, and reads back what's on each sheet. A scene can't do this, since
// its tab isn't split into sheets. The taxes here were worked out by hand.
import assert from "node:assert/strict";
import { withChromium } from "./helpers/chromium.mjs";
import { blemishesOn, papers, print, textOn, workingsOn } from "./helpers/paper.mjs";
import { call, publishYear, withServer } from "./helpers/server.mjs";

function ratesOf(limits, percents) {
  const lower = limits.map((up_to, band) => ({ up_to, rate: percents[band] }));
  return { scale: { lower, top_rate: percents.at(-1) }, source: "" };
}

const blended = ratesOf([14_000, 15_600, 48_000, 53_500, 70_000, 78_100, 180_000], [10.5, 12.82, 17.5, 21.64, 30, 30.99, 33, 39]);
const current = ratesOf([15_600, 53_500, 78_100, 180_000], [10.5, 17.5, 30, 33, 39]);

const blendedWorking = [
  "$1,470.00", "$205.12", "$5,670.00", "$1,190.20", "$4,950.00", "$2,510.19", "$33,627.00", "$1,950.00", "Total $51,572.51",
];

const priyasWorking = ["$1,638.00", "$6,632.50", "$7,380.00", "$33,627.00", "$1,950.00", "Total $51,227.50", "comparison"];
const arohasWorking = ["$1,638.00", "$6,632.50", "$450.00", "Total $8,720.50", "comparison"];

async function publishExample(writer, title, target, income, span = {}) {
  const wording = { title, purpose: { aim: "reaches", target }, story: "They earn [income].", lesson: "Only [income in band] is taxed at [band rate]." };
  const number = await call(writer, "examples/add", { details: { wording, income, span } });
  await call(writer, "examples/publish", { seen: await call(writer, "examples/one", { number }) });
}

// Corrects what visitors read of Priya in one year.
async function reword(writer, year, changes) {
  const [{ wording, income }] = (await call("", "guide/for_year", { wanted: year })).entries;
  const change = { was: { wording, income }, now: { wording: { ...wording, ...changes }, income } };
  await call(writer, "wordings/set", { number: 1, year, change, notice: { told: [[year, { shown: income }]], reason: "A test" } });
}

async function openCalculator(tab, year, income, tax) {
  await tab.visit(`/calculator?year=${year}`);
  await tab.type("main input", income);
  await tab.shows(tax);
}

// Each working has to be whole on one sheet.
function checkTogether(sheets, workings, what) {
  const printed = sheets.map(workingsOn);
  assert.deepEqual(printed.flat(), workings.flat(), `${what}: ${JSON.stringify(printed)}`);
  for (const working of workings) assert(printed.some(sheet => sheet.join().includes(working.join())), `${what}: ${JSON.stringify(printed)}`);
  assert.deepEqual(sheets.flatMap(blemishesOn), [], what);
}

async function calculatorOnSidewaysA4(tab) {
  await openCalculator(tab, 2025, "185000", "$51,572.51");
  checkTogether(await print(tab, papers["A4 sideways"]), [blendedWorking], "the calculator");
}

async function guideWithLongSituations(tab, writer) {
  for (const [count, between] of [[36, " "], [12, "\n\n"], [36, "\n"]]) {
    await reword(writer, 2026, { story: Array(count).fill("Priya works as a surgeon and earns [income] in [year].").join(between) });
    await tab.visit("/?year=2026");
    const sheets = await print(tab, papers["upright A4"]);
    checkTogether(sheets, [priyasWorking, arohasWorking], `${count} sentences`);
    assert.equal(textOn(sheets).split("Priyaworksasasurgeonandearns$185,000in2025–26.").length - 1, count);
  }
}

await withServer(async ({ writer, technical }) => {
  await publishExample(writer, "Priya", "top", 185_000);
  await publishExample(writer, "Aroha", "third", 55_000, { first: 2026 });
  for (const [year, rates] of [[2025, blended], [2026, current], [2027, current]]) await publishYear(technical, year, rates);
  await withChromium(async openTab => {
    const tab = await openTab();
    await calculatorOnSidewaysA4(tab);
    await guideWithLongSituations(tab, writer);
  });
});
