#!/usr/bin/env node
// Fills the built server with a guide far larger than a real one, and reads it back. Every year has
// the most bands, and every example the longest wording, the greatest income, and another income
// and wording in each year.
import assert from "node:assert/strict";
import { call, publishYear, withServer } from "./helpers/server.mjs";

const [yearCount, exampleCount] = [40, 200];

async function publishYears(technical, first, count) {
  const lower = Array.from({ length: 11 }, (_, band) => ({ up_to: (band + 1) * 1001, rate: 12.82 }));
  const rates = { scale: { lower, top_rate: 39 }, source: "ā".repeat(200) };
  for (let year = first; year < first + count; year++) await publishYear(technical, year, rates);
}

const noticeOf = (years, effect) => ({ told: years.map(year => [year, effect]), reason: "ā".repeat(300) });

async function publishExamples(writer) {
  const [title, prose] = ["ā".repeat(100), "ā".repeat(2000)];
  const wording = { title, purpose: { aim: "reaches", target: "top" }, story: prose, lesson: prose };
  const [details, income] = [{ wording, income: 1_000_000_000 }, 999_999_999];
  for (let count = 0; count < exampleCount; count++) {
    const number = await call(writer, "examples/add", { details });
    const seen = { number, details, is_published: false, own_incomes: [], own_wordings: [] };
    const [placement] = await call(writer, "incomes/by_year", { number });
    await call(writer, "examples/publish", { seen, notice: noticeOf([placement.year], { shown: details.income }) });
    await call(writer, "incomes/set", { seen: placement, income, notice: noticeOf([placement.year], { shown: income }) });
  }
}

async function reword(writer, number, letter, rest = {}) {
  const { details: was } = await call(writer, "examples/one", { number });
  const now = { ...was, wording: { ...was.wording, story: letter.repeat(2000) } };
  await call(writer, "examples/save", { number, change: { was, now }, ...rest });
}

async function ownIncomes(writer, number) {
  return (await call(writer, "incomes/settings", { number })).map(year => year.own_income);
}

await withServer(async ({ writer, technical }) => {
  await publishYears(technical, 2000, 1);
  await publishExamples(writer);
  await publishYears(technical, 2001, yearCount - 1); // These take over the first year's incomes.

  assert.equal((await call("", "guide/years")).length, yearCount);
  assert.equal((await call("", "guide/for_year", { wanted: 2027 })).entries.length, exampleCount);
  assert.equal((await call(writer, "review/for_year", { wanted: 2027 })).fits.length, exampleCount);
  assert.equal((await call(writer, "examples/list")).length, exampleCount);
  assert.deepEqual(await call(writer, "review/miss_counts"), []);

  // A new usual wording gives every fixed year a copy of the old one, which is the most that's stored.
  for (let number = 1; number <= exampleCount; number++) await reword(writer, number, "ē");
  const [entry] = (await call("", "guide/for_year", { wanted: 2027 })).entries;
  assert.equal(entry.wording.story, "ā".repeat(2000));
  assert.equal((await call(writer, "examples/one", { number: 1 })).own_wordings.length, yearCount);
  assert.equal((await call(writer, "examples/list")).length, exampleCount);
  assert.deepEqual(await call(writer, "review/miss_counts"), []);

  // Ticking every year sends back the wording of each, and corrects them all.
  const years = (await call("", "guide/years")).map(({ year }) => year);
  const ticked = years.map(year => [year, entry.wording]);
  await reword(writer, 2, "ī", { ticked, notice: noticeOf(years, { shown: entry.income }) });
  const guide = await call("", "guide/for_year", { wanted: 2000 });
  assert.equal(guide.entries[1].wording.story, "ī".repeat(2000));
  assert.equal(guide.corrections.length, 2 * exampleCount + 1);
  assert.equal((await call(writer, "corrections/of_year", { year: 2000 })).length, 2 * exampleCount + 1);

  // Withdrawing a year takes the comparison from the next, and publishing it again brings that back.
  const decide = async step => call(technical, `years/${step}`, { seen: await call(technical, "years/one", { year: 2000 }) });
  const nextYear = () => call("", "guide/for_year", { wanted: 2001 });
  await decide("withdraw");
  assert.equal((await nextYear()).year_before, undefined);
  await decide("publish");
  const next = await nextYear();
  assert.deepEqual(next.year_before, { scale: guide.rates.scale, is_draft: false });
  assert.deepEqual(next.corrections.slice(0, 2).map(note => note.what), ["comparison_added", "comparison_removed"]);

  // Publishing an example and deleting one change every year at once, so they give the store's rules
  // the most to check.
  const { details } = await call(writer, "examples/one", { number: 1 });
  const number = await call(writer, "examples/add", { details });
  const notice = noticeOf(years, { shown: details.income });
  await call(writer, "examples/publish", { seen: await call(writer, "examples/one", { number }), notice });
  assert.deepEqual(await ownIncomes(writer, number), Array(yearCount).fill(details.income));

  await call(writer, "examples/delete", {
    seen: await call(writer, "examples/one", { number: 1 }),
    notice: noticeOf(years, "removed"),
  });
  assert.deepEqual(await ownIncomes(writer, 1), Array(yearCount).fill(undefined));
  assert.deepEqual(await ownIncomes(writer, 2), Array(yearCount).fill(999_999_999));

  // With two drafts, the Publish question lists every example whose usual wording no year has.
  // Deleting a withdrawn year loses the income and wording of almost all of them.
  await decide("withdraw");
  await call(technical, "years/start", { year: 2000 + yearCount, rates: guide.rates });
  const unread = await call(technical, "unread/in_year", { year: 2000 + yearCount });
  assert.deepEqual([unread.other_drafts, unread.entries.length], [[2000], exampleCount - 2]);
  for (const [year, wordings] of [[2000 + yearCount, 0], [2000, exampleCount - 2]]) {
    const told = await call(technical, "losses/of_year", { year });
    assert.deepEqual([told.incomes.length, told.wordings.length], [exampleCount - 1, wordings]);
    await call(technical, "years/delete", { seen: await call(technical, "years/one", { year }), told });
  }
});
