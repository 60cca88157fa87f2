#!/usr/bin/env node
// Looks for an unsaved example in all that Chromium stores for the site. A scene can't do this,
// since its tab only lists what's stored for whoever is signed in.
import assert from "node:assert/strict";
import { withChromium } from "./helpers/chromium.mjs";
import { signIn, until, withServer } from "./helpers/server.mjs";

// This runs in the page.
async function everythingStored() {
  const answer = request => new Promise((resolve, reject) => Object.assign(request, { onsuccess: () => resolve(request.result), onerror: reject }));
  const found = [{ ...localStorage }, { ...sessionStorage }];
  for (const { name } of await indexedDB.databases()) {
    const database = await answer(indexedDB.open(name));
    for (const store of database.objectStoreNames) found.push(await answer(database.transaction(store).objectStore(store).getAll()));
    database.close();
  }
  return JSON.stringify(found);
}

const isOnDevice = async tab => (await until(() => tab.run(everythingStored))).includes("shears");

async function signOut(tab) {
  await tab.send("Page.bringToFront");
  await until(() => tab.run(() => {
    const item = [...document.querySelectorAll("[role=menuitem]")].find(it => it.innerText == "Sign out" && it.checkVisibility());
    (item ?? document.querySelector("[aria-label='Your account']")).click();
    return item != undefined;
  }));
  await tab.shows("Staff sign-in");
}

// Its request is never answered.
async function startSaving(form) {
  await form.send("Fetch.enable", { patterns: [{ urlPattern: "*/examples/add*" }] });
  await form.type("input[required]", "Hemi");
  await form.type("input[inputmode][required]", "60000");
  await form.run(() => document.querySelector("form .primary").click());
  await until(() => form.run(() => document.querySelector("form[aria-busy=true]") != null));
}

// What's done in the form's tab just before the sign-out.
const lastSteps = {
  nothing: () => {},
  "typing more": form => form.type("#lesson", "He shears fast."),
  "leaving the form": form => form.visit("/calculator"),
  "pressing Save": startSaving,
};

async function checkErased(openTab, step, isInAnotherTab) {
  const form = await openTab();
  await form.useCookies(await signIn("writer@example.com"));
  await form.visit("/examples/new");
  await form.type("#story", "Hemi shears sheep.");
  await until(() => isOnDevice(form));
  await lastSteps[step](form);

  const tab = isInAnotherTab ? await openTab() : form;
  if (isInAnotherTab) await tab.visit("/");
  await signOut(tab);

  // A page may store its form once more as it goes.
  for (const open of [form, tab]) await open.visit("/");
  const how = `after ${step}, and a sign-out in ${isInAnotherTab ? "another" : "the same"} tab`;
  for (const open of [form, tab]) assert(!(await isOnDevice(open)), `it's still there ${how}`);
}

await withServer(async () => {
  for (const step of Object.keys(lastSteps)) {
    await Promise.all([false, true].map(isInAnotherTab => withChromium(openTab => checkErased(openTab, step, isInAnotherTab))));
  }
});
