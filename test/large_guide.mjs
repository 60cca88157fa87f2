#!/usr/bin/env node
// Fills the built server with a guide far larger than a real one, and reads it back. Every year has
// the most bands, and every example the longest wording and the greatest income.
import assert from "node:assert/strict";
import { spawn } from "node:child_process";
import { setTimeout as sleep } from "node:timers/promises";

const [yearCount, exampleCount, password] = [40, 200, "a-long-password"];
const settings = { ADMIN_EMAIL: "admin@example.com", ADMIN_PASSWORD: password, SMTP: "log" };
const env = { ...process.env, ...settings };
const server = spawn(env.PROGRAM, { env, timeout: 120_000 });

// With SMTP=log, the server prints each invitation.
let printed = "";
for (const stream of [server.stdout, server.stderr]) stream.on("data", text => (printed += text));

async function until(find) {
  for (let tries = 0; tries < 300; tries++) {
    const found = await find();
    if (found) return found;
    await sleep(100);
  }
  assert.fail(`gave up waiting. The server printed:\n${printed}`);
}

async function post(cookie, name, body) {
  const headers = { "content-type": "application/json", origin: env.URL, cookie };
  const request = { method: "POST", headers, body: JSON.stringify(body) };
  const reply = await fetch(`${env.URL}/_calls/${name}`, request);
  if (!reply.ok) assert.fail(`${name}: ${reply.status} ${await reply.text()}`);
  return reply;
}

async function call(cookie, name, body = {}) {
  return JSON.parse((await (await post(cookie, name, body)).text()) || "null");
}

async function signIn(email) {
  const reply = await post("", "account/sign_in", { email, password });
  return reply.headers.getSetCookie().map(line => line.split(";")[0]).join("; ");
}

async function invite(admin, role) {
  const email = `${role}@example.com`;
  printed = "";
  await call(admin, "people/invite", { name: role, email, role });
  const [, code] = await until(() => printed.match(/\/reset#([\w.~-]+)/));
  await call("", "reset/set_password", { code, password });
  return signIn(email);
}

async function publishYears(technical) {
  const lower = Array.from({ length: 11 }, (_, band) => ({ up_to: (band + 1) * 1001, rate: 12.82 }));
  const rates = { scale: { lower, top_rate: 39 }, source: "ā".repeat(200) };
  for (let year = 2000; year < 2000 + yearCount; year++) {
    await call(technical, "years/start", { year, rates });
    await call(technical, "years/publish", { seen: { year, is_draft: true, rates } });
  }
}

async function publishExamples(writer) {
  const [title, prose] = ["ā".repeat(100), "ā".repeat(2000)];
  const wording = { title, purpose: { aim: "reaches", target: "top" }, story: prose, lesson: prose };
  const details = { wording, income: 1_000_000_000 };
  for (let count = 0; count < exampleCount; count++) {
    const number = await call(writer, "examples/add", { details });
    const seen = { number, details, is_published: false };
    await call(writer, "examples/set_published", { seen, is_published: true });
  }
}

try {
  await until(() => fetch(`${env.URL}/healthz`).then(reply => reply.ok, () => false));
  const admin = await signIn(env.ADMIN_EMAIL);
  const writer = await invite(admin, "writer");
  await publishYears(await invite(admin, "technical"));
  await publishExamples(writer);

  assert.equal((await call("", "guide/years")).length, yearCount);
  assert.equal((await call("", "guide/for_year", { wanted: 2027 })).entries.length, exampleCount);
  assert.equal((await call(writer, "review/for_year", { wanted: 2027 })).fits.length, exampleCount);
  assert.equal((await call(writer, "examples/list")).length, exampleCount);
  assert.deepEqual(await call(writer, "review/miss_counts"), []);
} finally {
  server.kill();
}
