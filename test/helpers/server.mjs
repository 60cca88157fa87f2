// Starts the built server, and calls it as its page does.
import assert from "node:assert/strict";
import { spawn } from "node:child_process";
import { setTimeout as sleep } from "node:timers/promises";

const password = "a-long-password";
const settings = { ADMIN_EMAIL: "admin@example.com", ADMIN_PASSWORD: password, SMTP: "log" };
const env = { ...process.env, ...settings };

// With SMTP=log, the server prints each invitation.
let printed = "";

// Runs `work` with the cookies of an admin, a writer and one of the technical staff.
export async function withServer(work) {
  const server = spawn(env.PROGRAM, { env, timeout: 300_000 });
  for (const stream of [server.stdout, server.stderr]) stream.on("data", text => (printed += text));
  try {
    await until(() => fetch(`${env.URL}/healthz`).then(reply => reply.ok, () => false));
    const admin = await signIn(env.ADMIN_EMAIL);
    await work({ admin, writer: await invite(admin, "writer"), technical: await invite(admin, "technical") });
  } finally {
    server.kill();
  }
}

export async function until(find) {
  for (let tries = 0; tries < 1800; tries++) {
    const found = await find();
    if (found) return found;
    await sleep(50);
  }
  assert.fail(`gave up waiting for ${find}. The server printed:\n${printed}`);
}

async function post(cookie, name, body) {
  const headers = { "content-type": "application/json", origin: env.URL, cookie };
  const request = { method: "POST", headers, body: JSON.stringify(body) };
  const reply = await fetch(`${env.URL}/_calls/${name}`, request);
  if (!reply.ok) assert.fail(`${name}: ${reply.status} ${await reply.text()}`);
  return reply;
}

export async function call(cookie, name, body = {}) {
  return JSON.parse((await (await post(cookie, name, body)).text()) || "null");
}

export async function signIn(email) {
  const reply = await post("", "account/sign_in", { email, password });
  return reply.headers.getSetCookie().map(line => line.split(";")[0]).join("; ");
}

async function invite(admin, role) {
  const email = `${role}@example.com`;
  printed = "";
  await call(admin, "people/invite", { name: role, email, role });
  const [, code] = await until(() => printed.match(/\/reset#([\w.~-]+)/));
  await call("", "reset/set_password", { code, password });
  return signIn(email);
}

export async function publishYear(technical, year, rates) {
  await call(technical, "years/start", { year, rates });
  await call(technical, "years/publish", { seen: { year, is_draft: true, rates, revision: 1 } });
}
