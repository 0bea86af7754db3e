// Runs the built server for a script, and calls it as the coordinator.
import assert from "node:assert/strict";
import { spawn } from "node:child_process";
import { setTimeout as sleep } from "node:timers/promises";

export const login = { email: "coordinator@example.com", password: "a-long-password" };
let cookie = "";

export async function call(name, args = {}) {
  const reply = await fetch(`${process.env.URL}/_calls/${name}`, {
    method: "POST",
    headers: { "content-type": "application/json", origin: process.env.URL, cookie },
    body: JSON.stringify(args),
  });
  const body = await reply.text();
  assert.equal(reply.status, 200, `${name}: ${body}`);
  cookie ||= reply.headers.getSetCookie().map((line) => line.split(";")[0]).join("; ");
  return JSON.parse(body);
}

async function waitForServer() {
  for (let tries = 0; tries < 300; tries++) {
    if (await fetch(`${process.env.URL}/healthz`).then((reply) => reply.ok, () => false)) return;
    await sleep(100);
  }
  assert.fail("the server didn't start");
}

export async function withServer(work) {
  const server = spawn(process.env.PROGRAM, {
    env: { ...process.env, ADMIN_EMAIL: login.email, ADMIN_PASSWORD: login.password },
    stdio: "ignore",
    timeout: 500_000,
  });
  try {
    await waitForServer();
    await call("account/sign_in", login);
    await work();
  } finally {
    server.kill();
  }
}
