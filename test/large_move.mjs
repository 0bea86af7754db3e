#!/usr/bin/env node
// Moves a large office through the built server, and checks the longest lists that it sends.
import assert from "node:assert/strict";
import { spawn } from "node:child_process";
import { setTimeout as sleep } from "node:timers/promises";

const [roomCount, boxCount, boxesPerLoad] = [100, 2000, 20];
const login = { email: "coordinator@example.com", password: "a-long-password" };
let cookie = "";

async function call(name, args = {}) {
  const reply = await fetch(`${process.env.URL}/_calls/${name}`, {
    method: "POST",
    headers: { "content-type": "application/json", origin: process.env.URL, cookie },
    body: JSON.stringify(args),
  });
  const body = await reply.text();
  assert.equal(reply.status, 200, `${name}: ${body}`);
  cookie ||= reply.headers.getSetCookie().map((line) => line.split(";")[0]).join("; ");
  return JSON.parse(body);
}

async function waitForServer() {
  for (let tries = 0; tries < 300; tries++) {
    if (await fetch(`${process.env.URL}/healthz`).then((reply) => reply.ok, () => false)) return;
    await sleep(100);
  }
  assert.fail("the server didn't start");
}

async function packAndDeliver(number, room_id, load) {
  const box_id = await call("boxes/add", { label: { number, room_id }, contents: "x".repeat(500) });
  await call("loads/set_aboard", { box_id, load, is_aboard: true });
  await call("loads/record_room", { seen: { load, box_id, room_id: null }, room_id });
}

async function moveTheOffice() {
  const rooms = [];
  for (let i = 0; i < roomCount; i++) {
    rooms.push(await call("rooms/add", { details: { name: `Room ${i}`, floor: "" } }));
  }
  for (let first = 1; first <= boxCount; first += boxesPerLoad) {
    const load = await call("loads/start", { cart: "" });
    const numbers = Array.from({ length: boxesPerLoad }, (_, i) => first + i);
    await Promise.all(numbers.map((n) => packAndDeliver(n, rooms[n % roomCount], load)));
  }
  for (const row of (await call("boxes/mine")).slice(0, 100)) {
    await call("verdicts/report_missing", { seen: row.standing });
  }
}

async function checkList(name, length) {
  const start = performance.now();
  assert.equal((await call(name)).length, length, name);
  console.log(`${name}: ${Math.round(performance.now() - start)} ms`);
}

const server = spawn(process.env.PROGRAM, {
  env: { ...process.env, ADMIN_EMAIL: login.email, ADMIN_PASSWORD: login.password },
  stdio: "ignore",
  timeout: 300_000,
});
try {
  await waitForServer();
  await call("account/sign_in", login);
  await moveTheOffice();
  await checkList("boxes/list", boxCount);
  await checkList("load_sheets/candidates", boxCount);
  await checkList("load_sheets/list", boxCount / boxesPerLoad);
  await checkList("progress/by_room", roomCount);
  await checkList("searches/missing", 100);
} finally {
  server.kill();
}
