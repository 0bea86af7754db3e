#!/usr/bin/env node
// Moves a large office through the built server, and checks the longest lists that it sends.
import assert from "node:assert/strict";
import { call, withServer } from "./built_server.mjs";

const [roomCount, boxCount, boxesPerLoad] = [100, 2000, 20];

async function packAndDeliver(number, room_id, load) {
  const box_id = await call("boxes/add", { label: { number, room_id }, contents: "x".repeat(500) });
  await call("loads/set_aboard", { box_id, load, is_aboard: true });
  await call("loads/record_room", { seen: { load, box_id, room_id: null }, room_id });
}

async function moveTheOffice() {
  const rooms = [];
  for (let i = 0; i < roomCount; i++) {
    rooms.push(await call("rooms/add", { details: { name: `Room ${i}`, floor: "" } }));
  }
  for (let first = 1; first <= boxCount; first += boxesPerLoad) {
    const load = await call("loads/start", { cart: "" });
    const numbers = Array.from({ length: boxesPerLoad }, (_, i) => first + i);
    await Promise.all(numbers.map((n) => packAndDeliver(n, rooms[n % roomCount], load)));
  }
  for (const row of (await call("boxes/mine")).slice(0, 100)) {
    await call("verdicts/report_missing", { seen: row.standing });
  }
}

async function checkList(name, length) {
  const start = performance.now();
  assert.equal((await call(name)).length, length, name);
  console.log(`${name}: ${Math.round(performance.now() - start)} ms`);
}

await withServer(async () => {
  await moveTheOffice();
  await checkList("boxes/list", boxCount);
  await checkList("load_sheets/candidates", boxCount);
  await checkList("load_sheets/list", boxCount / boxesPerLoad);
  await checkList("progress/by_room", roomCount);
  await checkList("searches/missing", 100);
});
